import random
import ./bitmap { Bitmap }
import ./drawings { any_scene, bitmap_where, follow, is_set, pixels_of }
import ./plain/backdrop as plain_backdrop
import ./plain/marks as plain_marks
import ./scan { Scan }

// The plain version paints over the backdrop, cuts the leaf out and marks all of it again.
fn plain_page(scan: Scan, around: Backdrop, bounds: Bounds, thresholds: Thresholds) -> Bitmap {
  var painted = copy scan, pixels = List<u8>()
  plain_backdrop.paint_over(around, edit painted, thresholds.window / 2)
  for y in bounds.top..bounds.bottom() {
    pixels.extend(painted.row(y)[bounds.left..bounds.right()])
  }

  marked = plain_marks.mark(Scan { width: bounds.width, height: bounds.height, pixels }, thresholds)
  follow(
    Marks {
      ink: on_leaf(marked.ink, around, bounds),
      strong: on_leaf(marked.strong, around, bounds),
    },
    bounds.height,
  )
}

fn on_leaf(marked: Bitmap, around: Backdrop, bounds: Bounds) -> Bitmap {
  bitmap_where(bounds.width, bounds.height, (column, row) => {
    (x, y) = (bounds.left + column, bounds.top + row)
    is_set(marked, column, row)
      and around.top[x] <= y < around.left.size - around.bottom[x]
      and around.left[y] <= x < around.top.size - around.right[y]
  })
}

fn expect_plain_pages(scan: Scan, around: Backdrop, edit rng: random.Rng) {
  thresholds = Thresholds { window: 3 + 2 * rng.below(1 + rng.below(70)), strong: 30, faint: 10 }
  source = Source.of(scan)
  cleaned = cleaning.clean(source, thresholds, 8 + 8 * rng.below(2))
  expect pixels_of(cleaned.page) == follow(plain_marks.mark(scan, thresholds), scan.height)

  bounds = bounds_within(around) else return
  notes = cleaned.notes else panic("a dark corner gets notes")
  page = clean(Leaf { scan: source, around, bounds, thresholds }, cleaned.page, notes)
  expect pixels_of(page) == plain_page(scan, around, bounds, thresholds)
}

test "any scene's page and its leaf's are the plain version's" (seed: u32) {
  var rng = random.new(seed)
  scan = any_scene(edit rng)
  if plain_backdrop.find(scan) is some(around) { expect_plain_pages(scan, around, edit rng) }
}

// Flat, with a few steps of any depth.
fn any_depths(edit rng: random.Rng, rays: Int, span: Int) -> List<u32> {
  var depths = List<u32>.filled(rays, u32(rng.below(2) * rng.below(1 + span / 4)))
  for _ in 0..rng.below(3) {
    start = rng.below(rays)
    depths[start..min(start + 1 + rng.below(2) * rng.below(40), rays)].fill(
      u32(rng.below(span + 1))
    )
  }

  depths
}

test "so are they with a backdrop of any shape" (seed: u32) {
  var rng = random.new(seed)
  var scan = any_scene(edit rng)
  scan.pixels[0] = 0
  around = Backdrop {
    top: any_depths(edit rng, scan.width, scan.height),
    bottom: any_depths(edit rng, scan.width, scan.height),
    left: any_depths(edit rng, scan.height, scan.width),
    right: any_depths(edit rng, scan.height, scan.width),
  }

  expect_plain_pages(scan, around, edit rng)
}
