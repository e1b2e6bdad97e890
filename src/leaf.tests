import random
import ./bitmap { Bitmap }
import ./drawings { any_scene, bitmap_where, follow, is_set, pixels_of, scan_where }
import ./plain/backdrop as plain_backdrop
import ./plain/marks as plain_marks
import ./scan { Scan }

// The plain version paints over the backdrop, cuts the leaf out and marks all of it again.
fn plain_page(scan: Scan, around: Backdrop, bounds: Bounds, thresholds: Thresholds) -> Bitmap {
  var painted = copy scan, pixels = List<u8>()
  plain_backdrop.paint_over(around, edit painted, thresholds.window / 2)
  for y in bounds.top()..bounds.bottom() {
    pixels.extend(painted.row(y)[bounds.left()..bounds.right()])
  }

  marked =
    plain_marks.mark(Scan { width: bounds.width(), height: bounds.height(), pixels }, thresholds)
  follow(
    Marks {
      ink: on_leaf(marked.ink, around, bounds),
      strong: on_leaf(marked.strong, around, bounds),
    },
    bounds.height(),
  )
}

fn on_leaf(marked: Bitmap, around: Backdrop, bounds: Bounds) -> Bitmap {
  bitmap_where(bounds.width(), bounds.height(), (column, row) => {
    is_set(marked, column, row) and not covers(around, bounds.left() + column, bounds.top() + row)
  })
}

fn covers(around: Backdrop, x: Int, y: Int) -> Bool {
  (width, height) = (around.top.size, around.left.size)
  not (around.top[x] <= y < height - around.bottom[x]
    and around.left[y] <= x < width - around.right[y])
}

fn expect_plain_pages(scan: Scan, around: Backdrop, edit rng: random.Rng) {
  thresholds = Thresholds { window: 3 + 2 * rng.below(1 + rng.below(70)), strong: 30, faint: 10 }
  source = Source.of(scan)
  cleaned = cleaning.clean(source, thresholds, 8 + 8 * rng.below(2))
  expect pixels_of(cleaned.page) == follow(plain_marks.mark(scan, thresholds), scan.height)

  bounds = bounds_within(around) else return
  notes = cleaned.notes else panic("a dark corner gets notes")
  page = clean(Leaf { scan: source, around, bounds, thresholds }, cleaned.page, notes)
  expect pixels_of(page) == plain_page(scan, around, bounds, thresholds)
}

test "any scene's page and its leaf's are the plain version's" (seed: u32) {
  var rng = random.new(seed)
  scan = any_scene(edit rng)
  if plain_backdrop.find(scan) is some(around) { expect_plain_pages(scan, around, edit rng) }
}

// Flat, with a few steps of any depth.
fn any_depths(edit rng: random.Rng, rays: Int, span: Int) -> List<u32> {
  var depths = List<u32>.filled(rays, u32(rng.below(2) * rng.below(1 + span / 4)))
  for _ in 0..rng.below(3) {
    start = rng.below(rays)
    depths[start..min(start + 1 + rng.below(2) * rng.below(40), rays)].fill(
      u32(rng.below(span + 1))
    )
  }

  depths
}

fn any_backdrop(edit rng: random.Rng, scan: Scan) -> Backdrop {
  Backdrop {
    top: any_depths(edit rng, scan.width, scan.height),
    bottom: any_depths(edit rng, scan.width, scan.height),
    left: any_depths(edit rng, scan.height, scan.width),
    right: any_depths(edit rng, scan.height, scan.width),
  }
}

test "a page and its leaf's are the plain version's, with a backdrop of any shape" (seed: u32) {
  var rng = random.new(seed)
  var scan = any_scene(edit rng)
  scan.pixels[0] = 0
  around = any_backdrop(edit rng, scan)
  expect_plain_pages(scan, around, edit rng)
}

// Its first pixel is black, so that it gets notes.
fn dark_cornered(width: Int, height: Int, gray_at: fn(Int, Int) -> Int) -> Scan {
  scan_where(width, height, (x, y) => if (x, y) == (0, 0) { 0 } else { gray_at(x, y) })
}

fn no_backdrop(scan: Scan) -> Backdrop {
  (by_column, by_row) = (List<u32>.filled(scan.width, 0), List<u32>.filled(scan.height, 0))
  Backdrop { top: by_column, bottom: by_column, left: by_row, right: by_row }
}

test "no mark is left where the backdrop takes a wide bite out of the leaf" {
  var rng = random.new(each(0..4))
  scan = dark_cornered(320, 64, (x, y) => if x % 9 == 4 and y % 7 == 3 { 20 } else { 200 })
  var around = no_backdrop(scan)
  around.top[50..270].fill(40)
  expect_plain_pages(scan, around, edit rng)
}

test "a faint stroke on a dark margin is lost with the strong dot that the backdrop covers" {
  var rng = random.new(each(0..4))
  is_flipped = each(false, true)
  scan = dark_cornered(640, 32, (column, y) => {
    x = if is_flipped { 639 - column } else { column }
    if x >= 384 { 200 } else if y != 12 or x > 300 { 60 } else if x == 4 { 0 } else { 48 }
  })

  var around = no_backdrop(scan)
  if is_flipped { around.right.fill(8) } else { around.left.fill(8) }
  expect_plain_pages(scan, around, edit rng)
}

test "any patch is painted over as the whole scan would be" (seed: u32) {
  var rng = random.new(seed)
  scan = scan_where(60, 50, (_, _) => rng.below(256))
  (around, width) = (any_backdrop(edit rng, scan), 1 + rng.below(20))
  var painted = copy scan
  plain_backdrop.paint_over(around, edit painted, width)
  for _ in 0..50 {
    (left, top) = (rng.below(60), rng.below(50))
    wanted = Bounds.sized(left, top, 1 + rng.below(60 - left), 1 + rng.below(50 - top))
    patch = around.painted_over(Source.of(scan), wanted, width)
    for y in top..wanted.bottom() {
      expect patch.pixels[patch.index((left, y))..][..wanted.width()]
        == painted.row(y)[left..wanted.right()]
    }
  }
}

test "a part keeps its marks exactly when none of its windows reaches the backdrop" {
  thresholds = Thresholds { window: 21, strong: 30, faint: 10 }
  scan = dark_cornered(320, 64, (_, _) => 200)
  source = Source.of(scan)
  notes = cleaning.clean(source, thresholds, 64).notes else panic("a dark corner gets notes")
  var around = no_backdrop(scan)

  // The windows of columns 128..192 in rows 24..32 cover columns 118..202 of rows 14..42. One ray
  // stops in a corner of those, or misses it by a pixel.
  (beside, short) = each((0, 0), (1, 0), (0, 1))
  (x, y) = each((118 - beside, 14 - beside), (201 + beside, 41 + beside))
  match each(0..4) {
    0 => around.top[x] = u32(15 - short)
    1 => around.bottom[x] = u32(23 - short)
    2 => around.left[y] = u32(119 - short)
    else => around.right[y] = u32(119 - short)
  }

  parts = Leaf {
    scan: source,
    around,
    bounds: Bounds.between(0, 0, 320, 64),
    thresholds,
  }.parts_of_tier(24, 32, notes.survey)

  expect parts.any(part => part.fate is :kept and part.bounds.left() <= 128 < part.bounds.right())
    == (beside + short > 0)
}
