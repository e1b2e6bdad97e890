import random
import ./drawings { bitmap_where, scan_where }
import ./plain/marks as plain_marks
import ./scan { Scan }

// Marks strips of `strip_rows` rows. Going upward, each has to start afresh.
fn marked(
  scan: Scan,
  thresholds: Thresholds,
  panel_words: Int = 48,
  strip_rows: Int = 64,
  is_upward: Bool = false,
) -> Marks {
  var marker = Marker(scan.width, scan.height, thresholds, panel_words)
  var whole = Marks.blank(scan.width, scan.height)
  count = scan.height.ceil_div(strip_rows)
  for index in 0..count {
    top = strip_rows * if is_upward { count - 1 - index } else { index }
    var part = Marks.blank(scan.width, min(strip_rows, scan.height - top))
    marker.mark_rows(scan, top, edit part)
    start = top * part.ink.words_per_row()
    whole.ink.words[start..][..part.ink.words.size].copy_from(part.ink.words)
    whole.strong.words[start..][..part.ink.words.size].copy_from(part.strong.words)
  }

  whole
}

// Sauvola's rule for one pixel, with no table and no rounding. With n pixels in the window, it's
// 128 n (100 n gray - (100 - k) sum) < k sum sqrt(n squares - sum^2), and both sides get squared.
fn is_plainly_ink(scan: Scan, x: Int, y: Int, window: Int, percent: Int) -> Bool {
  var n = i128(0), sum = i128(0), squares = i128(0)
  for near_y in max(y - window / 2, 0)..=min(y + window / 2, scan.height - 1) {
    for near_x in max(x - window / 2, 0)..=min(x + window / 2, scan.width - 1) {
      gray = i128(scan.pixels[near_y * scan.width + near_x])
      n += 1
      sum += gray
      squares += gray * gray
    }
  }

  k = i128(percent)
  left = 128 * n * (100 * n * i128(scan.pixels[y * scan.width + x]) - (100 - k) * sum)
  left < 0 or left * left < k * k * sum * sum * (n * squares - sum * sum)
}

test "the marks follow the plain rule, however the work is cut up" (seed: u32) {
  var rng = random.new(seed)
  width = 1 + rng.below(if rng.below(3) == 0 { 140 } else { 12 })
  height = 1 + rng.below(14)
  darkest = rng.below(256)
  scan = scan_where(width, height, (_, _) => darkest + rng.below(256 - darkest))
  window = 3 + 2 * rng.below(5)
  faint = rng.below(30)
  strong = faint + rng.below(101 - faint)
  marks = marked(scan, Thresholds { window, strong, faint }, 1 + rng.below(3), 8, rng.below(2) == 0)
  expect marks.ink
    == bitmap_where(width, height, (x, y) => is_plainly_ink(scan, x, y, window, faint))
  expect marks.strong
    == bitmap_where(width, height, (x, y) => is_plainly_ink(scan, x, y, window, strong))
}

test "even paper of any shade has no ink" (gray: u8, window: sauvola.Window) {
  marks = marked(scan_where(70, 5, (_, _) => gray), Thresholds { window, strong: 0, faint: 0 })
  expect marks.ink == Bitmap.blank(70, 5)
}

test "ink in bright light is found though it's paler than the paper in shadow" {
  scan = scan_where(200, 9, (x, _) => if x % 20 == 10 { (250 - x) / 2 } else { 250 - x })
  marks = marked(scan, Thresholds { window: 9, strong: 30, faint: 8 })
  expect marks.strong == bitmap_where(200, 9, (x, _) => x % 20 == 10)
  expect marks.ink == marks.strong
}

// Grainy paper in uneven light, with blots of any size and shade.
fn any_scan(edit rng: random.Rng, width: Int, height: Int) -> Scan {
  (paper, grain, fading) = (rng.below(256), [0, 1, 6, 40][rng.below(4)], rng.below(3))
  var scan = scan_where(width, height, (x, y) => {
    (paper - fading * (x + y) / 9 + rng.below(2 * grain + 1) - grain).clamp(0, 255)
  })

  for _ in 0..rng.below(12) {
    (left, top, gray) = (rng.below(width), rng.below(height), u8(rng.below(256)))
    right = min(left + 1 + rng.below(40), width)
    for y in top..min(top + 1 + rng.below(40), height) {
      scan.pixels[y * width + left..y * width + right].fill(gray)
    }
  }

  scan
}

test "blotted paper has the plain version's marks" (seed: u32) {
  var rng = random.new(seed)
  (width, height) = (1 + rng.below(260), 1 + rng.below(130))
  scan = any_scan(edit rng, width, height)
  faint = [0, 10, rng.below(101)][rng.below(3)]
  window = 3 + 2 * rng.below(if rng.below(5) == 0 { 512 } else { 30 })
  thresholds = Thresholds { window, strong: faint + rng.below(101 - faint) / 2, faint }
  expect marked(scan, thresholds, 1 + rng.below(4), 8 + 8 * rng.below(9), rng.below(2) == 0)
    == plain_marks.mark(scan, thresholds)
}

test "the widest panels, and windows whose squares overflow 32 bits, give the plain version's marks" {
  set_time_limit(120s)
  var rng = random.new(each(1, 2))
  (width, height, window) = each((4200, 40, 17), (500, 450, 401), (1070, 1050, 1025))
  scan = any_scan(edit rng, width, height)
  thresholds = Thresholds { window, strong: 30, faint: 2 }
  expect marked(scan, thresholds, 64) == plain_marks.mark(scan, thresholds)
}

test "on even paper, where the sieve's bounds are tightest, dots of every gray are marked exactly" {
  paper = each(97, 103, 112, 118)
  scan =
    scan_where(32 * 64, 40, (x, y) => if x % 32 == 19 and y == 19 { paper - x / 32 } else { paper })
  thresholds = Thresholds { window: 17, strong: 30, faint: 10 }
  expect marked(scan, thresholds) == plain_marks.mark(scan, thresholds)
}

// Fills `marks` from row `top` of the scan on.
fn Marker.mark_rows(edit self, scan: Scan, top: Size, edit marks: Marks) {
  @mark(top, edit marks, (y, edit grays) => grays.copy_from(scan.row(y)), (_, _) => {})
}

fn rows_of(bitmap: Bitmap, top: Size, count: Size) -> [u64] {
  bitmap.words[top * bitmap.words_per_row()..][..count * bitmap.words_per_row()]
}

test "nothing that a marker has left from another scan changes a strip's marks" (seed: u32) {
  var rng = random.new(seed)
  (width, height) = (1 + rng.below(200), 9 + rng.below(120))
  (scan, other) = (any_scan(edit rng, width, height), any_scan(edit rng, width, height))
  thresholds = Thresholds { window: 3 + 2 * rng.below(30), strong: 30, faint: 10 }
  expected = plain_marks.mark(scan, thresholds)
  var marker = Marker(width, height, thresholds, 1 + rng.below(3))
  for _ in 0..4 {
    // Every table then holds the wrong numbers, and every old mark is set.
    var leftover = Marks.blank(width, height)
    marker.mark_rows(other, 0, edit leftover)
    top = 8 * rng.below(height.ceil_div(8))
    rows = min(8 + 8 * rng.below(4), height - top)
    black = bitmap_where(width, rows, (_, _) => true)
    var marks = Marks { ink: black, strong: black }
    marker.mark_rows(scan, top, edit marks)
    expect marks.ink.words == rows_of(expected.ink, top, rows)
    expect marks.strong.words == rows_of(expected.strong, top, rows)
  }
}

test "a pixel's marks stay the same, whatever is painted outside its window" (seed: u32) {
  var rng = random.new(seed)
  (width, height, radius) = (1 + rng.below(200), 1 + rng.below(100), 1 + rng.below(20))
  (scan, stains) = (any_scan(edit rng, width, height), any_scan(edit rng, width, height))
  (left, top) = (rng.below(width), rng.below(height))
  (right, bottom) = (min(left + 1 + rng.below(20), width), min(top + 1 + rng.below(20), height))
  stained = scan_where(width, height, (x, y) => {
    is_seen = left - radius <= x < right + radius and top - radius <= y < bottom + radius
    if is_seen { scan.row(y)[x] } else { stains.row(y)[x] }
  })

  thresholds = Thresholds { window: 2 * radius + 1, strong: 1 + rng.below(30), faint: 1 }
  (before, after) = (marked(scan, thresholds), marked(stained, thresholds))
  for y in top..bottom {
    for x in left..right {
      expect (after.ink.has(x, y), after.strong.has(x, y))
        == (before.ink.has(x, y), before.strong.has(x, y))
    }
  }
}
