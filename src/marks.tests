import random
import ./drawings { bitmap_where }

// Sauvola's rule for one pixel, with no table and no rounding. With n pixels in the window, it's
// 128 n (100 n gray - (100 - k) sum) < k sum sqrt(n squares - sum^2), and both sides get squared.
fn is_plainly_ink(scan: Scan, x: Int, y: Int, window: Int, percent: Int) -> Bool {
  var n = i128(0), sum = i128(0), squares = i128(0)
  for near_y in max(y - window / 2, 0)..=min(y + window / 2, scan.height - 1) {
    for near_x in max(x - window / 2, 0)..=min(x + window / 2, scan.width - 1) {
      gray = i128(scan.pixels[near_y * scan.width + near_x])
      n += 1
      sum += gray
      squares += gray * gray
    }
  }

  k = i128(percent)
  left = 128 * n * (100 * n * i128(scan.pixels[y * scan.width + x]) - (100 - k) * sum)
  left < 0 or left * left < k * k * sum * sum * (n * squares - sum * sum)
}

fn scan_of(width: Int, height: Int, gray_at: fn(Int, Int) -> Int) -> Scan {
  pixels = List.filled_by(width * height, at => u8(gray_at(at % width, at / width)))
  Scan { width, height, pixels }
}

test "the marks follow the plain rule, however the work is cut up" (seed: u32) {
  var rng = random.new(seed)
  width = 1 + rng.below(if rng.below(3) == 0 { 140 } else { 12 })
  height = 1 + rng.below(14)
  darkest = rng.below(256)
  scan = scan_of(width, height, (_, _) => darkest + rng.below(256 - darkest))
  window = 3 + 2 * rng.below(5)
  faint = rng.below(30)
  strong = faint + rng.below(101 - faint)
  tiling = Tiling {
    band_rows: 1 + rng.below(9),
    batch_rows: 1 + rng.below(4),
    panel_width: 1 + rng.below(70),
  }

  marks = mark(scan, Thresholds { window, strong, faint }, tiling)
  expect marks.ink
    == bitmap_where(width, height, (x, y) => is_plainly_ink(scan, x, y, window, faint))
  expect marks.strong
    == bitmap_where(width, height, (x, y) => is_plainly_ink(scan, x, y, window, strong))
}

test "even paper of any shade has no ink" (gray: u8, window: Window) {
  marks = mark(
    scan_of(70, 5, (_, _) => gray),
    Thresholds { window, strong: 0, faint: 0 },
    Tiling.for_width(70),
  )
  expect marks.ink == Bitmap.blank(70, 5)
}

test "ink in bright light is found though it's paler than the paper in shadow" {
  scan = scan_of(200, 9, (x, _) => if x % 20 == 10 { (250 - x) / 2 } else { 250 - x })
  marks = mark(scan, Thresholds { window: 9, strong: 30, faint: 8 }, Tiling.for_width(200))
  expect marks.strong == bitmap_where(200, 9, (x, _) => x % 20 == 10)
  expect marks.ink == marks.strong
}
