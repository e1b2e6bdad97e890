import random
import ./drawings { any_scene, pixels_of, scan_where }

// All that comes of a strip: its ink, its page, its faint ink and its courses.
fn Worker.outcome(
  edit self,
  scan: Source,
  top: Size,
  rows: Side,
) -> (Bitmap, Bitmap, Bitmap, List<Course>) {
  CleanStrip { traced, courses, faint } = take @clean_strip(scan, top, rows, true)
  (width, height) = (scan.width, @marks.ink.height)
  strips: List<Strip> = [faint else panic("notes were taken")]
  (
    copy @marks.ink,
    pixels_of(strokes.join([traced], width, height, rows)),
    pixels_of(Page { width, height, strip_rows: rows, strips }),
    courses,
  )
}

test "whatever strips a worker did before, it cleans a strip as a new worker would" (seed: u32) {
  var rng = random.new(seed)
  scan = Source.of(any_scene(edit rng))
  thresholds = Thresholds { window: 3 + 2 * rng.below(30), strong: 30, faint: 10 }
  rows = 8 + 8 * rng.below(3)
  count = scan.height.ceil_div(rows)
  var worker = Worker(scan.width, scan.height, thresholds), strip = 0
  for _ in 0..8 {
    strip = if rng.below(2) == 0 { (strip + 1) % count } else { rng.below(count) }
    var fresh = Worker(scan.width, scan.height, thresholds)
    expect worker.outcome(scan, strip * rows, rows) == fresh.outcome(scan, strip * rows, rows)
  }
}

test "a strip's faint ink isn't left behind on the dark ground of the next" {
  scan = Source.of(scan_where(640, 32, (x, y) => {
    if y >= 16 and not (192 <= x < 448) { 30 } else if y % 16 == 4 { 165 } else { 200 }
  }))

  thresholds = Thresholds { window: 9, strong: 30, faint: 10 }
  var worker = Worker(640, 32, thresholds), fresh = Worker(640, 32, thresholds)
  expect worker.outcome(scan, 0, 16).2.row(4).all(word => word != 0)
  expect worker.outcome(scan, 16, 16) == fresh.outcome(scan, 16, 16)
}
