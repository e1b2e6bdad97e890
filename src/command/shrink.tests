// The option --shrink.
import random
import server/scenarios
import ../bitmap { Bitmap }
import ../drawings { any_scene, bitmap_with, is_set, paragraph }
import ./running { Outcome, run }
import ./samples { blank_scan, file_of, ink_in, pgm_of, pgm_where, three_lines }

fn three_written_lines(width: Int, height: Int, left: Int, top: Int, pitch: Int) -> List<u8> {
  pgm_of(bitmap_with(width, height, paragraph(left, top, [[4, 4], [3, 2, 3], [5, 3]], pitch)))
}

fn Outcome.has_page_of(self, width: Int, height: Int) -> Bool {
  @page is some(page) and page.starts_with("P4\n{width} {height}\n")
}

test "--shrink 2 halves the page and the boxes" with scenarios {
  outcome = run(three_written_lines(160, 100, 14, 14, 26), "--shrink 2", from: each("scan", "-"))
  expect outcome.has_page_of(80, 50)
  expect outcome.boxes() == [[7, 7, 50, 6], [7, 20, 54, 6], [7, 33, 50, 6]]
}

test "--shrink 1 changes nothing" with scenarios {
  scan = three_written_lines(160, 100, 14, 14, 26)
  outcome = run(scan, "--shrink 1")
  expect outcome.boxes() == [[14, 14, 100, 12], [14, 40, 108, 12], [14, 66, 100, 12]]
  expect outcome == run(scan)
}

test "a small page's size is rounded up, and its boxes outward" with scenarios {
  outcome = run(three_written_lines(161, 103, 15, 13, 27), "--shrink 4", from: each("scan", "-"))
  expect outcome.has_page_of(41, 26)
  expect outcome.boxes() == [[3, 3, 26, 4], [3, 10, 28, 3], [3, 16, 26, 4]]
}

test "--leaf is in the scan's pixels, and the squares start at the scan's corner" with scenarios {
  written = [
    paragraph(10, 20, [[4], [4], [4], [4]]),
    paragraph(101, 14, [[4, 4], [3, 2, 3], [5, 3], [3]]),
    paragraph(257, 27, [[3, 5], [2, 4, 2], [4, 3]]),
  ]

  scan = pgm_of(bitmap_with(400, 136, written.flat_map(block => block)))
  outcome = run(scan, "--shrink 3 --columns rtl --leaf 80,5,320,131", from: each("scan", "-"))
  expect outcome.has_page_of(134, 46)
  expect outcome.boxes() == [
    [85, 9, 34, 4, 1],
    [85, 17, 37, 5, 1],
    [85, 26, 30, 5, 1],
    [33, 4, 34, 5, 2],
    [33, 13, 37, 5, 2],
    [33, 22, 34, 4, 2],
    [33, 30, 12, 5, 2],
  ]
}

test "a blank scan that's smaller than a square gives one white pixel" with scenarios {
  outcome = run(pgm_of(Bitmap.blank(30, 20)), "--shrink 64")
  expect outcome.boxes() == [] and outcome.page == "P4\n1 1\n\0".bytes
}

test "lines that shrink to the same pixel are each printed" with scenarios {
  outcome = run(pgm_where(62, 44, 126, three_lines), "--shrink 64", from: each("scan", "-"))
  expect outcome.has_page_of(1, 1)
  expect outcome.boxes() == [[0, 0, 1, 1], [0, 0, 1, 1], [0, 0, 1, 1]]
}

test "any other --shrink is refused by name" with scenarios {
  value = each(" 0", " 65", " -1", "=-4", " 2.5", " 2x", " 1/2", " 18446744073709551618", "=", "")
  outcome = run(blank_scan(), "--shrink{value}")
  expect outcome.is_refusal(2, naming: "--shrink") and outcome.page is none
}

test "with any other options, --shrink only maps each pixel and box to its squares" (seed: u32)
    with scenarios {
  set_time_limit(120s)
  var rng = random.new(seed)
  scan = any_scene(edit rng)
  factor = 1 + rng.below([8, 64][rng.below(2)])
  (left, top) = (rng.below(scan.width / 2 + 1), rng.below(scan.height / 2 + 1))
  leaf = ["", " --leaf {left},{top},{scan.width - left},{scan.height - top}"][rng.below(2)]
  columns = ["", " --columns ltr", " --columns rtl"][rng.below(3)]
  options = "--window {[15, 101][rng.below(2)]}{leaf}{columns}"
  full = run(file_of(scan, 1), options)
  small = run(file_of(scan, 1), "{options} --shrink {factor}")

  ink = ink_in(full.page)
  var page = Bitmap.blank((scan.width - 1) / factor + 1, (scan.height - 1) / factor + 1)
  for y in 0..scan.height {
    for x in 0..scan.width {
      if is_set(ink, x, y) { page.fill(y / factor, x / factor, x / factor + 1, true) }
    }
  }

  expect ink_in(small.page) == page

  // A box goes from its first pixel's square to its last pixel's, and keeps its block.
  boxes = small.boxes()
  expect boxes == full.boxes().map(row => {
    (x, y) = (row[0] / factor, row[1] / factor)
    (last_x, last_y) = ((row[0] + row[2] - 1) / factor, (row[1] + row[3] - 1) / factor)
    var box: List<Int> = [x, y, last_x - x + 1, last_y - y + 1]
    box.extend(row[4..])
    box
  })

  for box in boxes {
    expect 0 <= box[0] < box[0] + box[2] <= page.width
    expect 0 <= box[1] < box[1] + box[3] <= page.height
  }
}
