// The option --columns.
import random
import server/scenarios
import ../blocks
import ../bounds { Bounds }
import ../drawings { Written, bitmap_with, is_set, page_of, paint, paragraph }
import ./running { fields_of, moved, run }
import ./samples { blank_scan, ink_in, pgm_of, pgm_where }

// Tries a file and a pipe, and checks that the options don't change the page.
fn boxes_with(scan: [u8], options: Str) -> List<List<Int>> {
  given = run(scan, options, from: each("scan", "-"))
  expect given.page is not none and given.page == run(scan).page
  given.boxes()
}

fn two_columns() -> List<u8> {
  left = paragraph(14, 14, [[4, 4], [3, 2, 3], [5, 3], [3]])
  pgm_of(bitmap_with(300, 136, left + paragraph(168, 27, [[3, 5], [2, 4, 2], [4, 3]])))
}

test "two columns that aren't level are read from the left" with scenarios {
  expect boxes_with(two_columns(), "--columns ltr") == [
    [14, 14, 100, 12, 1],
    [14, 40, 108, 12, 1],
    [14, 66, 100, 12, 1],
    [14, 92, 32, 12, 1],
    [168, 27, 100, 12, 2],
    [168, 53, 108, 12, 2],
    [168, 79, 88, 12, 2],
  ]
}

test "two columns that aren't level are read from the right" with scenarios {
  expect boxes_with(two_columns(), "--columns rtl -j 1") == [
    [168, 27, 100, 12, 1],
    [168, 53, 108, 12, 1],
    [168, 79, 88, 12, 1],
    [14, 14, 100, 12, 2],
    [14, 40, 108, 12, 2],
    [14, 66, 100, 12, 2],
    [14, 92, 32, 12, 2],
  ]
}

test "headings part the columns above them from those below" with scenarios {
  written = [
    paragraph(62, 12, [[9, 3]]),
    paragraph(86, 38, [[8, 2]]),
    paragraph(14, 64, [[4, 4], [3, 2, 3], [5, 3]]),
    paragraph(172, 64, [[3, 5], [2, 4, 2], [4, 3]]),
    paragraph(74, 146, [[8, 4]]),
    paragraph(14, 176, [[5, 3], [2, 3, 3], [4, 4]]),
    paragraph(172, 176, [[4, 4], [6, 2], [3]]),
  ]

  var ink = bitmap_with(300, 262, written.flat_map(block => block))
  strike = Bounds.between(14, 95, 122, 97)
  for mark in [strike, Bounds.between(146, 60, 148, 134), Bounds.between(146, 170, 148, 246)] {
    paint(edit ink, mark)
  }

  expect boxes_with(pgm_of(ink), "--columns ltr") == [
    [62, 12, 148, 12, 1],
    [86, 38, 124, 12, 1],
    [14, 64, 100, 12, 2],
    [14, 90, 108, 12, 2],
    [14, 116, 100, 12, 2],
    [172, 64, 100, 12, 3],
    [172, 90, 108, 12, 3],
    [172, 116, 88, 12, 3],
    [74, 146, 148, 12, 4],
    [14, 176, 100, 12, 5],
    [14, 202, 108, 12, 5],
    [14, 228, 100, 12, 5],
    [172, 176, 100, 12, 6],
    [172, 202, 100, 12, 6],
    [172, 228, 32, 12, 6],
  ]
}

test "a spread on a backdrop is read page by page, though only one has a heading" with scenarios {
  written = [
    paragraph(70, 34, [[8, 3]]),
    paragraph(36, 64, [[3, 3], [4, 2], [2, 4]]),
    paragraph(164, 64, [[2, 4], [3, 3], [5]]),
    paragraph(336, 40, [[4, 3], [2, 5], [3, 4], [4]]),
  ]

  ink = bitmap_with(470, 176, written.flat_map(block => block))
  scan = pgm_where(470, 176, 126, (x, y) => {
    if not (20 <= x < 450 and 20 <= y < 156) { return 9 }
    if 288 <= x < 292 { 45 } else if is_set(ink, x, y) { 20 } else { 110 }
  })

  expect boxes_with(scan, "--columns rtl") == [
    [336, 40, 88, 12, 1],
    [336, 66, 88, 12, 1],
    [336, 92, 88, 12, 1],
    [336, 118, 44, 12, 1],
    [70, 34, 136, 12, 2],
    [164, 64, 76, 12, 3],
    [164, 90, 76, 12, 3],
    [164, 116, 56, 12, 3],
    [36, 64, 76, 12, 4],
    [36, 90, 76, 12, 4],
    [36, 116, 76, 12, 4],
  ]
}

test "each column within --leaf has its own tilt and size of letters" with scenarios {
  outside = paragraph(10, 20, [[4], [4], [4], [4]])
  falling = paragraph(100, 18, [[4, 4, 4], [3, 6, 3], [5, 3, 4]], 40)
    .map(line => Written { ..line, slope: 4 })
  rising = paragraph(310, 22, [[5, 5, 4], [4, 7, 3], [6, 4, 4], [3, 5, 6], [5, 6]], 24)
    .map(line => Written { ..line, height: 9, slope: -3 })
  scan = pgm_of(bitmap_with(490, 150, outside + falling + rising))
  expect boxes_with(scan, "--columns ltr --leaf 80,0,410,150") == [
    [100, 18, 156, 18, 1],
    [100, 58, 156, 18, 1],
    [100, 98, 156, 18, 1],
    [310, 18, 135, 13, 2],
    [310, 42, 135, 13, 2],
    [310, 66, 135, 13, 2],
    [310, 90, 135, 13, 2],
    [310, 115, 102, 12, 2],
  ]
}

test "spaces that line up aren't a gutter, nor is a wide gap in one line" with scenarios {
  written = paragraph(14, 14, [[4, 6, 3], [4, 5, 4], [4], [4, 7, 2]]) + paragraph(106, 66, [[5]])
  scan = pgm_of(bitmap_with(200, 126, written))
  expect boxes_with(scan, "--columns ltr")
    == [[14, 14, 168, 12, 1], [14, 40, 168, 12, 1], [14, 66, 148, 12, 1], [14, 92, 168, 12, 1]]
}

test "a heading over two columns is read before them" with scenarios {
  written = [
    paragraph(86, 12, [[9, 3]]),
    paragraph(14, 40, [[4, 4], [3, 2, 3], [5, 3]]),
    paragraph(172, 40, [[3, 5], [2, 4, 2], [4]]),
  ]

  scan = pgm_of(bitmap_with(300, 120, written.flat_map(block => block)))
  expect boxes_with(scan, "--columns ltr") == [
    [86, 12, 148, 12, 1],
    [14, 40, 100, 12, 2],
    [14, 66, 108, 12, 2],
    [14, 92, 100, 12, 2],
    [172, 40, 100, 12, 3],
    [172, 66, 108, 12, 3],
    [172, 92, 44, 12, 3],
  ]
}

test "a short line that's centered under the gutter is the last block" with scenarios {
  written = [
    paragraph(14, 14, [[4, 4], [3, 5], [5, 3]]),
    paragraph(194, 14, [[3, 5], [4, 4], [4, 3]]),
    paragraph(138, 104, [[3]]),
  ]

  scan = pgm_of(bitmap_with(320, 136, written.flat_map(block => block)))
  expect boxes_with(scan, "--columns rtl") == [
    [194, 14, 100, 12, 1],
    [194, 40, 100, 12, 1],
    [194, 66, 88, 12, 1],
    [14, 14, 100, 12, 2],
    [14, 40, 100, 12, 2],
    [14, 66, 100, 12, 2],
    [138, 104, 32, 12, 3],
  ]
}

test "a blank page has no blocks" with scenarios {
  expect boxes_with(blank_scan(), "--columns rtl") == []
}

test "without --columns, a line runs across both columns" with scenarios {
  left = paragraph(14, 14, [[4, 4], [3, 2, 3], [5, 3]])
  written = left + paragraph(168, 14, [[3, 5], [2, 4, 2], [4, 3]])
  expect run(pgm_of(bitmap_with(300, 100, written))).boxes()
    == [[14, 14, 254, 12], [14, 40, 262, 12], [14, 66, 242, 12]]
}

test "any other --columns is refused by name" with scenarios {
  value = each(" 2", " LTR", " l", " ltr,rtl", "=", "")
  outcome = run(blank_scan(), "--columns{value}")
  expect outcome.is_refusal(2, naming: "--columns") and outcome.page is none
}

// Groups the boxes by their blocks' numbers, which have to count up from 1, and leaves those out.
fn by_block(boxes: [List<Int>]) -> List<List<List<Int>>> {
  var found = List<List<List<Int>>>()
  for box in boxes {
    if box[4] == found.size + 1 { found.push([]) }
    expect box[4] == found.size
    found[found.size - 1].push(box[..4])
  }

  found
}

test "in any surround, each direction gives the cut scan's blocks, and the same page" (seed: u32)
    with scenarios {
  set_time_limit(120s)
  var rng = random.new(seed)
  written = [14, 110, 206].flat_map(left => {
    // Some lines are long enough to poke into a gutter, or to cross it.
    lengths =
      List.filled_by(rng.below(6), _ => List.filled(1, [2, 4, 5, 5, 5, 7, 12][rng.below(7)]))
    paragraph(left, 10 + rng.below(20), lengths)
  })

  ink = bitmap_with(380, 160, written)
  (left, top, surround) = (rng.below(70), rng.below(30), rng.below(127))
  whole = pgm_where(left + 390, top + 170, 126, (x, y) => {
    if not (0 <= x - left < 380 and 0 <= y - top < 160) { return surround }
    if is_set(ink, x - left, y - top) { 20 } else { 110 }
  })

  options = "--leaf {left},{top},380,160 --columns"
  (plain, ltr, rtl) = (run(whole), run(whole, "{options} ltr"), run(whole, "{options} rtl"))
  expected = blocks.find(page_of(ink, 64), :ltr)
    .map(block => { moved(block.lines.map(line => fields_of(line)), left, top) })

  expect by_block(ltr.boxes()) == expected
  expect by_block(rtl.boxes()).sorted() == expected.sorted()
  expect ltr.page == plain.page and rtl.page == plain.page
}

// These are set in DejaVu Sans Bold.
const arabic: [u8] = embed "../scans/arabic.pbm"
const bold_english: [u8] = embed "../scans/bold.pbm"
const arabic_columns: [u8] = embed "../scans/arabic_columns.pbm"

test "one column of Arabic is one block" with scenarios {
  expect boxes_with(pgm_of(ink_in(copy arabic), 35), "--columns rtl") == [
    [16, 15, 295, 24, 1],
    [16, 59, 325, 24, 1],
    [16, 103, 264, 24, 1],
    [16, 147, 334, 24, 1],
    [13, 191, 321, 24, 1],
  ]
}

test "one column of bold English is one block" with scenarios {
  expect boxes_with(pgm_of(ink_in(copy bold_english), 35), "--columns ltr") == [
    [15, 14, 285, 19, 1],
    [16, 52, 243, 15, 1],
    [15, 90, 283, 15, 1],
    [16, 128, 294, 15, 1],
    [15, 166, 298, 19, 1],
  ]
}

test "two columns of Arabic are two blocks" with scenarios {
  expect boxes_with(pgm_of(ink_in(copy arabic_columns), 35), "--columns rtl") == [
    [472, 15, 324, 24, 1],
    [469, 59, 347, 24, 1],
    [471, 103, 207, 24, 1],
    [472, 147, 276, 24, 1],
    [472, 191, 258, 24, 1],
    [15, 15, 348, 24, 2],
    [16, 59, 275, 24, 2],
    [15, 103, 304, 24, 2],
    [16, 147, 304, 24, 2],
    [16, 191, 337, 24, 2],
  ]
}
