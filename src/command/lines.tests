// The lines that are printed for pages with strikes, tilts, ruling and pictures.
import server/scenarios
import ../bitmap { Bitmap }
import ../drawings { Written, bitmap_where, bitmap_with, is_set, paragraph }
import ./running { run }
import ./samples { draft, draft_boxes, is_letter, old_page, pgm_of, pgm_where }

test "a struck line is one line" with scenarios {
  scan = pgm_where(110, 92, 126, (x, y) => draft(x, y, is_struck: true))
  expect run(scan, existing: old_page.bytes).boxes() == draft_boxes
}

test "two lines with a rule between them are two" with scenarios {
  scan = pgm_where(110, 56, 126, (x, y) => {
    is_rule = 12 <= x < 92 and 26 <= y < 28
    if is_rule or is_letter(x, y, 12, 7) or is_letter(x, y, 32, 7) { 20 } else { 110 }
  })

  expect run(scan).boxes() == [[12, 12, 80, 16], [12, 32, 80, 12]]
}

// These pages have no gutter, so they have to get the same boxes with `--columns` as without it.
fn boxes_either_way(ink: Bitmap) -> List<List<Int>> {
  scan = pgm_of(ink)
  boxes = run(scan).boxes()
  expect run(scan, "--columns ltr").boxes() == boxes.map(box => box + [1])
  boxes
}

// Two entries at the left and their sums at the right, which are `lower` by so many rows.
fn account(lower: Int, slope: Int) -> Bitmap {
  bitmap_with(800, 130, [
    Written { left: 14, top: 14, words: [3, 4, 3], slope },
    Written { left: 640, top: 14 + lower, words: [4, 3, 3], slope },
    Written { left: 14, top: 66, words: [4, 2, 4], slope },
    Written { left: 640, top: 66 + lower, words: [3, 5], slope },
  ])
}

test "level lines that alternate between left and right each have a box" with scenarios {
  expect boxes_either_way(account(26, 0))
    == [[14, 14, 132, 12], [640, 40, 132, 12], [14, 66, 132, 12], [640, 92, 100, 12]]
}

test "on a tilted page, an entry and its sum share one box" with scenarios {
  expect boxes_either_way(account(25, 4)) == [[14, 14, 758, 42], [14, 66, 726, 41]]
}

// Each letter is an n, 20 pixels tall.
fn is_word(x: Int, y: Int, left: Int, top: Int, letters: Int) -> Bool {
  (across, down) = ((x - left) % 24, y - top)
  is_inside = left <= x < left + 24 * letters and 0 <= down < 20 and across < 17
  is_inside and (down < 3 or across < 4 or across >= 13)
}

// Adds rules that run right down the page from each of `lefts`, and right across it from `top` on.
fn ruled(ink: Bitmap, lefts: [Int], top: Int, pitch: Int, thickness: Int) -> Bitmap {
  bitmap_where(ink.width, ink.height, (x, y) => {
    is_level_rule = y >= top and (y - top) % pitch < thickness
    is_set(ink, x, y) or is_level_rule or lefts.any(left => 0 <= x - left < thickness)
  })
}

test "a blank sheet of squared paper has no lines" with scenarios {
  sheet = ruled(Bitmap.blank(240, 200), List.filled_by(10, at => 14 + 24 * at), 14, 24, 2)
  expect boxes_either_way(sheet) == []
}

test "a written sheet of squared paper has just its own lines, which take in the ruling beside them"
    with scenarios {
  ink = bitmap_where(800, 640, (x, y) => is_word(x, y, 100, 140, 20) or is_word(x, y, 100, 220, 20))
  expect boxes_either_way(ruled(ink, List.filled_by(19, at => 50 + 40 * at), 50, 40, 2))
    == [[80, 111, 513, 80], [80, 191, 513, 80]]
}

test "double margins give the same lines as single ones" with scenarios {
  ink = bitmap_with(400, 420, paragraph(70, 54, [[5, 6, 5, 4], [4, 5, 6]], 196))
  margins = [10, 380, 20, 370][..each(2, 4)]
  expect boxes_either_way(ruled(ink, margins, 10, 98, 3)) == [[70, 54, 260, 12], [70, 250, 192, 12]]
}

test "a short entry in a ruled ledger has its box, as it does without the upright rules"
    with scenarios {
  ink = bitmap_with(640, 320, paragraph(60, 54, [[6, 5, 6, 5, 6, 5], [3], [5, 6, 5, 6, 5, 6]], 98))
  uprights = [10, 560, 590, 620][..each(0, 4)]
  expect boxes_either_way(ruled(ink, uprights, 10, 98, 2))
    == [[60, 54, 432, 12], [60, 152, 32, 12], [60, 250, 432, 12]]
}

test "each line beside a hatched picture has its own box" with scenarios {
  (slant, tops) = (each(0, 1), List.filled_by(7, number => 100 + 60 * number))
  ink = bitmap_where(1400, 600, (x, y) => {
    is_hatched = 700 <= x < 1000 and 80 <= y < 520 and (x + slant * y) % 10 < 3
    is_hatched or tops.any(top => is_word(x, y, 50, top, 20))
  })

  boxes = boxes_either_way(ink)
  expect boxes.size == 7
  for number, box in boxes {
    expect box[0] == 50 and box[2] >= 473
    expect tops[number] - 40 <= box[1] <= tops[number]
    expect tops[number] + 20 <= box[1] + box[3] <= tops[number] + 60
  }
}

test "lines beside slanted hatching each take in the part of it that's beside them" with scenarios {
  ink = bitmap_with(400, 150, paragraph(14, 20, [[4, 4, 4], [3, 5, 3, 3], [4, 5, 3], [4, 4]], 30))
  page = bitmap_where(400, 150, (x, y) => {
    is_set(ink, x, y) or (260 <= x < 380 and 10 <= y < 140 and (x + y) % 6 < 2)
  })

  expect run(pgm_of(page)).boxes()
    == [[14, 10, 366, 31], [14, 41, 366, 30], [14, 71, 366, 30], [14, 101, 366, 39]]
}
