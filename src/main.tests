// The command's main job. The tests of each other feature are in command/.
import server/scenarios
import ./command/running { run }
import ./command/samples { page_file, pbm_of, pgm_of, pgm_where, scan_file }
import ./drawings { bitmap_where, bitmap_with, is_set, paragraph }

test "the page has the strong ink, and the faint ink that connects to it" with scenarios {
  outcome = run(scan_file(), each("", "-j 1", "--threads 3"))
  expect outcome.boxes() == [[2, 1, 9, 7]]
  expect outcome.page == page_file("#+")
}

test "the options move each threshold" with scenarios {
  (options, black) = each(("--faint 30", "#"), ("--strong 10", "#+o"), ("--strong 100", ""))
  outcome = run(scan_file(), options)
  expect outcome.ran.exit_code == 0 and outcome.page == page_file(black)
}

test "a faint tail is kept if it touches a letter and passes --faint, and a dot always is"
    with scenarios {
  (options, keeps_tail) = each(("", true), ("--faint 30", false))
  var strong = bitmap_with(160, 110, paragraph(14, 14, [[4, 4], [4, 4], [5, 3]], 32))
  strong.fill(74, 40, 41, true)
  tail = bitmap_where(160, 110, (x, y) => 114 <= x < 122 and 22 <= y < 24)
  scan = pgm_where(160, 110, 126, (x, y) => {
    is_adrift = 116 <= x < 122 and 54 <= y < 56
    if is_set(strong, x, y) { 20 } else if is_set(tail, x, y) or is_adrift { 88 } else { 110 }
  })

  outcome = run(scan, options)
  expect outcome.boxes()
    == [[14, 14, if keeps_tail { 108 } else { 100 }, 12], [14, 46, 100, 12], [14, 74, 100, 16]]
  expect outcome.page == pbm_of(bitmap_where(160, 110, (x, y) => {
    is_set(strong, x, y) or (keeps_tail and is_set(tail, x, y))
  }))
}

test "a faded page has no lines until --strong is lowered" with scenarios {
  ink = bitmap_with(160, 100, paragraph(14, 14, [[4, 4], [3, 2, 3], [5, 3]]))
  expect run(pgm_of(ink, 84)).boxes() == []

  outcome = run(pgm_of(ink, 84), "--strong 15")
  expect outcome.boxes() == [[14, 14, 100, 12], [14, 40, 108, 12], [14, 66, 100, 12]]
  expect outcome.page == pbm_of(ink)
}

test "a bad option is refused" with scenarios {
  options = each("--window 4", "--window 1", "--window 1027", "--faint 31", "--strong 101", "-j 0")
  outcome = run(scan_file(), options)
  expect outcome.ran.exit_code == 2 and outcome.page is none
}
