// The command's main job. The tests of each other feature are in command/.
import server/scenarios
import ./command/running { run }
import ./command/samples { page_file, scan_file }

test "the page has the strong ink, and the faint ink that connects to it" with scenarios {
  outcome = run(scan_file(), each("", "-j 1", "--threads 3"))
  expect outcome.boxes() == [[2, 1, 9, 7]]
  expect outcome.page == page_file("#+")
}

test "the options move each threshold" with scenarios {
  (options, black) = each(("--faint 30", "#"), ("--strong 10", "#+o"), ("--strong 100", ""))
  outcome = run(scan_file(), options)
  expect outcome.ran.exit_code == 0 and outcome.page == page_file(black)
}

test "a bad option is refused" with scenarios {
  options = each("--window 4", "--window 1", "--window 1027", "--faint 31", "--strong 101", "-j 0")
  outcome = run(scan_file(), options)
  expect outcome.ran.exit_code == 2 and outcome.page is none
}
