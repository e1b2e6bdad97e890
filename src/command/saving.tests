// Which files the page may replace, and what's left if it can't be saved.
import random
import server/scenarios { CommandResult, check_all_or_nothing, write_file }
import ./running { on_machine, run }
import ./samples { blank_scan, old_page, page_file, scan_file, wide_scan }

test "the scan is never overwritten" with scenarios {
  outcome = run(scan_file(), to: "./scan")
  expect outcome.ran
    == CommandResult { exit_code: 2, stderr: "ink: the page would overwrite the scan in ./scan\n" }
  expect outcome.page == scan_file().into_bytes()
}

test "no other file that holds a scan is overwritten, however the scan comes in" with scenarios {
  (kind, white, pixel_bytes) = each(("P5", 255, 1), ("P5", 40_000, 2), ("P6", 255, 3))
  other = wide_scan(kind, white, pixel_bytes)
  (from, scan) = each(("-", other), ("-", scan_file()), ("scan", scan_file()))
  outcome = run(scan, from: from, to: "other", existing: other.bytes)
  expect outcome.ran == CommandResult {
    exit_code: 2,
    stderr: "ink: the page would overwrite other, which isn't an earlier page\n",
  }

  expect outcome.page == other.bytes
}

test "a master in another format isn't overwritten when its conversion is piped in" with scenarios {
  master = "II*\0\u{8}\0\0\0 the only copy".bytes
  outcome = run(scan_file(), from: "-", to: "master.tif", existing: master)
  expect outcome.is_refusal(2, naming: "master.tif") and outcome.page == master
}

// It's "P4" and a line feed, with a few of its bytes changed, and then it's cut short or goes on.
fn draw_near_page(edit rng: random.Rng) -> List<u8> {
  likely = " \t\n\u{b}\u{c}\r#Pp1456".bytes
  var contents = copy "P4\n".bytes
  for _ in 0..rng.below(3) {
    byte = if rng.below(3) == 0 { u8(rng.below(256)) } else { likely[rng.below(likely.size)] }
    contents[rng.below(3)] = byte
  }

  contents.extend(List.filled_by(20, _ => u8(rng.below(256))))
  contents.truncate([0, 1, 2, 3, 23, 23, 23][rng.below(7)])
  contents
}

test "a file is replaced exactly when it's empty or an earlier page" (seed: u32) with scenarios {
  var rng = random.new(seed)
  contents = draw_near_page(edit rng)
  is_page = ["P4 ", "P4\t", "P4\n", "P4\u{c}", "P4\r"].any(start => contents.starts_with(start))
  outcome = run(scan_file(), from: ["scan", "-"][rng.below(2)], to: "target", existing: contents)
  if contents.is_empty() or is_page {
    expect outcome.ran.exit_code == 0 and outcome.page == page_file("#+")
  } else {
    expect outcome.is_refusal(2, naming: "target") and outcome.page == contents
  }
}

test "a file that only begins somewhat as a page does isn't replaced" with scenarios {
  contents = each("P", "P4", "P50 notes", "P45 notes", "P4# notes", " P4\n", "P1\n1 1\n0", "\n")
  outcome = run(scan_file(), existing: contents.bytes)
  expect outcome.ran.exit_code == 2 and outcome.page == contents.bytes
}

test "an empty file or an earlier page is replaced" with scenarios {
  contents = each("", "P4\n1 1\n ", "P4\n1 1\n\0", "P4 ")
  outcome = run(scan_file(), existing: contents.bytes)
  expect outcome.ran.exit_code == 0 and outcome.page == page_file("#+")
}

test "a page that can't be saved is reported" with scenarios {
  outcome = run(each(scan_file(), blank_scan()), to: "missing/page")
  expect outcome.is_refusal(3, naming: "saved") and outcome.page is none
}

test "whatever fails, the page is the old one or the new one" with scenarios {
  set_time_limit(120s)
  scan = each(scan_file(), wide_scan("P5", 255, 1))
  options = each("", " --shrink 3")
  on_machine(() => {
    write_file("scan", scan)
    write_file("page", old_page)
    check_all_or_nothing("scan page{options}")
  })
}
