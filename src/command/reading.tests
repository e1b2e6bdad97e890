// Reading a scan from a file or a pipe, which may be damaged or change meanwhile.
import sim
import server/scenarios { CommandResult, read_file_bytes, run_command, write_file }
import ../drawings { bitmap_with, is_set, paragraph }
import ./running { Outcome, on_machine, run }
import ./samples { blank_scan, old_page, page_file, pbm_of, pgm_where, scan_file, wide_scan }

test "the scan can come from standard input" with scenarios {
  outcome = run(scan_file(), from: "-")
  expect outcome.ran.exit_code == 0 and outcome.page == page_file("#+")
}

test "a missing or damaged scan leaves no page" with scenarios {
  (from, exit_code, stderr) = each(
    ("scan", 1, "ink: scan: the picture is cut short\n"),
    ("x", 2, "ink: \"x\": no such file or folder\n"),
  )
  expect run("P5 2 2 255\nabc", from: from)
    == Outcome { ran: CommandResult { exit_code, stderr }, page: none }
}

test "a file with a second picture is refused, and leaves no page" with scenarios {
  outcome = run(blank_scan().repeat(2))
  expect outcome.is_refusal(1, naming: "scan") and outcome.page is none
}

test "a scan in 16-bit color, with a note in its header, has its lines" with scenarios {
  ink = bitmap_with(140, 70, paragraph(14, 14, [[4, 4], [3, 2, 3]]))
  var scan = "P6 # a scanner's note\n140 70\n32382\n"
  for y in 0..70 {
    for x in 0..140 {
      scan.add(if is_set(ink, x, y) { "00\u{1c}\u{1c}\u{10}\u{10}" } else { "ppjjXX" })
    }
  }

  outcome = run(scan, from: "-")
  expect outcome.boxes() == [[14, 14, 100, 12], [14, 40, 108, 12]]
  expect outcome.page == pbm_of(ink)
}

test "a wide scan gives the same page from a file as from a pipe, in every format" with scenarios {
  (kind, white, pixel_bytes) =
    each(("P5", 255, 1), ("P5", 127, 1), ("P5", 40_000, 2), ("P6", 255, 3), ("P6", 65_535, 6))
  scan = wide_scan(kind, white, pixel_bytes) + each("", " \n")
  outcome = run(scan)
  expect outcome.boxes() == [[7, 0, 293, 20]]
  expect run(scan, from: "-") == outcome
}

test "a wide scan's first fault is named, and it leaves no page" with scenarios {
  whole = wide_scan("P5", 125, 1)
  (ending, message) = each(
    ("2", "the picture is cut short"),
    ("22 x", "there's more data after the picture"),
    ("2~", "a sample is above the header's maximum"),
    ("~", "a sample is above the header's maximum"),
    ("2~x", "a sample is above the header's maximum"),
  )
  expect run(whole.first_bytes(whole.size - 2) + ending)
    == Outcome { ran: CommandResult { exit_code: 1, stderr: "ink: scan: {message}\n" }, page: none }
}

// A leaf with one line of stems, which has a backdrop above it.
fn scan_on_backdrop(width: Int, first_stem: Int) -> List<u8> {
  pgm_where(width, 20, 255, (x, y) => {
    if y < 4 { 10 } else if 8 <= y < 16 and x >= first_stem and x % 5 < 2 { 90 } else { 220 }
  })
}

// Puts the scan and an old page on the machine, before `command` runs with its faults.
fn disturbed(scan: [u8], command: fn() -> CommandResult) -> Outcome {
  write_file("scan", scan)
  write_file("page", old_page)
  Outcome { ran: command(), page: read_file_bytes("page") }
}

fn Outcome.left_the_old_page(self) -> Bool {
  @ran.exit_code != 0 and @ran.stdout == "" and @page == old_page.bytes
}

test "a scan that's rewritten or cut short at any moment is read as one scan, or refused"
    with scenarios {
  (width, options) = each((100, ""), (300, ""), (300, "--leaf 0,2,300,16"))
  before = scan_on_backdrop(width, 10)
  after = each(scan_on_backdrop(width, 50), copy before[..before.size - 10 * width])
  as_before = run(before, options, existing: old_page.bytes)
  as_after = run(after, options, existing: old_page.bytes)
  expect as_before.boxes() == [[10, 8, width - 13, 8]]

  on_machine(() => {
    var operation = 0, was_changed = true, refusals = 0
    while was_changed {
      operation += 1
      outcome = disturbed(before, () => {
        (ran, change) = sim.pause_at_file_operation(
          operation,
          1m,
          () => run_command("scan page {options}"),
          _ => write_file("scan", after),
        )
        was_changed = change is not none
        ran
      })

      expect outcome == as_before or outcome == as_after or outcome.left_the_old_page()
      if outcome.ran.stderr == "ink: \"scan\": it has changed since it was read\n" { refusals += 1 }
    }

    expect refusals > 0
  })
}

test "whichever read of a scan on a backdrop fails, the old page stays" with scenarios {
  scan = scan_on_backdrop(300, 10)
  undisturbed = run(scan, existing: old_page.bytes)
  on_machine(() => {
    exit_codes = List.filled_by(250, call => {
      outcome = disturbed(scan, () => {
        scenarios.main_host().edit_disk((edit disk) => { disk.failing_calls = [call] })
        ran = run_command("scan page")
        scenarios.main_host().edit_disk((edit disk) => { disk.failing_calls = [] })
        ran
      })

      match outcome.ran.exit_code {
        2 => expect outcome.left_the_old_page()
        3 => expect outcome.page == old_page.bytes or outcome.page == undisturbed.page
        else => expect outcome == undisturbed
      }

      outcome.ran.exit_code
    })

    // Each of the 20 rows is read at least twice, and every call was tried.
    expect exit_codes.count(code => code == 2) >= 40
    expect exit_codes.has(3) and exit_codes.last_items(20).all(code => code == 0)
  })
}
