// These tests run the real main on a simulated machine.
import server/scenarios {
  CommandResult, check_all_or_nothing, read_file_bytes, run_command, write_file,
}
import ./drawings { bitmap_of }

// # is strong ink, + is faint ink that connects to it, and o is faint ink that doesn't.
const drawing = """
  ....................
  ..#.................
  ....................
  ..#....#.......o....
  ..#....#.......o....
  ..#..++#.......o....
  ..#++..#............
  ..#....#+++.........
  ....................
  """

// Out of 127, the paper is 120, faint ink is 100 and strong ink is 50, which are all ASCII.
fn scan_file() -> Text {
  var file = "P5 20 9 127\n"
  for pixel in drawing.replace("\n", "").bytes {
    file.add(match pixel {
      '.' => "x"
      '#' => "2"
      else => "d"
    })
  }

  file
}

fn page_file(black: Str) -> List<u8> {
  var file = List<u8>()
  netpbm.encode(bitmap_of(drawing, black), piece => file.extend(piece))
  file
}

fn with_scan(scene: fn()) {
  scenarios.run(main, autostart: false, () => {
    write_file("scan", scan_file())
    scene()
  })
}

test "the page has the strong ink, and the faint ink that connects to it" with scenarios {
  options = each("", " -j 1", " --threads 3")
  with_scan(() => {
    expect run_command("scan page{options}")
      == CommandResult { stdout: "left\ttop\twidth\theight\n2\t1\t9\t7\n" }
    expect read_file_bytes("page") == page_file("#+")
  })
}

test "the scan can come from standard input" with scenarios {
  with_scan(() => {
    expect run_command("- page", input: scan_file()).exit_code == 0
    expect read_file_bytes("page") == page_file("#+")
  })
}

test "the options move each threshold" with scenarios {
  (options, black) = each(("--faint 30", "#"), ("--strong 10", "#+o"), ("--strong 100", ""))
  with_scan(() => {
    expect run_command("scan page {options}").exit_code == 0
    expect read_file_bytes("page") == page_file(black)
  })
}

test "a bad option is refused" with scenarios {
  options = each("--window 4", "--window 1", "--window 1027", "--faint 31", "--strong 101", "-j 0")
  with_scan(() => {
    expect run_command("scan page {options}").exit_code == 2
    expect read_file_bytes("page") is none
  })
}

test "a missing or damaged scan leaves no page" with scenarios {
  with_scan(() => {
    write_file("short", "P5 2 2 255\nabc")
    expect run_command("short page")
      == CommandResult { exit_code: 1, stderr: "ink: short: the picture is cut short\n" }
    expect run_command("x page")
      == CommandResult { exit_code: 2, stderr: "ink: \"x\": no such file or folder\n" }
    expect read_file_bytes("page") is none
  })
}

test "the scan is never overwritten" with scenarios {
  with_scan(() => {
    expect run_command("scan ./scan")
      == CommandResult { exit_code: 2, stderr: "ink: the page would overwrite the scan\n" }
    expect read_file_bytes("scan") == scan_file().into_bytes()
  })
}

test "a page that can't be saved is reported" with scenarios {
  with_scan(() => { expect run_command("scan missing/page").exit_code == 3 })
}

test "whatever fails, the page is the old one or the new one" with scenarios {
  with_scan(() => {
    write_file("page", "old")
    check_all_or_nothing("scan page")
  })
}
