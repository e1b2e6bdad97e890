// These tests run the real main on a simulated machine.
import random
import server/scenarios { CommandResult, read_file_bytes, run_command, write_file }
import ./bitmap { Bitmap }
import ./command/samples { blank_scan, ink_in, old_page, page_file, scan_file }
import ./drawings { Written, bitmap_where, bitmap_with, is_set, page_of, paragraph, scan_where }

fn with_scan(scene: fn()) {
  scenarios.run(main, autostart: false, () => {
    write_file("scan", scan_file())
    scene()
  })
}

test "the page has the strong ink, and the faint ink that connects to it" with scenarios {
  options = each("", " -j 1", " --threads 3")
  with_scan(() => {
    expect run_command("scan page{options}")
      == CommandResult { stdout: "left\ttop\twidth\theight\n2\t1\t9\t7\n" }
    expect read_file_bytes("page") == page_file("#+")
  })
}

test "the options move each threshold" with scenarios {
  (options, black) = each(("--faint 30", "#"), ("--strong 10", "#+o"), ("--strong 100", ""))
  with_scan(() => {
    expect run_command("scan page {options}").exit_code == 0
    expect read_file_bytes("page") == page_file(black)
  })
}

test "a bad option is refused" with scenarios {
  options = each("--window 4", "--window 1", "--window 1027", "--faint 31", "--strong 101", "-j 0")
  with_scan(() => {
    expect run_command("scan page {options}").exit_code == 2
    expect read_file_bytes("page") is none
  })
}

// What the command prints, and what's then in the page's file.
type Outcome { ran: CommandResult, page: List<u8>? }

fn outcome_of(scan: [u8], run: fn() -> CommandResult) -> Outcome {
  write_file("scan", scan)
  write_file("page", old_page)
  Outcome { ran: run(), page: read_file_bytes("page") }
}

const heading = "left\ttop\twidth\theight\n"

fn pgm_where(width: Int, height: Int, sample_at: fn(Int, Int) -> Int) -> Text {
  samples = scan_where(width, height, sample_at).pixels
  concat(["P5\n{width} {height}\n126\n", samples]).into_text() else panic("it's all ASCII")
}

fn pgm_of(ink: Bitmap) -> Text {
  pgm_where(ink.width, ink.height, (x, y) => if is_set(ink, x, y) { 20 } else { 110 })
}

// Checks the rows that are printed, which are given with spaces for tabs, and that the option
// doesn't change the page.
fn expect_rows(scan: Str, options: Str, rows: Str) {
  stdout = "left top width height block\n{rows}".replace(" ", "\t").trim_end() + "\n"
  from = each("scan", "-")
  with_scan(() => {
    plain = outcome_of(scan, () => run_command("scan page"))
    given = outcome_of(scan, () => run_command("{from} page {options}", input: scan))
    expect given.ran == CommandResult { stdout }
    expect given.page == plain.page and given.page != old_page.bytes
  })
}

fn two_columns() -> Text {
  left = paragraph(14, 14, [[4, 4], [3, 2, 3], [5, 3], [3]])
  pgm_of(bitmap_with(300, 136, left + paragraph(168, 27, [[3, 5], [2, 4, 2], [4, 3]])))
}

test "two columns that aren't level are read from the left" with scenarios {
  expect_rows(
    two_columns(),
    "--columns ltr",
    """
      14 14 100 12 1
      14 40 108 12 1
      14 66 100 12 1
      14 92 32 12 1
      168 27 100 12 2
      168 53 108 12 2
      168 79 88 12 2
      """,
  )
}

test "two columns that aren't level are read from the right" with scenarios {
  expect_rows(
    two_columns(),
    "--columns rtl -j 1",
    """
      168 27 100 12 1
      168 53 108 12 1
      168 79 88 12 1
      14 14 100 12 2
      14 40 108 12 2
      14 66 100 12 2
      14 92 32 12 2
      """,
  )
}

test "headings part the columns above them from those below" with scenarios {
  written = [
    paragraph(62, 12, [[9, 3]]),
    paragraph(86, 38, [[8, 2]]),
    paragraph(14, 64, [[4, 4], [3, 2, 3], [5, 3]]),
    paragraph(172, 64, [[3, 5], [2, 4, 2], [4, 3]]),
    paragraph(74, 146, [[8, 4]]),
    paragraph(14, 176, [[5, 3], [2, 3, 3], [4, 4]]),
    paragraph(172, 176, [[4, 4], [6, 2], [3]]),
  ]

  var ink = bitmap_with(300, 262, written.flat_map(block => block))
  strike = Bounds.between(14, 95, 122, 97)
  for mark in [strike, Bounds.between(146, 60, 148, 134), Bounds.between(146, 170, 148, 246)] {
    drawings.paint(edit ink, mark)
  }

  expect_rows(
    pgm_of(ink),
    "--columns ltr",
    """
      62 12 148 12 1
      86 38 124 12 1
      14 64 100 12 2
      14 90 108 12 2
      14 116 100 12 2
      172 64 100 12 3
      172 90 108 12 3
      172 116 88 12 3
      74 146 148 12 4
      14 176 100 12 5
      14 202 108 12 5
      14 228 100 12 5
      172 176 100 12 6
      172 202 100 12 6
      172 228 32 12 6
      """,
  )
}

test "a spread on a backdrop is read page by page, though only one has a heading" with scenarios {
  written = [
    paragraph(70, 34, [[8, 3]]),
    paragraph(36, 64, [[3, 3], [4, 2], [2, 4]]),
    paragraph(164, 64, [[2, 4], [3, 3], [5]]),
    paragraph(336, 40, [[4, 3], [2, 5], [3, 4], [4]]),
  ]

  ink = bitmap_with(470, 176, written.flat_map(block => block))
  scan = pgm_where(470, 176, (x, y) => {
    if not (20 <= x < 450 and 20 <= y < 156) { return 9 }
    if 288 <= x < 292 { 45 } else if is_set(ink, x, y) { 20 } else { 110 }
  })

  expect_rows(
    scan,
    "--columns rtl",
    """
      336 40 88 12 1
      336 66 88 12 1
      336 92 88 12 1
      336 118 44 12 1
      70 34 136 12 2
      164 64 76 12 3
      164 90 76 12 3
      164 116 56 12 3
      36 64 76 12 4
      36 90 76 12 4
      36 116 76 12 4
      """,
  )
}

test "each column within --leaf has its own tilt and size of letters" with scenarios {
  outside = paragraph(10, 20, [[4], [4], [4], [4]])
  falling = paragraph(100, 18, [[4, 4, 4], [3, 6, 3], [5, 3, 4]], 40)
    .map(line => Written { ..line, slope: 4 })
  rising = paragraph(310, 22, [[5, 5, 4], [4, 7, 3], [6, 4, 4], [3, 5, 6], [5, 6]], 24)
    .map(line => Written { ..line, height: 9, slope: -3 })
  scan = pgm_of(bitmap_with(490, 150, outside + falling + rising))
  expect_rows(
    scan,
    "--columns ltr --leaf 80,0,410,150",
    """
      100 18 156 18 1
      100 58 156 18 1
      100 98 156 18 1
      310 18 135 13 2
      310 42 135 13 2
      310 66 135 13 2
      310 90 135 13 2
      310 115 102 12 2
      """,
  )
}

test "spaces that line up aren't a gutter, nor is a wide gap in one line" with scenarios {
  written = paragraph(14, 14, [[4, 6, 3], [4, 5, 4], [4], [4, 7, 2]]) + paragraph(106, 66, [[5]])
  expect_rows(
    pgm_of(bitmap_with(200, 126, written)),
    "--columns ltr",
    """
      14 14 168 12 1
      14 40 168 12 1
      14 66 148 12 1
      14 92 168 12 1
      """,
  )
}

test "a blank page has no blocks" with scenarios { expect_rows(blank_scan(), "--columns rtl", "") }

test "without --columns, a line runs across both" with scenarios {
  left = paragraph(14, 14, [[4, 4], [3, 2, 3], [5, 3]])
  written = left + paragraph(168, 14, [[3, 5], [2, 4, 2], [4, 3]])
  with_scan(() => {
    write_file("scan", pgm_of(bitmap_with(300, 100, written)))
    expect run_command("scan page")
      == CommandResult { stdout: "{heading}14\t14\t254\t12\n14\t40\t262\t12\n14\t66\t242\t12\n" }
  })
}

test "any other --columns is refused by name" with scenarios {
  value = each(" 2", " LTR", " l", " ltr,rtl", "=", "")
  with_scan(() => {
    write_file("scan", blank_scan())
    ran = run_command("scan page --columns{value}")
    expect ran.exit_code == 2 and ran.stdout == "" and ran.stderr.contains("--columns")
    expect read_file_bytes("page") is none
  })
}

// Returns the rows of each block, without their numbers, which have to count up from 1.
fn blocks_printed(printed: Str) -> List<List<Text>> {
  var found = List<List<Text>>()
  for row in printed.lines()[1..] {
    (box, number) = row.cut_last('\t')
    if number?.to_int() == found.size + 1 { found.push([]) }
    expect number?.to_int() == found.size
    found[found.size - 1].push(box)
  }

  found
}

test "in any surround, each direction gives the cut scan's blocks, and the same page" (seed: u32)
    with scenarios {
  set_time_limit(120s)
  var rng = random.new(seed)
  written = [14, 110, 206].flat_map(left => {
    // Some lines are long enough to poke into a gutter, or to cross it.
    lengths =
      List.filled_by(rng.below(6), _ => List.filled(1, [2, 4, 5, 5, 5, 7, 12][rng.below(7)]))
    paragraph(left, 10 + rng.below(20), lengths)
  })

  ink = bitmap_with(380, 160, written)
  (left, top, surround) = (rng.below(70), rng.below(30), rng.below(127))
  whole = pgm_where(left + 390, top + 170, (x, y) => {
    if not (0 <= x - left < 380 and 0 <= y - top < 160) { return surround }
    if is_set(ink, x - left, y - top) { 20 } else { 110 }
  })

  command = "scan page --leaf {left},{top},380,160 --columns"
  with_scan(() => {
    plain = outcome_of(whole, () => run_command("scan page"))
    ltr = outcome_of(whole, () => run_command("{command} ltr"))
    rtl = outcome_of(whole, () => run_command("{command} rtl"))
    expected = blocks.find(page_of(ink, 64))
      .map(block => { block.lines.map(line => fields_of(line.moved_by(left, top))) })

    expect blocks_printed(ltr.ran.stdout) == expected
    expect blocks_printed(rtl.ran.stdout).sorted() == expected.sorted()
    expect ltr.page == plain.page and rtl.page == plain.page
  })
}

test "README.md's page of two columns with a heading" with scenarios {
  written = [
    paragraph(86, 12, [[9, 3]]),
    paragraph(14, 40, [[4, 4], [3, 2, 3], [5, 3]]),
    paragraph(172, 40, [[3, 5], [2, 4, 2], [4]]),
  ]

  expect_rows(
    pgm_of(bitmap_with(300, 120, written.flat_map(block => block))),
    "--columns ltr",
    """
      86 12 148 12 1
      14 40 100 12 2
      14 66 108 12 2
      14 92 100 12 2
      172 40 100 12 3
      172 66 108 12 3
      172 92 44 12 3
      """,
  )
}

// These are set in DejaVu Sans Bold.
const arabic: [u8] = embed "scans/arabic.pbm"
const bold_english: [u8] = embed "scans/bold.pbm"
const arabic_columns: [u8] = embed "scans/arabic_columns.pbm"

fn scan_from(file: [u8]) -> Text {
  ink = ink_in(copy file)
  pgm_where(ink.width, ink.height, (x, y) => if is_set(ink, x, y) { 35 } else { 110 })
}

test "one column of Arabic is one block" with scenarios {
  expect_rows(
    scan_from(arabic),
    "--columns rtl",
    """
      16 15 295 24 1
      16 59 325 24 1
      16 103 264 24 1
      16 147 334 24 1
      13 191 321 24 1
      """,
  )
}

test "one column of bold English is one block" with scenarios {
  expect_rows(
    scan_from(bold_english),
    "--columns ltr",
    """
      15 14 285 19 1
      16 52 243 15 1
      15 90 283 15 1
      16 128 294 15 1
      15 166 298 19 1
      """,
  )
}

test "two columns of Arabic are two blocks" with scenarios {
  expect_rows(
    scan_from(arabic_columns),
    "--columns rtl",
    """
      472 15 324 24 1
      469 59 347 24 1
      471 103 207 24 1
      472 147 276 24 1
      472 191 258 24 1
      15 15 348 24 2
      16 59 275 24 2
      15 103 304 24 2
      16 147 304 24 2
      16 191 337 24 2
      """,
  )
}
