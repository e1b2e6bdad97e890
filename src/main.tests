// These tests run the real main on a simulated machine.
import random
import server/scenarios { CommandResult, read_file_bytes, run_command, write_file }
import ./bitmap { Bitmap }
import ./command/samples { blank_scan, file_of, old_page, page_file, scan_file, three_lines }
import ./drawings { Written, bitmap_where, bitmap_with, is_set, page_of, paragraph, scan_where }

fn with_scan(scene: fn()) {
  scenarios.run(main, autostart: false, () => {
    write_file("scan", scan_file())
    scene()
  })
}

test "the page has the strong ink, and the faint ink that connects to it" with scenarios {
  options = each("", " -j 1", " --threads 3")
  with_scan(() => {
    expect run_command("scan page{options}")
      == CommandResult { stdout: "left\ttop\twidth\theight\n2\t1\t9\t7\n" }
    expect read_file_bytes("page") == page_file("#+")
  })
}

test "the options move each threshold" with scenarios {
  (options, black) = each(("--faint 30", "#"), ("--strong 10", "#+o"), ("--strong 100", ""))
  with_scan(() => {
    expect run_command("scan page {options}").exit_code == 0
    expect read_file_bytes("page") == page_file(black)
  })
}

test "a bad option is refused" with scenarios {
  options = each("--window 4", "--window 1", "--window 1027", "--faint 31", "--strong 101", "-j 0")
  with_scan(() => {
    expect run_command("scan page {options}").exit_code == 2
    expect read_file_bytes("page") is none
  })
}

// What the command prints, and what's then in the page's file.
type Outcome { ran: CommandResult, page: List<u8>? }

fn outcome_of(scan: [u8], run: fn() -> CommandResult) -> Outcome {
  write_file("scan", scan)
  write_file("page", old_page)
  Outcome { ran: run(), page: read_file_bytes("page") }
}

const heading = "left\ttop\twidth\theight\n"

fn pgm_where(width: Int, height: Int, sample_at: fn(Int, Int) -> Int) -> Text {
  samples = scan_where(width, height, sample_at).pixels
  concat(["P5\n{width} {height}\n126\n", samples]).into_text() else panic("it's all ASCII")
}

fn pgm_of(ink: Bitmap) -> Text {
  pgm_where(ink.width, ink.height, (x, y) => if is_set(ink, x, y) { 20 } else { 110 })
}

// Checks the rows that are printed, which are given with spaces for tabs, and that the option
// doesn't change the page.
fn expect_rows(scan: Str, options: Str, rows: Str) {
  stdout = "left top width height block\n{rows}".replace(" ", "\t").trim_end() + "\n"
  from = each("scan", "-")
  with_scan(() => {
    plain = outcome_of(scan, () => run_command("scan page"))
    given = outcome_of(scan, () => run_command("{from} page {options}", input: scan))
    expect given.ran == CommandResult { stdout }
    expect given.page == plain.page and given.page != old_page.bytes
  })
}

fn two_columns() -> Text {
  left = paragraph(14, 14, [[4, 4], [3, 2, 3], [5, 3], [3]])
  pgm_of(bitmap_with(300, 136, left + paragraph(168, 27, [[3, 5], [2, 4, 2], [4, 3]])))
}

test "two columns that aren't level are read from the left" with scenarios {
  expect_rows(
    two_columns(),
    "--columns ltr",
    """
      14 14 100 12 1
      14 40 108 12 1
      14 66 100 12 1
      14 92 32 12 1
      168 27 100 12 2
      168 53 108 12 2
      168 79 88 12 2
      """,
  )
}

test "two columns that aren't level are read from the right" with scenarios {
  expect_rows(
    two_columns(),
    "--columns rtl -j 1",
    """
      168 27 100 12 1
      168 53 108 12 1
      168 79 88 12 1
      14 14 100 12 2
      14 40 108 12 2
      14 66 100 12 2
      14 92 32 12 2
      """,
  )
}

test "headings part the columns above them from those below" with scenarios {
  written = [
    paragraph(62, 12, [[9, 3]]),
    paragraph(86, 38, [[8, 2]]),
    paragraph(14, 64, [[4, 4], [3, 2, 3], [5, 3]]),
    paragraph(172, 64, [[3, 5], [2, 4, 2], [4, 3]]),
    paragraph(74, 146, [[8, 4]]),
    paragraph(14, 176, [[5, 3], [2, 3, 3], [4, 4]]),
    paragraph(172, 176, [[4, 4], [6, 2], [3]]),
  ]

  var ink = bitmap_with(300, 262, written.flat_map(block => block))
  strike = Bounds.between(14, 95, 122, 97)
  for mark in [strike, Bounds.between(146, 60, 148, 134), Bounds.between(146, 170, 148, 246)] {
    drawings.paint(edit ink, mark)
  }

  expect_rows(
    pgm_of(ink),
    "--columns ltr",
    """
      62 12 148 12 1
      86 38 124 12 1
      14 64 100 12 2
      14 90 108 12 2
      14 116 100 12 2
      172 64 100 12 3
      172 90 108 12 3
      172 116 88 12 3
      74 146 148 12 4
      14 176 100 12 5
      14 202 108 12 5
      14 228 100 12 5
      172 176 100 12 6
      172 202 100 12 6
      172 228 32 12 6
      """,
  )
}

test "a spread on a backdrop is read page by page, though only one has a heading" with scenarios {
  written = [
    paragraph(70, 34, [[8, 3]]),
    paragraph(36, 64, [[3, 3], [4, 2], [2, 4]]),
    paragraph(164, 64, [[2, 4], [3, 3], [5]]),
    paragraph(336, 40, [[4, 3], [2, 5], [3, 4], [4]]),
  ]

  ink = bitmap_with(470, 176, written.flat_map(block => block))
  scan = pgm_where(470, 176, (x, y) => {
    if not (20 <= x < 450 and 20 <= y < 156) { return 9 }
    if 288 <= x < 292 { 45 } else if is_set(ink, x, y) { 20 } else { 110 }
  })

  expect_rows(
    scan,
    "--columns rtl",
    """
      336 40 88 12 1
      336 66 88 12 1
      336 92 88 12 1
      336 118 44 12 1
      70 34 136 12 2
      164 64 76 12 3
      164 90 76 12 3
      164 116 56 12 3
      36 64 76 12 4
      36 90 76 12 4
      36 116 76 12 4
      """,
  )
}

test "each column within --leaf has its own tilt and size of letters" with scenarios {
  outside = paragraph(10, 20, [[4], [4], [4], [4]])
  falling = paragraph(100, 18, [[4, 4, 4], [3, 6, 3], [5, 3, 4]], 40)
    .map(line => Written { ..line, slope: 4 })
  rising = paragraph(310, 22, [[5, 5, 4], [4, 7, 3], [6, 4, 4], [3, 5, 6], [5, 6]], 24)
    .map(line => Written { ..line, height: 9, slope: -3 })
  scan = pgm_of(bitmap_with(490, 150, outside + falling + rising))
  expect_rows(
    scan,
    "--columns ltr --leaf 80,0,410,150",
    """
      100 18 156 18 1
      100 58 156 18 1
      100 98 156 18 1
      310 18 135 13 2
      310 42 135 13 2
      310 66 135 13 2
      310 90 135 13 2
      310 115 102 12 2
      """,
  )
}

test "spaces that line up aren't a gutter, nor is a wide gap in one line" with scenarios {
  written = paragraph(14, 14, [[4, 6, 3], [4, 5, 4], [4], [4, 7, 2]]) + paragraph(106, 66, [[5]])
  expect_rows(
    pgm_of(bitmap_with(200, 126, written)),
    "--columns ltr",
    """
      14 14 168 12 1
      14 40 168 12 1
      14 66 148 12 1
      14 92 168 12 1
      """,
  )
}

test "a blank page has no blocks" with scenarios { expect_rows(blank_scan(), "--columns rtl", "") }

test "without --columns, a line runs across both" with scenarios {
  left = paragraph(14, 14, [[4, 4], [3, 2, 3], [5, 3]])
  written = left + paragraph(168, 14, [[3, 5], [2, 4, 2], [4, 3]])
  with_scan(() => {
    write_file("scan", pgm_of(bitmap_with(300, 100, written)))
    expect run_command("scan page")
      == CommandResult { stdout: "{heading}14\t14\t254\t12\n14\t40\t262\t12\n14\t66\t242\t12\n" }
  })
}

test "any other --columns is refused by name" with scenarios {
  value = each(" 2", " LTR", " l", " ltr,rtl", "=", "")
  with_scan(() => {
    write_file("scan", blank_scan())
    ran = run_command("scan page --columns{value}")
    expect ran.exit_code == 2 and ran.stdout == "" and ran.stderr.contains("--columns")
    expect read_file_bytes("page") is none
  })
}

// Returns the rows of each block, without their numbers, which have to count up from 1.
fn blocks_printed(printed: Str) -> List<List<Text>> {
  var found = List<List<Text>>()
  for row in printed.lines()[1..] {
    (box, number) = row.cut_last('\t')
    if number?.to_int() == found.size + 1 { found.push([]) }
    expect number?.to_int() == found.size
    found[found.size - 1].push(box)
  }

  found
}

test "in any surround, each direction gives the cut scan's blocks, and the same page" (seed: u32)
    with scenarios {
  set_time_limit(120s)
  var rng = random.new(seed)
  written = [14, 110, 206].flat_map(left => {
    // Some lines are long enough to poke into a gutter, or to cross it.
    lengths =
      List.filled_by(rng.below(6), _ => List.filled(1, [2, 4, 5, 5, 5, 7, 12][rng.below(7)]))
    paragraph(left, 10 + rng.below(20), lengths)
  })

  ink = bitmap_with(380, 160, written)
  (left, top, surround) = (rng.below(70), rng.below(30), rng.below(127))
  whole = pgm_where(left + 390, top + 170, (x, y) => {
    if not (0 <= x - left < 380 and 0 <= y - top < 160) { return surround }
    if is_set(ink, x - left, y - top) { 20 } else { 110 }
  })

  command = "scan page --leaf {left},{top},380,160 --columns"
  with_scan(() => {
    plain = outcome_of(whole, () => run_command("scan page"))
    ltr = outcome_of(whole, () => run_command("{command} ltr"))
    rtl = outcome_of(whole, () => run_command("{command} rtl"))
    expected = blocks.find(page_of(ink, 64))
      .map(block => { block.lines.map(line => fields_of(line.moved_by(left, top))) })

    expect blocks_printed(ltr.ran.stdout) == expected
    expect blocks_printed(rtl.ran.stdout).sorted() == expected.sorted()
    expect ltr.page == plain.page and rtl.page == plain.page
  })
}

test "README.md's page of two columns with a heading" with scenarios {
  written = [
    paragraph(86, 12, [[9, 3]]),
    paragraph(14, 40, [[4, 4], [3, 2, 3], [5, 3]]),
    paragraph(172, 40, [[3, 5], [2, 4, 2], [4]]),
  ]

  expect_rows(
    pgm_of(bitmap_with(300, 120, written.flat_map(block => block))),
    "--columns ltr",
    """
      86 12 148 12 1
      14 40 100 12 2
      14 66 108 12 2
      14 92 100 12 2
      172 40 100 12 3
      172 66 108 12 3
      172 92 44 12 3
      """,
  )
}

fn three_written_lines(width: Int, height: Int, left: Int, top: Int, pitch: Int) -> Text {
  pgm_of(bitmap_with(width, height, paragraph(left, top, [[4, 4], [3, 2, 3], [5, 3]], pitch)))
}

// Checks what's printed, which is given with spaces for tabs, and the saved page's size.
fn expect_shrunk(scan: Str, options: Str, size: Str, printed: Str) {
  from = each("scan", "-")
  with_scan(() => {
    given = outcome_of(scan, () => run_command("{from} page {options}", input: scan))
    expect given.ran == CommandResult { stdout: printed.replace(" ", "\t") + "\n" }
    expect given.page is some(page) and page.starts_with("P4\n{size}\n")
  })
}

test "--shrink 2 halves the page and the boxes" with scenarios {
  expect_shrunk(
    three_written_lines(160, 100, 14, 14, 26),
    "--shrink 2",
    "80 50",
    """
      left top width height
      7 7 50 6
      7 20 54 6
      7 33 50 6
      """,
  )
}

test "--shrink 1 changes nothing" with scenarios {
  scan = three_written_lines(160, 100, 14, 14, 26)
  with_scan(() => {
    given = outcome_of(scan, () => run_command("scan page --shrink 1"))
    expect given.ran.stdout == "{heading}14\t14\t100\t12\n14\t40\t108\t12\n14\t66\t100\t12\n"
    expect given == outcome_of(scan, () => run_command("scan page"))
  })
}

test "a small page's size is rounded up, and its boxes outward" with scenarios {
  expect_shrunk(
    three_written_lines(161, 103, 15, 13, 27),
    "--shrink 4",
    "41 26",
    """
      left top width height
      3 3 26 4
      3 10 28 3
      3 16 26 4
      """,
  )
}

test "--leaf is in the scan's pixels, and the squares start at the scan's corner" with scenarios {
  written = [
    paragraph(10, 20, [[4], [4], [4], [4]]),
    paragraph(101, 14, [[4, 4], [3, 2, 3], [5, 3], [3]]),
    paragraph(257, 27, [[3, 5], [2, 4, 2], [4, 3]]),
  ]

  expect_shrunk(
    pgm_of(bitmap_with(400, 136, written.flat_map(block => block))),
    "--shrink 3 --columns rtl --leaf 80,5,320,131",
    "134 46",
    """
      left top width height block
      85 9 34 4 1
      85 17 37 5 1
      85 26 30 5 1
      33 4 34 5 2
      33 13 37 5 2
      33 22 34 4 2
      33 30 12 5 2
      """,
  )
}

test "a blank scan that's smaller than a square gives one white pixel" with scenarios {
  scan = pgm_of(Bitmap.blank(30, 20))
  with_scan(() => {
    expect outcome_of(scan, () => run_command("scan page --shrink 64"))
      == Outcome { ran: CommandResult { stdout: heading }, page: copy "P4\n1 1\n\0".bytes }
  })
}

test "lines that shrink to the same pixel are each printed" with scenarios {
  expect_shrunk(
    pgm_where(62, 44, (x, y) => three_lines(x, y)),
    "--shrink 64",
    "1 1",
    "left top width height\n0 0 1 1\n0 0 1 1\n0 0 1 1",
  )
}

test "any other --shrink is refused by name" with scenarios {
  value = each(" 0", " 65", " -1", "=-4", " 2.5", " 2x", " 1/2", " 18446744073709551618", "=", "")
  with_scan(() => {
    write_file("scan", blank_scan())
    ran = run_command("scan page --shrink{value}")
    expect ran.exit_code == 2 and ran.stdout == "" and ran.stderr.contains("--shrink")
    expect read_file_bytes("page") is none
  })
}

// Reads a page that the command saved.
fn pixels_in(file: List<u8>?) -> Bitmap {
  (size, some(rows)) = (file else panic("a page"))[3..].cut('\n') else panic("a header")
  [width, height] = size.split(' ').filter_map(part => part.to_int()) else panic("a size")
  expect rows.size == height * width.ceil_div(8)
  bitmap_where(
    width,
    height,
    (x, y) => (rows[y * width.ceil_div(8) + x / 8] >> (7 - x % 8)) & 1 == 1,
  )
}

fn numbers_printed(printed: Str) -> List<List<Int>> {
  printed.lines()[1..].map(row => row.split('\t').filter_map(part => part.to_int()))
}

test "with any other options, --shrink only maps each pixel and box to its squares" (seed: u32)
    with scenarios {
  set_time_limit(120s)
  var rng = random.new(seed)
  scan = drawings.any_scene(edit rng)
  factor = 1 + rng.below([8, 64][rng.below(2)])
  (left, top) = (rng.below(scan.width / 2 + 1), rng.below(scan.height / 2 + 1))
  leaf = ["", " --leaf {left},{top},{scan.width - left},{scan.height - top}"][rng.below(2)]
  columns = ["", " --columns ltr", " --columns rtl"][rng.below(3)]
  command = "scan page --window {[15, 101][rng.below(2)]}{leaf}{columns}"
  with_scan(() => {
    full = outcome_of(file_of(scan, 1), () => run_command(command))
    small = outcome_of(file_of(scan, 1), () => run_command("{command} --shrink {factor}"))
    expect full.ran.exit_code == 0 and small.ran.exit_code == 0

    ink = pixels_in(full.page)
    var page = Bitmap.blank((scan.width - 1) / factor + 1, (scan.height - 1) / factor + 1)
    for y in 0..scan.height {
      for x in 0..scan.width {
        if is_set(ink, x, y) { page.fill(y / factor, x / factor, x / factor + 1, true) }
      }
    }

    expect pixels_in(small.page) == page

    // A box goes from its first pixel's square to its last pixel's, and keeps its block.
    boxes = numbers_printed(small.ran.stdout)
    expect boxes == numbers_printed(full.ran.stdout).map(row => {
      (x, y) = (row[0] / factor, row[1] / factor)
      (last_x, last_y) = ((row[0] + row[2] - 1) / factor, (row[1] + row[3] - 1) / factor)
      var box: List<Int> = [x, y, last_x - x + 1, last_y - y + 1]
      box.extend(row[4..])
      box
    })

    for box in boxes {
      expect 0 <= box[0] < box[0] + box[2] <= page.width
      expect 0 <= box[1] < box[1] + box[3] <= page.height
    }
  })
}

// These are set in DejaVu Sans Bold.
const arabic: [u8] = embed "scans/arabic.pbm"
const bold_english: [u8] = embed "scans/bold.pbm"
const arabic_columns: [u8] = embed "scans/arabic_columns.pbm"

fn scan_from(file: [u8]) -> Text {
  ink = pixels_in(copy file)
  pgm_where(ink.width, ink.height, (x, y) => if is_set(ink, x, y) { 35 } else { 110 })
}

test "one column of Arabic is one block" with scenarios {
  expect_rows(
    scan_from(arabic),
    "--columns rtl",
    """
      16 15 295 24 1
      16 59 325 24 1
      16 103 264 24 1
      16 147 334 24 1
      13 191 321 24 1
      """,
  )
}

test "one column of bold English is one block" with scenarios {
  expect_rows(
    scan_from(bold_english),
    "--columns ltr",
    """
      15 14 285 19 1
      16 52 243 15 1
      15 90 283 15 1
      16 128 294 15 1
      15 166 298 19 1
      """,
  )
}

test "two columns of Arabic are two blocks" with scenarios {
  expect_rows(
    scan_from(arabic_columns),
    "--columns rtl",
    """
      472 15 324 24 1
      469 59 347 24 1
      471 103 207 24 1
      472 147 276 24 1
      472 191 258 24 1
      15 15 348 24 2
      16 59 275 24 2
      15 103 304 24 2
      16 147 304 24 2
      16 191 337 24 2
      """,
  )
}
