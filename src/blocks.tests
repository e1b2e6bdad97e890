import random
import ./bitmap { Bitmap }
import ./bounds { Bounds }
import ./drawings { Written, bitmap_where, bitmap_with, column, is_set, page_of }

fn blocks_on(bitmap: Bitmap, direction: Direction = :ltr) -> List<List<Bounds>> {
  find(page_of(bitmap, 70), direction).map(block => block.lines)
}

fn boxes_of(written: [List<Written>]) -> List<List<Bounds>> {
  written.map(block => block.map(line => line.bounds()))
}

fn page_with(written: [List<Written>]) -> Bitmap {
  boxes = boxes_of(written).flat_map(block => block)
  (width, height) =
    (boxes.map(box => box.right()).max() else 0, boxes.map(box => box.bottom()).max() else 0)
  bitmap_with(width + 20, height + 20, written.flat_map(block => block))
}

fn expect_blocks(written: [List<Written>]) {
  expect blocks_on(page_with(written)) == boxes_of(written)
}

fn expect_one_block(bitmap: Bitmap) {
  expect blocks_on(bitmap) == [lines.find(page_of(bitmap, 70))]
}

test "a blank page has no blocks" { expect blocks_on(Bitmap.blank(100, 100)) == [] }

test "a gutter is at least twice as wide as the small letters are tall" {
  (height, spare) = (each(9, 12, 30), each(-3, -1, 0, 1))
  first = column(20, 20, [5, 5, 5], height)
  written = [first, column(first[0].bounds().right() + 2 * height + spare, 20, [5, 5, 5], height)]
  if spare >= 0 { expect_blocks(written) } else { expect_one_block(page_with(written)) }
}

test "a gutter has at least three lines on each side" {
  (left_count, right_count) = (each(1, 2, 3, 9), each(1, 2, 3, 9))
  written = [
    column(20, 20, List.filled(left_count, 5)),
    column(150, 20, List.filled(right_count, 5)),
  ]
  if min(left_count, right_count) >= 3 {
    expect_blocks(written)
  } else {
    expect_one_block(page_with(written))
  }
}

test "a short column between long ones is a block, and its spaces aren't a gutter" {
  (long, space) = (List.filled(12, 5), each(12, 16, 22))
  written = [
    column(20, 20, long),
    column(120, 20, [3, 3, 3]),
    column(152 + space, 20, [3, 3, 3]),
    column(260, 20, long),
  ]
  expect blocks_on(page_with(written)).map(block => block.size) == [12, 3, 12]
}

test "each column has its own size of letters" {
  expect_blocks([column(20, 20, [5, 5, 4], 36), column(270, 30, [12, 12, 11, 12, 3], 9)])
}

test "lines that poke far into a gutter from both sides stay in their columns" {
  var right = column(180, 20, [5, 5, 5, 5])
  right[2] = Written { ..right[2], left: 96, words: [12] }
  expect_blocks([column(20, 20, [5, 12, 5, 5]), right])
}

test "a line's dots stay with it, however far it pokes" {
  var bitmap = page_with([column(20, 20, [5, 12, 5, 5]), column(200, 20, [5, 5, 5])])
  drawings.paint(edit bitmap, Bounds.sized(156, 41, 2, 2))
  drawings.paint(edit bitmap, Bounds.sized(164, 56, 2, 2))
  expect blocks_on(bitmap)[0][1] == Bounds.between(20, 41, 166, 58)
}

// Its lines are about `width` wide, but the last may be short.
fn any_column(edit rng: random.Rng, left: Int, top: Int, width: Int, height: Int) -> List<Written> {
  (count, pitch) = (3 + rng.below(4), 2 * height + rng.below(height))
  List.filled_by(count, number => {
    letters = width / height - 1 - rng.below(2)
    first = 2 + rng.below(letters - 3)
    is_short = number == count - 1 and rng.below(2) == 0
    words: List<Int> = if is_short { [first] } else { [first, letters - first] }
    Written { left, top: top + number * pitch, words, height }
  })
}

test "any columns are read in order, from either side, though they aren't level" (seed: u32) {
  var rng = random.new(seed), left = 20
  written = List.filled_by(1 + rng.below(6), _ => {
    height = [9, 12, 15][rng.below(3)]
    (top, width) = (20 + rng.below(40), (8 + rng.below(8)) * height)
    drawn = any_column(edit rng, left, top, width, height)
    left += width + 2 * height + rng.below(40)
    drawn
  })

  expect_blocks(written)
  expect blocks_on(page_with(written), :rtl) == boxes_of(written).reversed()
}

fn two_columns(top: Int) -> List<List<Written>> {
  [column(20, top, [9, 9, 8]), column(170, top + 5, [9, 8, 4])]
}

test "a heading stays one line, wherever its space falls" {
  (left, height) = (each(0..60), each(12, 27))
  heading = Written { left: 60 + left, top: 20, words: [72 / height, 72 / height], height }
  expect_blocks([[heading]] + two_columns(70))
}

test "a heading with a wide space in the gutter stays one line" {
  page = page_with([column(70, 20, [6]), column(160, 20, [6])] + two_columns(50))
  expect blocks_on(page) == [[Bounds.between(70, 20, 228, 32)]] + boxes_of(two_columns(50))
}

test "a heading whose spaces are all wide stays one line, even if one is at a column's edge" {
  left = each(0..64)
  words = [0, 1, 2, 3].map(number => Written { left: left + 64 * number, top: 20, words: [4] })
  expect blocks_on(page_with([words] + two_columns(50)))
    == [[Bounds.between(left, 20, left + 236, 32)]] + boxes_of(two_columns(50))
}

test "a line that pokes almost to its neighbor stays in its column" {
  expect_blocks([column(20, 20, [9, 12, 9]), column(each(176, 180), 20, [9, 9, 9])])
}

test "a short heading needn't reach the columns" {
  expect_blocks([column(each(120, 130, 140), 20, [3])] + two_columns(50))
}

test "columns that are too short are one block with the lines around them" {
  expect_one_block(page_with([
    column(20, 20, [20, 20]),
    column(20, 72, [9, 9]),
    column(170, 72, [9, 9]),
    column(20, 124, [20]),
  ]))
}

test "a long passage doesn't hide the columns below it, whose gutters needn't line up" {
  passage = column(20, 20, List.filled(15, 21))
  three = [20, 110, 200].map(left => column(left, 550, [5, 5, 4]))
  expect_blocks([passage] + two_columns(420) + [column(20, 515, [21])] + three)
}

// Sections of columns with headings between them, in a page that's 480 wide. It's returned as it's
// read from each side.
fn any_page(edit rng: random.Rng, left: Int) -> (List<List<Written>>, List<List<Written>>) {
  var ltr = List<List<Written>>(), rtl = List<List<Written>>(), top = 20 + rng.below(20)
  first = rng.below(2)
  for number in first..first + 2 + rng.below(3) {
    count = if number % 2 == 0 { 1 } else { 2 + rng.below(2) }
    section = List.filled_by(count, at => if count == 1 {
      column(left + rng.below(60), top, List.filled(1 + rng.below(3), 30 + rng.below(4)))
    } else {
      any_column(edit rng, left + at * 480 / count, top + rng.below(20), 480 / count - 36, 12)
    })

    top = section.flat_map(block => block).map(line => line.top + 20 + rng.below(20)).max() else top
    ltr.extend(section)
    rtl.extend(section.reversed())
  }

  (ltr, rtl)
}

test "a spread is read page by page, and each page section by section" (seed: u32) {
  var rng = random.new(seed)
  pages = List.filled_by(1 + rng.below(2), number => any_page(edit rng, 20 + 520 * number))
  written = pages.flat_map(page => page.0)
  expect_blocks(written)
  expect blocks_on(page_with(written), :rtl) == boxes_of(pages.reversed().flat_map(page => page.1))
}

// The blocks that are found once some other marks are added.
fn blocks_with(written: [List<Written>], is_marked: fn(Int, Int) -> Bool) -> List<List<Bounds>> {
  ink = page_with(written)
  blocks_on(bitmap_where(ink.width, ink.height, (x, y) => is_set(ink, x, y) or is_marked(x, y)))
}

test "a rule down the narrowest gutter is in no box, even if it's double" {
  written = [column(20, 20, [9, 9, 9]), column(148, 20, [9, 9, 9])]
  (left, right, step) = each((135, 137, 1), (132, 140, 1), (133, 140, 3))
  expect blocks_with(written, (x, _) => left <= x < right and (x - left) % step == 0)
    == boxes_of(written)
}

// A wider one can hide a whole letter, and what's left looks like two lines that poke.
test "a fold runs through a heading, and doesn't break it or stretch its box" {
  (left, width) = (each(136..156), each(1..=5))
  written = [[Written { left: 60, top: 50, words: [7, 6] }]] + two_columns(80)
  expect blocks_with(written, (x, _) => left <= x < left + width) == boxes_of(written)
}

test "no fold or specks close a gutter or make a line, however it's frayed" (seed: u32) {
  var rng = random.new(seed)
  written = [any_column(edit rng, 20, 40, 120, 12), any_column(edit rng, 200, 50, 120, 12)]
  (core, fringe, specks) = (1 + rng.below(8), 1 + rng.below(5), rng.below(10))
  found = blocks_with(written, (x, _) => {
    outside = (x - 170).abs() - core
    outside < 0 or rng.below(fringe) > outside or (outside < 4 and rng.below(100) < specks)
  })

  expect found == boxes_of(written)
}

test "no ruling closes a gutter or makes a line, even if it crosses a fold" (seed: u32) {
  var rng = random.new(seed)
  (thickness, offset, fraying) = (1 + rng.below(3), 12 + rng.below(3), rng.below(2) * rng.below(40))
  written = [column(20, 20, [9, 9, 9, 9]), column(170 + rng.below(40), 20, [9, 9, 9, 4])]
  has_fold = rng.below(2) == 0
  found = blocks_with(written, (x, y) => {
    row = (y - 20 - offset).floor_mod(26)
    row < thickness or (row == thickness and rng.below(100) < fraying) or (has_fold and x == 147)
  })

  expect found.map(block => block.size) == [4, 4]
  for number, block in boxes_of(written) {
    for at, line in block {
      box = found[number][at]
      expect box.left() <= line.left() and line.right() <= box.right()
      expect box.top() <= line.top() and line.bottom() <= box.bottom() <= line.top() + 26
    }
  }
}

test "a small note in a gutter is read once, beside a rule" {
  (left, rule) = (each(130..200), 215)
  note = Written { left, top: 140, words: [2], height: 9 }
  written = [column(20, 20, [7, 7, 7, 7]) + [note], column(330, 20, [7, 7, 7, 7])]
  found = blocks_with(written, (x, y) => x == rule and y < 120).flat_map(block => block)
  expect found.size == 9 and found.has(note.bounds())
}

// Each line is moved `lean` columns to the right for every hundred rows, and drops by `slope`.
fn askew(written: [List<Written>], lean: Int, slope: Int) -> List<List<Written>> {
  written.map(block => block.map(line => Written {
    ..line,
    left: 100 + line.left + lean * line.top / 100,
    top: 100 + line.top + slope * line.left / 100,
    slope,
  }))
}

test "a narrow gutter can lean further than it's wide, with a rule down it" {
  (lean, has_rule) = (each(-9, -4, 2, 9), each(false, true))
  columns = [20, 160].map(left => column(left, 20, List.filled(30, 9)))
  written = askew(columns, lean, each(0, -lean))
  expect blocks_with(written, (x, y) => has_rule and x == 242 + lean * (y - 100) / 100)
    == boxes_of(written)
}

test "a spread that lies askew is read as a straight one is" (seed: u32) {
  var rng = random.new(seed)
  slope = rng.below(17) - 8
  pages = List.filled_by(1 + rng.below(2), number => any_page(edit rng, 20 + 520 * number).0)
  expect_blocks(askew(pages.flat_map(page => page), -slope * rng.below(2), slope))
}

test "wide spaces that line up in a column don't hide the gutter beside it" {
  first_words = column(20, 20, [4, 4, 9, 4])
  second_words = [20, 46].map(top => Written { left: 82, top, words: [4] })
  found = blocks_on(page_with([first_words, second_words, column(170, 20, [9, 9, 9])]))
  expect found.map(block => block.map(line => line.right()))
    == [[126, 126, 124, 64], [274, 274, 274]]
}

test "two lines are too few, though one has smaller marks within it" {
  var bitmap = page_with([
    [Written { left: 20, top: 20, words: [2, 2], height: 24 }],
    column(20, 60, [9]),
    column(200, 20, [9, 9, 9]),
  ])
  for left in [68, 72, 76] { drawings.paint(edit bitmap, Bounds.sized(left, 26, 1, 8)) }

  expect_one_block(bitmap)
}

test "a lone letter at the end of a line isn't wiped as a rule or a dash" {
  written = [column(20, 20, [9, 9, 9]), column(220, 20, [9, 9, 9])]
  (left, right) = each((142, 149), (142, 144), (136, 138))
  found = blocks_with(written, (x, y) => left <= x < right and 46 <= y < 58)
  expect found[0][1] == Bounds.between(20, 46, right, 58)
}

test "a patch of grain or a seal is no column, and has no gutter" (seed: u32) {
  var rng = random.new(seed)
  ink = bitmap_with(500, 400, any_column(edit rng, 20, 20, 200, 15))
  (left, top) = [(280, 20), (rng.below(300), 280)][rng.below(2)]
  (is_seal, percent, step) = (rng.below(4) == 0, rng.below(50), 4 + rng.below(16))
  expect_one_block(bitmap_where(500, 400, (x, y) => {
    if not (left <= x < left + 200 and top <= y < top + 120) { return is_set(ink, x, y) }
    if not is_seal { return rng.below(100) < percent }
    ((x - left - 100).pow(2) + (y - top - 60).pow(2)).isqrt() % step < 2
  }))
}

test "columns are found though the letters waver as they would by hand" (seed: u32) {
  var rng = random.new(seed)
  letters =
    [20, 260].flat_map(left => column(left, 20, [8, 8, 8, 8], 24)).flat_map(line => line.letters())
  wavering = letters.map(letter => {
    Written {
      left: letter.left(),
      top: letter.top() + rng.below(5),
      words: [1],
      height: 23 + rng.below(4),
    }
  })

  expect blocks_on(page_with([wavering])).map(block => block.size) == [4, 4]
}

test "specks in a gutter make no line and are in no box, though they're in pairs" (seed: u32) {
  var rng = random.new(seed)
  written = [column(20, 20, [9, 9, 9]), column(170, 20, [9, 9, 9, 9, 9, 9])]
  var bitmap = page_with(written)
  for top in 0..bitmap.height - 6 by 8 {
    (left, size) = (134 + rng.below(12), 1 + rng.below(6))
    for x in [left, left + 8] {
      drawings.paint(edit bitmap, Bounds.sized(x, top, size, size))
    }
  }

  expect blocks_on(bitmap) == boxes_of(written)
}

test "a note in a gutter is still read if it's too small to be a phrase" {
  written = [column(20, 20, [7, 7, 7, 7]), column(330, 20, [7, 7, 7, 7, 7, 7, 7])]
  left = each(190..240)
  found = blocks_with(written, (x, y) => x - left is 0 | 3 | 6 and 196 <= y < 201)
  expect found.flat_map(block => block).filter(line => line.top() > 190)
    == [Bounds.between(left, 196, left + 7, 201)]
}

test "a column's third line can be one letter" {
  expect_blocks([column(20, 20, [9, 9, 1]), column(170, 20, [9, 9, 1])])
}

test "a large letter in a gutter is neither wiped as a rule nor cut in two" {
  letter = Written { left: each(130..210), top: 120, words: [1], height: 48 }
  found = blocks_on(page_with([column(20, 20, [7, 7, 7]), [letter], column(270, 20, [7, 7, 7])]))
  expect found.flat_map(block => block).filter(line => line.top() >= 120) == [letter.bounds()]
}

test "however lines lie about a gutter, each is in just one box" (seed: u32) {
  var rng = random.new(seed)
  stagger = rng.below(2) * rng.below(26)
  var written = List<Written>()
  for number in 0..3 + rng.below(10) {
    top = 20 + 30 * number
    (first, second) = ([3, 8, 9, 9, 9, 11, 13][rng.below(7)], [0, 0, 0, 0, 1, 3][rng.below(6)])
    if rng.below(6) == 0 {
      written.push(Written { left: 20 + rng.below(150), top, words: [2 + rng.below(6), 3] })
    } else {
      written.push(Written { left: 20, top, words: [first] })
      written.push(Written { left: 220 - 12 * second, top: top + stagger / 2, words: [9] })
    }
  }

  found = blocks_on(page_with([written]))
  for line in written {
    box = line.bounds()
    expect found.sum(block => block.count(printed => printed.has(box))) >= 1
    expect found.count(block => block.any(printed => printed.meets(box))) == 1
  }
}

fn Bounds.has(self, other: Bounds) -> Bool {
  @left() <= other.left()
    and other.right() <= @right()
    and @top() <= other.top()
    and other.bottom() <= @bottom()
}

fn Bounds.meets(self, other: Bounds) -> Bool {
  @left() < other.right()
    and other.left() < @right()
    and @top() < other.bottom()
    and other.top() < @bottom()
}

test "a heading over two of three columns leaves the third whole, though a line runs under all" {
  expect_blocks([
    column(40, 20, [17]),
    column(20, 50, [9, 9, 9]),
    column(160, 50, [9, 9, 9]),
    column(300, 20, [9, 9, 9, 9]),
    column(40, 130, [28]),
  ])
}

test "a broken rule down a gutter is in no box" {
  spare = each(0, 3, 8)
  written = [column(20, 20, [9, 9, 9]), column(148 + 2 * spare, 20, [9, 9, 9])]
  dash = each(2, 6, 12, 20, 30)
  expect blocks_with(written, (x, y) => x - spare is 135 | 136 and y % (dash + 3) < dash)
    == boxes_of(written)
}

// Draws a line that's at most `width` wide and 12 tall. It starts with square letters, but any
// others may be solid blobs, or as low and flat as Arabic's. A word's letters may be joined.
fn write_any_script(edit rng: random.Rng, edit bitmap: Bitmap, left: Int, top: Int, width: Int) {
  var x = left
  while x + 48 <= left + width {
    (start, is_joined) = (x, rng.below(2) == 0)
    for _ in 0..3 {
      kind = if start == left { 0 } else { rng.below(4) }
      (across, down) = [(8, 12), (12, 12), (11, 11), (13, 7)][kind]
      drawings.paint(edit bitmap, Bounds.between(x, top + 12 - down, x + across, top + 12))
      if kind == 0 {
        drawings.paint(edit bitmap, Bounds.between(x + 2, top + 2, x + 6, top + 10), false)
      }

      x += across + 3
    }

    if is_joined {
      drawings.paint(edit bitmap, Bounds.between(start, top + 10, x - 3, top + 12))
    }

    x += 3 + rng.below(6)
  }
}

// Returns one or two columns, each by itself on a page of the same size.
fn columns_in_any_script(edit rng: random.Rng) -> List<Bitmap> {
  (count, width, rows) = (1 + rng.below(2), 200 + rng.below(200), 3 + rng.below(6))
  pitch = width + 30 + rng.below(30)
  List.filled_by(count, number => {
    var bitmap = Bitmap.blank(40 + count * pitch, 40 + 30 * rows)
    for row in 0..rows {
      write_any_script(edit rng, edit bitmap, 20 + number * pitch, 20 + 30 * row, width)
    }

    bitmap
  })
}

test "in any script or weight, each column has the boxes that it has alone" (seed: u32) {
  var rng = random.new(seed)
  columns = columns_in_any_script(edit rng)
  page = bitmap_where(
    columns[0].width,
    columns[0].height,
    (x, y) => columns.any(alone => is_set(alone, x, y)),
  )
  expect blocks_on(page) == columns.map(alone => lines.find(page_of(alone, 70)))
}

test "in any script, each line is in a box of its own block, though it stands on ruling" (
  seed: u32,
) {
  var rng = random.new(seed)
  columns = columns_in_any_script(edit rng)
  thickness = 1 + rng.below(2)
  found = blocks_on(bitmap_where(columns[0].width, columns[0].height, (x, y) => {
    (y >= 32 and (y - 32) % 30 < thickness) or columns.any(alone => is_set(alone, x, y))
  }))

  expect found.size == columns.size
  for number, alone in columns {
    written = lines.find(page_of(alone, 70))
    expect found[number].size == written.size
    for at, line in written { expect found[number][at].has(line) }
  }
}

test "a page number in line with the gutter is a block, though it's one thin digit between dashes" {
  (middle, top) = (each(160..=170), each(10, 140))
  written = [column(20, 50, [9, 9, 9]), column(206, 50, [9, 9, 9])]
  var bitmap = bitmap_with(330, 170, written.flat_map(block => block))
  for y in 0..18 {
    bitmap.fill(top + y, middle + 3 - y / 3, middle + 5 - y / 3, true)
  }

  for (left, y, width) in [(-6, 0, 11), (-22, 10, 7), (14, 10, 7)] {
    drawings.paint(edit bitmap, Bounds.sized(middle + left, top + y, width, 2))
  }

  var expected = boxes_of(written)
  number = Bounds.between(middle - 22, top, middle + 21, top + 18)
  expected.insert(if top < 50 { 0 } else { 2 }, [number])
  expect blocks_on(bitmap) == expected
}

test "on squared paper, a heading and its columns have just their own lines" {
  written = [[Written { left: 60, top: 20, words: [7, 6] }]] + two_columns(60)
  found = blocks_with(written, (x, y) => x % 24 is 2 | 3 or y % 26 is 2 | 3)
  expect found.map(block => block.size) == [1, 3, 3]
  for number, block in boxes_of(written) {
    for at, line in block { expect found[number][at].has(line) }
  }
}
