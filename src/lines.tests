import random
import ./bitmap { Bitmap }
import ./drawings { Written, bitmap_of, bitmap_where, bitmap_with, page_of }
import ./plain/lines as plain_lines

fn lines_on(bitmap: Bitmap) -> List<Bounds> { find(page_of(bitmap, 70)) }

test "a blank page has no lines" { expect lines_on(Bitmap.blank(100, 100)) == [] }

test "dots belong to the line below them, and specks and rules to none" {
  page = bitmap_of("""
    ........................
    ..#...#.................
    ........................
    ..#.#.#.#...............
    ..#.#.#.#.............#.
    ..#.#.#.#...............
    ..#.#.#.#...............
    ........................
    ........................
    ...#.#..................
    ........................
    .#.#.#..................
    .#.#.#..................
    .#.#.#..................
    .#.#.#..................
    ........................
    ........................
    ........................
    ........................
    ........................
    ########################
    """)
  expect lines_on(page) == [Bounds.between(2, 1, 9, 7), Bounds.between(1, 9, 6, 15)]
}

test "two lines stay apart when a descender joins them" {
  page = bitmap_of("""
    #.#.#.#
    #.#.#.#
    #.#.#.#
    #.#.#.#
    ..#....
    ..#....
    #.#.#..
    #.#.#..
    #.#.#..
    #.#.#..
    """)
  expect lines_on(page) == [Bounds.between(0, 0, 7, 5), Bounds.between(0, 5, 5, 10)]
}

test "a ruled margin is no part of a line" {
  page = bitmap_where(120, 60, (x, y) => x == 2 or (x >= 40 and x % 4 == 0 and 10 <= y % 30 < 20))
  expect lines_on(page) == [Bounds.between(40, 10, 117, 20), Bounds.between(40, 40, 117, 50)]
}

test "whatever is on a page, each box is inside it" (seed: u32) {
  var rng = random.new(seed)
  width = 1 + rng.below(300)
  densities = List.filled_by(1 + rng.below(12), _ => rng.below(11).pow(2))
  page = bitmap_where(width, densities.size * 3, (_, y) => rng.below(100) < densities[y / 3])
  for line in lines_on(page) {
    expect 0 <= line.left() < line.right() <= width
      and 0 <= line.top() < line.bottom() <= page.height
  }
}

test "tilted lines are told apart, though no blank row lies between them" {
  drop = each(-50, -23, 0, 9, 50)
  page = bitmap_where(641, 200, (x, y) => {
    level_y = y - 60 - drop * x / 640
    x % 5 == 0 and 0 <= level_y < 72 and level_y % 24 < 12
  })

  expect lines_on(page) == [60, 84, 108].map(top => {
    Bounds.between(0, top + min(drop, 0), 641, top + 12 + max(drop, 0))
  })
}

test "tall accents aren't a line of their own" {
  page = bitmap_where(60, 20, (x, y) => (y < 5 and x % 12 == 0) or (7 <= y < 19 and x % 4 == 0))
  expect lines_on(page) == [Bounds.between(0, 0, 57, 19)]
}

test "a scanner's level black border doesn't hide the tilt of the writing" {
  page = bitmap_where(641, 200, (x, y) => {
    level_y = y - 60 - 40 * x / 640
    y < 30 or (x % 5 == 0 and 0 <= level_y < 72 and level_y % 24 < 12)
  })

  expect lines_on(page) == [60, 84, 108].map(top => Bounds.between(0, top, 641, top + 52))
}

test "scattered specks aren't a line" {
  expect lines_on(bitmap_where(60, 20, (x, y) => 5 <= y < 11 and x % 30 == 5 * (y - 5))) == []
}

test "a hatched picture doesn't hide the writing below it" {
  page = bitmap_where(200, 140, (x, y) => if y < 90 {
    (x + y) % 6 == 0
  } else {
    x % 4 == 0 and y % 20 < 10
  })

  expect lines_on(page).last_items(2)
    == [100, 120].map(top => Bounds.between(0, top, 197, top + 10))
}

test "a line isn't lost if the ruling under it has a frayed edge" {
  page = bitmap_where(200, 60, (x, y) => match y % 30 {
    10..=19 => x < 40 and x % 4 == 0
    20 => y < 30 and x % 2 == 0
    21 => true
    else => false
  })

  expect lines_on(page).map(line => (line.top(), line.bottom())) == [(10, 22), (40, 52)]
}

test "a paragraph's short last line isn't lost between double ruled margins" {
  page = bitmap_where(240, 100, (x, y) => {
    right = if y < 60 { 200 } else { 64 }
    x is 2 | 6 | 232 | 236 or (40 <= x < right and x % 4 == 0 and y < 90 and 10 <= y % 30 < 20)
  })

  expect lines_on(page).map(line => (line.left(), line.right())) == [(40, 197), (40, 197), (40, 61)]
}

test "a very short line isn't lost beside margins that are too short to be erased as ruling" {
  page = bitmap_where(240, 62, (x, y) => {
    right = if y < 40 { 200 } else { 52 }
    x is 2 | 3 | 6 | 7 or (40 <= x < right and x % 4 < 2 and 5 <= y % 20 < 15)
  })

  expect ruling.erased(page_of(page, 70)) is none
  expect lines_on(page) == [(5, 198), (25, 198), (45, 50)].map(
    ((top, right)) => Bounds.between(40, top, right, top + 10)
  )
}

test "a descender stays with its line, though a stem above looked like a ruled margin" {
  page = bitmap_where(60, 60, (x, y) => {
    (x == 8 and y < 42) or (x % 4 == 0 and (y < 10 or 20 <= y < 30 or 44 <= y < 54))
  })

  expect lines_on(page).map(line => (line.top(), line.bottom())) == [(0, 15), (15, 42), (44, 54)]
}

test "the descenders of a line that was cropped off don't join the next line" {
  page = bitmap_where(200, 40, (x, y) => (y < 8 and x % 50 == 0) or (16 <= y < 28 and x % 4 == 0))
  expect lines_on(page) == [Bounds.between(0, 16, 197, 28)]
}

test "a bar that fills out a short line doesn't make it ruling" {
  page = bitmap_where(400, 50, (x, y) => {
    10 <= y % 25 < 20 and if y < 25 or x < 20 { x % 4 == 0 } else { true }
  })

  expect lines_on(page).map(line => (line.top(), line.bottom())) == [(10, 20), (35, 45)]
}

test "a speck isn't a line just because another is level with it" {
  page = bitmap_where(200, 60, (x, y) => {
    (10 <= y < 20 and x % 4 == 0) or (40 <= y < 44 and (20 <= x < 24 or x == 180))
  })

  expect lines_on(page) == [Bounds.between(0, 10, 197, 20)]
}

// Level lines of stems, with a wide margin all around. The first two lines are full, and any other
// may be one short word.
type Passage { lines: List<Bounds>, letter_height: Int, spacing: Int, width: Int, height: Int }

const margin = 90

fn Passage.new(edit rng: random.Rng) -> Passage {
  (letter_height, spacing) = (8 + rng.below(7), 4 + rng.below(3))
  pitch = 2 * letter_height + 4 + rng.below(10)
  lines = List.filled_by(2 + rng.below(4), number => {
    stems = if number < 2 or rng.below(2) == 0 { 50 } else { 5 + rng.below(10) }
    top = margin + number * pitch
    Bounds.between(margin, top, margin + (stems - 1) * spacing + 2, top + letter_height)
  })

  (width, height) = (2 * margin + 50 * spacing, 2 * margin + lines.size * pitch)
  Passage { lines, letter_height, spacing, width, height }
}

fn Bounds.has(self, x: Int, y: Int) -> Bool { @left() <= x < @right() and @top() <= y < @bottom() }

fn Passage.has_ink(self, x: Int, y: Int) -> Bool {
  @lines.any(line => line.has(x, y)) and (x - margin) % @spacing < 2
}

// The lines that are found once some other marks are added.
fn Passage.lines_with(self, is_marked: fn(Int, Int) -> Bool) -> List<Bounds> {
  lines_on(bitmap_where(@width, @height, (x, y) => @has_ink(x, y) or is_marked(x, y)))
}

test "no picture above the writing changes its lines" (seed: u32) {
  var rng = random.new(seed)
  passage = Passage(edit rng)
  (height, step, kind) = (45 + rng.below(40), 3 + rng.below(20), rng.below(5))
  width = height / 2 + rng.below(3 * height)
  found = passage.lines_with(
    (x, y) => x < width and y < height and match kind {
      0 => x % step < 2
      1 => (x + y) % step < 2
      2 => ((x - width / 2).pow(2) + (y - height / 2).pow(2)).isqrt() % step < 2
      3 => rng.below(step) == 0
      else => true
    }
  )

  expect found.filter(line => line.bottom() > height) == passage.lines
}

// Each line that was written has a box around it, which reaches no other, and there are no more.
fn Passage.expect_a_box_each(self, found: [Bounds]) {
  expect found.size == @lines.size
  for number, line in found {
    expect line.joined_with(@lines[number]) == line
    expect @lines.count(other => other.top() < line.bottom() and line.top() < other.bottom()) == 1
  }
}

test "no ruling above or below the letters loses a line, however it's frayed" (seed: u32) {
  var rng = random.new(seed)
  passage = Passage(edit rng)
  thickness = 1 + rng.below(2)
  offset = [-thickness - 1, passage.letter_height + 1][rng.below(2)]
  frays = passage.lines.map(_ => (rng.below(100), rng.below(100)))
  passage.expect_a_box_each(passage.lines_with((x, y) => {
    number =
      passage.lines.find_where(line => -1 <= y - line.top() - offset <= thickness) else return false

    row = y - passage.lines[number].top() - offset
    percent = if row < 0 {
      frays[number].0
    } else if row < thickness {
      100
    } else {
      frays[number].1
    }

    x >= margin / 2 and rng.below(100) < percent
  }))
}

test "no upright rules beside the writing lose a line" (seed: u32) {
  var rng = random.new(seed)
  passage = Passage(edit rng)
  (top, bottom) = (rng.below(margin - 4), passage.height - rng.below(margin))
  columns = List.filled_by(1 + rng.below(10), _ => {
    inward = rng.below(margin / 2)
    if rng.below(2) == 0 { inward } else { passage.width - 1 - inward }
  })

  passage.expect_a_box_each(passage.lines_with((x, y) => top <= y < bottom and columns.has(x)))
}

test "no specks that lie well apart make a line" (seed: u32) {
  var rng = random.new(seed)
  passage = Passage(edit rng)
  specks = List.filled_by(passage.width / 70, place => {
    (left, top) = (70 * place + rng.below(10), 20 + rng.below(10))
    Bounds.between(left, top, left + 1 + rng.below(9), top + 1 + rng.below(9))
  })

  expect passage.lines_with((x, y) => specks.any(speck => speck.has(x, y))) == passage.lines
}

// A level stroke that moves down by up to `waver` rows and back, a row for every `step` columns.
type Stroke { top: Int, thickness: Int, waver: Int, step: Int }

fn Stroke.has(self, x: Int, y: Int) -> Bool {
  drop = (x / @step % (2 * @waver + 1) - @waver).abs()
  0 <= y - @top - drop < @thickness
}

// It keeps to the rows `top..bottom`.
fn Stroke.within(edit rng: random.Rng, top: Int, bottom: Int) -> Stroke {
  thickness = 1 + rng.below(bottom - top)
  waver = rng.below(min(bottom - top - thickness, 2) + 1)
  spare = bottom - top - thickness - waver
  Stroke { top: top + rng.below(spare + 1), thickness, waver, step: 3 + rng.below(40) }
}

// The same as `lines_with`, on a page whose right edge is `drop` rows lower than its left.
fn Passage.tilted_lines_with(self, drop: Int, is_marked: fn(Int, Int) -> Bool) -> List<Bounds> {
  lines_on(bitmap_where(@width, @height, (x, row) => {
    y = row - drop * x / @width
    @has_ink(x, y) or is_marked(x, y)
  }))
}

test "striking any of the lines through changes no box" (seed: u32) {
  var rng = random.new(seed)
  passage = Passage(edit rng)
  drop = rng.below(2) * (rng.below(41) - 20)
  struck = passage.lines.filter(_ => rng.below(2) == 0)
  strokes = struck.map(line => Stroke.within(edit rng, line.top() + 3, line.bottom() - 3))
  found = passage.tilted_lines_with(drop, (x, y) => {
    struck.find_where(line => line.has(x, y)) is some(number) and strokes[number].has(x, y)
  })

  expect found == passage.tilted_lines_with(drop, (_, _) => false)
}

test "no rule joins two lines, though it touches one and some stems of the other" (seed: u32) {
  var rng = random.new(seed)
  var passage = Passage(edit rng)
  passage.lines.truncate(2 + rng.below(2))
  (above, below) = (passage.lines[0].bottom(), passage.lines[1].top())
  spared = rng.below(2)
  rule = Stroke.within(edit rng, above + spared, below - 1 + spared)
  stems_apart = (8 + rng.below(8)) * passage.spacing
  found = passage.lines_with((x, y) => {
    is_stem = above <= y < below and (x - margin) % stems_apart < 2
    margin <= x < passage.lines[0].right() and (is_stem or rule.has(x, y))
  })

  expect found.size == passage.lines.size
  for number, line in found { expect line.joined_with(passage.lines[number]) == line }
}

fn plain_lines_on(bitmap: Bitmap, looks_for_strikes: Bool = true) -> List<Bounds> {
  unruled = ruling.erased(page_of(bitmap, 70)).map(page => drawings.pixels_of(page)) else bitmap
  plain_lines.find(bitmap, unruled, looks_for_strikes)
    .map(line => { Bounds.between(line.left, line.top, line.right, line.bottom) })
}

fn expect_no_strike(bitmap: Bitmap) {
  expect lines_on(bitmap) == plain_lines_on(bitmap, looks_for_strikes: false)
}

test "looking for strikes changes no box of a ruled page, level or tilted" (seed: u32) {
  var rng = random.new(seed)
  passage = Passage(edit rng)
  (drop, margins) = (rng.below(2) * (rng.below(41) - 20), rng.below(4))
  (first, second) = (passage.lines[0], passage.lines[1])
  rule = Stroke.within(edit rng, first.bottom(), first.bottom() + 4)
  (pitch, lower) = (second.top() - first.top(), rng.below(second.top() - first.bottom() - 3))
  expect_no_strike(bitmap_where(passage.width, passage.height, (x, row) => {
    y = row - drop * x / passage.width
    is_ascender = passage.has_ink(x, y + 4) and (x - margin) / passage.spacing % 4 == 3
    is_rule = y >= margin and rule.has(x, margin + (y - lower - margin) % pitch)
    passage.has_ink(x, y) or is_ascender or is_rule or (x % 5 == 0 and x < 5 * margins)
  }))
}

test "a rule along the top of the small letters isn't a strike, though half of them cross it" {
  expect_no_strike(bitmap_where(200, 90, (x, y) => match y % 30 {
    4..=7 => y > 60 and 60 <= x < 100 and x % 8 < 2
    8 => true
    9..=22 => 60 <= x < (if y < 60 { 160 } else { 100 }) and x % 4 < 2
    else => false
  }))
}

test "the bars of a grid aren't strikes, nor are the crossings of a lattice" {
  expect_no_strike(bitmap_where(120, 60, (x, y) => x % 6 == 0 or y % 12 == 0))
  expect_no_strike(bitmap_where(120, 80, (x, y) => {
    is_lattice = (x < 20 or x >= 100) and ((x + y) % 17 < 2 or (x - y).floor_mod(17) < 2)
    is_lattice or (30 <= x < 90 and x % 4 == 0 and 20 <= y < 32)
  }))
}

test "a thick rule that's frayed on both sides isn't a strike" {
  expect_no_strike(bitmap_where(120, 30, (x, y) => 10 <= y < 18 and (12 <= y < 16 or x % 3 == 0)))
}

test "a struck line is whole by itself, or if the stroke has holes, or between ruled margins" {
  (has_holes, has_margins) = (each(false, true), each(false, true))
  page = bitmap_where(240, 40, (x, y) => {
    is_hole = has_holes and 18 <= y < 22 and x % 30 == 20
    is_stroke = 16 <= y < 24 and not is_hole
    (has_margins and x is 2 | 6 | 232 | 236)
      or (80 <= x < 162 and 10 <= y < 30 and (x % 4 < 2 or is_stroke))
  })

  expect lines_on(page) == [Bounds.between(80, 10, 162, 30)]
}

test "a struck heading is one line up to twice the usual height, and then it's two lines on a rule" {
  height = each(20, 24, 25, 26)
  page = bitmap_where(100, 100, (x, y) => {
    y == 12 or (x % 4 == 0 and (y < height or (y >= 40 and y % 20 < 12)))
  })

  expect lines_on(page).size == if height <= 24 { 4 } else { 5 }
}

fn expect_plain_lines(edit rng: random.Rng, width: Int, height: Int) {
  (drop, pitch, specks) = (rng.below(61) - 30, 8 + rng.below(30), rng.below(3) * rng.below(20))
  (spacing, thickness) = (3 + rng.below(20), 1 + rng.below(6))
  strokes = List.filled_by(rng.below(2) * rng.below(height / 4 + 1), _ => {
    top = rng.below(height + 60)
    Stroke.within(edit rng, top, top + 1 + rng.below(5))
  })

  bitmap = bitmap_where(width, height, (x, y) => {
    level_y = y + 30 + drop * x / width
    is_written = level_y % pitch < pitch / 2 and x % spacing < thickness
    (is_written or strokes.any(stroke => stroke.has(x, level_y))) != (rng.below(1000) < specks)
  })

  expect find(page_of(bitmap, 1 + rng.below(150))) == plain_lines_on(bitmap)
}

test "tilted, struck and speckled pages have the plain version's lines" (seed: u32) {
  var rng = random.new(seed)
  (width, height) = (1 + rng.below(400), 1 + rng.below(100))
  expect_plain_lines(edit rng, width, height)
}

test "a page of several batches of rows, or several words to a slab, has the plain version's lines" {
  var rng = random.new(each(1, 2))
  (width, height) = each((200, 2200), (8500, 90))
  expect_plain_lines(edit rng, width, height)
}

test "level lines with blank rows between them have a box each, wherever they stand" (seed: u32) {
  var rng = random.new(seed), top = 10
  (height, width) = ([9, 12, 18][rng.below(3)], [100, 400, 1500, 6000][rng.below(4)])
  (has_two_sides, indent) = (rng.below(2) == 0, width / 2 + rng.below(width / 2))
  written = List.filled_by(2 + rng.below(6), number => {
    top += height + 2 + rng.below(2 * height)
    left = if has_two_sides { 10 + number % 2 * indent } else { rng.below(width) }
    Written { left, top, words: List.filled_by(1 + rng.below(4), _ => 3 + rng.below(3)), height }
  })

  expect lines_on(bitmap_with(width + 30 * height, top + 2 * height, written))
    == written.map(line => line.bounds())
}

test "on a page that's tilted, the two ends of a line share a box across any gap" (seed: u32) {
  var rng = random.new(seed)
  (slope, gap) = ((2 + rng.below(7)) * (2 * rng.below(2) - 1), 200 + rng.below(1000))
  pairs = List.filled_by(1 + rng.below(4), number => {
    [0, gap].map(across => Written {
      left: 20 + across,
      top: 130 + 30 * number + across * slope / 100,
      words: List.filled_by(3, _ => 3 + rng.below(2)),
      slope,
    })
  })

  expect lines_on(bitmap_with(gap + 200, 400, pairs.flat_map(pair => pair)))
    == pairs.map(pair => pair[0].bounds().joined_with(pair[1].bounds()))
}

// Level rules that are `pitch` apart, and upright ones at `lefts`. The sheet is turned by `slope`
// in a hundred.
type Sheet { width: Int, height: Int, pitch: Int, lefts: List<Int>, thickness: Int, slope: Int }

// It has squares, a ledger's columns, double margins or no upright rules. It's level, or tilted by
// up to two degrees or so.
fn Sheet.new(edit rng: random.Rng) -> Sheet {
  (width, pitch, thickness) = (400 + rng.below(400), 26 + rng.below(70), 1 + rng.below(3))
  inner = 13 + thickness + rng.below(10)
  lefts: List<Int> = match rng.below(4) {
    0 => List.filled_by(width / pitch, at => 11 + at * pitch)
    1 => List.filled_by(2 + rng.below(6), at => if at == 0 { 11 } else { width - 25 * at })
    2 => [11, inner, width - inner - 3, width - 14]
    else => []
  }

  Sheet {
    width,
    height: 80 + 4 * pitch,
    pitch,
    lefts,
    thickness,
    slope: rng.below(2) * (rng.below(9) - 4),
  }
}

fn Sheet.drop_at(self, x: Int) -> Int { (x * @slope).floor_div(100) }

fn Sheet.has_rule(self, x: Int, y: Int) -> Bool {
  (across, down) = (x + (y - @height / 2) * @slope / 100, y - @drop_at(x) - 40)
  down.floor_mod(@pitch) < @thickness or @lefts.any(left => 0 <= across - left < @thickness)
}

// Words that are `raised` so many rows off the rule under the row.
fn Sheet.entry(self, row: Int, raised: Int, words: [Int]) -> Written {
  top = 40 + (row + 1) * @pitch - 12 - raised + @drop_at(70)
  Written { left: 70, top, words: copy words, slope: @slope }
}

// Each entry has a box around it, and there are no more. A level one reaches no other entry.
fn Sheet.expect_a_box_each(self, written: [Written]) {
  ink = bitmap_with(@width, @height, written)
  found =
    lines_on(bitmap_where(@width, @height, (x, y) => @has_rule(x, y) or drawings.is_set(ink, x, y)))
  expect found.size == written.size
  for number, line in found {
    expect line.joined_with(written[number].bounds()) == line
    if @slope == 0 {
      expect written.count(other => other.top < line.bottom() and line.top() < other.top + 12) == 1
    }
  }
}

test "no ruling makes a line, level or tilted, on a blank sheet or a written one" (seed: u32) {
  var rng = random.new(seed)
  sheet = Sheet(edit rng)
  rows = [0, 1, 2, 3].filter(_ => rng.below(3) == 0)
  sheet.expect_a_box_each(rows.map(row => sheet.entry(row, rng.below(sheet.pitch - 20), [5, 4, 5])))
}

test "a large heading in a fine pen isn't taken for ruling" {
  (height, left) = (each(48, 64, 90), each(20, 50))
  page = bitmap_where(500, 240, (x, y) => {
    (across, down, width) = ((x - left) % height, y - 20, 2 * height / 3)
    is_letter = left <= x < left + 4 * height and 0 <= down < height and across < width
    is_stroke = across < 2 or across >= width - 2 or down < 2
    (is_letter and is_stroke) or (x % 5 < 2 and 150 <= y < 222 and y % 30 < 12)
  })

  expect lines_on(page).size == 4
  expect lines_on(page)[0]
    == Bounds.between(left, 20, left + 3 * height + 2 * height / 3, 20 + height)
}

test "no ruling hides an entry, however short it is, and whatever else is written" (seed: u32) {
  var rng = random.new(seed)
  sheet = Sheet(edit rng)
  rows = [0, 1, 2, 3].filter(_ => rng.below(2) == 0)
  sheet.expect_a_box_each(rows.map(row => {
    words: List<Int> = if rng.below(3) == 0 { [5, 4, 5] } else { [3 + rng.below(3)] }
    sheet.entry(row, rng.below(2) * rng.below(sheet.pitch - 20), words)
  }))
}

test "a short word that stands on a long rule has its box" {
  (width, rule_top) = (each(400, 2000), each(29, 31, 32))
  ink = bitmap_with(width, 60, [Written { left: 70, top: 20, words: [3] }])
  page = bitmap_where(width, 60, (x, y) => 0 <= y - rule_top < 3 or drawings.is_set(ink, x, y))
  expect lines_on(page).size == 1
  expect lines_on(page)[0].has(80, 20)
}

// Hatching at any slant that fills its area or an oval in it, or else a lattice or grain.
type Picture { area: Bounds, kind: Int, step: Int, slant: Int }

fn Picture.has(self, x: Int, y: Int, edit rng: random.Rng) -> Bool {
  if not @area.has(x, y) { return false }
  (across, down) = (2 * x - @area.left() - @area.right(), 2 * y - @area.top() - @area.bottom())
  (width, height) = (@area.width(), @area.height())
  is_hatched = (x + @slant * y / 4).floor_mod(@step) < 2
  match @kind {
    0 => is_hatched
    1 => is_hatched and (across * height).pow(2) + (down * width).pow(2) <= (width * height).pow(2)
    2 => (x + y) % (2 * @step) < 2 or (x - y).floor_mod(2 * @step) < 2
    else => rng.below(4) == 0
  }
}

// The picture may get boxes of its own.
fn Passage.expect_a_box_each_beside(self, picture: Picture, edit rng: random.Rng) {
  found = @lines_with((x, y) => picture.has(x, y, edit rng))
  @expect_a_box_each(found.filter(line => line.joined_with(picture.area) != picture.area))
}

test "no picture beside the writing joins its lines" (seed: u32) {
  var rng = random.new(seed)
  var passage = Passage(edit rng)
  (size, gap) = (70 + rng.below(300), passage.letter_height + rng.below(150))
  (top, bottom) = (margin - rng.below(40), passage.height - margin + rng.below(40))
  is_on_left = rng.below(2) == 0
  moved = if is_on_left { (size + gap).round_up(passage.spacing) } else { 0 }
  left = if is_on_left { margin + moved - gap - size } else { passage.lines[0].right() + gap }
  area = Bounds.between(left, top, left + size, bottom)
  picture = Picture {
    area,
    kind: rng.below(4),
    step: 5 + rng.below(5),
    slant: rng.below(2) * (rng.below(13) - 6),
  }

  passage.lines = passage.lines.map(line => line.moved_by(moved, 0))
  passage.width += size + gap
  passage.expect_a_box_each_beside(picture, edit rng)
}

test "hatching doesn't hide the only line that's beside it" (seed: u32) {
  var rng = random.new(seed)
  var passage = Passage(edit rng)
  top = passage.lines[passage.lines.size - 1].top() - 2
  left = passage.lines[0].right() + 30 + rng.below(150)
  area = Bounds.between(left, top, left + 70 + rng.below(200), top + 100 + rng.below(100))
  picture = Picture { area, kind: 0, step: 5 + rng.below(5), slant: rng.below(9) - 4 }
  (passage.width, passage.height) = (area.right() + margin, area.bottom() + margin)
  passage.expect_a_box_each_beside(picture, edit rng)
}
