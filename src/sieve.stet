// Settles the pixels that are plainly paper or plainly strong ink, which is most of a page.
//
// The scan is cut into cells of 8 by 8 pixels, with summed-area tables of those. The windows of all
// a cell's pixels contain one square of cells, and lie within another. The totals of those squares,
// and the outer one's darkest and lightest gray, put bounds on each window's mean and variance.
import masks
import ./limits { Limiter, Sizes, SquareTotals }
import ./ring { Ring }
import ./sauvola { Thresholds }
import ./scan { Side }
import ./summed_area { Lanes, pair_products, running_totals }

pub const cell_side = 8
const cell_area = cell_side * cell_side

// The tables' entries after one row of cells, and that row's extremes. Entry x has the totals of
// the cells left of x. Entries wrap, and each cell's squares are divided by its area, rounding
// down.
// `recent` has the extremes of the last few rows together.
type CellRow { sums: List<i32>, squares: List<i32>, own: Extremes, recent: Extremes }

type Extremes { darkest: List<u8>, lightest: List<u8> }

fn Extremes.new(size: Size) -> Extremes {
  Extremes { darkest: List.filled(size, 255), lightest: List.filled(size, 0) }
}

simd fn Extremes.include(edit self, other: Extremes) {
  choose_each(other.darkest, (a, b) => min(a, b), edit @darkest)
  choose_each(other.lightest, (a, b) => max(a, b), edit @lightest)
}

// The rows are kept in a ring. For each cell of the row that's being sifted, any gray from
// `paper_from` up is paper, and any below `strong_below` is strong ink.
pub type Sieve {
  thresholds: Thresholds,
  across: Size,
  down: Size,
  row_size: Size,
  rows: List<CellRow>,
  paper_from: List<u8>,
  strong_below: List<u8>,
}

pub fn Sieve.new(width: Side, height: Side, thresholds: Thresholds) -> Sieve {
  // There's room for a whole vector past the last cell.
  size = width.ceil_div(cell_side).round_up(64) + 64
  var sieve = Sieve {
    thresholds,
    across: width / cell_side,
    down: height / cell_side,
    row_size: size,
    rows: [],
    paper_from: List.filled(size, 255),
    strong_below: List.filled(size, 0),
  }

  // Nothing is settled if a window is too small to have an inner square, or the scan an outer one.
  outer_side = 2 * sieve.outer_reach() + 1
  if thresholds.window >= 2 * cell_side - 1 and outer_side <= min(sieve.across, sieve.down) {
    sieve.rows = List.filled_by(outer_side + 1, _ => CellRow {
      sums: List.filled(size, 0),
      squares: List.filled(size, 0),
      own: Extremes(size),
      recent: Extremes(0),
    })
  }

  sieve
}

// How many cells each square reaches past its middle one.
fn Sieve.outer_reach(self) -> Size {
  // The window of every pixel in the middle cell lies within the square.
  claim @thresholds.window / 2 <= cell_side * result

  (@thresholds.window / 2).ceil_div(cell_side)
}

fn Sieve.inner_reach(self) -> Size {
  // It lies within the window of every pixel in the middle cell.
  claim cell_side * result + cell_side - 1 <= @thresholds.window / 2

  (@thresholds.window / 2 + 1) / cell_side - 1
}

// Adds the cells whose top row is `top`. The first row can follow any other, since only the
// differences between rows are used.
pub fn Sieve.add_cells(edit self, top: Size, ring: Ring) {
  if @rows.is_empty() { return }
  (row, count) = (top / cell_side, @rows.size)
  @rows.edit_two(row % count, (row + 1) % count, (above, added) => added.fill(above, top, ring))

  var recent = Extremes(@row_size)
  for back in 0..@recent_rows() { recent.include(@rows[(row + 1 - back).floor_mod(count)].own) }
  @rows[(row + 1) % count].recent = recent
}

fn Sieve.recent_rows(self) -> Side { (2 * @outer_reach() + 1).isqrt() }

simd fn CellRow.fill(edit self, above: CellRow, top: Size, ring: Ring) {
  words = ring.width.ceil_div(64)
  grays = ring.rows(top, cell_side)
  edit sums = @sums[1..]
  edit squares = @squares[1..]
  edit darkest = @own.darkest[..8 * words]
  edit lightest = @own.lightest[..8 * words]
  for word in 0..words {
    var pairs = [i16(0); 32], quad_squares = [i32(0); 16], low = [u8(255); 64], high = [u8(0); 64]
    for y in 0..cell_side {
      part = grays[64 * (y * words + word)..][..64]
      var even = [i16(0); 32], odd = [i16(0); 32]
      for k in 0..64 { low[k] = min(low[k], part[k]) }
      for k in 0..64 { high[k] = max(high[k], part[k]) }
      for k in 0..32 { even[k] = i16(part.load_le16(2 * k) & 255) }
      for k in 0..32 { odd[k] = i16(part.load_le16(2 * k) >> 8) }
      for k in 0..32 { pairs[k] = pairs[k] +% even[k] +% odd[k] }
      (even_squares, odd_squares) = (pair_products(even, even), pair_products(odd, odd))
      for k in 0..16 {
        quad_squares[k] = quad_squares[k] +% even_squares[k] +% odd_squares[k]
      }
    }

    quads = pair_products(pairs, [1; 32])
    edit cell_sums = sums.chunk(word, 8)
    edit cell_squares = squares.chunk(word, 8)
    for k in 0..8 { cell_sums[k] = quads[2 * k] +% quads[2 * k + 1] }
    for k in 0..8 {
      cell_squares[k] = (quad_squares[2 * k] +% quad_squares[2 * k + 1]) >> 6
    }

    choose_by_cell(low, (a, b) => min(a, b), edit darkest.chunk(word, 8))
    choose_by_cell(high, (a, b) => max(a, b), edit lightest.chunk(word, 8))
  }

  accumulate(above.sums[1..], edit sums)
  accumulate(above.squares[1..], edit squares)
}

inline fn choose_by_cell(grays: [u8; 64], choose: fn(u8, u8) -> u8, edit cells: [u8]) {
  require cells.size == 8

  var twos = [u8(0); 64], fours = [u8(0); 64], eights = [u8(0); 64]
  for k in 0..64 { twos[k] = choose(grays[k], grays[k ^ 4]) }
  for k in 0..64 { fours[k] = choose(twos[k], twos[k ^ 2]) }
  for k in 0..64 { eights[k] = choose(fours[k], fours[k ^ 1]) }
  for k in 0..8 { cells[k] = eights[8 * k] }
}

// Turns a row of cells into the next row of a table.
inline fn accumulate(above: [i32], edit cells: [i32]) {
  require above.size == cells.size

  var totals = [i32(0); 16]
  for block in 0..cells.size / 16 {
    var items = [i32(0); 16]
    for k in 0..16 { items[k] = cells[16 * block + k] }
    totals = running_totals(totals, items)
    for k in 0..16 { cells[16 * block + k] = totals[k] +% above[16 * block + k] }
  }
}

// The squares of cells that lie between two rows of the tables.
type Squares { above: read CellRow, below: read CellRow, first: Size, side: Size }

// Square 0 is around the first cell whose outer square is all on the scan.
fn Sieve.squares_around(self, row: Size, reach: Size) -> Squares {
  side = 2 * reach + 1
  Squares {
    above: @rows[(row - reach) % @rows.size],
    below: @rows[(row + reach + 1) % @rows.size],
    first: @outer_reach() - reach,
    side,
  }
}

fn Squares.area(self) -> Size { @side * @side * cell_area }

// The totals of the 16 squares from `at` on.
inline fn Squares.measure(self, at: Size) -> SquareTotals {
  SquareTotals {
    sums: @totals(@above.sums, @below.sums, at),
    squares: @totals(@above.squares, @below.squares, at),
  }
}

inline fn Squares.totals(self, above: [i32], below: [i32], at: Size) -> Lanes {
  (upper, lower) = (above[@first + at..][..@side + 16], below[@first + at..][..@side + 16])
  var totals = [i32(0); 16]
  for k in 0..16 {
    totals[k] = lower[@side + k] -% lower[k] -% upper[@side + k] +% upper[k]
  }

  totals
}

// Gets ready to sift the cells whose top row is `top`. Their outer squares have to have been added.
pub fn Sieve.move_to(edit self, top: Size) {
  var paper_from = replace(edit @paper_from, []), strong_below = replace(edit @strong_below, [])
  (row, reach) = (top / cell_side, @outer_reach())
  is_inside = not @rows.is_empty() and reach <= row < @down - reach
  if is_inside {
    @find_limits(row, edit paper_from[reach..], edit strong_below[reach..])
  }

  // Windows at the scan's edge are smaller, so all that's known there is that white is paper.
  settled = if is_inside { @across - reach } else { 0 }
  paper_from[settled..].fill(255)
  strong_below[settled..].fill(0)
  (@paper_from, @strong_below) = (paper_from, strong_below)
}

simd fn Sieve.find_limits(self, row: Size, edit paper_from: [u8], edit strong_below: [u8]) {
  inner = @squares_around(row, @inner_reach())
  outer = @squares_around(row, @outer_reach())
  Extremes { darkest, lightest } = @extremes_around(row)
  limiter =
    Limiter(Sizes { thresholds: @thresholds, inner_area: inner.area(), outer_area: outer.area() })
  for at in 0..@across - outer.side + 1 by 16 {
    limiter.find(
      inner.measure(at),
      outer.measure(at),
      darkest[at..at + 16],
      lightest[at..at + 16],
      edit paper_from[at..at + 16],
      edit strong_below[at..at + 16],
    )
  }
}

// The darkest and lightest gray of each outer square.
simd fn Sieve.extremes_around(self, row: Size) -> Extremes {
  (reach, step) = (@outer_reach(), @recent_rows())
  var found = Extremes(@row_size)
  for first in row - reach..row + reach + 1 by step {
    found.include(@rows[min(first + step, row + reach + 1) % @rows.size].recent)
  }

  widen(2 * reach + 1, (a, b) => min(a, b), edit found.darkest)
  widen(2 * reach + 1, (a, b) => max(a, b), edit found.lightest)
  found
}

inline fn choose_each(others: [u8], choose: fn(u8, u8) -> u8, edit grays: [u8]) {
  require others.size == grays.size

  for block in 0..grays.size / 64 {
    var chosen = [u8(0); 64]
    for k in 0..64 {
      chosen[k] = choose(grays[64 * block + k], others[64 * block + k])
    }

    for k in 0..64 { grays[64 * block + k] = chosen[k] }
  }
}

// Chooses among each gray and those after it, `count` in all, apart from the last vector's.
inline fn widen(count: Size, choose: fn(u8, u8) -> u8, edit grays: [u8]) {
  var done = 1
  while done < count {
    step: Size = min(done, count - done)
    for block in 0..(grays.size - step) / 64 {
      var chosen = [u8(0); 64]
      for k in 0..64 {
        chosen[k] = choose(grays[64 * block + k], grays[64 * block + step + k])
      }

      for k in 0..64 { grays[64 * block + k] = chosen[k] }
    }

    done += step
  }
}

// Sets a bit of `ink` for each pixel that may be ink, and one of `strong` for each that's surely
// strong. The `grays` are whole words of pixels, from column `left` on.
pub inline fn Sieve.sift(self, left: Size, grays: [u8], edit ink: [u8], edit strong: [u8]) {
  require grays.size / 64 * 8 <= ink.size, strong.size == ink.size

  words = grays.size / 64
  paper_from = @paper_from[left / cell_side..][..8 * words]
  strong_below = @strong_below[left / cell_side..][..8 * words]
  for word in 0..words {
    ink.store_le64(8 * word, darker_than(paper_from.chunk(word, 8), grays.chunk(word, 64)))
    strong.store_le64(8 * word, darker_than(strong_below.chunk(word, 8), grays.chunk(word, 64)))
  }
}

inline fn darker_than(limits: [u8], grays: [u8]) -> u64 {
  require limits.size == 8, grays.size == 64

  var by_cell = [u8(0); 8], by_pixel = [u8(0); 64]
  for k in 0..8 { by_cell[k] = limits[k] }
  for k in 0..64 { by_pixel[k] = by_cell[k / cell_side] }
  masks.bitmask_x64(k => grays[k] < by_pixel[k])
}
