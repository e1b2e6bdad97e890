// A page that's read as if its writing were level, without copying it.
import parallel
import ./page { Page }
import ./runs { Run }
import ./tilt

// The rows `top..bottom`.
pub data Rows { top: Size, bottom: Size } where top < bottom

pub fn Rows.height(self) -> Size { @bottom - @top }

pub fn Rows.middle_third(self) -> Rows {
  Rows { top: @top + @height() / 3, bottom: @bottom - @height() / 3 }
}

pub fn Rows.gap_to(self, other: Rows) -> Int { max(other.top - @bottom, @top - other.bottom) }

// Each column of words is moved down by its shift, so that lines that drop by `drop` rows across
// the page run along rows. The methods' rows are counted after that move.
pub type Leveled { page: read Page, drop: Int, pub readonly shifts: List<Size> }

pub fn Leveled.new(page: Page, drop: Int) -> Leveled {
  Leveled { page, drop, shifts: tilt.leveling_shifts(page, drop) }
}

pub fn Leveled.width(self) -> Int { @page.width }

// Visits the words of column `at` that are moved into `rows`, each with its row on the page.
pub inline fn Leveled.each_word(self, at: Size, rows: Rows, visit: fn(Int, u64)) {
  @page.each_word(at, rows.top - @shifts[at], rows.bottom - @shifts[at], visit)
}

pub fn Leveled.row(self, y: Size) -> List<u64> {
  var words = List<u64>.filled(@shifts.size, 0)
  for at, edit word in words {
    @each_word(at, Rows { top: y, bottom: y + 1 }, (_, ink) => { word = ink })
  }

  words
}

pub fn Leveled.ink_in_row(self, y: Size) -> Int { @row(y).sum(word => word.count_ones()) }

pub simd fn Leveled.ink_in(self, rows: Rows, columns: Run) -> Int {
  var count = 0
  columns.each_word((at, mask) => {
    @each_word(at, rows, (_, word) => { count += (word & mask).count_ones() })
  })

  count
}

// A thread counts the crossings of this many rows at a time.
const batch_rows = 512

// How many strokes each row crosses.
pub fn Leveled.crossings(self) -> List<Int> {
  height = @page.height + @drop.abs()
  batches = parallel.filled_by(height.ceil_div(batch_rows), batch => {
    @page.crossings(0, @shifts, batch * batch_rows, min((batch + 1) * batch_rows, height))
  })

  batches.flat_map(counts => counts.map(count => Int(count)))
}
