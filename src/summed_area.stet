// Summed-area tables of a scan's gray levels and of their squares.
//
// Whole tables would be many times the size of the scan, so two things keep them small. One u64
// holds an entry of both tables, and only the latest rows are kept, in a ring.
import ./scan { Scan, Side }

// The sum of some gray levels in the low 28 bits, and the sum of their squares above that.
// A table's entries overflow and wrap. That cancels out when the four corners of a rectangle are
// combined, as long as the rectangle has at most `max_area` pixels.
pub type Totals = u64

const sum_bits = 28
pub const max_side = 1025
pub const max_area = max_side * max_side

fn pack(sum: u64, squares: u64) -> Totals { sum +% (squares <<% sum_bits) }

pub fn sum_of(totals: Totals) -> u64 { totals & ((1 << sum_bits) - 1) }

pub fn squares_of(totals: Totals) -> u64 { totals >> sum_bits }

// Even in the largest and brightest rectangle, neither total spills into the other.
pub proof fn totals_stay_apart(sum: u64, squares: u64) {
  require sum <= 255 * max_area, squares <= 255 * 255 * max_area
  claim sum_of(pack(sum, squares)) == sum and squares_of(pack(sum, squares)) == squares by bits
}

// Some neighboring columns of the table, stored together so that one thread can own them.
type Panel {
  left: Size,
  newest: List<Totals>,  // A copy of the last row that was added.
  ring: List<Totals>,
}

// The entry at column x of row y has the totals of the pixels above row y, in columns 0 to x.
// So row 0 is all zeros, and the last row's number is the scan's height.
pub type Table {
  pub readonly width: Side,
  pub readonly kept_rows: Size where it > 0,
  pub readonly newest_row: Size = 0,
  panels: List<Panel>,
}

pub fn Table.new(width: Side, kept_rows: Size, panel_width: Side) -> Table {
  require kept_rows > 0

  panels = List.filled_by(width.ceil_div(panel_width), index => {
    left = index * panel_width
    columns = min(panel_width, width - left)
    Panel { left, newest: List.filled(columns, 0), ring: List.filled(columns * kept_rows, 0) }
  })

  Table { width, kept_rows, panels }
}

// Adds the rows up to `last_row`, which take the place of the oldest.
pub fn Table.advance_to(edit self, scan: Scan, last_row: Size) {
  require scan.width == @width, @newest_row <= last_row <= scan.height

  first = @newest_row
  kept_rows = @kept_rows
  panel_count = @panels.size

  // The pass over rows finds each row's running total at the left edge of each panel.
  var carries = List<Totals>.filled((last_row - first) * panel_count, 0)
  carries.parallel_chunks(panel_count, (start, edit row_carries) => {
    find_carries(scan.row(first + start / panel_count), @panels, edit row_carries)
  })

  // With those, the pass over columns can go down each panel without looking at any other.
  @panels.parallel_each((index, edit panel) => {
    columns = panel.newest.size
    for y in first..last_row {
      carry = carries[(y - first) * panel_count + index]
      add_row(scan.row(y)[panel.left..panel.left + columns], carry, edit panel.newest)
      panel.ring.chunk((y + 1) % kept_rows, columns).copy_from(panel.newest)
    }
  })

  @newest_row = last_row
}

simd fn find_carries(row: [u8], panels: [Panel], edit carries: [Totals]) {
  for index in 1..panels.size {
    var sum: u64 = 0, squares: u64 = 0
    for gray in row[panels[index - 1].left..panels[index].left] {
      sum = sum +% u64(gray)
      squares = squares +% u64(gray) * u64(gray)
    }

    carries[index] = carries[index - 1] +% pack(sum, squares)
  }
}

const totals_by_gray: List<Totals> = List.filled_by(256, gray => pack(u64(gray), u64(gray * gray)))

fn add_row(grays: [u8], carry: Totals, edit entries: [Totals]) {
  require entries.size == grays.size

  by_gray = totals_by_gray[..256]
  var running = carry
  for x, gray in grays {
    running = running +% by_gray[gray]
    entries[x] = entries[x] +% running
  }
}

// Sets `out[x]` to the totals of the scan's rows `top..bottom`, in columns 0 to x. The totals of a
// rectangle in those rows are then the wrapping difference of two items.
pub simd fn Table.totals_between(self, top: Size, bottom: Size, edit out: [Totals]) {
  require @newest_row - @kept_rows < top <= bottom <= @newest_row, out.size == @width

  for panel in @panels {
    columns = panel.newest.size
    upper = panel.ring.chunk(top % @kept_rows, columns)
    lower = panel.ring.chunk(bottom % @kept_rows, columns)
    edit part = out[panel.left..panel.left + columns]
    for x in 0..columns { part[x] = lower[x] -% upper[x] }
  }
}
