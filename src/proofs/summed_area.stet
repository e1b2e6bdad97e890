part of summed_area

// The columns before `end` have slid, and the others haven't.
spec fn have_slid(
  end: Int,
  first_sums: [i32],
  first_squares: [i32],
  sums: [i32],
  squares: [i32],
  entering: [u8],
  leaving: [u8],
) -> Bool {
  size = entering.size
  leaving.size == size
    and first_sums.size == size
    and first_squares.size == size
    and sums.size == size
    and squares.size == size
    and every i in 0..size {
      if i < end {
        has_slid(first_sums[i], first_squares[i], sums[i], squares[i], entering[i], leaving[i])
      } else {
        sums[i] == first_sums[i] and squares[i] == first_squares[i]
      }
    }
}

proof fn one_column_slides(sum: i32, squares: i32, entering: u8, leaving: u8, product: i32) {
  spec change = i32(entering) - i32(leaving)

  require product == change * (i32(entering) + i32(leaving))

  claim has_slid(sum, squares, sum +% i32(change), squares +% product, entering, leaving)
}

spec fn wraps_to(a: Int, b: Int) -> Bool { (a - b) % (1 << 32) == 0 }

spec fn lane_total(lanes: [i32]) -> Int { lanes.sum(lane => Int(lane)) }

proof fn first_lanes(columns: [i32], lanes: [i32], shift: Shift) {
  require columns.size <= lanes.size
  require every k in 0..lanes.size {
    lanes[k] == if k < columns.size { columns[k] >> shift } else { 0 }
  }

  claim lane_total(lanes) == total_of(columns, shift)
  decreases lanes.size

  if lanes.size > 0 {
    first_lanes(columns[..min(columns.size, lanes.size - 1)], lanes[..lanes.size - 1], shift)
  }
}

proof fn one_more_block(columns: [i32], before: [i32], after: [i32], shift: Shift) {
  require before.size == columns.size, after.size == columns.size
  require every k in 0..columns.size { after[k] == before[k] +% (columns[k] >> shift) }
  claim wraps_to(lane_total(after), lane_total(before) + total_of(columns, shift))
  decreases columns.size

  if columns.size > 0 {
    spec last = columns.size - 1
    one_more_block(columns[..last], before[..last], after[..last], shift)
  }
}

proof fn last_is_total(items: Lanes, running: Lanes, last: Int) {
  require 0 <= last < 16, running[0] == items[0]
  require every k in 1..16 { running[k] == running[k - 1] +% items[k] }
  claim wraps_to(running[last], lane_total(items[..last + 1]))
  decreases last

  if last > 0 { last_is_total(items, running, last - 1) }
}

proof fn few_columns_fit(columns: [i32], side: Int, shift: Shift) {
  require fit(columns, side, shift), side >= 1
  claim total_of(columns, shift) >= 0
    and total_of(columns, shift) * side <= columns.size * ((1 << 31) - 1)
  decreases columns.size

  if columns.size > 0 { few_columns_fit(columns[..columns.size - 1], side, shift) }
}

proof fn window_fits(columns: [i32], at: Int, side: Int, shift: Shift) {
  require fit(columns, side, shift), 0 <= at, 0 <= side, at + side <= columns.size
  claim 0 <= total_of(columns[at..at + side], shift) < 1 << 31

  if side > 0 { few_columns_fit(columns[at..at + side], side, shift) }
}

proof fn windows_follow(
  columns: [i32],
  at: Int,
  side: Int,
  shift: Shift,
  first: i32,
  changes: Lanes,
  running: Lanes,
  count: Int,
) {
  require fit(columns, side, shift),
    0 <= at,
    0 <= side,
    at + side + 16 <= columns.size,
    0 <= count <= 16
  require first == total_of(columns[at..at + side], shift), running[0] == first +% changes[0]
  require every k in 1..16 { running[k] == running[k - 1] +% changes[k] }
  require every k in 0..16 {
    changes[k] == (columns[at + side + k] >> shift) -% (columns[at + k] >> shift)
  }

  claim every k in 0..count {
    running[k] == total_of(columns[at + k + 1..at + k + 1 + side], shift)
  }

  decreases count

  if count > 0 {
    spec from = at + count - 1
    windows_follow(columns, at, side, shift, first, changes, running, count - 1)
    window_fits(columns, from + 1, side, shift)
    window_moves(columns, from, side, shift)
  }
}

proof fn window_moves(columns: [i32], at: Int, side: Int, shift: Shift) {
  require 0 <= at, 0 <= side, at + side < columns.size
  claim total_of(columns[at + 1..at + 1 + side], shift)
    == total_of(columns[at..at + side], shift)
      + Int(columns[at + side] >> shift)
      - Int(columns[at] >> shift)
}

proof fn column_fits(column: i32, rows: Int, side: Int, shift: Shift) {
  require 1 <= rows <= max_side, 1 <= side <= max_side, 0 <= column <= 255 * 255 * rows
  require (255 * 255 * (rows * side)) >> shift < 1 << 31
  claim Int(column >> shift) * side < 1 << 31

  prove column * side <= 255 * 255 * (rows * side)
  prove Int(column >> shift) * side * (1 << shift) <= column * side
}

proof fn little_is_lost(columns: [i32], rows: Int, shift: Shift) {
  require rows >= 0,
    shift == 0 or 16 * (1 << shift) <= rows,
    every column in columns { column >= 0 }
  claim 0
    <= 16 * (columns.sum(column => Int(column)) - total_of(columns, shift) * (1 << shift))
    <= rows * columns.size
  decreases columns.size

  if columns.size > 0 { little_is_lost(columns[..columns.size - 1], rows, shift) }
}
