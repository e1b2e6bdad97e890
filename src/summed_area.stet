// Summed-area tables of a scan's gray levels and of their squares.
//
// A rectangle's totals come from the difference between two of a table's rows, and whole tables
// would be many times the size of the scan. So only that difference is built. The pass over columns
// keeps each column's totals between the two rows, and the pass over the row makes running totals
// of those, wherever they're needed.
part proofs/summed_area

pub const max_side = 1025

// Sixteen numbers, which the processor works on at once.
pub type Lanes = [i32; 16]

// Returns the running totals of `items`, which go on from the last of `before`. They wrap.
pub inline fn running_totals(before: Lanes, items: Lanes) -> Lanes {
  claim result[0] == before[15] +% items[0]
  claim every k in 1..16 { result[k] == result[k - 1] +% items[k] }

  var totals = add_earlier(add_earlier(add_earlier(add_earlier(items, 1), 2), 4), 8)
  start = last_in_every_lane(before)
  for k in 0..16 { totals[k] = totals[k] +% start[k] }
  totals
}

inline fn add_earlier(items: Lanes, distance: Int) -> Lanes {
  var sums = [i32(0); 16]
  for k in 0..16 {
    sums[k] = if k >= distance { items[k - distance] } else { 0 }
  }

  for k in 0..16 { sums[k] = sums[k] +% items[k] }
  sums
}

inline fn last_in_every_lane(items: Lanes) -> Lanes {
  var last = [i32(0); 16]
  for k in 0..16 { last[k] = items[15] }
  last
}

// The totals of some neighboring columns, in at most `max_side` rows, so that they fit.
pub data Columns { sums: List<i32>, squares: List<i32> } where sums.size == squares.size

pub fn Columns.new(count: Size) -> Columns {
  Columns { sums: List.filled(count, 0), squares: List.filled(count, 0) }
}

// A column's totals are exact, since those of `max_side` rows are far from wrapping.
pub spec fn has_slid(
  sum: i32,
  squares: i32,
  new_sum: i32,
  new_squares: i32,
  entering: u8,
  leaving: u8,
) -> Bool {
  opaque
  if 0 <= sum <= 1 << 30 and 0 <= squares <= 1 << 30 {
    new_sum == sum + entering - leaving
      and new_squares == squares + entering * entering - leaving * leaving
  }
}

// Adds one row to the columns from `first` on, and takes another away. `pace` is given every 64th
// place in the rows, as it's passed.
pub inline fn Columns.slide(edit self, first: Size, entering: [u8], leaving: [u8], pace: fn(Int)) {
  require leaving.size == entering.size, entering.size % 16 == 0
  claim @sums.size == (old @sums).size
  claim every i in 0..@sums.size {
    if first <= i < first + entering.size {
      has_slid(
        (old @sums)[i],
        (old @squares)[i],
        @sums[i],
        @squares[i],
        entering[i - first],
        leaving[i - first],
      )
    } else {
      @sums[i] == (old @sums)[i] and @squares[i] == (old @squares)[i]
    }
  }

  edit sums = @sums[first..first + entering.size]
  edit squares = @squares[first..first + entering.size]
  spec (first_sums, first_squares) = (sums, squares)
  words = entering.size / 64
  for word in 0..words {
    pace(64 * word)
    slide_lanes(64 * word, entering, leaving, edit sums, edit squares)
    slide_lanes(64 * word + 16, entering, leaving, edit sums, edit squares)
    slide_lanes(64 * word + 32, entering, leaving, edit sums, edit squares)
    slide_lanes(64 * word + 48, entering, leaving, edit sums, edit squares)
  }

  for block in 4 * words..entering.size / 16 {
    invariant have_slid(16 * block, first_sums, first_squares, sums, squares, entering, leaving)

    slide_lanes(16 * block, entering, leaving, edit sums, edit squares)
  }
}

inline fn slide_lanes(
  at: Size,
  entering: [u8],
  leaving: [u8],
  edit sums: [i32],
  edit squares: [i32],
) {
  claim every i in at..at + 16 {
    i < min(min(sums.size, squares.size), min(entering.size, leaving.size))
      and has_slid((old sums)[i], (old squares)[i], sums[i], squares[i], entering[i], leaving[i])
  }

  claim every i in 0..sums.size { at <= i < at + 16 or sums[i] == (old sums)[i] }
  claim every i in 0..squares.size { at <= i < at + 16 or squares[i] == (old squares)[i] }

  var change = [i32(0); 16], both = [i32(0); 16]
  for k in 0..16 { change[k] = i32(entering[at + k]) - i32(leaving[at + k]) }
  for k in 0..16 { both[k] = i32(entering[at + k]) + i32(leaving[at + k]) }
  for k in 0..16 { sums[at + k] = sums[at + k] +% change[k] }

  product = small_products(change, both)
  for k in 0..16 { squares[at + k] = squares[at + k] +% product[k] }
  prove every i in at..at + 16 {
    has_slid((old sums)[i], (old squares)[i], sums[i], squares[i], entering[i], leaving[i])
  } by {
    one_column_slides((old sums)[i], (old squares)[i], entering[i], leaving[i], product[i - at])
  }
}

// It takes one instruction, since the high halves of `b` are zero.
inline fn small_products(a: Lanes, b: Lanes) -> Lanes {
  claim every k in 0..16 {
    if -255 <= a[k] <= 255 and 0 <= b[k] <= 510 { result[k] == a[k] * b[k] }
  }

  pair_products(halves(a), halves(b))
}

inline fn halves(items: Lanes) -> [i16; 32] {
  claim every k in 0..16 {
    result[2 * k] == i16.wrap(items[k]) and result[2 * k + 1] == i16.wrap(items[k] >> 16)
  }

  var parts = [i16(0); 32]
  for k in 0..32 { parts[k] = i16.wrap(items[k / 2] >> (16 * (k % 2))) }
  parts
}

// Multiplies the items, and adds each two neighboring products. It's one instruction.
pub inline fn pair_products(a: [i16; 32], b: [i16; 32]) -> Lanes {
  claim every k in 0..16 {
    result[k] == i32(a[2 * k]) * i32(b[2 * k]) +% i32(a[2 * k + 1]) * i32(b[2 * k + 1])
  }

  var sums = [i32(0); 16]
  for k in 0..16 {
    sums[k] = i32(a[2 * k]) * i32(b[2 * k]) +% i32(a[2 * k + 1]) * i32(b[2 * k + 1])
  }

  sums
}

// How many low bits to drop from each column's total.
pub type Shift = Int where 0 <= it <= 5

// The least shift with which the squares of `area` pixels add up in 31 bits.
pub fn shift_for(area: Size) -> Shift {
  require area <= max_side * max_side
  claim (255 * 255 * area) >> result < 1 << 31

  // So few bits are dropped that they come to less than a sixteenth for each pixel.
  claim result == 0 or 16 * max_side * (1 << result) <= area

  for shift in 0..5 {
    if (255 * 255 * area) >> shift < 1 << 31 { return shift }
  }

  5
}

// The total of some columns, once each has had its low bits dropped.
pub spec fn total_of(columns: [i32], shift: Shift) -> Int {
  columns.sum(column => Int(column >> shift))
}

// True if any `side` of these columns add up in 31 bits.
pub spec fn fit(columns: [i32], side: Int, shift: Shift) -> Bool {
  every column in columns { column >= 0 and Int(column >> shift) * side < 1 << 31 }
}

// Returns in the last lane the total of the `side` columns from `at` on. At least 16 have to
// follow.
pub inline fn window_total(columns: [i32], at: Size, side: Size, shift: Shift) -> Lanes {
  require at + side + 16 <= columns.size
  claim if fit(columns, side, shift) { result[15] == total_of(columns[at..at + side], shift) }

  var totals = [i32(0); 16]
  part = columns[at..at + side + 16]
  rest = part[side / 16 * 16..][..16]
  for k in 0..16 { totals[k] = rest[k] >> shift }
  for k in 0..16 {
    totals[k] = if i32(k) < i32(side % 16) { totals[k] } else { 0 }
  }

  proof first_lanes(part[side / 16 * 16..side], totals, shift)
  for block in 0..side / 16 {
    invariant wraps_to(
      lane_total(totals),
      total_of(part[..16 * block], shift) + total_of(part[side / 16 * 16..side], shift),
    )

    spec before = totals
    for k in 0..16 { totals[k] = totals[k] +% (part[16 * block + k] >> shift) }
    proof one_more_block(part[16 * block..16 * block + 16], before, totals, shift)
  }

  running = running_totals([0; 16], totals)
  proof last_is_total(totals, running, 15)
  proof if fit(columns, side, shift) { window_fits(columns, at, side, shift) }
  running
}

// Returns the totals of the next 16 windows, given that of the one from `at` on in the last lane.
pub inline fn next_windows(
  before: Lanes,
  columns: [i32],
  at: Size,
  side: Size,
  shift: Shift,
) -> Lanes {
  require at + side + 16 <= columns.size
  claim if fit(columns, side, shift) and before[15] == total_of(columns[at..at + side], shift) {
    every k in 0..16 {
      result[k] == total_of(columns[at + k + 1..at + k + 1 + side], shift)
    }
  }

  part = columns[at..at + side + 16]
  var changes = [i32(0); 16]
  for k in 0..16 { changes[k] = (part[side + k] >> shift) -% (part[k] >> shift) }
  running = running_totals(before, changes)
  proof if fit(columns, side, shift) and before[15] == total_of(columns[at..at + side], shift) {
    windows_follow(columns, at, side, shift, before[15], changes, running, 16)
  }

  running
}

// Both of a window's totals fit. Its sum comes back exactly, and its squares nearly so. `sums` and
// `squares` are those of its columns that are on the scan.
pub proof fn totals_come_back(sums: [i32], squares: [i32], rows: Size, side: Size) {
  spec shift = shift_for(rows * side)

  require 1 <= rows <= max_side, 1 <= side <= max_side
  require every sum in sums { 0 <= sum <= 255 * rows }
  require every square in squares { 0 <= square <= 255 * 255 * rows }

  claim fit(sums, side, 0) and total_of(sums, 0) == sums.sum(sum => Int(sum))
  claim fit(squares, side, shift)
  claim 0
    <= 16 * (squares.sum(square => Int(square)) - total_of(squares, shift) * (1 << shift))
    <= rows * squares.size

  prove every square in squares { Int(square >> shift) * side < 1 << 31 } by {
    column_fits(square, rows, side, shift)
  }

  little_is_lost(squares, rows, shift)
}
