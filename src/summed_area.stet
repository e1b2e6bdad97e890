// Summed-area tables of a scan's gray levels and of their squares.
//
// A rectangle's totals come from the difference between two of a table's rows, and whole tables
// would be many times the size of the scan. So only that difference is built. The pass over columns
// keeps each column's totals between the two rows, and the pass over the row makes running totals
// of those, wherever they're needed.

pub const max_side = 1025

// Sixteen numbers, which the processor works on at once.
pub type Lanes = [i32; 16]

// Returns the running totals of `items`, which go on from the last of `before`. They wrap.
pub inline fn running_totals(before: Lanes, items: Lanes) -> Lanes {
  var totals = add_earlier(add_earlier(add_earlier(add_earlier(items, 1), 2), 4), 8)
  start = last_in_every_lane(before)
  for k in 0..16 { totals[k] = totals[k] +% start[k] }
  totals
}

inline fn add_earlier(items: Lanes, distance: Int) -> Lanes {
  var sums = [i32(0); 16]
  for k in 0..16 {
    sums[k] = if k >= distance { items[k - distance] } else { 0 }
  }

  for k in 0..16 { sums[k] = sums[k] +% items[k] }
  sums
}

inline fn last_in_every_lane(items: Lanes) -> Lanes {
  var last = [i32(0); 16]
  for k in 0..16 { last[k] = items[15] }
  last
}

// The totals of some neighboring columns, in at most `max_side` rows, so that they fit.
pub data Columns { sums: List<i32>, squares: List<i32> } where sums.size == squares.size

pub fn Columns.new(count: Size) -> Columns {
  Columns { sums: List.filled(count, 0), squares: List.filled(count, 0) }
}

// Adds one row to the columns from `first` on, and takes another away. `pace` is given every 64th
// place in the rows, as it's passed.
pub inline fn Columns.slide(edit self, first: Size, entering: [u8], leaving: [u8], pace: fn(Int)) {
  require leaving.size == entering.size, entering.size % 16 == 0

  edit sums = @sums[first..first + entering.size]
  edit squares = @squares[first..first + entering.size]
  words = entering.size / 64
  for word in 0..words {
    pace(64 * word)
    slide_lanes(64 * word, entering, leaving, edit sums, edit squares)
    slide_lanes(64 * word + 16, entering, leaving, edit sums, edit squares)
    slide_lanes(64 * word + 32, entering, leaving, edit sums, edit squares)
    slide_lanes(64 * word + 48, entering, leaving, edit sums, edit squares)
  }

  for block in 4 * words..entering.size / 16 {
    slide_lanes(16 * block, entering, leaving, edit sums, edit squares)
  }
}

inline fn slide_lanes(
  at: Size,
  entering: [u8],
  leaving: [u8],
  edit sums: [i32],
  edit squares: [i32],
) {
  var change = [i32(0); 16], both = [i32(0); 16]
  for k in 0..16 { change[k] = i32(entering[at + k]) - i32(leaving[at + k]) }
  for k in 0..16 { both[k] = i32(entering[at + k]) + i32(leaving[at + k]) }
  for k in 0..16 { sums[at + k] = sums[at + k] +% change[k] }

  // This is `change * both`, since the high halves of `both` are zero.
  product = pair_products(halves(change), halves(both))
  for k in 0..16 { squares[at + k] = squares[at + k] +% product[k] }
}

inline fn halves(items: Lanes) -> [i16; 32] {
  var parts = [i16(0); 32]
  for k in 0..32 { parts[k] = i16.wrap(items[k / 2] >> (16 * (k % 2))) }
  parts
}

// Multiplies the items, and adds each two neighboring products. It's one instruction.
pub inline fn pair_products(a: [i16; 32], b: [i16; 32]) -> Lanes {
  var sums = [i32(0); 16]
  for k in 0..16 {
    sums[k] = i32(a[2 * k]) * i32(b[2 * k]) +% i32(a[2 * k + 1]) * i32(b[2 * k + 1])
  }

  sums
}

// How many low bits to drop from each column's total.
pub type Shift = Int where 0 <= it <= 5

// The least shift with which the squares of `area` pixels add up in 31 bits.
pub fn shift_for(area: Size) -> Shift {
  require area <= max_side * max_side
  claim (255 * 255 * area) >> result < 1 << 31

  for shift in 0..5 {
    if (255 * 255 * area) >> shift < 1 << 31 { return shift }
  }

  5
}

// Returns in the last lane the total of the `side` columns from `at` on. At least 16 have to
// follow.
pub inline fn window_total(columns: [i32], at: Size, side: Size, shift: Shift) -> Lanes {
  var totals = [i32(0); 16]
  part = columns[at..at + side + 16]
  rest = part[side / 16 * 16..][..16]
  for k in 0..16 { totals[k] = rest[k] >> shift }
  for k in 0..16 {
    totals[k] = if i32(k) < i32(side % 16) { totals[k] } else { 0 }
  }

  for block in 0..side / 16 {
    for k in 0..16 { totals[k] = totals[k] +% (part[16 * block + k] >> shift) }
  }

  running_totals([0; 16], totals)
}

// Returns the totals of the next 16 windows, given that of the one from `at` on in the last lane.
pub inline fn next_windows(
  before: Lanes,
  columns: [i32],
  at: Size,
  side: Size,
  shift: Shift,
) -> Lanes {
  part = columns[at..at + side + 16]
  var changes = [i32(0); 16]
  for k in 0..16 { changes[k] = (part[side + k] >> shift) -% (part[k] >> shift) }
  running_totals(before, changes)
}
