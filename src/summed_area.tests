import random

type Small = Int where 1 <= it <= 40

test "each rectangle's totals are those of its pixels" (side: Small, rows: Small, seed: u32) {
  var rng = random.new(seed)
  scan = List.filled_by(rows + 3, _ => List.filled_by(80, _ => u8(rng.below(256))))
  blank = List<u8>.filled(80, 0)
  var columns = Columns(80)
  for y, row in scan {
    columns.slide(0, row, if y >= rows { scan[y - rows] } else { blank }, _ => {})
    at = rng.below(20)
    sums = next_windows(window_total(columns.sums, at, side, 0), columns.sums, at, side, 0)
    squares = next_windows(window_total(columns.squares, at, side, 0), columns.squares, at, side, 0)
    for k in 0..16 {
      grays = scan[..y + 1].last_items(rows)
        .flat_map(near => near[at + k + 1..][..side].map(gray => Int(gray)))
      expect sums[k] == grays.sum() and squares[k] == grays.sum(gray => gray * gray)
    }
  }
}

test "the largest white rectangle's totals fit" {
  var columns = Columns(1056)
  for _ in 0..max_side {
    columns.slide(0, [u8(255); 1056], [u8(0); 1056], _ => {})
  }

  shift = shift_for(max_side * max_side)
  expect columns.squares[0] == 255 * 255 * max_side
  expect window_total(columns.sums, 0, max_side, 0)[15] == 255 * max_side * max_side
  expect window_total(columns.squares, 0, max_side, shift)[15]
    == ((255 * 255 * max_side) >> shift) * max_side
}
