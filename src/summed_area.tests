import random

type Small = Int where 1 <= it <= 12

test "each rectangle's totals are those of its pixels, however the table is cut up" (
  width: Small,
  height: Small,
  kept_rows: Small,
  panel_width: Small,
  seed: u32,
) {
  var rng = random.new(seed)
  scan = Scan { width, height, pixels: List.filled_by(width * height, _ => u8(rng.below(256))) }
  var table = Table(width, kept_rows, panel_width), totals = List<Totals>.filled(width + 1, 0)
  while table.newest_row < height {
    bottom = min(table.newest_row + 1 + rng.below(4), height)
    table.advance_to(scan, bottom)
    for top in max(bottom - kept_rows + 1, 0)..bottom {
      table.totals_between(top, bottom, edit totals[1..])
      left = rng.below(width)
      var grays = List<Int>()
      for x in left..width {
        for y in top..bottom { grays.push(scan.pixels[y * width + x]) }
        rectangle = totals[x + 1] -% totals[left]
        expect Int(sum_of(rectangle)) == grays.sum()
        expect Int(squares_of(rectangle)) == grays.sum(gray => gray * gray)
      }
    }
  }
}

test "the largest white rectangle is exact, even where the entries have wrapped" {
  width = max_side + 100
  scan = Scan { width, height: max_side, pixels: List.filled(width * max_side, 255) }
  var table = Table(width, max_side + 1, 512), totals = List<Totals>.filled(width, 0)
  table.advance_to(scan, max_side)
  table.totals_between(0, max_side, edit totals)
  expect totals[width - 1] < totals[99]

  rectangle = totals[width - 1] -% totals[99]
  expect sum_of(rectangle) == 255 * max_area
  expect squares_of(rectangle) == 255 * 255 * max_area
}
