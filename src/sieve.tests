// That nothing is settled wrongly is tested in marks.tests.
import random

test "away from the edges, grainy paper and a black stroke are settled" {
  window = each(15, 33, 101)
  var rng = random.new(1), ring = Ring(256, 128, 128)
  var sieve = Sieve(256, 128, Thresholds { window, strong: 30, faint: 10 })
  for y in 0..128 {
    for x, edit gray in ring.room_for(y) {
      gray = u8(rng.below(5) + if x == 100 { 10 } else { 200 })
    }

    if y % 8 == 7 and y < 72 + (window / 2).round_up(8) { sieve.add_cells(y - 7, ring) }
  }

  var ink = [u8(0); 16], strong = [u8(0); 16]
  sieve.move_to(64)
  sieve.sift(64, ring.row(64)[64..192], edit ink, edit strong)
  expect ink == strong and ink.load_le64(0) == 1 << 36 and ink.load_le64(8) == 0
}

test "the squares of every window that's sifted are of sizes that the limits were proved for" {
  for window in 2 * cell_side - 1..=summed_area.max_side by 2 {
    sieve = Sieve(1, 1, Thresholds { window, strong: 30, faint: 10 })
    inner_area = (2 * sieve.inner_reach() + 1).pow(2) * cell_area
    outer_area = (2 * sieve.outer_reach() + 1).pow(2) * cell_area
    expect Sizes { thresholds: sieve.thresholds, inner_area, outer_area }.are_nested()
  }
}

// The grays of the square of cells that reaches `reach` past this one, a cell at a time.
fn cells_around(ring: Ring, column: Int, row: Int, reach: Int) -> List<List<Int>> {
  var cells = List<List<Int>>()
  for top in 8 * (row - reach)..=8 * (row + reach) by 8 {
    for left in 8 * (column - reach)..=8 * (column + reach) by 8 {
      cells.push(List.filled_by(64, at => Int(ring.row(top + at / 8)[left + at % 8])))
    }
  }

  cells
}

test "the limits are given each square's own totals and extremes" (seed: u32) {
  var rng = random.new(seed)
  (width, height, window) = (80 + rng.below(150), 96, 15 + 2 * rng.below(26))
  var ring = Ring(width, height, height)
  var sieve = Sieve(width, height, Thresholds { window, strong: 30, faint: 10 })

  // Few pixels are far from the rest, so that a square's extremes depend on each of its cells.
  for y in 0..height {
    for edit gray in ring.room_for(y) {
      gray = u8(if rng.below(500) == 0 { rng.below(256) } else { 126 + rng.below(4) })
    }
  }

  reach = sieve.outer_reach()
  for last in rng.below(2)..height / 8 {
    sieve.add_cells(8 * last, ring)
    row = last - reach
    if row <= reach { continue }
    Extremes { darkest, lightest } = sieve.extremes_around(row)
    for at in 0..width / 8 - 2 * reach {
      outer = cells_around(ring, at + reach, row, reach).flatten()
      expect outer.min() == Int(darkest[at]) and outer.max() == Int(lightest[at])
      for extent in [sieve.inner_reach(), reach] {
        cells = cells_around(ring, at + reach, row, extent)
        (sum, squares) = sieve.squares_around(row, extent).measure(at / 16 * 16).lane(at % 16)
        expect sum == cells.sum(cell => cell.sum(gray => gray))
        expect squares == cells.sum(cell => cell.sum(gray => gray * gray) / 64)
      }
    }
  }
}
