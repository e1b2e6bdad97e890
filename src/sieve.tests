// That nothing is settled wrongly is tested in marks.tests.
import random

test "away from the edges, grainy paper and a black stroke are settled" {
  window = each(15, 33, 101)
  var rng = random.new(1), ring = Ring(256, 128, 128)
  var sieve = Sieve(256, 128, Thresholds { window, strong: 30, faint: 10 })
  for y in 0..128 {
    for x, edit gray in ring.room_for(y) {
      gray = u8(rng.below(5) + if x == 100 { 10 } else { 200 })
    }

    if y % 8 == 7 and y < 72 + (window / 2).round_up(8) { sieve.add_cells(y - 7, ring) }
  }

  var ink = [u8(0); 16], strong = [u8(0); 16]
  sieve.move_to(64)
  sieve.sift(64, ring.row(64)[64..192], edit ink, edit strong)
  expect ink == strong and ink.load_le64(0) == 1 << 36 and ink.load_le64(8) == 0
}

test "the squares of every window that's sifted are of sizes that the limits were proved for" {
  for window in 2 * cell_side - 1..=summed_area.max_side by 2 {
    sieve = Sieve(1, 1, Thresholds { window, strong: 30, faint: 10 })
    inner_area = (2 * sieve.inner_reach() + 1).pow(2) * cell_area
    outer_area = (2 * sieve.outer_reach() + 1).pow(2) * cell_area
    expect Sizes { thresholds: sieve.thresholds, inner_area, outer_area }.are_nested()
  }
}
