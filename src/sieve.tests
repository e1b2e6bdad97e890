// That nothing is settled wrongly is tested in marks.tests.
import random

test "away from the edges, grainy paper and a black stroke are settled" {
  window = each(15, 33, 101)
  var rng = random.new(1), ring = Ring(256, 128, 128)
  var sieve = Sieve(256, 128, Thresholds { window, strong: 30, faint: 10 })
  for y in 0..128 {
    for x, edit gray in ring.room_for(y) {
      gray = u8(rng.below(5) + if x == 100 { 10 } else { 200 })
    }

    if y % 8 == 7 and y < 72 + (window / 2).round_up(8) { sieve.add_cells(y - 7, ring) }
  }

  var ink = [u8(0); 16], strong = [u8(0); 16]
  sieve.move_to(64)
  sieve.sift(64, ring.row(64)[64..192], edit ink, edit strong)
  expect ink == strong and ink.load_le64(0) == 1 << 36 and ink.load_le64(8) == 0
}
