// Measures how much a page's writing is tilted, and levels it. On a wide page, even one degree is
// enough to run each line into the rows of the next.
import parallel
import ./page { Page }

// How far down to move each column of words, so that the lines run along rows.
pub fn leveling_shifts(page: Page, drop: Int) -> List<Size> {
  List.filled_by(page.words_per_row(), at => shift_at(at, page.words_per_row(), drop))
}

// How far to move one of `count` equal columns down, if lines drop by `drop` rows across them all.
fn shift_at(column: Size, count: Size, drop: Int) -> Size {
  require column < count

  // So no ink is moved off the leveled page.
  claim result <= drop.abs()

  from_low_end = if drop > 0 { count - 1 - column } else { column }
  drop.abs() * (2 * from_low_end + 1) / (2 * count)
}

const max_slabs = 64
const steps_each_way = 64

// A drop is how many rows lower a line is at the page's right edge than at its left. The `best` one
// packs the strokes into the fewest rows. But it may do that by lining up different lines across a
// gap, so there's a `rival` if the words themselves slope another way.
pub data Drops { best: Int, rival: Int? = none }

// The steepest has a slope of 1 in 11, which is about five degrees.
pub fn measure_drops(page: Page) -> Drops {
  slabs = SlabCrossings(page, min(page.width / 11, page.height))
  best = slabs.sharpest(:all)
  if best == 0 { return Drops { best } }

  own = slabs.sharpest(:neighbors)
  scores = slabs.sharpness_of([own, 0, best], :neighbors)
  (of_own, of_level, of_best) = (scores[0], scores[1], scores[2])
  if of_level >= of_best and is_nearly(of_level, of_own) { return Drops { best, rival: 0 } }
  Drops { best, rival: if is_nearly(of_best, of_own) { none } else { own } }
}

// The shapes of a few letters can favor a wrong drop by about this much.
fn is_nearly(sharpness: i128, greatest: i128) -> Bool { 100 * sharpness >= 97 * greatest }

// Which slabs' strokes a drop is judged by lining up.
type Pairs = all | neighbors

fn SlabCrossings.sharpest(self, pairs: Pairs) -> Int {
  // Search coarsely, and then more finely around the best so far.
  var best = 0, reach = @steepest
  while reach > 0 {
    step = reach.ceil_div(steps_each_way)
    drops = List
      .filled_by(2 * (reach / step) + 1, index => best + (index - reach / step) * step)
      .filter(drop => drop.abs() <= @steepest)
    scores = @sharpness_of(drops, pairs)
    scored = List.filled_by(drops.size, at => (scores[at], -drops[at].abs(), drops[at]))
    best = (scored.max() else panic("the best so far is always tried")).2
    reach = step - 1
  }

  best
}

// The page cut into upright slabs, with the number of strokes that each row of each one crosses. If
// it counted pixels, a scanner's black border would outweigh the writing. There are `steepest`
// blank rows above the page, and enough below it to fill `leveled_rows` at any drop.
type SlabCrossings { crossings: List<List<u32>>, steepest: Size, leveled_rows: Size }

// This many rows are added up in registers, and scored for every drop while they're in the cache.
const rows_at_once = 128

// A thread takes this many at a time.
const batch_rows = 16 * rows_at_once

fn SlabCrossings.new(page: Page, steepest: Size) -> SlabCrossings {
  stride = page.words_per_row()
  count = min(stride, max_slabs)
  leveled_rows = (page.height + steepest).round_up(rows_at_once)
  crossings = parallel.filled_by(count, slab => {
    (first, end) = (slab * stride / count, (slab + 1) * stride / count)
    page.crossings(first, List<Size>.filled(end - first, 0), -steepest, leveled_rows)
  })

  SlabCrossings { crossings, steepest, leveled_rows }
}

// For each drop, the sum of the products of those pairs' crossings, in each leveled row.
fn SlabCrossings.sharpness_of(self, drops: [Int], pairs: Pairs) -> List<i128> {
  count = @crossings.size
  starts = drops.map(drop => List.filled_by(count, slab => @steepest - shift_at(slab, count, drop)))
  batches = parallel.filled_by(@leveled_rows.ceil_div(batch_rows), batch => {
    @sharpness_in(batch * batch_rows, min((batch + 1) * batch_rows, @leveled_rows), starts, pairs)
  })

  List.filled_by(drops.size, at => {
    var total = i128(0)
    for batch in batches { total += batch[at] }
    total
  })
}

// For each drop, `starts` has the place of the first leveled row in each slab.
simd fn SlabCrossings.sharpness_in(
  self,
  top: Size,
  bottom: Size,
  starts: [List<Int>],
  pairs: Pairs,
) -> List<i128> {
  var totals = List.filled(starts.size, i128(0))
  for y in top..bottom by rows_at_once {
    for drop, by_slab in starts {
      products = match pairs {
        :all => @squares_of_sums(by_slab, y)
        :neighbors => @products_of_neighbors(by_slab, y)
      }

      var total = totals[drop]
      for product in products { total += i128(product) }
      totals[drop] = total
    }
  }

  totals
}

inline fn SlabCrossings.squares_of_sums(self, starts: [Int], y: Size) -> [u64; 16] {
  // A row has about 2^30 crossings at most, so neither a count nor eight squares can wrap.
  var counts = [[u32(0); 16]; 8], squares = [u64(0); 16]
  for index, slab in @crossings {
    part = slab[starts[index] + y..][..rows_at_once]
    for vector in 0..8 {
      for k in 0..16 {
        counts[vector][k] = counts[vector][k] +% part[16 * vector + k]
      }
    }
  }

  for vector in 0..8 {
    for k in 0..16 {
      squares[k] = squares[k] +% u64(counts[vector][k]) * u64(counts[vector][k])
    }
  }

  squares
}

// They're less than the squares, so they can't wrap either.
inline fn SlabCrossings.products_of_neighbors(self, starts: [Int], y: Size) -> [u64; 16] {
  var products = [u64(0); 16]
  for index in 1..@crossings.size {
    left = @crossings[index - 1][starts[index - 1] + y..][..rows_at_once]
    right = @crossings[index][starts[index] + y..][..rows_at_once]
    for vector in 0..8 {
      for k in 0..16 {
        products[k] = products[k] +% u64(left[16 * vector + k]) * u64(right[16 * vector + k])
      }
    }
  }

  products
}
