// Measures how much a page's writing is tilted, and levels it. On a wide page, even one degree is
// enough to run each line into the rows of the next.
import parallel
import ./page { Page }

// How far down to move each column of words, so that the lines run along rows.
pub fn leveling_shifts(page: Page, drop: Int) -> List<Size> {
  List.filled_by(page.words_per_row(), at => shift_at(at, page.words_per_row(), drop))
}

// How far to move one of `count` equal columns down, if lines drop by `drop` rows across them all.
fn shift_at(column: Size, count: Size, drop: Int) -> Size {
  require column < count

  // So no ink is moved off the leveled page.
  claim result <= drop.abs()

  from_low_end = if drop > 0 { count - 1 - column } else { column }
  drop.abs() * (2 * from_low_end + 1) / (2 * count)
}

const max_slabs = 64
const steps_each_way = 64

// Returns how many rows lower a line is at the page's right edge than at its left. It's the drop
// that packs the strokes into the fewest rows, up to a slope of 1 in 11, which is about five
// degrees.
pub fn measure_drop(page: Page) -> Int {
  steepest = min(page.width / 11, page.height)
  slabs = Slabs(page, steepest)

  // Search coarsely, and then more finely around the best so far.
  var best = 0, reach = steepest
  while reach > 0 {
    step = reach.ceil_div(steps_each_way)
    drops = List
      .filled_by(2 * (reach / step) + 1, index => best + (index - reach / step) * step)
      .filter(drop => drop.abs() <= steepest)
    scores = slabs.sharpness_of(drops)
    scored = List.filled_by(drops.size, at => (scores[at], -drops[at].abs(), drops[at]))
    best = (scored.max() else panic("the best so far is always tried")).2
    reach = step - 1
  }

  best
}

// The page cut into upright slabs, with the number of strokes that each row of each one crosses. If
// it counted pixels, a scanner's black border would outweigh the writing. There are `margin` blank
// rows above the page, and enough below it to fill `leveled_rows` at any drop.
type Slabs { crossings: List<List<u32>>, margin: Size, leveled_rows: Size }

// This many rows are added up in registers.
const rows_at_once = 128

// This many are scored for every drop, while their crossings are in the cache.
const batch_rows = 16 * rows_at_once

fn Slabs.new(page: Page, steepest: Size) -> Slabs {
  stride = page.words_per_row()
  count = min(stride, max_slabs)
  leveled_rows = (page.height + steepest).round_up(rows_at_once)
  crossings = parallel.filled_by(count, slab => {
    (first, end) = (slab * stride / count, (slab + 1) * stride / count)
    page.crossings(first, List<Size>.filled(end - first, 0), -steepest, leveled_rows)
  })

  Slabs { crossings, margin: steepest, leveled_rows }
}

// For each drop, the sum of the squares of the leveled rows' crossings.
fn Slabs.sharpness_of(self, drops: [Int]) -> List<i128> {
  batches = parallel.filled_by(@leveled_rows.ceil_div(batch_rows), batch => {
    top = batch * batch_rows
    drops.map(drop => @sharpness_in(top, min(top + batch_rows, @leveled_rows), drop))
  })

  List.filled_by(drops.size, at => {
    var total = i128(0)
    for batch in batches { total += batch[at] }
    total
  })
}

simd fn Slabs.sharpness_in(self, top: Size, bottom: Size, drop: Int) -> i128 {
  var shifted = List<[u32]>(), total = i128(0)
  for index, slab in @crossings {
    shifted.push(slab[@margin - shift_at(index, @crossings.size, drop)..])
  }

  for y in top..bottom by rows_at_once {
    // A row has fewer crossings than pixels, so these never wrap.
    var counts = [[u32(0); 16]; 8]
    for slab in shifted {
      part = slab[y..y + rows_at_once]
      for vector in 0..8 {
        for k in 0..16 {
          counts[vector][k] = counts[vector][k] +% part[16 * vector + k]
        }
      }
    }

    for vector in counts {
      for count in vector { total += i128(u64(count) * u64(count)) }
    }
  }

  total
}
