// The plain version of ../tilt, which works on a whole bitmap. Tests compare the two.
import ../bitmap { Bitmap }
import ../runs { runs_of }

// A page with each column of words moved down by its shift, so that the lines run along rows.
pub data Leveled { bitmap: Bitmap, shifts: List<Size> }

pub fn level(page: Bitmap, drop: Int) -> Leveled {
  stride = page.words_per_row()
  shifts = List.filled_by(stride, at => shift_at(at, stride, drop))

  var bitmap = Bitmap.blank(page.width, page.height + drop.abs())
  bitmap.words.parallel_chunks(stride, (start, edit row) => {
    leveled_y = start / stride
    for at, shift in shifts {
      y = leveled_y - shift
      if 0 <= y < page.height { row[at] = page.words[y * stride + at] }
    }
  })

  Leveled { bitmap, shifts }
}

// How far to move one of `count` equal columns down, if lines drop by `drop` rows across them all.
fn shift_at(column: Size, count: Size, drop: Int) -> Size {
  from_low_end = if drop > 0 { count - 1 - column } else { column }
  drop.abs() * (2 * from_low_end + 1) / (2 * count)
}

const max_slabs = 64
const steps_each_way = 64

// Returns how many rows lower a line is at the page's right edge than at its left. The first drop
// packs the strokes into the fewest rows. There's a second if the words slope another way.
pub fn measure_drops(page: Bitmap) -> List<Int> {
  slabs = crossings_by_slab(page)
  best = best_drop(page, drop => sharpness(slabs, drop))
  if best == 0 { return [best] }

  own = best_drop(page, drop => likeness(slabs, drop))
  (enough, of_level, of_best) =
    (97 * likeness(slabs, own), likeness(slabs, 0), likeness(slabs, best))
  if of_level >= of_best and 100 * of_level >= enough { return [best, 0] }
  if 100 * of_best >= enough { [best] } else { [best, own] }
}

// It goes up to a slope of 1 in 11, which is about five degrees.
fn best_drop(page: Bitmap, score: fn(Int) -> i128) -> Int {
  steepest = min(page.width / 11, page.height)

  // Search coarsely, and then more finely around the best so far.
  var best = 0, reach = steepest
  while reach > 0 {
    step = reach.ceil_div(steps_each_way)
    drops = List
      .filled_by(2 * (reach / step) + 1, index => best + (index - reach / step) * step)
      .filter(drop => drop.abs() <= steepest)
    scored = drops.map(drop => (score(drop), -drop.abs(), drop))
    best = (scored.max() else panic("the best so far is always tried")).2
    reach = step - 1
  }

  best
}

// Cuts the page into upright slabs, and counts the strokes that each row of each one crosses. If it
// counted pixels, a scanner's black border would outweigh the writing.
fn crossings_by_slab(page: Bitmap) -> List<List<u32>> {
  stride = page.words_per_row()
  count = min(stride, max_slabs)
  List.filled_by(count, slab => {
    (first, end) = (slab * stride / count, (slab + 1) * stride / count)
    List.filled_by(page.height, y => u32(runs_of(page.row(y)[first..end]).size))
  })
}

// The sum of the squares of the leveled rows' crossings.
fn sharpness(slabs: [List<u32>], drop: Int) -> i128 {
  var counts = List<u32>.filled(slabs[0].size + drop.abs(), 0)
  for index, slab in slabs {
    edit shifted = counts[shift_at(index, slabs.size, drop)..][..slab.size]
    for y, count in slab { shifted[y] += count }
  }

  var total = i128(0)
  for count in counts { total += i128(count) * i128(count) }
  total
}

// The sum of the products of neighboring slabs' crossings, in each leveled row.
fn likeness(slabs: [List<u32>], drop: Int) -> i128 {
  var total = i128(0)
  for index in 1..slabs.size {
    step = shift_at(index, slabs.size, drop) - shift_at(index - 1, slabs.size, drop)
    for y, count in slabs[index] {
      total += i128(count) * i128(slabs[index - 1].get(y + step) else 0)
    }
  }

  total
}
