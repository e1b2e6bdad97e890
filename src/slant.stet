// Measures how some phrases lie askew. The module `tilt` would level one column with the next.
import ./median
import ./phrases { Phrase }

// `tilt` is the slope of the lines, and `lean` is that of the columns.
pub data Slant { tilt: F64, lean: F64 }

// How far something with this slope moves aside, over a distance.
pub fn drift(slope: F64, distance: Int) -> Int {
  (slope * F64(distance)).round().to_int() else panic("a slope is finite")
}

// How far the phrases drop for each column of pixels, by least squares within each of them.
pub fn tilt_of(writing: [Phrase]) -> F64 {
  var products = 0.0, squares = 0.0
  for phrase in writing {
    mean = F64(phrase.pieces.sum(piece => piece.center().0)) / F64(phrase.pieces.size)
    for piece in phrase.pieces {
      (x, y) = piece.center()
      products += (F64(x) - mean) * F64(y - phrase.pieces[0].top())
      squares += (F64(x) - mean) * (F64(x) - mean)
    }
  }

  if squares == 0.0 { 0.0 } else { products / squares }
}

// As with a tilt, the steepest lean is 1 in 11.
const rows_per_column = 11

// A tall page has many leans to try, so it's judged by a sample, to place about this many phrases.
const placings = 1 << 14

// How far the columns' edges move right for each row. It's the lean that lines up the most ends of
// phrases. A page that's only turned leans against its tilt, but one that's warped needn't.
pub fn lean_of(writing: [Phrase]) -> F64 {
  step = (median.of(writing.map(phrase => (phrase.height, 1))) else return 0.0) / 2
  var all = writing[0].pieces[0]
  for phrase in writing {
    for piece in phrase.pieces { all = all.joined_with(piece) }
  }

  // The sample still needs a few phrases for each column.
  (height, furthest) = (all.height(), all.height() / rows_per_column + step / 2)
  sample = max(placings / (2 * furthest / step + 1), 32 + all.width() / (8 * step))
  var ends = List<(Int, Int)>()
  for at in 0..writing.size by writing.size.ceil_div(sample) { ends.extend(writing[at].ends()) }

  var best = 0.0, most = alignment(ends, 0.0, step)
  for moved in step..=furthest by step {
    for lean in [F64(moved) / F64(height), F64(-moved) / F64(height)] {
      score = alignment(ends, lean, step)
      if score > most { (best, most) = (lean, score) }
    }
  }

  best
}

// Counts the pairs of ends that are in line. A pair counts for how much less than `reach` it's
// apart.
fn alignment(ends: [(Int, Int)], lean: F64, reach: Int) -> Int {
  var places = ends.map(((x, y)) => x - drift(lean, y))
  places.sort_by_int(place => place)
  var score = 0, first = 0, sum = 0
  for at, place in places {
    while places[first] < place - reach { (sum, first) = (sum - places[first], first + 1) }
    score += (at - first) * (reach - place) + sum
    sum += place
  }

  score
}
