// Measures how some phrases lie askew. `tilt` can't, since it would level one column with the next.
import ./phrases { Phrase }

// How far something with this slope moves aside, over a distance.
pub fn drift(slope: F64, distance: Int) -> Int {
  (slope * F64(distance)).round().to_int() else panic("a slope is finite")
}

// How far the phrases drop for each column of pixels, by least squares within each of them.
pub fn tilt_of(writing: [Phrase]) -> F64 {
  var products = 0.0, squares = 0.0
  for phrase in writing {
    mean = F64(phrase.pieces.sum(piece => piece.center().0)) / F64(phrase.pieces.size)
    for piece in phrase.pieces {
      (x, y) = piece.center()
      products += (F64(x) - mean) * F64(y - phrase.pieces[0].top)
      squares += (F64(x) - mean) * (F64(x) - mean)
    }
  }

  if squares == 0.0 { 0.0 } else { products / squares }
}
