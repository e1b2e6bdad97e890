// A picture with one bit for each pixel.
import ./scan { Side }

// Each row takes a whole number of words, and a word's lowest bit is its leftmost pixel. The bits
// past the right edge are always 0.
pub data Bitmap { width: Side, height: Size, words: List<u64> }
  where words.size == width.ceil_div(64) * height

pub fn Bitmap.blank(width: Side, height: Size) -> Bitmap {
  Bitmap { width, height, words: List.filled(width.ceil_div(64) * height, 0) }
}

pub fn Bitmap.words_per_row(self) -> Side { @width.ceil_div(64) }

pub fn Bitmap.row(self, y: Size) -> [u64] {
  require y < @height

  @words.chunk(y, @words_per_row())
}
