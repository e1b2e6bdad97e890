// A picture with one bit for each pixel.
import ./scan { Side }

// Each row takes a whole number of words, and a word's lowest bit is its leftmost pixel. The bits
// past the right edge are always 0.
pub data Bitmap { width: Side, height: Size, words: List<u64> }
  where words.size == width.ceil_div(64) * height

pub fn Bitmap.blank(width: Side, height: Size) -> Bitmap {
  Bitmap { width, height, words: List.filled(width.ceil_div(64) * height, 0) }
}

pub fn Bitmap.words_per_row(self) -> Side { @width.ceil_div(64) }

pub fn Bitmap.row(self, y: Size) -> [u64] {
  require y < @height

  @words.chunk(y, @words_per_row())
}

pub inline fn Bitmap.has(self, x: Size, y: Size) -> Bool { (@row(y)[x / 64] >> (x % 64)) & 1 == 1 }

// Overwrites the columns of words from `first` on, with the rows of `other` from `top` on.
pub fn Bitmap.paste(edit self, first: Size, other: Bitmap, top: Size) {
  stride = @words_per_row()
  for y in 0..@height {
    @words.chunk(y, stride)[first..][..other.words_per_row()].copy_from(other.row(top + y))
  }
}

pub fn Bitmap.clear_columns(edit self, first: Size, count: Size) {
  stride = @words_per_row()
  for y in 0..@height { @words.chunk(y, stride)[first..][..count].fill(0) }
}
