// An image with one bit for each pixel.
import ./pixel_sets { PixelSet, Point, pixels_where }
import ./runs { Run }
import ./scan { Side }

// Each row takes a whole number of words, and a word's lowest bit is its leftmost pixel. The bits
// past the right edge are always 0.
pub data Bitmap { width: Side, height: Size, words: List<u64> }
  where words.size == width.ceil_div(64) * height

pub fn Bitmap.blank(width: Side, height: Size) -> Bitmap {
  Bitmap { width, height, words: List.filled(width.ceil_div(64) * height, 0) }
}

pub fn Bitmap.words_per_row(self) -> Side { @width.ceil_div(64) }

pub fn Bitmap.row(self, y: Size) -> [u64] {
  require y < @height

  @words.chunk(y, @words_per_row())
}

pub inline fn Bitmap.has(self, x: Size, y: Size) -> Bool {
  claim result == @pixel_set().has(Point { x, y })

  word = @row(y)[x / 64]
  (word >> (x % 64)) & 1 == 1
}

// Overwrites the columns of words from `first` on, with the rows of `other` from `top` on.
pub fn Bitmap.paste(edit self, first: Size, other: Bitmap, top: Size) {
  stride = @words_per_row()
  for y in 0..@height {
    @words.chunk(y, stride)[first..][..other.words_per_row()].copy_from(other.row(top + y))
  }
}

pub fn Bitmap.clear_columns(edit self, first: Size, count: Size) {
  stride = @words_per_row()
  for y in 0..@height { @words.chunk(y, stride)[first..][..count].fill(0) }
}

// Sets or clears the columns `start..end` of row `y`, which may go past the edges.
pub inline fn Bitmap.fill(edit self, y: Size, start: Int, end: Int, is_black: Bool) {
  if max(start, 0) >= min(end, @width) { return }
  columns = Run { start: u32(max(start, 0)), end: u32(min(end, @width)) }
  edit row = @words.chunk(y, @words_per_row())
  columns.each_word((at, mask) => {
    row[at] = if is_black { row[at] | mask } else { row[at] & ~mask }
  })
}

// Clears the pixels of word `at` of row `y` that aren't in `mask`.
pub inline fn Bitmap.keep_only(edit self, y: Size, at: Size, mask: u64) {
  require y < @height, at < @words_per_row()

  claim @width == old @width and @height == old @height
  claim every p: Point {
    @pixel_set().has(p)
      == ((old self).pixel_set().has(p) and (p.y != y or p.x / 64 != at or has_bit(mask, p.x % 64)))
  }

  @words[y * @words_per_row() + at] &= mask
}

// Word `at` of row `y`, which is blank if it's off the bitmap.
pub spec fn Bitmap.word(self, y: Int, at: Int) -> u64 {
  opaque

  claim result == 0 or (0 <= y < @height and 0 <= at < @words_per_row())

  stride = @words_per_row()
  if 0 <= y < @height and 0 <= at < stride { @words[y * stride + at] } else { 0 }
}

pub spec fn Bitmap.pixel_set(self) -> PixelSet {
  opaque

  claim every p: Point {
    result.has(p) == (p.x >= 0 and has_bit(@word(p.y, p.x / 64), p.x % 64))
  }

  claim every p: Point {
    if result.has(p) { 0 <= p.x < 64 * @words_per_row() and 0 <= p.y < @height }
  }

  pixels_where(64 * @words_per_row(), @height, p => has_bit(@word(p.y, p.x / 64), p.x % 64))
}
