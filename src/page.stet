// A black and white page, in strips of rows. Most of a page is blank, so only the words that have
// ink are stored, and only those are visited.
import ./bitmap { Bitmap }
import ./flood { Canvas, Pixels }
import ./scan { Side }

// A stack is one column of words in this many rows.
const stack_rows = 64

// For each stack in reading order, `inked` has a bit for each word that's stored, and `starts` has
// the place of the first in `words`.
pub type Strip { height: Size, stride: Side, inked: List<u64>, starts: List<u32>, words: List<u64> }

pub simd fn Strip.new(bitmap: Bitmap) -> Strip {
  stride = bitmap.words_per_row()
  var inked = List<u64>.filled(bitmap.height.ceil_div(stack_rows) * stride, 0)
  for y in 0..bitmap.height {
    edit stacks = inked.chunk(y / stack_rows, stride)
    row = bitmap.row(y)[..stride]
    bit = u64(1) << (y % stack_rows)
    for at in 0..stride {
      stacks[at] |= if row[at] != 0 { bit } else { 0 }
    }
  }

  var starts = List<u32>.filled(inked.size, 0), count = 0
  var words = List<u64>.filled(inked.sum(rows => rows.count_ones()), 0)
  for tier in 0..inked.size / stride {
    source = bitmap.words[tier * stack_rows * stride..]
    for at in 0..stride {
      starts[tier * stride + at] = u32(count)
      var rows = inked[tier * stride + at]
      while rows != 0 {
        words[count] = source[rows.trailing_zeros() * stride + at]
        count += 1
        rows &= rows - 1
      }
    }
  }

  Strip { height: bitmap.height, stride, inked, starts, words }
}

// The bits of the rows that are above row `y` in its stack.
inline fn rows_above(y: Size) -> u64 { (u64(1) << (y % stack_rows)) - 1 }

// A pixel is taken by erasing it.
pub Strip is Canvas {
  inline fn rows(self) -> Size { @height }

  inline fn stride(self) -> Size { @stride }

  inline fn take_runs(edit self, touched: Pixels) -> u64 {
    y: Size = touched.y
    stack = y / stack_rows * @stride + touched.at
    if (@inked[stack] >> (y % stack_rows)) & 1 == 0 { return 0 }
    edit word = @words[Int(@starts[stack]) + (@inked[stack] & rows_above(y)).count_ones()]
    if word & touched.bits == 0 { return 0 }
    erased = flood.runs_with(touched.bits, word)
    word ^= erased
    erased
  }
}

// Every strip but the last has `strip_rows` rows.
pub data Page { width: Side, height: Size, strip_rows: Side, strips: List<Strip> }
  where strips.size == height.ceil_div(strip_rows)

pub fn Page.words_per_row(self) -> Side { @width.ceil_div(64) }

// Visits the row and the pixels of each stored word in column `at` of rows `top..bottom`, which may
// go past the page. A word that has been erased is 0.
pub inline fn Page.each_word(self, at: Size, top: Int, bottom: Int, visit: fn(Int, u64)) {
  end = min(bottom, @height)
  var y: Size = max(top, 0), index = y / @strip_rows
  while y < end {
    strip = @strips[index]
    strip_top = index * @strip_rows
    stack = (y - strip_top) / stack_rows * strip.stride + at
    stack_top = y - (y - strip_top) % stack_rows
    next = min(min(stack_top + stack_rows, strip_top + @strip_rows), end)

    // The next stacks' words follow, and stacks are too short for the processor to notice that.
    for ahead in [64, 72, 80, 88] { strip.words.prefetch(Int(strip.starts[stack]) + ahead) }

    skipped = strip.inked[stack] & rows_above(y - strip_top)
    var rows = (strip.inked[stack] ^ skipped) & (u64.max_value() >> (stack_top + stack_rows - next))
    for word in strip.words[
      Int(strip.starts[stack]) + skipped.count_ones()..
    ][..rows.count_ones()] {
      visit(stack_top + rows.trailing_zeros(), word)
      rows &= rows -% 1
    }

    y = next
    if y == strip_top + @strip_rows { index += 1 }
  }
}

// Counts the strokes that each of the rows `top..bottom` crosses, in the columns of words from
// `first` on, once each of those is moved down by its item of `shifts`.
pub simd fn Page.crossings(self, first: Size, shifts: [Size], top: Int, bottom: Int) -> List<u32> {
  var counts = List<u32>.filled(bottom - top, 0)

  // For each row, the last column that a stroke was about to enter from the left, plus one.
  var entering = List<u32>.filled(bottom - top, 0)
  for column, shift in shifts {
    number = u32(column + 1)
    @each_word(first + column, top - shift, bottom - shift, (y, word) => {
      row = y + shift - top
      counts[row] += u32((word & ~((word <<% 1) | u64(entering[row] == number))).count_ones())
      entering[row] = number + u32(word >> 63)
    })
  }

  counts
}

// Fills `part` with the pixels from column `left` of row `top` on.
pub simd fn Page.copy_to(self, left: Size, top: Size, edit part: Bitmap) {
  require left + part.width <= @width

  (stride, first, offset) = (part.words_per_row(), left / 64, left % 64)
  (bottom, last_bits) = (top + part.height, u64.max_value() >> (stride * 64 - part.width))
  edit words = part.words[..]
  words.fill(0)
  for at in 0..stride {
    @each_word(first + at, top, bottom, (y, word) => { words[(y - top) * stride + at] = word })
  }

  if offset > 0 {
    for y in 0..bottom - top { move_left(edit words.chunk(y, stride), offset) }
    if first + stride < @words_per_row() {
      @each_word(first + stride, top, bottom, (y, word) => {
        words[(y - top + 1) * stride - 1] |= word <<% (64 - offset)
      })
    }
  }

  for y in 0..bottom - top { words[(y + 1) * stride - 1] &= last_bits }
}

inline fn move_left(edit row: [u64], pixels: Int) {
  require 0 < pixels < 64

  blocks = (row.size - 1) / 8
  for block in 0..blocks {
    var moved = [u64(0); 8]
    for k in 0..8 {
      moved[k] = (row[8 * block + k] >> pixels) | (row[8 * block + k + 1] <<% (64 - pixels))
    }

    for k in 0..8 { row[8 * block + k] = moved[k] }
  }

  for at in 8 * blocks..row.size {
    row[at] = (row[at] >> pixels) | ((row.get(at + 1) else 0) <<% (64 - pixels))
  }
}
