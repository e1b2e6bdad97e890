// A black and white page, in strips of rows. Most of a page is blank, so only the words that have
// ink are stored, and only those are visited.
part proofs/page

import parallel
import ./bitmap { Bitmap }
import ./bits { rank }
import ./flood { Canvas, Pixels }
import ./pixel_sets { PixelSet, Point, pixels_where }
import ./scan { Side }

// A stack is one column of words in this many rows.
pub const stack_rows = 64

// For each stack in reading order, `inked` has a bit for each word that's stored, and `starts` has
// the place of the first in `words`.
pub type Strip { height: Size, stride: Side, inked: List<u64>, starts: List<u32>, words: List<u64> }
  claim @inked.size == @height.ceil_div(stack_rows) * @stride and @starts.size == @inked.size
  claim are_apart(@inked, @starts, @inked.size, @words.size)

pub spec fn Strip.pixel_set(self) -> PixelSet {
  opaque

  claim every p: Point {
    result.has(p) == (p.x >= 0 and has_bit(@word(p.y, p.x / 64), p.x % 64))
  }

  claim every p: Point {
    if result.has(p) { 0 <= p.x < 64 * @stride and 0 <= p.y < @height }
  }

  pixels_where(64 * @stride, @height, p => has_bit(@word(p.y, p.x / 64), p.x % 64))
}

pub simd fn Strip.new(bitmap: Bitmap) -> Strip {
  claim result.pixel_set().matches(bitmap.pixel_set())
  claim result.size() == (bitmap.height, bitmap.words_per_row())

  stride = bitmap.words_per_row()
  inked = inked_words(bitmap)
  var starts = List<u32>.filled(inked.size, 0), count = 0
  var words = List<u64>.filled(inked.sum(rows => rows.count_ones()), 0)
  for tier in 0..bitmap.height.ceil_div(stack_rows) {
    invariant starts.size == inked.size and 0 <= count <= words.size

    for at in 0..stride {
      invariant are_stored(bitmap, inked, starts, words, tier * stride + at, count)

      stack = tier * stride + at
      prove stack / stride == tier and stack % stride == at
      proof bits.rank_grows(inked[stack])
      proof bits.rank_at_ends(inked[stack])
      starts[stack] = u32(count)
      count = store_stack(bitmap, tier, at, inked[stack], count, edit words)
    }
  }

  strip = Strip { height: bitmap.height, stride, inked, starts, words }
  proof has_every_word(strip, bitmap, count)
  strip
}

inline fn inked_words(bitmap: Bitmap) -> List<u64> {
  claim result.size == bitmap.height.ceil_div(stack_rows) * bitmap.words_per_row()
  claim are_noted(bitmap, result, bitmap.height)

  stride = bitmap.words_per_row()
  var inked = List<u64>.filled(bitmap.height.ceil_div(stack_rows) * stride, 0)
  for y in 0..bitmap.height {
    note_row(bitmap.row(y)[..stride], y, edit inked.chunk(y / stack_rows, stride))
  }

  inked
}

inline fn note_row(row: [u64], y: Size, edit stacks: [u64]) {
  require stacks.size == row.size
  claim every at in 0..row.size { stacks[at] == noted((old stacks)[at], row[at], y) }

  bit = u64(1) << (y % stack_rows)
  for at in 0..row.size {
    stacks[at] |= if row[at] != 0 { bit } else { 0 }
  }
}

// Copies the `inked` rows of a stack to the `words` from `start` on, and returns where they end.
inline fn store_stack(
  bitmap: Bitmap,
  tier: Size,
  at: Size,
  inked: u64,
  start: Size,
  edit words: [u64],
) -> Size {
  require at < bitmap.words_per_row(), start <= words.size
  claim result == start + inked.count_ones() and result <= words.size
  claim every i in 0..start { words[i] == (old words)[i] }
  claim every row in 0..64 {
    if has_bit(inked, row) {
      holds(words, start + rank(inked, row), bitmap.word(tier * stack_rows + row, at))
    }
  }

  stride = bitmap.words_per_row()
  source = bitmap.words[tier * stack_rows * stride..]
  var rows = inked, count = start
  spec var done = 0
  proof bits.rank_at_ends(inked)
  while rows != 0 {
    invariant 0 <= done <= 64
      and count == start + rank(inked, done)
      and start <= count <= words.size
    invariant every row in 0..64 { has_bit(rows, row) == (row >= done and has_bit(inked, row)) }
    invariant every row in 0..done {
      if has_bit(inked, row) {
        holds(words, start + rank(inked, row), bitmap.word(tier * stack_rows + row, at))
      }
    }

    spec next = rows.trailing_zeros()
    proof bits.lowest_bit(rows)
    proof bits.rank_skips(inked, done, next)
    proof bits.rank_grows(inked)
    proof bits.rank_step(inked, next)
    words[count] = source[rows.trailing_zeros() * stride + at]
    prove words[count] == bitmap.word(tier * stack_rows + next, at)

    count += 1
    rows &= rows - 1
    spec done = next + 1
  }

  proof bits.rank_skips(inked, done, 64)
  count
}

// The bits of the rows that are above row `y` in its stack.
inline fn rows_above(y: Size) -> u64 { (u64(1) << (y % stack_rows)) - 1 }

// A pixel is taken by erasing it.
pub Strip is Canvas {
  spec fn open(self) -> PixelSet { @pixel_set() }

  spec fn background(self) -> PixelSet { PixelSet {} }

  spec fn size(self) -> (Int, Int) { (@height, @stride) }

  inline fn rows(self) -> Size { @height }

  inline fn stride(self) -> Size { @stride }

  inline fn take_runs(edit self, touched: Pixels) -> u64 {
    spec before = self
    y: Size = touched.y
    stack = y / stack_rows * @stride + touched.at
    var erased: u64 = 0
    if (@inked[stack] >> (y % stack_rows)) & 1 == 1 {
      slot = Int(@starts[stack]) + (@inked[stack] & rows_above(y)).count_ones()
      if @words[slot] & touched.bits != 0 {
        erased = flood.runs_with(touched.bits, @words[slot])
        @words[slot] ^= erased
      }
    }

    proof flood.no_runs(touched.bits, before.word(y, touched.at))
    proof erases_runs(before, self, touched, erased)
    erased
  }
}

// Every strip but the last has `strip_rows` rows.
pub data Page { width: Side, height: Size, strip_rows: Side, strips: List<Strip> }
  where strips.size == height.ceil_div(strip_rows)

pub spec fn Page.pixel_set(self) -> PixelSet {
  pixel_sets.stacked(@strips.map(strip => strip.pixel_set()), @strip_rows)
}

// `draw` overwrites a bitmap with the rows from the given one on, `stack_rows` at a time.
pub fn Page.drawn(width: Side, height: Size, draw: fn(Int, edit Bitmap)) -> Page {
  var part = Bitmap.blank(width, min(stack_rows, height)), strips = List<Strip>()
  for top in 0..height by stack_rows {
    if height - top < part.height { part = Bitmap.blank(width, height - top) }
    draw(top, edit part)
    strips.push(Strip(part))
  }

  Page { width, height, strip_rows: stack_rows, strips }
}

// Returns a copy, in which `change` has edited each strip. It's given the strip's top row.
pub fn Page.edited(self, change: pure fn(Int, edit Bitmap)) -> Page {
  strips = parallel.filled_by(@strips.size, index => {
    var part = Bitmap.blank(@width, @strips[index].height)
    @copy_to(0, index * @strip_rows, edit part)
    change(index * @strip_rows, edit part)
    Strip(part)
  })

  Page { width: @width, height: @height, strip_rows: @strip_rows, strips }
}

pub fn Page.words_per_row(self) -> Side { @width.ceil_div(64) }

// Word `at` of row `y`, which is blank if it's off the page.
pub inline fn Page.word_at(self, y: Int, at: Int) -> u64 {
  if not (0 <= y < @height and 0 <= at < @words_per_row()) { return 0 }
  strip = @strips[y / @strip_rows]
  row = y % @strip_rows
  stack = row / stack_rows * strip.stride + at
  if (strip.inked[stack] >> (row % stack_rows)) & 1 == 0 { return 0 }
  strip.words[Int(strip.starts[stack]) + (strip.inked[stack] & rows_above(row)).count_ones()]
}

// Visits the row and the pixels of each stored word in column `at` of rows `top..bottom`, which may
// go past the page. A word that has been erased is 0.
pub inline fn Page.each_word(self, at: Size, top: Int, bottom: Int, visit: fn(Int, u64)) {
  end = min(bottom, @height)
  var y: Size = max(top, 0), index = y / @strip_rows
  while y < end {
    strip = @strips[index]
    strip_top = index * @strip_rows
    stack = (y - strip_top) / stack_rows * strip.stride + at
    stack_top = y - (y - strip_top) % stack_rows
    next = min(min(stack_top + stack_rows, strip_top + @strip_rows), end)

    // The next stacks' words follow, and stacks are too short for the processor to notice that.
    for ahead in [64, 72, 80, 88] { strip.words.prefetch(Int(strip.starts[stack]) + ahead) }

    skipped = strip.inked[stack] & rows_above(y - strip_top)
    var rows = (strip.inked[stack] ^ skipped) & (u64.max_value() >> (stack_top + stack_rows - next))
    for word in strip.words[
      Int(strip.starts[stack]) + skipped.count_ones()..
    ][..rows.count_ones()] {
      visit(stack_top + rows.trailing_zeros(), word)
      rows &= rows -% 1
    }

    y = next
    if y == strip_top + @strip_rows { index += 1 }
  }
}

// Counts the strokes that each of the rows `top..bottom` crosses, in the columns of words from
// `first` on, once each of those is moved down by its item of `shifts`. That cuts a tilted rule
// at each step, so a stroke of 8 pixels or more that starts at a step isn't counted again.
pub simd fn Page.crossings(self, first: Size, shifts: [Size], top: Int, bottom: Int) -> List<u32> {
  var counts = List<u32>.filled(bottom - top, 0)

  // For each row, the last column that a stroke was about to enter from the left, plus one.
  var entering = List<u32>.filled(bottom - top, 0)
  for column, shift in shifts {
    number = u32(column + 1)
    is_step = column > 0 and shift != shifts[column - 1]
    @each_word(first + column, top - shift, bottom - shift, (y, word) => {
      row = y + shift - top
      is_entering = entering[row] == number or (is_step and word & 0xff == 0xff)
      counts[row] += u32((word & ~((word <<% 1) | u64(is_entering))).count_ones())
      entering[row] = number + u32(word >> 63)
    })
  }

  counts
}

// Fills `part` with the pixels from column `left` of row `top` on.
pub simd fn Page.copy_to(self, left: Size, top: Size, edit part: Bitmap) {
  require left + part.width <= @width

  (stride, first, offset) = (part.words_per_row(), left / 64, left % 64)
  (bottom, last_bits) = (top + part.height, u64.max_value() >> (stride * 64 - part.width))
  edit words = part.words[..]
  words.fill(0)
  for at in 0..stride {
    @each_word(first + at, top, bottom, (y, word) => { words[(y - top) * stride + at] = word })
  }

  if offset > 0 {
    for y in 0..bottom - top { move_left(edit words.chunk(y, stride), offset) }
    if first + stride < @words_per_row() {
      @each_word(first + stride, top, bottom, (y, word) => {
        words[(y - top + 1) * stride - 1] |= word <<% (64 - offset)
      })
    }
  }

  for y in 0..bottom - top { words[(y + 1) * stride - 1] &= last_bits }
}

inline fn move_left(edit row: [u64], pixels: Int) {
  require 0 < pixels < 64

  blocks = (row.size - 1) / 8
  for block in 0..blocks {
    var moved = [u64(0); 8]
    for k in 0..8 {
      moved[k] = (row[8 * block + k] >> pixels) | (row[8 * block + k + 1] <<% (64 - pixels))
    }

    for k in 0..8 { row[8 * block + k] = moved[k] }
  }

  for at in 8 * blocks..row.size {
    row[at] = (row[at] >> pixels) | ((row.get(at + 1) else 0) <<% (64 - pixels))
  }
}
