// Floods connected ink, by sides and by corners, a word of pixels at a time.
import ./bitmap { Bitmap }
import ./marks { Marks }

// Returns the runs of `ink` that have one of the `seeds`.
pub inline fn runs_with(seeds: u64, ink: u64) -> u64 {
  // A carry goes right along a run, and steps that double go left.
  var found = (((ink +% (seeds & ink)) ^ ink) | seeds) & ink, open = ink
  for step in 0..6 {
    found |= (found >> (1 << step)) & open
    open &= open >> (1 << step)
  }

  found
}

// The pixels of a word that are at or beside a set pixel, given the words on each side.
inline fn widened(left: u64, word: u64, right: u64) -> u64 {
  word | (word <<% 1) | (word >> 1) | (left >> 63) | (right <<% 63)
}

// Some pixels in word `at` of row `y`.
pub data Pixels { y: Int, at: Int, bits: u64 }

// A picture of `rows` by `stride` words, whose ink is open until a flood takes it.
pub trait Canvas {
  rows(self) -> Size
  stride(self) -> Size

  // Takes the open runs of one word that have a touched pixel, and returns them.
  take_runs(edit self, touched: Pixels) -> u64
}

// A pixel is taken by making it strong.
pub Marks is Canvas {
  inline fn rows(self) -> Size { @ink.height }

  inline fn stride(self) -> Size { @ink.words_per_row() }

  inline fn take_runs(edit self, touched: Pixels) -> u64 {
    index = touched.y * @ink.words_per_row() + touched.at
    open = @ink.words[index] & ~@strong.words[index]
    if touched.bits & open == 0 { return 0 }
    taken = runs_with(touched.bits, open)
    @strong.words[index] |= taken
    taken
  }
}

// `on_borders` has what the last flood took from the first and last rows. A Flood is kept between
// floods, to reuse its memory.
pub type Flood { waiting: List<Pixels>, pub readonly on_borders: List<Pixels> }

pub fn Flood.new() -> Flood { Flood { waiting: [], on_borders: [] } }

// Takes the open ink that connects to `start`.
pub inline fn Flood.run<C: Canvas>(edit self, edit canvas: C, start: Pixels) {
  (rows, stride) = (canvas.rows(), canvas.stride())
  @waiting.clear()
  @on_borders.clear()
  @enter(edit canvas, start)
  while @waiting.pop() is some(Pixels { y, at, bits }) {
    if y > 0 {
      @enter(edit canvas, Pixels { y: y - 1, at, bits: widened(0, bits, 0) })
    }

    if y + 1 < rows {
      @enter(edit canvas, Pixels { y: y + 1, at, bits: widened(0, bits, 0) })
    }

    if bits & ((1 << 63) | 1) == 0 { continue }
    for near in max(y - 1, 0)..min(y + 2, rows) {
      if at > 0 {
        @enter(edit canvas, Pixels { y: near, at: at - 1, bits: bits <<% 63 })
      }

      if at + 1 < stride {
        @enter(edit canvas, Pixels { y: near, at: at + 1, bits: bits >> 63 })
      }
    }
  }
}

inline fn Flood.enter<C: Canvas>(edit self, edit canvas: C, touched: Pixels) {
  taken = Pixels { ..touched, bits: canvas.take_runs(touched) }
  if taken.bits == 0 { return }
  @waiting.push(taken)
  if taken.y == 0 or taken.y == canvas.rows() - 1 { @on_borders.push(taken) }
}

// Makes strong all the ink that connects to a strong pixel.
pub simd fn spread(edit marks: Marks) {
  // A sweep down and a sweep up reach nearly all of it.
  (rows, stride) = (marks.ink.height, marks.ink.words_per_row())
  for y in 1..rows { sweep_row(edit marks, y - 1, y) }
  for y in reverse 1..rows { sweep_row(edit marks, y, y - 1) }

  // Floods do the rest, so that the work doesn't depend on how the strokes wind.
  var flood = Flood()
  for block in 0..marks.ink.words.size.ceil_div(8) {
    var unfinished = unfinished_from(8 * block, stride, marks.ink.words, marks.strong.words)
    while unfinished != 0 {
      index = 8 * block + unfinished.trailing_zeros()
      unfinished &= unfinished - 1
      start = touched_in(index / stride, index % stride, marks.strong)
      flood.run(edit marks, start)
    }
  }
}

inline fn sweep_row(edit marks: Marks, from: Size, y: Size) {
  stride = marks.ink.words_per_row()
  edit reached = marks.strong.words[..]
  edge = max(from, y) * stride
  if from < y {
    sweep(reached[edge - stride..edge], marks.ink.row(y), edit reached[edge..edge + stride])
  } else {
    sweep(reached[edge..edge + stride], marks.ink.row(y), edit reached[edge - stride..edge])
  }
}

// Spreads into a row from the one beside it. It may stop short at the end of a word.
inline fn sweep(beside: [u64], ink: [u64], edit reached: [u64]) {
  require beside.size == reached.size, ink.size == reached.size

  for block in 0..(reached.size - 2) / 8 {
    at = 8 * block + 1
    var touched = [u64(0); 8], open = [u64(0); 8]
    for k in 0..8 {
      touched[k] = widened(beside[at + k - 1], beside[at + k], beside[at + k + 1])
    }

    for k in 0..8 { open[k] = ink[at + k] & ~reached[at + k] }
    if nonzero_words(k => touched[k] & open[k]) == 0 { continue }
    for k in 0..8 { reached[at + k] |= runs_with(touched[k], open[k]) }
  }
}

// Returns a bit for each of eight words that may have ink beside a pixel that was reached.
inline fn unfinished_from(first: Size, stride: Size, ink: [u64], reached: [u64]) -> u32 {
  if first <= stride or first + stride + 9 > reached.size {
    return (u32(1) << min(reached.size - first, 8)) - 1
  }

  above = reached[first - stride - 1..][..10]
  level = reached[first - 1..][..10]
  below = reached[first + stride - 1..][..10]
  open = ink[first..][..8]
  nonzero_words(
    k => open[k]
      & ~level[k + 1]
      & widened(
        above[k] | level[k] | below[k],
        above[k + 1] | level[k + 1] | below[k + 1],
        above[k + 2] | level[k + 2] | below[k + 2],
      )
  )
}

inline fn nonzero_words(word_at: fn(Int) -> u64) -> u32 {
  var words = [u64(0); 8], found: u32 = 0
  for k in 0..8 { words[k] = word_at(k) }
  for k in 0..8 {
    found |= if words[k] != 0 { u32(1) << k } else { 0 }
  }

  found
}

// The pixels of one word that are at or beside a pixel that was reached.
inline fn touched_in(y: Size, at: Size, reached: Bitmap) -> Pixels {
  var bits: u64 = 0
  for near in max(y - 1, 0)..min(y + 2, reached.height) {
    row = reached.row(near)
    bits |= widened(row.get(at - 1) else 0, row[at], row.get(at + 1) else 0)
  }

  Pixels { y, at, bits }
}
