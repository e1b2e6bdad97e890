// Floods connected ink, by sides and by corners, a word of pixels at a time.
import ./bitmap { Bitmap }

// Returns the runs of `ink` that have one of the `seeds`.
pub inline fn runs_with(seeds: u64, ink: u64) -> u64 {
  // A carry goes right along a run, and steps that double go left.
  var found = (((ink +% (seeds & ink)) ^ ink) | seeds) & ink, open = ink
  for step in 0..6 {
    found |= (found >> (1 << step)) & open
    open &= open >> (1 << step)
  }

  found
}

// The pixels of a word that are at or beside a set pixel, given the words on each side.
inline fn widened(left: u64, word: u64, right: u64) -> u64 {
  word | (word <<% 1) | (word >> 1) | (left >> 63) | (right <<% 63)
}

// Some pixels in word `at` of row `y`.
pub data Pixels { y: Int, at: Int, bits: u64 }

// Floods a picture of `rows` by `stride` words. It's kept between floods, to reuse its memory.
pub data Flood { rows: Size, stride: Size, waiting: List<Pixels> = [] }

// Floods outward from `start`. `reach` is given pixels that the flood touches. It has to take the
// runs of that word which have one, unless it already has, and return them.
pub inline fn Flood.run(edit self, start: Pixels, reach: fn(Pixels) -> u64) {
  @enter(start, reach)
  while @waiting.pop() is some(Pixels { y, at, bits }) {
    if y > 0 {
      @enter(Pixels { y: y - 1, at, bits: widened(0, bits, 0) }, reach)
    }

    if y + 1 < @rows {
      @enter(Pixels { y: y + 1, at, bits: widened(0, bits, 0) }, reach)
    }

    if bits & ((1 << 63) | 1) == 0 { continue }
    for near in max(y - 1, 0)..min(y + 2, @rows) {
      if at > 0 {
        @enter(Pixels { y: near, at: at - 1, bits: bits <<% 63 }, reach)
      }

      if at + 1 < @stride {
        @enter(Pixels { y: near, at: at + 1, bits: bits >> 63 }, reach)
      }
    }
  }
}

inline fn Flood.enter(edit self, touched: Pixels, reach: fn(Pixels) -> u64) {
  bits = reach(touched)
  if bits != 0 { @waiting.push(Pixels { ..touched, bits }) }
}

// Adds to `reached` the runs of `ink` that have a touched pixel, and returns the pixels it added.
pub inline fn add_runs(touched: u64, ink: u64, edit reached: u64) -> u64 {
  if touched & ink & ~reached == 0 { return 0 }
  added = runs_with(touched, ink & ~reached)
  reached |= added
  added
}

// Adds to `reached` all the ink that connects to it.
pub simd fn spread(ink: Bitmap, edit reached: [u64]) {
  require reached.size == ink.words.size

  // A sweep down and a sweep up reach nearly all of it.
  (rows, stride) = (ink.height, ink.words_per_row())
  for y in 1..rows {
    edge = y * stride
    sweep(reached[edge - stride..edge], ink.row(y), edit reached[edge..edge + stride])
  }

  for y in reverse 1..rows {
    edge = y * stride
    sweep(reached[edge..edge + stride], ink.row(y - 1), edit reached[edge - stride..edge])
  }

  // Floods do the rest, so that the work doesn't depend on how the strokes wind.
  var flood = Flood { rows, stride }
  for first in 0..reached.size by 8 {
    var unfinished = unfinished_from(first, stride, ink.words, reached)
    while unfinished != 0 {
      index = first + unfinished.trailing_zeros()
      unfinished &= unfinished - 1
      flood.run(
        touched_in(index / stride, index % stride, flood, reached),
        (Pixels { y, at, bits }) => {
          add_runs(bits, ink.words[y * stride + at], edit reached[y * stride + at])
        },
      )
    }
  }
}

// Spreads into a row from the one beside it. It may stop short at the end of a word.
inline fn sweep(beside: [u64], ink: [u64], edit reached: [u64]) {
  require beside.size == reached.size, ink.size == reached.size

  for block in 0..(reached.size - 2) / 8 {
    at = 8 * block + 1
    var touched = [u64(0); 8], open = [u64(0); 8]
    for k in 0..8 {
      touched[k] = widened(beside[at + k - 1], beside[at + k], beside[at + k + 1])
    }

    for k in 0..8 { open[k] = ink[at + k] & ~reached[at + k] }
    if nonzero_words(k => touched[k] & open[k]) == 0 { continue }
    for k in 0..8 { reached[at + k] |= runs_with(touched[k], open[k]) }
  }
}

// Returns a bit for each of eight words that may have ink beside a pixel that was reached.
inline fn unfinished_from(first: Size, stride: Size, ink: [u64], reached: [u64]) -> u32 {
  if first <= stride or first + stride + 9 > reached.size {
    return (u32(1) << min(reached.size - first, 8)) - 1
  }

  above = reached[first - stride - 1..][..10]
  level = reached[first - 1..][..10]
  below = reached[first + stride - 1..][..10]
  open = ink[first..][..8]
  nonzero_words(
    k => open[k]
      & ~level[k + 1]
      & widened(
        above[k] | level[k] | below[k],
        above[k + 1] | level[k + 1] | below[k + 1],
        above[k + 2] | level[k + 2] | below[k + 2],
      )
  )
}

inline fn nonzero_words(word_at: fn(Int) -> u64) -> u32 {
  var words = [u64(0); 8], found: u32 = 0
  for k in 0..8 { words[k] = word_at(k) }
  for k in 0..8 {
    found |= if words[k] != 0 { u32(1) << k } else { 0 }
  }

  found
}

// The pixels of one word that are at or beside a pixel that was reached.
inline fn touched_in(y: Size, at: Size, flood: Flood, reached: [u64]) -> Pixels {
  var bits: u64 = 0
  for near in max(y - 1, 0)..min(y + 2, flood.rows) {
    row = reached.chunk(near, flood.stride)
    bits |= widened(row.get(at - 1) else 0, row[at], row.get(at + 1) else 0)
  }

  Pixels { y, at, bits }
}
