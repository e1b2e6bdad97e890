// Spreads a strip's strong marks through all the ink that connects to them within that strip.
part proofs/spreading

import ./bitmap { Bitmap }
import ./bits
import ./flood { Canvas, Flood, Pixels, runs_with, widened }
import ./marks { Marks }
import ./pixel_sets { PixelSet, Point, are_neighbors }

// Makes strong all the ink that connects to a strong pixel.
pub simd fn spread(edit marks: Marks) {
  spec ink = (old marks).all_ink()
  spec seeds = (old marks).strong.pixel_set()
  claim every p: Point { marks.strong.pixel_set().has(p) == ink.leads(seeds, p) }
  claim marks.all_ink().matches(ink) and marks.size() == (old marks).size()

  // A sweep down and a sweep up reach nearly all of it.
  (rows, stride) = (marks.ink.height, marks.ink.words_per_row())
  for y in 1..rows {
    // A sweep may miss some ink, but all that it reaches is connected.
    invariant is_spread_from(old marks, marks)

    sweep_row(edit marks, y - 1, y, proof_only(old marks))
  }

  for y in reverse 1..rows { sweep_row(edit marks, y, y - 1, proof_only(old marks)) }

  // Floods do the rest, so that the work doesn't depend on how the strokes wind.
  var flood = Flood()
  for block in 0..(rows * stride).ceil_div(8) {
    invariant is_spread_from(old marks, marks) and is_finished_but(marks, 8 * block, 255)

    var unfinished = unfinished_from(8 * block, stride, marks.ink.words, marks.strong.words)
    proof skipped_are_finished(marks, 8 * block, unfinished)
    while unfinished != 0 {
      invariant is_spread_from(old marks, marks) and is_finished_but(marks, 8 * block, unfinished)

      index = 8 * block + unfinished.trailing_zeros()
      proof bits.lowest_bit32(unfinished)
      unfinished &= unfinished - 1
      finish_word(edit marks, edit flood, index, proof_only(old marks))
    }
  }

  proof nothing_is_left(old marks, marks)
}

inline fn finish_word(edit marks: Marks, edit flood: Flood, index: Size, first: ProofOnly<Marks>) {
  proved require is_spread_from(first, marks)
  claim is_spread_from(first, marks)
  claim every p: Point {
    if is_unfinished(marks, p) { is_unfinished(old marks, p) and index_of(marks, p) != index }
  }

  stride = marks.ink.words_per_row()
  start = touched_in(index / stride, index % stride, marks.strong)
  flood.run(edit marks, start)
  proof flood_spreads(first, old marks, marks, start)
}

inline fn sweep_row(edit marks: Marks, from: Size, y: Size, first: ProofOnly<Marks>) {
  require from < marks.ink.height, y < marks.ink.height, from == y - 1 or from == y + 1
  proved require is_spread_from(first, marks)
  claim is_spread_from(first, marks)

  stride = marks.ink.words_per_row()
  edit reached = marks.strong.words[..]
  edge = max(from, y) * stride
  if from < y {
    sweep(reached[edge - stride..edge], marks.ink.row(y), edit reached[edge..edge + stride])
  } else {
    sweep(reached[edge..edge + stride], marks.ink.row(y), edit reached[edge - stride..edge])
  }

  proof one_row_swept(old marks, marks, from, y)
  proof sweep_spreads(first, old marks, marks, from, y)
}

// Spreads into a row from the one beside it. It may stop short at the end of a word.
inline fn sweep(beside: [u64], ink: [u64], edit reached: [u64]) {
  require beside.size == reached.size, ink.size == reached.size
  claim every at in 0..reached.size { is_swept(beside, ink, old reached, at, reached[at]) }

  for block in 0..(reached.size - 2) / 8 {
    invariant every i in 8 * block + 1..reached.size { reached[i] == (old reached)[i] }

    at = 8 * block + 1
    var touched = [u64(0); 8], open = [u64(0); 8], met = [u64(0); 8]
    for k in 0..8 {
      touched[k] = widened(beside[at + k - 1], beside[at + k], beside[at + k + 1])
    }

    for k in 0..8 { open[k] = ink[at + k] & ~reached[at + k] }
    for k in 0..8 { met[k] = touched[k] & open[k] }
    if nonzero_words(met) == 0 { continue }
    for k in 0..8 { reached[at + k] |= runs_with(touched[k], open[k]) }
  }
}

// Returns a bit for each of eight words that may have ink beside a pixel that was reached.
inline fn unfinished_from(first: Size, stride: Size, ink: [u64], reached: [u64]) -> u32 {
  claim every k in 0..8 {
    has_bit32(result, k) or first + k >= reached.size or is_quiet(first + k, stride, ink, reached)
  }

  if first <= stride or first + stride + 9 > reached.size {
    return (u32(1) << min(reached.size - first, 8)) - 1
  }

  above = reached[first - stride - 1..][..10]
  level = reached[first - 1..][..10]
  below = reached[first + stride - 1..][..10]
  open = ink[first..][..8]
  var met = [u64(0); 8]
  for k in 0..8 {
    met[k] = open[k]
      & ~level[k + 1]
      & widened(
        above[k] | level[k] | below[k],
        above[k + 1] | level[k + 1] | below[k + 1],
        above[k + 2] | level[k + 2] | below[k + 2],
      )
  }

  nonzero_words(met)
}

inline fn nonzero_words(words: [u64; 8]) -> u32 {
  claim every k in 0..8 { has_bit32(result, k) == (words[k] != 0) }

  var found: u32 = 0
  for k in 0..8 {
    found |= if words[k] != 0 { u32(1) << k } else { 0 }
  }

  found
}

// The pixels of one word that are at or beside a pixel that was reached.
inline fn touched_in(y: Size, at: Size, reached: Bitmap) -> Pixels {
  require y < reached.height, at < reached.words_per_row()
  claim result == Pixels { y, at, bits: around(reached, y, at) }

  above = if y > 0 { touched_from(y - 1, at, reached) } else { 0 }
  below = if y + 1 < reached.height { touched_from(y + 1, at, reached) } else { 0 }
  Pixels { y, at, bits: above | touched_from(y, at, reached) | below }
}

inline fn touched_from(y: Size, at: Size, reached: Bitmap) -> u64 {
  claim result == touched_by_row(reached, y, at)

  row = reached.row(y)
  prove (row.get(at - 1) else 0) == reached.word(y, at - 1)
  prove (row.get(at + 1) else 0) == reached.word(y, at + 1)
  prove (row.get(at) else 0) == reached.word(y, at)
  widened(row.get(at - 1) else 0, row[at], row.get(at + 1) else 0)
}
