part of spreading

// The ink is as it was at `first`, and all that has become strong connects to what was.
spec fn is_spread_from(first: Marks, marks: Marks) -> Bool {
  marks.size() == first.size()
    and marks.all_ink().matches(first.all_ink())
    and marks.strong.pixel_set().includes(first.strong.pixel_set())
    and every p: Point {
      if marks.strong.pixel_set().has(p) { first.all_ink().leads(first.strong.pixel_set(), p) }
    }
}

// The pixels in a column of words that are at or beside a set pixel of row `y`.
spec fn touched_by_row(bitmap: Bitmap, y: Int, at: Int) -> u64 {
  widened(bitmap.word(y, at - 1), bitmap.word(y, at), bitmap.word(y, at + 1))
}

spec fn around(bitmap: Bitmap, y: Int, at: Int) -> u64 {
  touched_by_row(bitmap, y - 1, at)
    | touched_by_row(bitmap, y, at)
    | touched_by_row(bitmap, y + 1, at)
}

spec fn is_beside(set: PixelSet, q: Point) -> Bool {
  opaque
  any p: Point { set.has(p) and are_neighbors(p, q) }
}

proof fn bit_touched_by_row(bitmap: Bitmap, y: Int, x: Int) {
  spec set = bitmap.pixel_set()

  require x >= 0

  claim has_bit(touched_by_row(bitmap, y, x / 64), x % 64)
    == (set.has(Point { x: x - 1, y }) or set.has(Point { x, y }) or set.has(Point { x: x + 1, y }))

  flood.bit_of_widened(
    bitmap.word(y, x / 64 - 1),
    bitmap.word(y, x / 64),
    bitmap.word(y, x / 64 + 1),
    x % 64,
  )
}

proof fn bit_around(bitmap: Bitmap, q: Point) {
  require q.x >= 0
  claim has_bit(around(bitmap, q.y, q.x / 64), q.x % 64) == is_beside(bitmap.pixel_set(), q)

  unfold is_beside(bitmap.pixel_set(), q)
  bit_touched_by_row(bitmap, q.y - 1, q.x)
  bit_touched_by_row(bitmap, q.y, q.x)
  bit_touched_by_row(bitmap, q.y + 1, q.x)
  prove every p: Point {
    if bitmap.pixel_set().has(p) and are_neighbors(p, q) {
      has_bit(touched_by_row(bitmap, p.y, q.x / 64), q.x % 64)
    }
  }
}

proof fn beside_strong_is_led_to(first: Marks, marks: Marks, q: Point) {
  spec ink = first.all_ink()
  spec seeds = first.strong.pixel_set()

  require is_spread_from(first, marks), is_beside(marks.strong.pixel_set(), q), ink.has(q)

  claim ink.leads(seeds, q)

  prove every p: Point {
    if ink.leads(seeds, p) and are_neighbors(p, q) { ink.leads(seeds, q) }
  }
}

spec fn is_swept(beside: [u64], ink: [u64], before: [u64], at: Int, word: u64) -> Bool {
  0 <= at < before.size
    and beside.size == before.size
    and ink.size == before.size
    and (word == before[at]
      or (0 < at < before.size - 1
        and word
          == before[at] | runs_with(
            widened(beside[at - 1], beside[at], beside[at + 1]),
            ink[at] & ~before[at],
          )))
}

spec fn is_word_swept(before: Marks, after: Marks, from: Int, y: Int, p: Point) -> Bool {
  (was, at) = (before.strong.word(p.y, p.x / 64), p.x / 64)
  runs = runs_with(touched_by_row(before.strong, from, at), before.ink.word(y, at) & ~was)
  after.strong.word(p.y, at) == was or (p.y == y and after.strong.word(p.y, at) == was | runs)
}

proof fn one_row_swept(before: Marks, after: Marks, from: Size, y: Size) {
  spec stride = before.ink.words_per_row()

  require from < before.ink.height, y < before.ink.height, after.ink == before.ink
  require every i in 0..after.strong.words.size {
    y * stride <= i < y * stride + stride or after.strong.words[i] == before.strong.words[i]
  }

  require every at in 0..stride {
    is_swept(
      before.strong.row(from),
      before.ink.row(y),
      before.strong.row(y),
      at,
      after.strong.words[y * stride + at],
    )
  }

  claim every p: Point { is_word_swept(before, after, from, y, p) } by {
    unfold after.strong.word(p.y, p.x / 64)
    if p.y == y and 0 <= p.x / 64 < stride {
      prove is_word_swept(before, after, from, y, p)
    } else {
      prove after.strong.word(p.y, p.x / 64) == before.strong.word(p.y, p.x / 64)
    }
  }
}

proof fn swept_pixel(first: Marks, before: Marks, from: Size, y: Size, p: Point) {
  spec ink = first.all_ink()
  spec seeds = first.strong.pixel_set()
  spec at = p.x / 64
  spec open = before.ink.word(y, at) & ~before.strong.word(y, at)

  require is_spread_from(first, before), from == y - 1 or from == y + 1, p.y == y
  require 0 <= p.x < 64 * before.ink.words_per_row()
  require has_bit(runs_with(touched_by_row(before.strong, from, at), open), p.x % 64)

  claim ink.leads(seeds, p)

  spec touched = Pixels { y, at, bits: touched_by_row(before.strong, from, at) }
  prove every q: Point {
    if Pixels { ..touched, bits: open }.has(q) { ink.has(q) }
  } by {
    unfold Pixels { ..touched, bits: open }.has(q)
    prove before.ink.pixel_set().has(q)
    prove before.all_ink().has(q)
  }

  unfold Pixels { ..touched, bits: runs_with(touched.bits, open) }.has(p)
  flood.runs_lead(ink, touched, open, p)
  prove every q: Point {
    if touched.has(q) and ink.has(q) { ink.leads(seeds, q) }
  } by {
    unfold touched.has(q)
    bit_around(before.strong, q)
    beside_strong_is_led_to(first, before, q)
  }

  pixel_sets.leads_by_way_of(ink, seeds, ink, touched.pixel_set())
}

proof fn sweep_spreads(first: Marks, before: Marks, after: Marks, from: Size, y: Size) {
  require is_spread_from(first, before), from == y - 1 or from == y + 1, after.ink == before.ink
  require every p: Point { is_word_swept(before, after, from, y, p) }
  claim is_spread_from(first, after)

  prove every p: Point {
    if before.strong.pixel_set().has(p) { after.strong.pixel_set().has(p) }
  } by {
    prove is_word_swept(before, after, from, y, p)
  }

  prove every p: Point {
    if after.strong.pixel_set().has(p) and not before.strong.pixel_set().has(p) {
      first.all_ink().leads(first.strong.pixel_set(), p)
    }
  } by {
    prove is_word_swept(before, after, from, y, p)
    swept_pixel(first, before, from, y, p)
  }
}

// True of ink that isn't strong yet, and is beside some that is.
spec fn is_unfinished(marks: Marks, p: Point) -> Bool {
  marks.open().has(p) and is_beside(marks.strong.pixel_set(), p)
}

spec fn index_of(marks: Marks, p: Point) -> Int { p.y * marks.ink.words_per_row() + p.x / 64 }

// The words before `first` are finished, and so are those of the next eight that have no bit.
spec fn is_finished_but(marks: Marks, first: Int, unfinished: u32) -> Bool {
  every p: Point {
    if is_unfinished(marks, p) {
      index_of(marks, p) >= first + 8 or has_bit32(unfinished, index_of(marks, p) - first)
    }
  }
}

// The words are read as one long row, so this may see a pixel at the far end of a real one.
spec fn is_quiet(at: Int, stride: Int, ink: [u64], reached: [u64]) -> Bool {
  0 <= stride < at < min(reached.size - stride - 1, ink.size)
    and ink[at]
        & ~reached[at]
        & widened(
          reached[at - stride - 1] | reached[at - 1] | reached[at + stride - 1],
          reached[at - stride] | reached[at] | reached[at + stride],
          reached[at - stride + 1] | reached[at + 1] | reached[at + stride + 1],
        )
      == 0
}

proof fn quiet_is_finished(marks: Marks, p: Point, q: Point) {
  spec stride = marks.ink.words_per_row()
  spec at = index_of(marks, q)
  spec reached = marks.strong.words

  require is_quiet(at, stride, marks.ink.words, reached)

  claim not (marks.open().has(q) and marks.strong.pixel_set().has(p) and are_neighbors(p, q))

  if marks.open().has(q) and marks.strong.pixel_set().has(p) and are_neighbors(p, q) {
    unfold marks.ink.word(q.y, q.x / 64)
    unfold marks.strong.word(p.y, p.x / 64)
    prove has_bit(marks.ink.words[at] & ~reached[at], q.x % 64)
  }
}

proof fn skipped_are_finished(marks: Marks, first: Size, unfinished: u32) {
  spec stride = marks.ink.words_per_row()

  require is_finished_but(marks, first, 255)
  require every k in 0..8 {
    has_bit32(unfinished, k)
      or first + k >= marks.strong.words.size
      or is_quiet(first + k, stride, marks.ink.words, marks.strong.words)
  }

  claim is_finished_but(marks, first, unfinished)

  prove every q: Point {
    if is_unfinished(marks, q) and index_of(marks, q) < first + 8 {
      has_bit32(unfinished, index_of(marks, q) - first)
    }
  } by {
    prove every p: Point {
      not (marks.strong.pixel_set().has(p) and are_neighbors(p, q))
    } by {
      quiet_is_finished(marks, p, q)
    }
  }
}

proof fn flood_spreads(first: Marks, before: Marks, after: Marks, start: Pixels) {
  spec ink = first.all_ink()
  spec seeds = first.strong.pixel_set()

  require is_spread_from(first, before),
    start.y >= 0,
    start.bits == around(before.strong, start.y, start.at)
  require flood.floods(before.open(), after.open(), start)
  require after.size() == before.size(), after.all_ink().matches(before.all_ink())

  claim is_spread_from(first, after)
  claim every q: Point {
    if is_unfinished(after, q) {
      is_unfinished(before, q) and not (q.y == start.y and q.x / 64 == start.at)
    }
  }

  prove every q: Point {
    if start.has(q) and before.open().has(q) { ink.leads(seeds, q) }
  } by {
    bit_around(before.strong, q)
    beside_strong_is_led_to(first, before, q)
  }

  pixel_sets.leads_by_way_of(ink, seeds, before.open(), start.pixel_set())
  prove every q: Point {
    if is_unfinished(after, q) { is_unfinished(before, q) }
  } by {
    unfold is_beside(after.strong.pixel_set(), q)
  }

  prove every q: Point {
    if is_unfinished(before, q) and q.y == start.y and q.x / 64 == start.at { start.has(q) }
  } by {
    bit_around(before.strong, q)
  }
}

proof fn nothing_is_left(first: Marks, marks: Marks) {
  require is_spread_from(first, marks)
  require every p: Point {
    if is_unfinished(marks, p) { index_of(marks, p) >= marks.ink.words.size }
  }

  claim every p: Point {
    marks.strong.pixel_set().has(p) == first.all_ink().leads(first.strong.pixel_set(), p)
  }

  pixel_sets.leads_no_further(first.all_ink(), first.strong.pixel_set(), marks.strong.pixel_set())
}
