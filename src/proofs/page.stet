part of page

// The words of the first `count` stacks lie one after another, before `end`.
spec fn are_apart(inked: [u64], starts: [u32], count: Int, end: Int) -> Bool {
  count <= inked.size
    and count <= starts.size
    and (every a in 0..count { starts[a] + inked[a].count_ones() <= end })
    and every b in 0..count {
      every a in 0..b { starts[a] + inked[a].count_ones() <= starts[b] }
    }
}

spec fn stack_of(y: Int, at: Int, stride: Int) -> Int { y / stack_rows * stride + at }

proof fn find_stack(y: Int, at: Int, height: Int, stride: Int) {
  spec stack = stack_of(y, at, stride)

  require 0 <= y < height, 0 <= at < stride

  claim 0 <= stack < height.ceil_div(stack_rows) * stride
  claim stack / stride == y / stack_rows and stack % stride == at
}

// Where word `at` of row `y` is stored, or -1 if it isn't.
spec fn Strip.slot(self, y: Int, at: Int) -> Int {
  opaque

  claim -1 <= result < @words.size

  if not (0 <= y < @height and 0 <= at < @stride) { return -1 }
  stack = stack_of(y, at, @stride)
  proof find_stack(y, at, @height, @stride)
  proof bits.rank_step(@inked[stack], y % stack_rows)
  if has_bit(@inked[stack], y % stack_rows) {
    @starts[stack] + rank(@inked[stack], y % stack_rows)
  } else {
    -1
  }
}

spec fn Strip.word(self, y: Int, at: Int) -> u64 {
  opaque

  claim result == 0 or (0 <= y < @height and 0 <= at < @stride)

  if @slot(y, at) < 0 { 0 } else { @words[@slot(y, at)] }
}

proof fn slots_differ(strip: Strip, y: Int, at: Int, row: Int, column: Int) {
  require strip.slot(y, at) >= 0, strip.slot(y, at) == strip.slot(row, column)
  claim y == row and at == column

  unfold strip.slot(y, at)
  spec a = stack_of(y, at, strip.stride)
  spec b = stack_of(row, column, strip.stride)
  bits.rank_step(strip.inked[a], y % stack_rows)
  bits.rank_step(strip.inked[b], row % stack_rows)
  prove a == b
  bits.rank_grows(strip.inked[a])
}

proof fn erases_runs(before: Strip, after: Strip, touched: Pixels, erased: u64) {
  spec word = before.word(touched.y, touched.at)
  spec slot = before.slot(touched.y, touched.at)

  require touched.y >= 0, touched.at >= 0, erased == flood.runs_with(touched.bits, word)
  require after.height == before.height, after.stride == before.stride
  require after.inked == before.inked, after.starts == before.starts
  require after.words.size == before.words.size
  require every i in 0..after.words.size {
    after.words[i] == if i == slot { word ^ erased } else { before.words[i] }
  }

  claim flood.takes_runs(before.pixel_set(), after.pixel_set(), touched, Pixels {
    ..touched,
    bits: erased,
  })

  prove every p: Point {
    after.pixel_set().has(p)
      == (before.pixel_set().has(p) and not Pixels { ..touched, bits: erased }.has(p))
  } by {
    prove after.slot(p.y, p.x / 64) == before.slot(p.y, p.x / 64)

    unfold after.word(p.y, p.x / 64)
    unfold before.word(p.y, p.x / 64)
    flood.runs_are_whole(touched.bits, word, 0, p.x % 64)
    if slot >= 0 and slot == before.slot(p.y, p.x / 64) {
      slots_differ(before, touched.y, touched.at, p.y, p.x / 64)
    }
  }

  flood.runs_are_taken(before.pixel_set(), after.pixel_set(), touched, word)
}

spec fn noted(stack: u64, word: u64, y: Size) -> u64 {
  stack | if word != 0 { u64(1) << (y % stack_rows) } else { 0 }
}

// Each word that has ink, in the rows above `end`, has its bit in `inked`.
spec fn are_noted(bitmap: Bitmap, inked: [u64], end: Int) -> Bool {
  stride = bitmap.words_per_row()
  every y in 0..end {
    every at in 0..stride {
      if bitmap.word(y, at) != 0 {
        has_bit(inked.get(stack_of(y, at, stride)) else 0, y % stack_rows)
      }
    }
  }
}

spec fn holds(words: [u64], slot: Int, word: u64) -> Bool {
  0 <= slot < words.size and words[slot] == word
}

// The first `count` stacks have been copied to the words before `end`.
spec fn are_stored(
  bitmap: Bitmap,
  inked: [u64],
  starts: [u32],
  words: [u64],
  count: Int,
  end: Int,
) -> Bool {
  stride = bitmap.words_per_row()
  are_apart(inked, starts, count, end) and every stack in 0..count {
    every row in 0..64 {
      if has_bit(inked[stack], row) {
        rank(inked[stack], row) < inked[stack].count_ones()
          and holds(
            words,
            starts[stack] + rank(inked[stack], row),
            bitmap.word(stack / stride * stack_rows + row, stack % stride),
          )
      }
    }
  }
}

proof fn has_every_word(strip: Strip, bitmap: Bitmap, end: Int) {
  require strip.height == bitmap.height, strip.stride == bitmap.words_per_row()
  require are_noted(bitmap, strip.inked, bitmap.height)
  require are_stored(bitmap, strip.inked, strip.starts, strip.words, strip.inked.size, end)
  claim every p: Point { strip.word(p.y, p.x / 64) == bitmap.word(p.y, p.x / 64) } by {
    unfold strip.word(p.y, p.x / 64)
    if 0 <= p.y < strip.height and 0 <= p.x / 64 < strip.stride {
      find_stack(p.y, p.x / 64, strip.height, strip.stride)
    }
  }
}
