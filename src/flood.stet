// Floods connected ink, by sides and by corners, a word of pixels at a time.
part proofs/flood

import ./bitmap
import ./bits
import ./marks { Marks }
import ./pixel_sets { PixelSet, Point, are_neighbors, pixels_where }

// Returns the runs of `ink` that have one of the `seeds`.
pub inline fn runs_with(seeds: u64, ink: u64) -> u64 { go_left(go_right(seeds, ink), ink) }

// A carry goes right along a run.
inline fn go_right(seeds: u64, ink: u64) -> u64 { (((ink +% (seeds & ink)) ^ ink) | seeds) & ink }

// Steps that double go left.
inline fn go_left(seeds: u64, ink: u64) -> u64 {
  var found = seeds, open = ink
  for step in 0..6 {
    found |= (found >> (1 << step)) & open
    open &= open >> (1 << step)
  }

  found
}

// The pixels of a word that are at or beside a set pixel, given the words on each side.
pub inline fn widened(left: u64, word: u64, right: u64) -> u64 {
  word | (word <<% 1) | (word >> 1) | (left >> 63) | (right <<% 63)
}

// Some pixels in word `at` of row `y`.
pub data Pixels { y: Int, at: Int, bits: u64 }

pub spec fn Pixels.has(self, p: Point) -> Bool {
  opaque

  claim if result { p.y == @y and p.x >= 0 and p.x / 64 == @at }

  p.y == @y and @y >= 0 and p.x >= 0 and p.x / 64 == @at and has_bit(@bits, p.x % 64)
}

pub spec fn Pixels.pixel_set(self) -> PixelSet {
  opaque

  claim every p: Point { result.has(p) == @has(p) }

  pixels_where(64 * @at + 64, @y + 1, p => @has(p))
}

pub spec fn any_has(list: [Pixels], p: Point) -> Bool {
  opaque
  any pixels in list { pixels.has(p) }
}

// True if going from the open ink `before` to that `after` takes the runs of one word that have a
// touched pixel, and those are `taken`.
pub spec fn takes_runs(before: PixelSet, after: PixelSet, touched: Pixels, taken: Pixels) -> Bool {
  (every p: Point { after.has(p) == (before.has(p) and not taken.has(p)) })
    and (every p: Point {
      if touched.has(p) { not after.has(p) }
    })
    and (every p: Point {
      if taken.has(p) { before.leads(touched.pixel_set(), p) }
    })
    and splits_no_word(before, after)
}

// True if no pixel was taken that's beside an open one in the same word.
pub spec fn splits_no_word(before: PixelSet, after: PixelSet) -> Bool {
  every p: Point {
    every q: Point {
      if before.has(p)
          and after.has(q)
          and are_neighbors(p, q)
          and p.y == q.y
          and p.x / 64 == q.x / 64 {
        after.has(p)
      }
    }
  }
}

// A surface of `rows` by `stride` words, whose ink is open until a flood takes it.
pub trait Canvas {
  spec open(self) -> PixelSet

  // Whatever else a flood has to leave as it is.
  spec background(self) -> PixelSet

  spec size(self) -> (Int, Int)

  rows(self) -> Size
    claim result == @size().0
    claim every p: Point {
      if @open().has(p) { 0 <= p.y < result }
    }

  stride(self) -> Size
    claim result == @size().1
    claim every p: Point {
      if @open().has(p) { 0 <= p.x < 64 * result }
    }

  // Takes the open runs of one word that have a touched pixel, and returns them.
  take_runs(edit self, touched: Pixels) -> u64
    proved require 0 <= touched.y < @size().0 and 0 <= touched.at < @size().1
    claim takes_runs((old self).open(), @open(), touched, Pixels { ..touched, bits: result })
    claim @size() == (old self).size() and @background().matches((old self).background())
}

// A pixel is taken by making it strong.
pub Marks is Canvas {
  spec fn open(self) -> PixelSet { @ink.pixel_set().without(@strong.pixel_set()) }

  spec fn background(self) -> PixelSet { @all_ink() }

  spec fn size(self) -> (Int, Int) { (@ink.height, @ink.words_per_row()) }

  inline fn rows(self) -> Size { @ink.height }

  inline fn stride(self) -> Size { @ink.words_per_row() }

  inline fn take_runs(edit self, touched: Pixels) -> u64 {
    spec before = self
    index = touched.y * @ink.words_per_row() + touched.at
    open = @ink.words[index] & ~@strong.words[index]
    taken = if touched.bits & open == 0 { 0 } else { runs_with(touched.bits, open) }
    if taken != 0 { @strong.words[index] |= taken }
    proof no_runs(touched.bits, open)
    proof made_strong(before, self, touched)
    taken
  }
}

// `on_borders` has what the last flood took from the first and last rows. A Flood is kept between
// floods, to reuse its memory.
pub type Flood { waiting: List<Pixels>, pub readonly on_borders: List<Pixels> }

pub fn Flood.new() -> Flood { Flood { waiting: [], on_borders: [] } }

// True if all the open ink that connects to `start` is taken, and no other.
pub spec fn floods(before: PixelSet, after: PixelSet, start: Pixels) -> Bool {
  before.includes(after)
    and before.is_uncut_by(after)
    and is_taken(after, start)
    and every p: Point {
      if before.has(p) and not after.has(p) { before.leads(start.pixel_set(), p) }
    }
}

pub spec fn is_taken(open: PixelSet, pixels: Pixels) -> Bool {
  every p: Point {
    if pixels.has(p) { not open.has(p) }
  }
}

pub spec fn lists_borders(list: [Pixels], before: PixelSet, after: PixelSet, rows: Int) -> Bool {
  every p: Point {
    any_has(list, p) == (before.has(p) and not after.has(p) and (p.y == 0 or p.y == rows - 1))
  }
}

// Takes the open ink that connects to `start`.
pub inline fn Flood.run<C: Canvas>(edit self, edit canvas: C, start: Pixels) {
  require 0 <= start.y < canvas.rows(), 0 <= start.at < canvas.stride()
  claim floods((old canvas).open(), canvas.open(), start)
  claim lists_borders(@on_borders, (old canvas).open(), canvas.open(), canvas.size().0)
  claim canvas.size() == (old canvas).size()
  claim canvas.background().matches((old canvas).background())

  (rows, stride) = (canvas.rows(), canvas.stride())
  spec goal = Goal { open: canvas.open(), background: canvas.background(), start, rows, stride }
  @waiting.clear()
  @on_borders.clear()
  @enter(edit canvas, start, proof_only(goal), proof_only(Pixels { ..start, bits: 0 }))
  loop {
    invariant is_under_way(self, canvas, goal, Pixels { ..start, bits: 0 })
    invariant is_taken(canvas.open(), start)

    spec waited = @waiting
    from = @waiting.pop() else break
    prove every p: Point {
      if any_has(waited, p) { any_has(@waiting, p) or from.has(p) }
    }

    @enter_around(edit canvas, from, proof_only(goal))
  }
}

inline fn Flood.enter_around<C: Canvas>(
  edit self,
  edit canvas: C,
  from: Pixels,
  goal: ProofOnly<Goal>,
) {
  proved require is_under_way(self, canvas, goal, from), is_led_to(goal, canvas.open(), from)
  claim is_under_way(self, canvas, goal, from)
  claim (old canvas).open().includes(canvas.open())
  claim every p: Point {
    every q: Point {
      if from.has(p) and are_neighbors(p, q) { not canvas.open().has(q) }
    }
  }

  Pixels { y, at, bits } = from
  (rows, stride) = (canvas.rows(), canvas.stride())
  proof touches_lead(goal, from)
  if y > 0 {
    @enter(edit canvas, from.over(y - 1), goal, proof_only(from))
  }

  if y + 1 < rows {
    @enter(edit canvas, from.over(y + 1), goal, proof_only(from))
  }

  spec upright = canvas.open()
  if bits & ((1 << 63) | 1) != 0 {
    for near in max(y - 1, 0)..min(y + 2, rows) {
      invariant is_under_way(self, canvas, goal, from) and upright.includes(canvas.open())
      invariant every row in max(y - 1, 0)..near {
        (at == 0 or is_taken(canvas.open(), from.left_in(row)))
          and (at + 1 == stride or is_taken(canvas.open(), from.right_in(row)))
      }

      if at > 0 {
        @enter(edit canvas, from.left_in(near), goal, proof_only(from))
      }

      if at + 1 < stride {
        @enter(edit canvas, from.right_in(near), goal, proof_only(from))
      }
    }
  }

  prove every p: Point {
    every q: Point {
      if from.has(p) and are_neighbors(p, q) { not canvas.open().has(q) }
    }
  } by {
    touches_cover(from, p, q)
  }
}

// What these pixels touch in a neighboring row: in the same column of words, and in those beside
// it.
inline fn Pixels.over(self, y: Int) -> Pixels { Pixels { y, at: @at, bits: widened(0, @bits, 0) } }

inline fn Pixels.left_in(self, y: Int) -> Pixels { Pixels { y, at: @at -% 1, bits: @bits <<% 63 } }

inline fn Pixels.right_in(self, y: Int) -> Pixels { Pixels { y, at: @at +% 1, bits: @bits >> 63 } }

inline fn Flood.enter<C: Canvas>(
  edit self,
  edit canvas: C,
  touched: Pixels,
  goal: ProofOnly<Goal>,
  from: ProofOnly<Pixels>,
) {
  proved require is_under_way(self, canvas, goal, from),
    goal.covers(touched),
    goal.leads_to(touched)
  claim is_under_way(self, canvas, goal, from)
  claim (old canvas).open().includes(canvas.open()) and is_taken(canvas.open(), touched)

  proof pixel_sets.leads_by_way_of(
    goal.open,
    goal.start.pixel_set(),
    canvas.open(),
    touched.pixel_set(),
  )
  taken = Pixels { ..touched, bits: canvas.take_runs(touched) }
  proof blank_has_none(taken)
  if taken.bits == 0 { return }
  proof one_more(@waiting, taken)
  proof one_more(@on_borders, taken)
  @waiting.push(taken)
  if taken.y == 0 or taken.y == canvas.rows() - 1 { @on_borders.push(taken) }
}
