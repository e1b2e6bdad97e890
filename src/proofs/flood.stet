part of flood

proof fn bits_going_left(seeds: u64, ink: u64) {
  spec found = go_left(seeds, ink)
  claim every k in 0..64 {
    has_bit(found, k) == has_bit(seeds | (ink & (found >> 1)), k)
  } by bits
}

proof fn bit_of_steps(found: u64, seeds: u64, ink: u64, k: Int) {
  claim has_bit(ink & (seeds | (found <<% 1)), k)
    == (has_bit(ink, k) and (has_bit(seeds, k) or has_bit(found, k - 1)))
  claim has_bit(seeds | (ink & (found >> 1)), k)
    == (has_bit(seeds, k) or (has_bit(ink, k) and has_bit(found, k + 1)))
}

proof fn bit_of_runs(seeds: u64, ink: u64, k: Int) {
  spec found = runs_with(seeds, ink)
  spec right = go_right(seeds, ink)
  claim has_bit(right, k) == (has_bit(ink, k) and (has_bit(seeds, k) or has_bit(right, k - 1)))
  claim has_bit(found, k) == (has_bit(right, k) or (has_bit(ink, k) and has_bit(found, k + 1)))

  bits_going_left(right, ink)
  bit_of_steps(found, right, ink, k)
}

spec fn point_in(word: Pixels, k: Int) -> Point { Point { x: 64 * word.at + k, y: word.y } }

// `word` is in `ink`, at the same place as `touched`.
spec fn is_within(ink: PixelSet, touched: Pixels, word: u64) -> Bool {
  touched.y >= 0 and touched.at >= 0 and every k in 0..64 {
    if has_bit(word, k) { ink.has(point_in(touched, k)) }
  }
}

proof fn carry_leads(ink: PixelSet, touched: Pixels, word: u64, k: Int) {
  require is_within(ink, touched, word), has_bit(go_right(touched.bits, word), k)
  claim ink.leads(touched.pixel_set(), point_in(touched, k))
  decreases k

  if not has_bit(touched.bits, k) {
    carry_leads(ink, touched, word, k - 1)
    pixel_sets.leads_to_neighbor(
      ink,
      touched.pixel_set(),
      point_in(touched, k - 1),
      point_in(touched, k),
    )
  }
}

proof fn run_leads(ink: PixelSet, touched: Pixels, word: u64, k: Int) {
  require is_within(ink, touched, word), has_bit(runs_with(touched.bits, word), k)
  claim ink.leads(touched.pixel_set(), point_in(touched, k))
  decreases 64 - k

  if has_bit(go_right(touched.bits, word), k) {
    carry_leads(ink, touched, word, k)
  } else {
    run_leads(ink, touched, word, k + 1)
    pixel_sets.leads_to_neighbor(
      ink,
      touched.pixel_set(),
      point_in(touched, k + 1),
      point_in(touched, k),
    )
  }
}

pub proof fn runs_are_whole(seeds: u64, ink: u64, j: Int, k: Int) {
  spec found = runs_with(seeds, ink)
  claim if has_bit(found, k) { has_bit(ink, k) }
  claim if has_bit(seeds, k) and has_bit(ink, k) { has_bit(found, k) }
  claim if has_bit(found, j) and has_bit(ink, k) and -1 <= j - k <= 1 { has_bit(found, k) }

  bit_of_runs(seeds, ink, j)
  bit_of_runs(seeds, ink, k)
}

// `word` has some of the `ink`, at the touched place.
pub proof fn runs_lead(ink: PixelSet, touched: Pixels, word: u64, p: Point) {
  require every q: Point {
    if Pixels { ..touched, bits: word }.has(q) { ink.has(q) }
  }

  require Pixels { ..touched, bits: runs_with(touched.bits, word) }.has(p)
  claim ink.leads(touched.pixel_set(), p)

  run_leads(ink, touched, word, p.x % 64)
}

pub proof fn no_runs(seeds: u64, ink: u64) {
  claim if seeds & ink == 0 { runs_with(seeds, ink) == 0 }
}

// What a Canvas has to show, if `word` has the open pixels at the touched place.
pub proof fn runs_are_taken(before: PixelSet, after: PixelSet, touched: Pixels, word: u64) {
  spec open = Pixels { ..touched, bits: word }
  spec taken = Pixels { ..touched, bits: runs_with(touched.bits, word) }

  require touched.y >= 0, touched.at >= 0
  require every p: Point {
    if p.y == touched.y and p.x >= 0 and p.x / 64 == touched.at { before.has(p) == open.has(p) }
  }

  require every p: Point {
    if before.has(p) { p.x >= 0 }
  }

  require every p: Point { after.has(p) == (before.has(p) and not taken.has(p)) }

  claim takes_runs(before, after, touched, taken)

  prove every p: Point {
    if touched.has(p) { not after.has(p) }
  }

  prove every p: Point {
    if taken.has(p) { before.leads(touched.pixel_set(), p) }
  } by {
    runs_lead(before, touched, word, p)
  }

  prove every p: Point {
    every q: Point {
      if taken.has(p) and open.has(q) and are_neighbors(p, q) { taken.has(q) }
    }
  } by {
    runs_are_whole(touched.bits, word, p.x % 64, q.x % 64)
  }
}

proof fn made_strong(before: Marks, after: Marks, touched: Pixels) {
  spec word = before.ink.word(touched.y, touched.at) & ~before.strong.word(touched.y, touched.at)
  spec taken = Pixels { ..touched, bits: runs_with(touched.bits, word) }

  require touched.y >= 0, touched.at >= 0, after.ink == before.ink
  require every y: Int {
    every at: Int {
      (y == touched.y and at == touched.at) or after.strong.word(y, at) == before.strong.word(y, at)
    }
  }

  require after.strong.word(touched.y, touched.at)
    == before.strong.word(touched.y, touched.at) | taken.bits

  claim takes_runs(before.open(), after.open(), touched, taken)
  claim after.all_ink().matches(before.all_ink())

  prove every p: Point {
    after.strong.pixel_set().has(p) == (before.strong.pixel_set().has(p) or taken.has(p))
  }

  prove every p: Point {
    if p.y == touched.y and p.x >= 0 and p.x / 64 == touched.at {
      before.open().has(p) == Pixels { ..touched, bits: word }.has(p)
    }
  }

  runs_are_taken(before.open(), after.open(), touched, word)
}

// A canvas as it was when a flood began.
spec data Goal { open: PixelSet, background: PixelSet, start: Pixels, rows: Int, stride: Int }

spec fn Goal.covers(self, pixels: Pixels) -> Bool {
  0 <= pixels.y < @rows and 0 <= pixels.at < @stride
}

spec fn Goal.leads_to(self, pixels: Pixels) -> Bool {
  every p: Point {
    if pixels.has(p) and @open.has(p) { @open.leads(@start.pixel_set(), p) }
  }
}

// True if the pixels were taken by this flood.
spec fn is_led_to(goal: Goal, open: PixelSet, pixels: Pixels) -> Bool {
  goal.covers(pixels) and every p: Point {
    if pixels.has(p) { goal.open.has(p) and not open.has(p) }
  }
}

// All that was taken connects to the start. Whatever is beside open ink is waiting, or in `from`.
spec fn is_under_way<C: Canvas>(flood: Flood, canvas: C, goal: Goal, from: Pixels) -> Bool {
  (before, open) = (goal.open, canvas.open())
  canvas.size() == (goal.rows, goal.stride)
    and canvas.background().matches(goal.background)
    and before.includes(open)
    and splits_no_word(before, open)
    and lists_borders(flood.on_borders, before, open, goal.rows)
    and (every pixels in flood.waiting { is_led_to(goal, open, pixels) })
    and (every p: Point {
      if before.has(p) and not open.has(p) { before.leads(goal.start.pixel_set(), p) }
    })
    and every p: Point {
      every q: Point {
        if before.has(p) and not open.has(p) and open.has(q) and are_neighbors(p, q) {
          any_has(flood.waiting, p) or from.has(p)
        }
      }
    }
}

proof fn blank_has_none(pixels: Pixels) {
  claim every p: Point {
    if pixels.bits == 0 { not pixels.has(p) }
  }
}

pub proof fn one_more(list: [Pixels], last: Pixels) {
  claim every p: Point {
    any_has(list + [last], p) == (any_has(list, p) or last.has(p))
  }
}

pub proof fn bit_of_widened(left: u64, word: u64, right: u64, k: Int) {
  require 0 <= k < 64
  claim has_bit(widened(left, word, right), k)
    == (has_bit(word, k - 1)
      or has_bit(word, k)
      or has_bit(word, k + 1)
      or (k == 0 and has_bit(left, 63))
      or (k == 63 and has_bit(right, 0)))
}

// The pixels that `from` touches in the row of `q` are just those beside one of its own.
proof fn what_is_touched(from: Pixels, q: Point) {
  spec left = Point { x: q.x - 1, y: from.y }
  spec level = Point { x: q.x, y: from.y }
  spec right = Point { x: q.x + 1, y: from.y }

  require 0 <= from.y, 0 <= from.at <= 1 << 56, 0 <= q.y < 1 << 57, q.x >= 0

  claim from.over(q.y).has(q)
    == (q.x / 64 == from.at and (from.has(left) or from.has(level) or from.has(right)))
  claim from.left_in(q.y).has(q) == (q.x / 64 == from.at - 1 and from.has(right))
  claim from.right_in(q.y).has(q) == (q.x / 64 == from.at + 1 and from.has(left))
  claim if q.x / 64 != from.at and (from.has(left) or from.has(right)) {
    from.bits & ((1 << 63) | 1) != 0
  }

  unfold from.has(left)
  bit_of_widened(0, from.bits, 0, q.x % 64)
}

proof fn touches_cover(from: Pixels, p: Point, q: Point) {
  require 0 <= from.y <= 1 << 56, 0 <= from.at <= 1 << 56
  claim if from.has(p) and are_neighbors(p, q) and q.x >= 0 and q.y >= 0 {
    if q.x / 64 == from.at {
      from.over(q.y).has(q)
    } else {
      from.bits & ((1 << 63) | 1) != 0 and (from.left_in(q.y).has(q) or from.right_in(q.y).has(q))
    }
  } by {
    what_is_touched(from, q)
  }
}

proof fn touch_leads(goal: Goal, from: Pixels, q: Point) {
  require 0 <= from.y <= 1 << 56,
    0 <= from.at <= 1 << 56,
    q.x >= 0,
    q.y >= 0,
    -1 <= q.y - from.y <= 1
  require every p: Point {
    if from.has(p) { goal.open.leads(goal.start.pixel_set(), p) }
  }

  require goal.open.has(q)
  require from.over(q.y).has(q) or from.left_in(q.y).has(q) or from.right_in(q.y).has(q)
  claim goal.open.leads(goal.start.pixel_set(), q)

  what_is_touched(from, q)
  pixel_sets.leads_to_neighbor(
    goal.open,
    goal.start.pixel_set(),
    Point { x: q.x - 1, y: from.y },
    q,
  )
  pixel_sets.leads_to_neighbor(goal.open, goal.start.pixel_set(), Point { x: q.x, y: from.y }, q)
  pixel_sets.leads_to_neighbor(
    goal.open,
    goal.start.pixel_set(),
    Point { x: q.x + 1, y: from.y },
    q,
  )
}

proof fn touches_lead(goal: Goal, from: Pixels) {
  require 0 <= from.y <= 1 << 56, 0 <= from.at <= 1 << 56
  require every p: Point {
    if from.has(p) { goal.open.leads(goal.start.pixel_set(), p) }
  }

  claim every y in max(from.y - 1, 0)..from.y + 2 {
    goal.leads_to(from.over(y))
      and goal.leads_to(from.left_in(y))
      and goal.leads_to(from.right_in(y))
  } by {
    prove every q: Point {
      if goal.open.has(q)
          and (from.over(y).has(q) or from.left_in(y).has(q) or from.right_in(y).has(q)) {
        goal.open.leads(goal.start.pixel_set(), q)
      }
    } by {
      touch_leads(goal, from, q)
    }
  }
}
