// Erases a page's upright rules, such as margins, a ledger's columns and the sides of squares.
// Between two level rules they'd pass for a line of tall letters, and hide a short line of real
// ones.
//
// A rule is told from a letter by being far more slender. It's followed through whatever crosses
// it, and erased only in the rows where it stands alone, so that the rest stays whole. The rules
// that are too short or too thick for that are left to `bands.without_floors`.
import parallel
import ./bitmap { Bitmap }
import ./page { Page }
import ./runs { Run, runs_of }

// A rule is at least this many rows long, and this many times as long as it's thick.
const shortest = 64
const slenderness = 32

// Widths are only measured this far.
const thickest = 64

// It may step aside by a column for this many rows, and can save up for a few steps at once.
const rows_per_step = 8
const longest_step = 3

// Strokes are picked up in rows that are about this far apart, if they go on for half as far.
const probe_spacing = shortest / 2

// They're uneven, so that level rules can't cover them all.
fn probed_row(probe: Size) -> Size { probe * probe_spacing + probe % 3 * 5 }

// A thread picks them up in this many columns of words at a time.
const slab_words = 32

// A stroke's path through column `x` of the rows `top..bottom`.
data Leg { x: u32, top: u32, bottom: u32 }

// Its legs go from the top down.
data Stroke { legs: List<Leg>, length: Int, thickness: Int }

fn Stroke.is_rule(self, page: Page) -> Bool {
  (first, last) = (@legs[0], @legs[@legs.size - 1])
  @thickness <= thickest
    and @length >= slenderness * @thickness
    and not @has_bar_at(first.x, first.top, page)
    and not @has_bar_at(last.x, last.bottom, page)
}

// A tilted rule goes right across three words within this many rows.
const bar_rows = 12

// A rule just stops, or ends on another rule, but a large letter in a fine pen turns into a short
// bar.
fn Stroke.has_bar_at(self, x: Size, y: Size, page: Page) -> Bool {
  (start, end) = run_around(x, at => {
    var columns: u64 = 0
    for row in y - bar_rows..y + bar_rows { columns |= page.word_at(row, at) }
    columns
  })

  // It isn't known to be short if it runs off the page, or out of those words.
  0 < y < page.height
    and start > max(64 * (x / 64 - 1), 0)
    and end < min(64 * (x / 64 + 2), page.width)
    and 4 * (end - start) >= @length
}

// Returns none if the page has no upright rules.
pub fn erased(page: Page) -> Page? {
  slabs = parallel.filled_by(page.words_per_row().ceil_div(slab_words), slab => {
    rules_in(page, slab * slab_words, min((slab + 1) * slab_words, page.words_per_row()))
  })

  if slabs.all(rules => rules.is_empty()) { return none }
  page.edited((top, edit strip) => {
    for rules in slabs {
      for rule in rules { rule.erase_from(top, edit strip) }
    }
  })
}

// `strip` has the page's rows from `top` on.
simd fn Stroke.erase_from(self, top: Size, edit strip: Bitmap) {
  stride = strip.words_per_row()
  for leg in @legs[@legs.partition_point(leg => leg.bottom <= top)..] {
    if leg.top >= top + strip.height { return }
    for y in max(leg.top - top, 0)..min(leg.bottom - top, strip.height) {
      edit row = strip.words.chunk(y, stride)
      (start, end) = run_around(leg.x, at => row.get(at) else 0)
      if 0 < end - start <= 2 * @thickness + 1 {
        Run { start: u32(start), end: u32(end) }.each_word((at, mask) => { row[at] &= ~mask })
      }
    }
  }
}

// Returns the rules that pass through the columns of words `first..end`.
fn rules_in(page: Page, first: Size, end: Size) -> List<Stroke> {
  // The pixels of each probed row that a stroke has been followed through.
  var followed = Bitmap.blank(64 * (end - first), page.height.ceil_div(probe_spacing))
  var rules = List<Stroke>()
  for probe in 0..followed.height {
    y = probed_row(probe)
    for run in runs_of(List.filled_by(end - first, at => going_down(page, first + at, y))) {
      var is_followed = false
      run.each_word((at, mask) => {
        is_followed = is_followed or followed.row(probe)[at] & mask != 0
      })

      if is_followed { continue }
      stroke = Stroke.through(page, 64 * first + (run.start + run.end) / 2, y) else continue
      stroke.mark_probed_rows(page, 64 * first, edit followed)
      if stroke.is_rule(page) { rules.push(stroke) }
    }
  }

  rules
}

// The pixels of a word that have ink within a column of them, in each of the next rows.
fn going_down(page: Page, at: Size, top: Size) -> u64 {
  var near_ink = page.word_at(top, at), rows = 0
  if near_ink == 0 { return 0 }
  page.each_word(at, top, top + probe_spacing / 2, (_, word) => {
    near_ink &= word | (word <<% 1) | (word >> 1)
    rows += 1
  })

  if rows == probe_spacing / 2 { near_ink } else { 0 }
}

// `probed` has a row for each of those, from column `left` on.
fn Stroke.mark_probed_rows(self, page: Page, left: Size, edit probed: Bitmap) {
  for leg in @legs {
    for probe in Int(leg.top) / probe_spacing..Int(leg.bottom).ceil_div(probe_spacing) {
      y = probed_row(probe)
      if not (leg.top <= y < leg.bottom) { continue }
      (start, end) = run_around(leg.x, at => page.word_at(y, at))
      probed.fill(
        probe,
        max(start, leg.x - @thickness) - left,
        min(end, leg.x + 1 + @thickness) - left,
        true,
      )
    }
  }
}

// A stroke's thickness is the median of this many widths.
const samples = 31

// Follows a stroke both ways from one of its pixels. Returns none if it's too short for a rule.
fn Stroke.through(page: Page, x: Size, y: Size) -> Stroke? {
  (above, below) = (follow(page, x, y, -1), follow(page, x, y, 1))
  top = Int(above[above.size - 1].top)
  length = below[below.size - 1].bottom - top
  if length < shortest { return none }
  legs = above[1..].reversed() + [Leg { ..below[0], top: above[0].top }] + below[1..]
  widths = List.filled_by(samples, sample => {
    // Steps of the golden ratio can't keep time with level rules, as even ones could.
    row = top + sample * 618 % 1000 * length / 1000
    leg = legs[legs.partition_point(leg => leg.bottom <= row)]
    (start, end) = run_around(leg.x, at => page.word_at(row, at))
    end - start
  })

  Stroke { legs, length, thickness: widths.sorted()[samples / 2] }
}

// It keeps to one column for as long as that has ink, so that no letter or level rule leads it off.
fn follow(page: Page, from_x: Size, from_y: Size, way: Int) -> List<Leg> {
  var legs = List<Leg>(), x = from_x, y = from_y, saved_rows = rows_per_step
  loop {
    start = y
    y = end_of_ink(page, x, y, way)
    legs.push(Leg { x: u32(x), top: u32(min(start, y)), bottom: u32(max(start, y) + 1) })
    saved_rows = min(saved_rows + (y - start).abs() + 1, longest_step * rows_per_step)
    next = nearest_ink(page, x, y + way, saved_rows / rows_per_step) else return legs
    saved_rows -= (next - x).abs() * rows_per_step
    (x, y) = (next, y + way)
  }
}

// Returns the last row that the ink in column `x` reaches from row `from`, going up or down.
fn end_of_ink(page: Page, x: Size, from: Size, way: Int) -> Size {
  var y = from
  loop {
    top = if way > 0 { y + 1 } else { y - 64 }
    var column: u64 = 0
    page.each_word(x / 64, top, top + 64, (row, word) => {
      column |= ((word >> (x % 64)) & 1) << (row - top)
    })

    rows = if way > 0 { (~column).trailing_zeros() } else { (~column).leading_zeros() }
    y += way * rows
    if rows < 64 { return y }
  }
}

inline fn has_ink(page: Page, x: Int, y: Int) -> Bool {
  x >= 0 and (page.word_at(y, x / 64) >> (x % 64)) & 1 == 1
}

fn nearest_ink(page: Page, x: Size, y: Int, reach: Int) -> Size? {
  for aside in 0..=reach {
    if has_ink(page, x - aside, y) { return x - aside }
    if has_ink(page, x + aside, y) { return x + aside }
  }

  none
}

// Returns the start and end of the ink around column `x` of a row, as far as the next words.
inline fn run_around(x: Size, word_at: fn(Int) -> u64) -> (Int, Int) {
  (at, bit) = (x / 64, x % 64)
  paper = ~word_at(at)
  (before, after) = (paper & ((u64(1) << bit) - 1), paper >> bit)
  (
    if before != 0 {
      64 * at + before.bit_width()
    } else {
      64 * (at - 1) + (~word_at(at - 1)).bit_width()
    },
    if after != 0 {
      x + after.trailing_zeros()
    } else {
      64 * (at + 1) + (~word_at(at + 1)).trailing_zeros()
    },
  )
}
