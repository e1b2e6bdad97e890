// Finds the lines of text on a clean page.
import parallel
import ./bounds { Bounds }
import ./judging { Candidate }
import ./leveling { Leveled, Rows }
import ./page { Page }
import ./pictures
import ./ruling
import ./runs { Run }
import ./tilt { Drops }
import ./writing { Writing }

// Returns the box around each line's ink, from the top line down.
pub fn find(page: Page) -> List<Bounds> { find_given(page, ruling.erased(page)) }

// The same, given the page without its upright rules, if it has any.
pub fn find_given(page: Page, without_rules: Page?) -> List<Bounds> {
  unruled = without_rules else page
  drops = tilt.measure_drops(unruled)
  bare = pictures.erased(unruled, tilt.leveling_shifts(page, drops.rival else drops.best))
    else return at_likelier(
      drops,
      drop => boxes_of(judging.lines_on(Leveled(unruled, drop)), unruled, page, drop),
    )

  // A picture sways the tilt. And letters may have been erased with it, so the boxes take it in.
  at_likelier(tilt.measure_drops(bare), drop => {
    pictured = Leveled(unruled, drop)
    found = parallel.map(judging.lines_on(Leveled(bare, drop)), band => widened_on(band, pictured))
    boxes_of(found, bare, page, drop)
  })
}

// Takes the rival drop if it parts lines that the best one brings together, from a line's height
// apart.
fn at_likelier(drops: Drops, lines_at: fn(Int) -> List<Bounds>) -> List<Bounds> {
  found = lines_at(drops.best)
  rival = drops.rival else return found
  parted = lines_at(rival)
  if parted.size <= found.size { return found }
  heights = parted.map(line => line.height()).sorted()
  if (drops.best - rival).abs() >= heights[heights.size / 2] { parted } else { found }
}

// The bands were found on `bare`, which is the page with some marks erased.
fn boxes_of(found: [Candidate], bare: Page, page: Page, drop: Int) -> List<Bounds> {
  (kept, whole) = (Leveled(bare, drop), Leveled(page, drop))
  parallel.map(found, band => box_of(band, kept, whole)).filter_map(line => line)
}

// Returns the box around a band's writing on the original page, or none if it has only specks.
simd fn box_of(band: Candidate, kept: Leveled, leveled: Leveled) -> Bounds? {
  columns = try written_columns(band, leveled.page.width)
  rows = try written_rows(band, columns, kept, leveled)
  var line: Bounds? = none
  columns.each_word((at, mask) => {
    var ink: u64 = 0, top = Int.max_value(), bottom = 0
    leveled.each_word(at, rows, (y, word) => {
      if word & mask != 0 {
        (ink, top, bottom) = (ink | (word & mask), min(top, y), y + 1)
      }
    })

    if ink == 0 { return }
    part = Bounds.between(at * 64 + ink.trailing_zeros(), top, at * 64 + ink.bit_width(), bottom)
    line = part.joined_with(line else part)
  })

  line
}

// Returns the rows of its ink on the `kept` page. What was erased may be part of a letter, so they
// go on as far as the `whole` page's ink does without a break.
fn written_rows(line: Candidate, columns: Run, kept: Leveled, whole: Leveled) -> Rows? {
  // Ascenders and descenders go no further than this, though the band may take in a whole margin.
  reach = 2 * line.height()
  rows = Rows {
    top: max(line.band.rows.top, line.band.body.top - reach),
    bottom: min(line.band.rows.bottom, line.band.body.bottom + reach),
  }

  (is_kept, is_inked) = (inked_rows(kept, rows, columns), inked_rows(whole, rows, columns))
  var top = try is_kept.find(true), bottom = 1 + try is_kept.find_last_where(has_ink => has_ink)
  while is_inked.get(top - 1) == true { top -= 1 }
  while is_inked.get(bottom) == true { bottom += 1 }
  Rows { top: rows.top + top, bottom: rows.top + bottom }
}

fn inked_rows(leveled: Leveled, rows: Rows, columns: Run) -> List<Bool> {
  var is_inked = List.filled(rows.height(), false)
  columns.each_word((at, mask) => {
    leveled.each_word(at, rows, (y, word) => {
      if word & mask != 0 { is_inked[y + leveled.shifts[at] - rows.top] = true }
    })
  })

  is_inked
}

// Returns the columns from the first word to the last, and a little more for strokes that overhang.
fn written_columns(line: Candidate, page_width: Int) -> Run? {
  (first, last) = (try line.writing.stretches.first(), try line.writing.stretches.last())
  Run {
    start: u32(max(first.start - line.height(), 0)),
    end: u32(min(last.end + line.height(), page_width)),
  }
}

// Adds what passes for writing on another page, before its first word and after its last.
fn widened_on(line: Candidate, leveled: Leveled) -> Candidate {
  own = line.writing.stretches[..]
  if own.is_empty() { return line }
  more = writing.find(leveled, line.band.body).stretches
  before = more.filter(stretch => stretch.start < own[0].start)
  after = more.filter(stretch => stretch.end > own[own.size - 1].end)
  Candidate { ..line, writing: Writing { ..line.writing, stretches: before + own + after } }
}
