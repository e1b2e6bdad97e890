// Finds the lines of text on a clean page.
import parallel
import ./bands { Band }
import ./bounds { Bounds }
import ./letters { densest_writing, min_body_height }
import ./leveling { Leveled, Rows }
import ./median
import ./page { Page }
import ./pictures
import ./ruling
import ./runs { Run, runs_of }
import ./strikes { unstruck }
import ./tilt { Drops }

// Each stretch of a body's columns that has words, and how many of the body's pixels are ink.
data Writing { stretches: List<Run> = [], ink: Int = 0 }

// A band that may be a line of text, and what's been measured to tell.
data Candidate { band: Band, writing: Writing, is_mostly_ruling: Bool, starts_blank: Bool }

// Returns the box around each line's ink, from the top line down.
pub fn find(page: Page) -> List<Bounds> { find_given(page, ruling.erased(page)) }

// The same, given the page without its upright rules, if it has any.
pub fn find_given(page: Page, without_rules: Page?) -> List<Bounds> {
  unruled = without_rules else page
  drops = tilt.measure_drops(unruled)
  bare = pictures.erased(unruled, tilt.leveling_shifts(page, drops.rival else drops.best))
    else return at_likelier(
      drops,
      drop => boxes_of(lines_on_level(Leveled(unruled, drop)), unruled, page, drop),
    )

  // A picture sways the tilt. And letters may have been erased with it, so the boxes take it in.
  at_likelier(tilt.measure_drops(bare), drop => {
    pictured = Leveled(unruled, drop)
    found = parallel.map(lines_on_level(Leveled(bare, drop)), band => band.widened_on(pictured))
    boxes_of(found, bare, page, drop)
  })
}

// Takes the rival drop if it parts lines that the best one brings together, from a line's height
// apart.
fn at_likelier(drops: Drops, lines_at: fn(Int) -> List<Bounds>) -> List<Bounds> {
  found = lines_at(drops.best)
  rival = drops.rival else return found
  parted = lines_at(rival)
  if parted.size <= found.size { return found }
  heights = parted.map(line => line.height()).sorted()
  if (drops.best - rival).abs() >= heights[heights.size / 2] { parted } else { found }
}

// The bands were found on `bare`, which is the page with some marks erased.
fn boxes_of(found: [Candidate], bare: Page, page: Page, drop: Int) -> List<Bounds> {
  (kept, whole) = (Leveled(bare, drop), Leveled(page, drop))
  parallel.map(found, band => box_of(band, kept, whole)).filter_map(line => line)
}

fn lines_on_level(leveled: Leveled) -> List<Candidate> {
  counted = leveled.crossings()
  possible = strikes.find(leveled, counted)
  var candidates = candidates_on(leveled, unstruck(counted, possible))

  // The usual height is only known once the struck lines are whole.
  usual = usual_body_height(candidates)
  fitting = possible.filter(strike => strike.halves_a_line(usual))
  if fitting != possible {
    candidates = candidates_on(leveled, unstruck(counted, fitting))
  }

  lines_among(candidates)
}

fn candidates_on(leveled: Leveled, counted: [Int]) -> List<Candidate> {
  banding = bands.cut(counted, min_body_height)
  parallel.map(banding.bands, band => {
    writing = writing_in(leveled, band.body)
    Candidate {
      band,
      is_mostly_ruling: has_long_strokes(band, writing.ink, leveled, banding.unfrayed),
      starts_blank: banding.unfrayed[band.rows.top] == 0,
      writing,
    }
  })
}

// Keeps the candidates that could be lines. The others hold dots, accents, rules or specks.
fn lines_among(candidates: [Candidate]) -> List<Candidate> {
  usual = usual_body_height(candidates)
  var lines = List<Candidate>(), others = List<Band>()
  for index, candidate in candidates {
    near = candidates[max(index - 1, 0)..min(index + 2, candidates.size)]
    is_fringe = near.any(other => candidate.is_fringe_of(other))
    if candidate.could_be_line(usual) and not is_fringe {
      lines.push(candidate)
    } else {
      others.push(candidate.band)
    }
  }

  for marks in others { join_nearer_line(marks, edit lines) }
  lines
}

// It only joins if it's within that line's reach, and isn't as tall as a picture.
fn join_nearer_line(marks: Band, edit lines: [Candidate]) {
  below = lines.partition_point(line => line.band.body.top < marks.body.top)
  edit neighbors = lines[max(below - 1, 0)..min(below + 1, lines.size)]
  nearer = neighbors.find_min_by(line => line.band.body.gap_to(marks.body)) else return
  edit band = neighbors[nearer].band
  is_small = marks.body.height() <= 3 * band.body.height()
  if is_small and band.body.gap_to(marks.body) < band.body.height() {
    band.rows = Rows {
      top: min(band.rows.top, marks.rows.top),
      bottom: max(band.rows.bottom, marks.rows.bottom),
    }
  }
}

fn Candidate.height(self) -> Size { @band.body.height() }

// There's no usual height if the page has no lettering.
fn Candidate.could_be_line(self, usual_height: Int?) -> Bool {
  is_tall = match usual_height {
    some(usual) if @is_mostly_ruling => @height() >= 2 * usual / 3 and @band.peak >= 4
    some(usual) => @height() >= usual / 3
    none => not @is_mostly_ruling
  }

  @band.peak >= 2 and @height() >= min_body_height and is_tall
}

// A level rule that wavers can be as tall as small writing, but its strokes are far longer.
// A short word on a long rule has only a few such rows.
fn has_long_strokes(band: Band, ink: Int, leveled: Leveled, crossings: [Int]) -> Bool {
  longest = 2 * band.body.height()
  if ink <= longest * band.crossings { return false }
  var long_rows = 0
  for y in band.body.top..band.body.bottom {
    long_rows += Int(leveled.ink_in_row(y) > longest * crossings[y])
  }

  2 * long_rows >= band.body.height()
}

// Dots and ascenders can be as tall as small writing, but they sit right against a much fuller
// band.
fn Candidate.is_fringe_of(self, other: Candidate) -> Bool {
  3 * @band.crossings <= other.band.crossings
    and 2 * @band.body.gap_to(other.band.body) < other.height()
    and @band.peak < other.band.peak
    and other.is_lettering()
    and not @is_word_like(other)
}

// A short line is about as tall and as dense as a long one, and a blank row sets it apart.
fn Candidate.is_word_like(self, other: Candidate) -> Bool {
  (if @band.body.top < other.band.body.top { other.starts_blank } else { @starts_blank })
    and @width() > 0
    and 4 * @height() >= 3 * other.height()
    and 3 * @band.crossings * other.width() >= 2 * other.band.crossings * @width()
}

fn Candidate.width(self) -> Int {
  @writing.stretches.sum(words => Int(words.end - words.start))
}

// False for a picture, a patch of grain or a rule, and for a band that has no writing at all.
fn Candidate.is_lettering(self) -> Bool {
  @height() >= min_body_height
    and @band.crossings <= densest_writing * @width()
    and not @is_mostly_ruling
}

// How many strokes of letters it has side by side.
fn Candidate.strokes(self) -> Int {
  if @is_lettering() { @band.crossings / @height() } else { 0 }
}

// The median of all the strokes, so that neither many specks nor one tall thing outvotes the text.
fn usual_body_height(candidates: [Candidate]) -> Int? {
  median.of(candidates.map(candidate => (candidate.height(), candidate.strokes())))
}

// Returns the box around a band's writing on the original page, or none if it has only specks.
simd fn box_of(band: Candidate, kept: Leveled, leveled: Leveled) -> Bounds? {
  columns = try band.written_columns(leveled.page.width)
  rows = try band.written_rows(columns, kept, leveled)
  var line: Bounds? = none
  columns.each_word((at, mask) => {
    var ink: u64 = 0, top = Int.max_value(), bottom = 0
    leveled.each_word(at, rows, (y, word) => {
      if word & mask != 0 {
        (ink, top, bottom) = (ink | (word & mask), min(top, y), y + 1)
      }
    })

    if ink == 0 { return }
    part = Bounds.between(at * 64 + ink.trailing_zeros(), top, at * 64 + ink.bit_width(), bottom)
    line = part.joined_with(line else part)
  })

  line
}

// Returns the rows of its ink on the `kept` page. What was erased may be part of a letter, so they
// go on as far as the `whole` page's ink does without a break.
fn Candidate.written_rows(self, columns: Run, kept: Leveled, whole: Leveled) -> Rows? {
  // Ascenders and descenders go no further than this, though the band may take in a whole margin.
  reach = 2 * @height()
  rows = Rows {
    top: max(@band.rows.top, @band.body.top - reach),
    bottom: min(@band.rows.bottom, @band.body.bottom + reach),
  }

  (is_kept, is_inked) = (inked_rows(kept, rows, columns), inked_rows(whole, rows, columns))
  var top = try is_kept.find(true), bottom = 1 + try is_kept.find_last_where(has_ink => has_ink)
  while is_inked.get(top - 1) == true { top -= 1 }
  while is_inked.get(bottom) == true { bottom += 1 }
  Rows { top: rows.top + top, bottom: rows.top + bottom }
}

fn inked_rows(leveled: Leveled, rows: Rows, columns: Run) -> List<Bool> {
  var is_inked = List.filled(rows.height(), false)
  columns.each_word((at, mask) => {
    leveled.each_word(at, rows, (y, word) => {
      if word & mask != 0 { is_inked[y + leveled.shifts[at] - rows.top] = true }
    })
  })

  is_inked
}

// Returns the columns from the first word to the last, and a little more for strokes that overhang.
fn Candidate.written_columns(self, page_width: Int) -> Run? {
  (first, last) = (try @writing.stretches.first(), try @writing.stretches.last())
  Run {
    start: u32(max(first.start - @height(), 0)),
    end: u32(min(last.end + @height(), page_width)),
  }
}

// Adds what passes for writing on another page, before its first word and after its last.
fn Candidate.widened_on(self, leveled: Leveled) -> Candidate {
  own = @writing.stretches[..]
  if own.is_empty() { return self }
  more = writing_in(leveled, @band.body).stretches
  before = more.filter(stretch => stretch.start < own[0].start)
  after = more.filter(stretch => stretch.end > own[own.size - 1].end)
  Candidate { ..self, writing: Writing { ..@writing, stretches: before + own + after } }
}

// Ruling along the edge of a body can join a short word to a cluster that doesn't pass for writing.
fn writing_in(leveled: Leveled, body: Rows) -> Writing {
  writing = writing_across(leveled, body, body)
  if writing.stretches.is_empty() {
    writing_across(leveled, body, body.middle_third())
  } else {
    writing
  }
}

// Groups the columns that have ink in these rows into clusters, and returns those that are writing.
simd fn writing_across(leveled: Leveled, body: Rows, rows: Rows) -> Writing {
  var has_ink = List<u64>.filled(leveled.shifts.size, 0)
  for at, edit column in has_ink {
    leveled.each_word(at, rows, (_, word) => { column |= word })
  }

  (runs, height) = (runs_of(has_ink), body.height())
  var stretches = List<Run>(), first = 0, inked_columns = 0, all_ink = 0
  for index, run in runs {
    inked_columns += run.end - run.start
    if runs.get(index + 1) is some(next) and next.start - run.end <= 2 * height { continue }
    cluster = Run { start: runs[first].start, end: run.end }
    ink = leveled.ink_in(body, cluster)
    if is_writing(cluster, height, ink, inked_columns) { stretches.push(cluster) }
    (first, inked_columns, all_ink) = (index + 1, 0, all_ink + ink)
  }

  has_letters = stretches.any(cluster => crosses_two_strokes(leveled, body, cluster))
  Writing { stretches: if has_letters { stretches } else { [] }, ink: all_ink }
}

// A ruled margin is much narrower than a letter. Specks have less ink than two stems, or cover less
// than a twentieth of the area that they're spread over.
fn is_writing(cluster: Run, height: Size, ink: Int, inked_columns: Int) -> Bool {
  area = height * Int(cluster.end - cluster.start)
  2 * inked_columns >= height and ink >= 2 * height and ink >= area / 20
}

// True if any row of the original page does, within these leveled rows and columns. Leveling cuts a
// tilted rule into steps, which aren't strokes of their own.
fn crosses_two_strokes(leveled: Leveled, rows: Rows, columns: Run) -> Bool {
  // For each row, where its first stroke has got to.
  (first, last) = (leveled.shifts[columns.start / 64], leveled.shifts[(columns.end - 1) / 64])
  top = rows.top - max(first, last)
  var ends = List<Int?>.filled(rows.height() + (first - last).abs(), none), is_found = false
  columns.each_word((at, mask) => {
    if is_found { return }
    leveled.each_word(at, rows, (y, word) => {
      ink = word & mask
      if ink == 0 { return }
      edit end = ends[y - top]
      (start, width) = (64 * at + ink.trailing_zeros(), ink.bit_width() - ink.trailing_zeros())
      if ink.count_ones() < width or (end else start) != start { is_found = true }
      end = start + width
    })
  })

  is_found
}
