// Finds the lines of text on a clean page.
//
// A row through the middle of a line crosses many strokes, and a row between lines crosses few. So
// the page is cut into bands at the valleys of that count. Strokes are counted and not pixels, so
// that a blot or a black margin weighs no more than a letter's stem. The valley that a
// struck line has along its middle is filled in first, and upright rules and pictures aren't
// counted.
part strikes

import parallel
import ./bounds { Bounds }
import ./letters { densest_writing, min_body_height }
import ./median
import ./page { Page }
import ./pictures
import ./ruling
import ./runs { Run, runs_of }
import ./tilt { Drops }

// The rows `top..bottom`.
data Rows { top: Size, bottom: Size } where top < bottom

fn Rows.height(self) -> Size { @bottom - @top }

fn Rows.middle_third(self) -> Rows {
  Rows { top: @top + @height() / 3, bottom: @bottom - @height() / 3 }
}

fn Rows.gap_to(self, other: Rows) -> Int { max(other.top - @bottom, @top - other.bottom) }

// Each stretch of a body's columns that has words, and how many of the body's pixels are ink.
data Writing { stretches: List<Run> = [], ink: Int = 0 }

// The rows between two valleys. In a line of text, the body is as tall as the small letters.
data Band {
  rows: Rows,
  body: Rows,
  peak: Int,
  crossings: Int,
  writing: Writing = Writing {},
  is_mostly_ruling: Bool = false,
  starts_blank: Bool = false,
}

// A valley has at most a third as many crossings as the peaks on both sides.
const valley_ratio = 3

// A page with each column of words moved down by its shift, so that the lines run along rows.
type Leveled { page: read Page, shifts: List<Size> }

fn Leveled.new(page: Page, drop: Int) -> Leveled {
  Leveled { page, shifts: tilt.leveling_shifts(page, drop) }
}

// Visits the words of column `at` that are moved into `rows`, each with its row on the page.
inline fn Leveled.each_word(self, at: Size, rows: Rows, visit: fn(Int, u64)) {
  @page.each_word(at, rows.top - @shifts[at], rows.bottom - @shifts[at], visit)
}

// A thread counts the crossings of this many rows at a time.
const batch_rows = 512

// Returns the box around each line's ink, from the top line down.
pub fn find(page: Page) -> List<Bounds> { find_given(page, ruling.erased(page)) }

// The same, given the page without its upright rules, if it has any.
pub fn find_given(page: Page, without_rules: Page?) -> List<Bounds> {
  unruled = without_rules else page
  drops = tilt.measure_drops(unruled)
  bare = pictures.erased(unruled, tilt.leveling_shifts(page, drops.rival else drops.best))
    else return at_likelier(
      drops,
      drop => boxes_of(text_bands_on(unruled, drop), unruled, page, drop),
    )

  // A picture sways the tilt. And letters may have been erased with it, so the boxes take it in.
  at_likelier(tilt.measure_drops(bare), drop => {
    pictured = Leveled(unruled, drop)
    bands = parallel.map(text_bands_on(bare, drop), band => band.widened_on(pictured))
    boxes_of(bands, bare, page, drop)
  })
}

// Takes the rival drop if it parts lines that the best one brings together, from a line's height
// apart.
fn at_likelier(drops: Drops, lines_at: fn(Int) -> List<Bounds>) -> List<Bounds> {
  found = lines_at(drops.best)
  rival = drops.rival else return found
  parted = lines_at(rival)
  if parted.size <= found.size { return found }
  heights = parted.map(line => line.height()).sorted()
  if (drops.best - rival).abs() >= heights[heights.size / 2] { parted } else { found }
}

// The bands were found on `bare`, which is the page with some marks erased.
fn boxes_of(bands: [Band], bare: Page, page: Page, drop: Int) -> List<Bounds> {
  (kept, whole) = (Leveled(bare, drop), Leveled(page, drop))
  parallel.map(bands, band => box_of(band, kept, whole)).filter_map(line => line)
}

fn text_bands_on(page: Page, drop: Int) -> List<Band> {
  leveled = Leveled(page, drop)
  height = page.height + drop.abs()
  batches = parallel.filled_by(height.ceil_div(batch_rows), batch => {
    page.crossings(0, leveled.shifts, batch * batch_rows, min((batch + 1) * batch_rows, height))
  })

  counted = batches.flat_map(counts => counts.map(count => Int(count)))
  strikes = find_strikes(leveled, counted)
  var bands = bands_of(leveled, unstruck(counted, strikes))

  // The usual height is only known once the struck lines are whole.
  usual = usual_body_height(bands)
  fitting = strikes.filter(strike => strike.halves_a_line(usual))
  if fitting != strikes { bands = bands_of(leveled, unstruck(counted, fitting)) }

  text_bands(bands)
}

fn bands_of(leveled: Leveled, counted: [Int]) -> List<Band> {
  crossings = without_frays(counted, min_body_height)
  parallel.map(cut_at_valleys(without_upright_rules(crossings), crossings), band => {
    written = Band {
      ..band,
      writing: writing_in(leveled, band.body),
      starts_blank: crossings[band.rows.top] == 0,
    }

    Band { ..written, is_mostly_ruling: written.has_long_strokes(leveled, crossings) }
  })
}

// The grain frays a level edge, so that one row of a rule or a bar can cross more strokes than the
// letters do. So a count stands only as far as it's held for `rows` rows. Two strokes always
// stand, so that no thin mark goes unseen.
fn without_frays(crossings: [Int], rows: Size) -> List<Int> {
  var held = crossings.map(count => min(count, 2))
  for bottom in rows..=crossings.size {
    lowest = crossings[bottom - rows..bottom].min() else panic("there are some rows")
    for edit count in held[bottom - rows..bottom] { count = max(count, lowest) }
  }

  held
}

// Every row crosses the ruled margins, and a short line doesn't rise far enough above those. They
// show as a flat floor between two bands, and go on both ways for as long as the count allows.
fn without_upright_rules(crossings: [Int]) -> List<Int> {
  bands = cut_at_valleys(crossings, crossings)
  var rules = List.filled(crossings.size, 0)
  for index in 1..bands.size {
    top = bands[index - 1].body.bottom
    gap = crossings[top..bands[index].body.top]
    lowest = gap.find_min_by(count => count) else continue
    is_flat = gap.count(count => count == gap[lowest]) >= max(gap.size / 8, min_body_height)
    if is_flat { rules[top + lowest] = gap[lowest] }
  }

  for y in 1..rules.size { rules[y] = max(rules[y], min(rules[y - 1], crossings[y])) }
  for y in reverse 0..rules.size - 1 { rules[y] = max(rules[y], min(rules[y + 1], crossings[y])) }
  List.filled_by(rules.size, y => crossings[y] - rules[y])
}

// Valleys are found without the rules, but they're cut where `all` the strokes are fewest, since a
// long descender can pass for a rule.
fn cut_at_valleys(crossings: [Int], all: [Int]) -> List<Band> {
  // The valley is the lowest ground since the peak.
  var bands = List<Band>(), top = 0, peak = 0, valley = 0, valley_start = 0, valley_end = 0
  for y, count in crossings {
    if peak > 0 and count > valley and min(peak, count) >= valley_ratio * valley {
      cut = valley_start + middle_of_lowest(all[valley_start..valley_end])
      bands.push(Band(crossings, Rows { top, bottom: cut }, peak))
      (top, peak) = (cut, 0)
    }

    if count > peak or count < valley { (valley, valley_start) = (count, y) }
    if count == valley { valley_end = y + 1 }
    peak = max(peak, count)
  }

  if peak > 0 {
    bands.push(Band(crossings, Rows { top, bottom: crossings.size }, peak))
  }

  bands
}

fn middle_of_lowest(counts: [Int]) -> Size {
  first = counts.find_min_by(count => count) else panic("a valley has a row")
  last = counts.find_last_where(count => count == counts[first]) else panic("the first matches")
  (first + last + 1) / 2
}

fn Band.new(crossings: [Int], rows: Rows, peak: Int) -> Band {
  var top = rows.top, bottom = rows.bottom
  while crossings[top] * valley_ratio <= peak { top += 1 }
  while crossings[bottom - 1] * valley_ratio <= peak { bottom -= 1 }
  Band { rows, body: Rows { top, bottom }, peak, crossings: crossings[top..bottom].sum() }
}

// Keeps the bands that could be lines. The others hold dots, accents, rules or specks, and each
// joins the nearer line if it's within that line's reach, and isn't as tall as a picture.
fn text_bands(bands: [Band]) -> List<Band> {
  usual = usual_body_height(bands)
  var kept = List<Band>(), others = List<Band>()
  for index, band in bands {
    is_fringe =
      bands[max(index - 1, 0)..min(index + 2, bands.size)].any(near => band.is_fringe_of(near))
    if band.could_be_line(usual) and not is_fringe { kept.push(band) } else { others.push(band) }
  }

  for small in others {
    below = kept.partition_point(band => band.body.top < small.body.top)
    edit neighbors = kept[max(below - 1, 0)..min(below + 1, kept.size)]
    nearer = neighbors.find_min_by(band => band.body.gap_to(small.body)) else continue
    edit line = neighbors[nearer]
    is_mark = small.body.height() <= 3 * line.body.height()
    if is_mark and line.body.gap_to(small.body) < line.body.height() {
      line.rows = Rows {
        top: min(line.rows.top, small.rows.top),
        bottom: max(line.rows.bottom, small.rows.bottom),
      }
    }
  }

  kept
}

// There's no usual height if the page has no lettering.
fn Band.could_be_line(self, usual_height: Int?) -> Bool {
  is_tall = match usual_height {
    some(usual) if @is_mostly_ruling => @body.height() >= 2 * usual / 3 and @peak >= 4
    some(usual) => @body.height() >= usual / 3
    none => not @is_mostly_ruling
  }

  @peak >= 2 and @body.height() >= min_body_height and is_tall
}

// A level rule that wavers can be as tall as small writing, but its strokes are far longer.
// A short word on a long rule has only a few such rows.
fn Band.has_long_strokes(self, leveled: Leveled, crossings: [Int]) -> Bool {
  longest = 2 * @body.height()
  if @writing.ink <= longest * @crossings { return false }
  var long_rows = 0
  for y in @body.top..@body.bottom {
    long_rows += Int(leveled.ink_in_row(y) > longest * crossings[y])
  }

  2 * long_rows >= @body.height()
}

// Dots and ascenders can be as tall as small writing, but they sit right against a much fuller
// band.
fn Band.is_fringe_of(self, other: Band) -> Bool {
  3 * @crossings <= other.crossings
    and 2 * @body.gap_to(other.body) < other.body.height()
    and @peak < other.peak
    and other.is_lettering()
    and not @is_word_like(other)
}

// A short line is about as tall and as dense as a long one, and a blank row sets it apart.
fn Band.is_word_like(self, other: Band) -> Bool {
  (if @body.top < other.body.top { other.starts_blank } else { @starts_blank })
    and @width() > 0
    and 4 * @body.height() >= 3 * other.body.height()
    and 3 * @crossings * other.width() >= 2 * other.crossings * @width()
}

fn Band.width(self) -> Int {
  @writing.stretches.sum(words => Int(words.end - words.start))
}

// False for a picture, a patch of grain or a rule, and for a band that has no writing at all.
fn Band.is_lettering(self) -> Bool {
  @body.height() >= min_body_height
    and @crossings <= densest_writing * @width()
    and not @is_mostly_ruling
}

// How many strokes of letters it has side by side.
fn Band.strokes(self) -> Int {
  if @is_lettering() { @crossings / @body.height() } else { 0 }
}

// The median of all the strokes, so that neither many specks nor one tall thing outvotes the text.
fn usual_body_height(bands: [Band]) -> Int? {
  median.of(bands.map(band => (band.body.height(), band.strokes())))
}

// Returns the box around a band's writing on the original page, or none if it has only specks.
simd fn box_of(band: Band, kept: Leveled, leveled: Leveled) -> Bounds? {
  columns = try band.written_columns(leveled.page.width)
  rows = try band.written_rows(columns, kept, leveled)
  var line: Bounds? = none
  columns.each_word((at, mask) => {
    var ink: u64 = 0, top = Int.max_value(), bottom = 0
    leveled.each_word(at, rows, (y, word) => {
      if word & mask != 0 {
        (ink, top, bottom) = (ink | (word & mask), min(top, y), y + 1)
      }
    })

    if ink == 0 { return }
    part = Bounds.between(at * 64 + ink.trailing_zeros(), top, at * 64 + ink.bit_width(), bottom)
    line = part.joined_with(line else part)
  })

  line
}

// Returns the rows of its ink on the `kept` page. What was erased may be part of a letter, so they
// go on as far as the `whole` page's ink does without a break.
fn Band.written_rows(self, columns: Run, kept: Leveled, whole: Leveled) -> Rows? {
  // Ascenders and descenders go no further than this, though the band may take in a whole margin.
  reach = 2 * @body.height()
  rows = Rows {
    top: max(@rows.top, @body.top - reach),
    bottom: min(@rows.bottom, @body.bottom + reach),
  }

  (is_kept, is_inked) = (inked_rows(kept, rows, columns), inked_rows(whole, rows, columns))
  var top = try is_kept.find(true), bottom = 1 + try is_kept.find_last_where(has_ink => has_ink)
  while is_inked.get(top - 1) == true { top -= 1 }
  while is_inked.get(bottom) == true { bottom += 1 }
  Rows { top: rows.top + top, bottom: rows.top + bottom }
}

fn inked_rows(leveled: Leveled, rows: Rows, columns: Run) -> List<Bool> {
  var is_inked = List.filled(rows.height(), false)
  columns.each_word((at, mask) => {
    leveled.each_word(at, rows, (y, word) => {
      if word & mask != 0 { is_inked[y + leveled.shifts[at] - rows.top] = true }
    })
  })

  is_inked
}

// Returns the columns from the first word to the last, and a little more for strokes that overhang.
fn Band.written_columns(self, page_width: Int) -> Run? {
  (first, last) = (try @writing.stretches.first(), try @writing.stretches.last())
  Run {
    start: u32(max(first.start - @body.height(), 0)),
    end: u32(min(last.end + @body.height(), page_width)),
  }
}

// Adds what passes for writing on another page, before its first word and after its last.
fn Band.widened_on(self, leveled: Leveled) -> Band {
  own = @writing.stretches[..]
  if own.is_empty() { return self }
  more = writing_in(leveled, @body).stretches
  before = more.filter(stretch => stretch.start < own[0].start)
  after = more.filter(stretch => stretch.end > own[own.size - 1].end)
  Band { ..self, writing: Writing { ..@writing, stretches: before + own + after } }
}

// Ruling along the edge of a body can join a short word to a cluster that doesn't pass for writing.
fn writing_in(leveled: Leveled, body: Rows) -> Writing {
  writing = writing_across(leveled, body, body)
  if writing.stretches.is_empty() {
    writing_across(leveled, body, body.middle_third())
  } else {
    writing
  }
}

// Groups the columns that have ink in these rows into clusters, and returns those that are writing.
simd fn writing_across(leveled: Leveled, body: Rows, rows: Rows) -> Writing {
  var has_ink = List<u64>.filled(leveled.shifts.size, 0)
  for at, edit column in has_ink {
    leveled.each_word(at, rows, (_, word) => { column |= word })
  }

  (runs, height) = (runs_of(has_ink), body.height())
  var stretches = List<Run>(), first = 0, inked_columns = 0, all_ink = 0
  for index, run in runs {
    inked_columns += run.end - run.start
    if runs.get(index + 1) is some(next) and next.start - run.end <= 2 * height { continue }
    cluster = Run { start: runs[first].start, end: run.end }
    ink = count_ink(leveled, body, cluster)
    if is_writing(cluster, height, ink, inked_columns) { stretches.push(cluster) }
    (first, inked_columns, all_ink) = (index + 1, 0, all_ink + ink)
  }

  has_letters = stretches.any(cluster => crosses_two_strokes(leveled, body, cluster))
  Writing { stretches: if has_letters { stretches } else { [] }, ink: all_ink }
}

// A ruled margin is much narrower than a letter. Specks have less ink than two stems, or cover less
// than a twentieth of the area that they're spread over.
fn is_writing(cluster: Run, height: Size, ink: Int, inked_columns: Int) -> Bool {
  area = height * Int(cluster.end - cluster.start)
  2 * inked_columns >= height and ink >= 2 * height and ink >= area / 20
}

// True if any row of the original page does, within these leveled rows and columns. Leveling cuts a
// tilted rule into steps, which aren't strokes of their own.
fn crosses_two_strokes(leveled: Leveled, rows: Rows, columns: Run) -> Bool {
  // For each row, where its first stroke has got to.
  (first, last) = (leveled.shifts[columns.start / 64], leveled.shifts[(columns.end - 1) / 64])
  top = rows.top - max(first, last)
  var ends = List<Int?>.filled(rows.height() + (first - last).abs(), none), is_found = false
  columns.each_word((at, mask) => {
    if is_found { return }
    leveled.each_word(at, rows, (y, word) => {
      ink = word & mask
      if ink == 0 { return }
      edit end = ends[y - top]
      (start, width) = (64 * at + ink.trailing_zeros(), ink.bit_width() - ink.trailing_zeros())
      if ink.count_ones() < width or (end else start) != start { is_found = true }
      end = start + width
    })
  })

  is_found
}

simd fn count_ink(leveled: Leveled, rows: Rows, columns: Run) -> Int {
  var count = 0
  columns.each_word((at, mask) => {
    leveled.each_word(at, rows, (_, word) => { count += (word & mask).count_ones() })
  })

  count
}
