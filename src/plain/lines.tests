// The plain version of ../lines, which works on a whole bitmap. Tests compare the two.
import ../bitmap { Bitmap }
import ../runs { Run, runs_of }
import ./pictures
import ./tilt { Leveled }

// The pixels in columns `left..right` of rows `top..bottom`.
pub data Line { left: Int, top: Int, right: Int, bottom: Int }

fn Line.joined_with(self, other: Line) -> Line {
  Line {
    left: min(@left, other.left),
    top: min(@top, other.top),
    right: max(@right, other.right),
    bottom: max(@bottom, other.bottom),
  }
}

// The rows `top..bottom`.
data Rows { top: Size, bottom: Size } where top < bottom

fn Rows.height(self) -> Size { @bottom - @top }

fn Rows.middle_third(self) -> Rows {
  Rows { top: @top + @height() / 3, bottom: @bottom - @height() / 3 }
}

fn Rows.gap_to(self, other: Rows) -> Int { max(other.top - @bottom, @top - other.bottom) }

// Each stretch of a body's columns that has words, and how many of the body's pixels are ink.
data Writing { stretches: List<Run> = [], ink: Int = 0 }

// The rows between two valleys. In a line of text, the body is as tall as the small letters.
data Band {
  rows: Rows,
  body: Rows,
  peak: Int,
  crossings: Int,
  writing: Writing = Writing {},
  is_mostly_ruling: Bool = false,
  starts_blank: Bool = false,
}

// A valley has at most a third as many crossings as the peaks on both sides.
const valley_ratio = 3

// Writing can't be read at less than this height in pixels.
const min_body_height = 4

// Even narrow letters have fewer strokes than this, in a stretch that's as wide as they're tall.
const densest_writing = 8

// Returns the box around each line's ink, from the top line down. `unruled` is the page without its
// upright rules.
pub fn find(page: Bitmap, unruled: Bitmap, looks_for_strikes: Bool = true) -> List<Line> {
  first_drops = tilt.measure_drops(unruled)
  unpictured =
    pictures.erased(unruled, tilt.level(unruled, first_drops[first_drops.size - 1]).shifts)
  drops = if unpictured == unruled { first_drops } else { tilt.measure_drops(unpictured) }
  readings = drops.map(drop => {
    (whole, pictured, kept) =
      (tilt.level(page, drop), tilt.level(unruled, drop), tilt.level(unpictured, drop))
    text_bands_on(kept, looks_for_strikes).filter_map(band => {
      box_of(whole, kept, band, writing_in(pictured, band.body).stretches)
    })
  })

  // The second drop has to part some lines, and differ by the height of one.
  is_parted = drops.size == 2
    and readings[1].size > readings[0].size
    and 2 * readings[1].count(line => line.bottom - line.top <= (drops[0] - drops[1]).abs())
      > readings[1].size
  readings[Int(is_parted)]
}

// A long stroke that starts where the leveling takes a step is taken to go on from the left.
fn strokes_in_row(leveled: Leveled, y: Int) -> Int {
  runs_of(leveled.bitmap.row(y)).count(run => {
    at = run.start / 64
    is_at_step = run.start % 64 == 0 and at > 0 and leveled.shifts[at] != leveled.shifts[at - 1]
    not is_at_step or run.end - run.start < 8
  })
}

fn text_bands_on(leveled: Leveled, looks_for_strikes: Bool) -> List<Band> {
  counted = List.filled_by(leveled.bitmap.height, y => strokes_in_row(leveled, y))
  strikes: List<Strike> = if looks_for_strikes { strikes_on(leveled.bitmap, counted) } else { [] }
  usual = usual_body_height(bands_of(leveled, counted, strikes))
  bands = bands_of(leveled, counted, strikes.filter(strike => strike.halves_a_line(usual)))
  text_bands(bands)
}

fn bands_of(leveled: Leveled, counted: [Int], strikes: [Strike]) -> List<Band> {
  unstruck = List.filled_by(counted.size, y => {
    strike =
      strikes.first_where(near => near.above.bottom <= y < near.below.top) else return counted[y]
    max(counted[strike.first_row()], counted[strike.last_row()])
  })

  (held, crossings) = profile(unstruck, min_body_height)
  cut_at_valleys(crossings, held).map(band => {
    writing = writing_in(leveled, band.body)

    // A level rule that wavers can be as tall as small writing, but its strokes are far longer, on
    // the whole and in half of its rows.
    height = band.body.height()
    are_long = List.filled_by(height, row => {
      y = band.body.top + row
      runs_of(leveled.bitmap.row(y)).sum(run => Int(run.end - run.start)) > 2 * height * held[y]
    })

    is_mostly_ruling =
      writing.ink > 2 * height * band.crossings and 2 * are_long.count(is_long => is_long) >= height
    Band { ..band, writing, is_mostly_ruling, starts_blank: held[band.rows.top] == 0 }
  })
}

// The counts without frays of under `rows` rows, and then without upright rules too.
fn profile(counted: [Int], rows: Int) -> (List<Int>, List<Int>) {
  held = List.filled_by(counted.size, y => unfrayed(counted, y, rows))
  floors = flat_floors(held)
  (held, List.filled_by(held.size, y => held[y] - rules_at(held, floors, y)))
}

// Two halves of a line, and the rows of each that cross two thirds of its strokes.
data Strike { upper: Band, lower: Band, above: Rows, below: Rows }

fn Strike.first_row(self) -> Int { max(@above.bottom - 3, @above.top) }

fn Strike.last_row(self) -> Int { min(@below.top + 3, @below.bottom) - 1 }

fn Strike.height(self) -> Int { @lower.body.bottom - @upper.body.top }

fn strikes_on(page: Bitmap, counted: [Int]) -> List<Strike> {
  (held, crossings) = profile(counted, 2)
  bands = cut_at_valleys(crossings, held)
  var found = List<Strike>()
  for index, upper in bands {
    lower = bands[index + 1..].first_where(band => 3 * band.peak > upper.peak) else continue
    (above, below) = (full_rows(upper, crossings), full_rows(lower, crossings))
    strike = Strike { upper, lower, above, below }
    if strike.is_shaped_as_one() and strike.is_drawn_on(page, counted) { found.push(strike) }
  }

  // A line is struck through only once.
  found.filter(
    strike => found.all(
      other => other == strike
        or other.lower.body.bottom <= strike.upper.body.top
        or strike.lower.body.bottom <= other.upper.body.top
    )
  )
}

fn full_rows(band: Band, crossings: [Int]) -> Rows {
  full = List
    .filled_by(band.body.height(), row => band.body.top + row)
    .filter(y => 3 * crossings[y] >= 2 * band.peak)
  Rows { top: full[0], bottom: full[full.size - 1] + 1 }
}

fn Strike.is_shaped_as_one(self) -> Bool {
  heights = [@upper.body.height(), @lower.body.height()]
  3 * @upper.peak > @lower.peak
    and @above.bottom < @below.top
    and heights.all(height => height >= 2)
    and heights.sum() >= 6
    and 3 * heights.sum() >= @height()
}

fn Strike.is_drawn_on(self, page: Bitmap, counted: [Int]) -> Bool {
  (first, last) = (@first_row(), @last_row())
  var lowest = first
  for y in first..=last {
    if counted[y] < counted[lowest] { lowest = y }
  }

  widest = min(@height(), 4 * min(@upper.body.height(), @lower.body.height()))
  has_letters = [@above.bottom - 1, @below.top].any(y => {
    runs_of(page.row(y)).sum(run => Int(run.end - run.start)) <= widest * counted[y]
  })

  has_letters
    and runs_of(page.row(lowest)).any(run => run.end - run.start >= @height())
    and 2 * strokes_reached(page, first, last) > counted[last] + counted[lowest]
    and 2 * strokes_reached(page, last, first) > counted[first] + counted[lowest]
}

// Follows the ink of row `from` to row `to`, a pixel at a time.
fn strokes_reached(page: Bitmap, from: Int, to: Int) -> Int {
  var reached = List.filled_by(page.width, x => page.has(x, from))
  for step in 1..=(to - from).abs() {
    y = from + step * (to - from).sign()
    reached = List.filled_by(page.width, x => {
      page.has(x, y) and reached[max(x - 1, 0)..min(x + 2, page.width)].has(true)
    })
  }

  List
    .filled_by(page.width, x => reached[x] and (x == 0 or not reached[x - 1]))
    .count(starts => starts)
}

fn Strike.halves_a_line(self, usual_height: Size?) -> Bool {
  usual = usual_height else return false
  (fuller, other) = if @upper.crossings > @lower.crossings {
    (@upper, @lower)
  } else {
    (@lower, @upper)
  }

  if 3 * other.crossings <= fuller.crossings and 3 * fuller.body.height() >= 2 * usual {
    return false
  }

  usual / 2 <= @height() and @height() <= 2 * usual
}

// The most strokes that some `rows` rows with row `y` all cross, or up to two of its own.
fn unfrayed(counted: [Int], y: Int, rows: Int) -> Int {
  var most = min(counted[y], 2)
  for top in max(y + 1 - rows, 0)..=min(y, counted.size - rows) {
    most = max(most, counted[top..top + rows].sorted()[0])
  }

  most
}

// A row of each flat floor between two bands.
fn flat_floors(crossings: [Int]) -> List<Int> {
  bands = cut_at_valleys(crossings, crossings)
  var floors = List<Int>()
  for index in 1..bands.size {
    (top, bottom) = (bands[index - 1].body.bottom, bands[index].body.top)
    rows = List.filled_by(bottom - top, row => top + row)
    lowest = rows.filter(y => rows.all(other => crossings[y] <= crossings[other]))
    if lowest.size >= max(rows.size / 8, min_body_height) { floors.push(lowest[0]) }
  }

  floors
}

// The most strokes that every row crosses, from some floor to row `y`.
fn rules_at(crossings: [Int], floors: [Int], y: Int) -> Int {
  floors.filter_map(floor => crossings[min(floor, y)..max(floor, y) + 1].min()).max() else 0
}

// Valleys are found without the rules, but they're cut where `all` the strokes are fewest, since a
// long descender can pass for a rule.
fn cut_at_valleys(crossings: [Int], all: [Int]) -> List<Band> {
  // The valley is the lowest ground since the peak.
  var bands = List<Band>(), top = 0, peak = 0, valley = 0, valley_start = 0, valley_end = 0
  for y, count in crossings {
    if peak > 0 and count > valley and min(peak, count) >= valley_ratio * valley {
      cut = valley_start + middle_of_lowest(all[valley_start..valley_end])
      bands.push(Band(crossings, Rows { top, bottom: cut }, peak))
      (top, peak) = (cut, 0)
    }

    if count > peak or count < valley { (valley, valley_start) = (count, y) }
    if count == valley { valley_end = y + 1 }
    peak = max(peak, count)
  }

  if peak > 0 {
    bands.push(Band(crossings, Rows { top, bottom: crossings.size }, peak))
  }

  bands
}

fn middle_of_lowest(counts: [Int]) -> Size {
  lowest = List.filled_by(counts.size, y => y).filter(y => counts[y] == counts.min())
  (lowest[0] + lowest[lowest.size - 1] + 1) / 2
}

fn Band.new(crossings: [Int], rows: Rows, peak: Int) -> Band {
  var top = rows.top, bottom = rows.bottom
  while crossings[top] * valley_ratio <= peak { top += 1 }
  while crossings[bottom - 1] * valley_ratio <= peak { bottom -= 1 }
  Band { rows, body: Rows { top, bottom }, peak, crossings: crossings[top..bottom].sum() }
}

// Keeps the bands that could be lines. The others hold dots, accents, rules or specks, and each
// joins the nearer line if it's within that line's reach, and isn't as tall as a picture.
fn text_bands(bands: [Band]) -> List<Band> {
  usual = usual_body_height(bands)
  var kept = List<Band>(), others = List<Band>()
  for index, band in bands {
    is_fringe =
      bands[max(index - 1, 0)..min(index + 2, bands.size)].any(near => band.is_fringe_of(near))
    if band.could_be_line(usual) and not is_fringe { kept.push(band) } else { others.push(band) }
  }

  for small in others {
    below = kept.partition_point(band => band.body.top < small.body.top)
    edit neighbors = kept[max(below - 1, 0)..min(below + 1, kept.size)]
    nearer = neighbors.find_min_by(band => band.body.gap_to(small.body)) else continue
    edit line = neighbors[nearer]
    is_mark = small.body.height() <= 3 * line.body.height()
    if is_mark and line.body.gap_to(small.body) < line.body.height() {
      line.rows = Rows {
        top: min(line.rows.top, small.rows.top),
        bottom: max(line.rows.bottom, small.rows.bottom),
      }
    }
  }

  kept
}

// There's no usual height if the page has no lettering.
fn Band.could_be_line(self, usual_height: Size?) -> Bool {
  is_tall = match usual_height {
    some(usual) => @body.height() >= if @is_mostly_ruling { 2 * usual / 3 } else { usual / 3 }
    none => not @is_mostly_ruling
  }

  @peak >= (if @is_mostly_ruling { 4 } else { 2 }) and @body.height() >= min_body_height and is_tall
}

// Dots and ascenders can be as tall as small writing, but they sit right against a much fuller
// band.
fn Band.is_fringe_of(self, other: Band) -> Bool {
  // A short line is about as tall and as dense as the other, and has a blank row between.
  widths = [self, other].map(band => band.writing.stretches.sum(run => Int(run.end - run.start)))
  is_apart = [self, other].max_by(band => band.rows.top)?.starts_blank == true
  is_alike = widths[0] > 0
    and 4 * @body.height() >= 3 * other.body.height()
    and 3 * @crossings * widths[1] >= 2 * other.crossings * widths[0]
  not (is_apart and is_alike)
    and 3 * @crossings <= other.crossings
    and 2 * @body.gap_to(other.body) < other.body.height()
    and @peak < other.peak
    and other.is_lettering()
}

// False for a picture, a patch of grain or a rule, and for a band that has no writing at all.
fn Band.is_lettering(self) -> Bool {
  width = @writing.stretches.sum(words => Int(words.end - words.start))
  @body.height() >= min_body_height
    and @crossings <= densest_writing * width
    and not @is_mostly_ruling
}

// How many strokes of letters it has side by side.
fn Band.strokes(self) -> Int {
  if @is_lettering() { @crossings / @body.height() } else { 0 }
}

// The median of all the strokes, so that neither many specks nor one tall thing outvotes the text.
fn usual_body_height(bands: [Band]) -> Size? {
  var remaining = bands.sum(band => band.strokes()) / 2
  for band in bands.sorted_by(band => band.body.height()) {
    remaining -= band.strokes()
    if remaining < 0 { return band.body.height() }
  }

  none
}

// Returns the box around a band's writing on the original page, or none if it has only specks.
// It takes in `more` writing, which is what's there with the pictures.
fn box_of(leveled: Leveled, kept: Leveled, band: Band, more: [Run]) -> Line? {
  if band.writing.stretches.is_empty() { return none }
  columns = try band.written_columns(more, leveled.bitmap.width)

  // Ascenders and descenders go no further than this, though the band may take in a whole margin.
  reach = 2 * band.body.height()
  (first, end) =
    (max(band.rows.top, band.body.top - reach), min(band.rows.bottom, band.body.bottom + reach))

  // The rows with ink come in stretches, which only count from the first that has any `kept` ink to
  // the last.
  stretches = List
    .filled_by(end - first, row => first + row)
    .split_where(y => count_ink(leveled.bitmap, Rows { top: y, bottom: y + 1 }, columns) == 0)
    .map(rows => copy rows)
  are_kept = stretches.map(
    rows => rows.any(y => count_ink(kept.bitmap, Rows { top: y, bottom: y + 1 }, columns) > 0)
  )
  var line: Line? = none
  for y in stretches[
    try are_kept.find(true)..=try are_kept.find_last_where(is_kept => is_kept)
  ].flat_map(rows => rows) {
    row = leveled.bitmap.row(y)
    columns.each_word((at, mask) => {
      ink = row[at] & mask
      if ink == 0 { return }
      part = Line {
        left: at * 64 + ink.trailing_zeros(),
        top: y - leveled.shifts[at],
        right: at * 64 + ink.bit_width(),
        bottom: y - leveled.shifts[at] + 1,
      }

      line = part.joined_with(line else part)
    })
  }

  line
}

// Returns the columns from the first word to the last, and a little more for strokes that overhang.
fn Band.written_columns(self, more: [Run], page_width: Int) -> Run? {
  all = @writing.stretches + more
  (first, last) = (try all.min_by(run => run.start), try all.max_by(run => run.end))
  Run {
    start: u32(max(first.start - @body.height(), 0)),
    end: u32(min(last.end + @body.height(), page_width)),
  }
}

// Ruling along the edge of a body can join a short word to a cluster that doesn't pass for writing.
fn writing_in(leveled: Leveled, body: Rows) -> Writing {
  writing = writing_across(leveled, body, body)
  if writing.stretches.is_empty() {
    writing_across(leveled, body, body.middle_third())
  } else {
    writing
  }
}

// Groups the columns that have ink in these rows into clusters, and returns those that are writing.
fn writing_across(leveled: Leveled, body: Rows, rows: Rows) -> Writing {
  page = leveled.bitmap
  var has_ink = List<u64>.filled(page.words_per_row(), 0)
  for y in rows.top..rows.bottom {
    for at, word in page.row(y) { has_ink[at] |= word }
  }

  (runs, height) = (runs_of(has_ink), body.height())
  var stretches = List<Run>(), first = 0, inked_columns = 0, all_ink = 0
  for index, run in runs {
    inked_columns += run.end - run.start
    if runs.get(index + 1) is some(next) and next.start - run.end <= 2 * height { continue }
    cluster = Run { start: runs[first].start, end: run.end }
    ink = count_ink(page, body, cluster)
    if is_writing(cluster, height, ink, inked_columns) { stretches.push(cluster) }
    (first, inked_columns, all_ink) = (index + 1, 0, all_ink + ink)
  }

  has_letters = stretches.any(cluster => crosses_two_strokes(leveled, body, cluster))
  Writing { stretches: if has_letters { stretches } else { [] }, ink: all_ink }
}

// A ruled margin is much narrower than a letter. Specks have less ink than two stems, or cover less
// than a twentieth of the area that they're spread over.
fn is_writing(cluster: Run, height: Size, ink: Int, inked_columns: Int) -> Bool {
  area = height * Int(cluster.end - cluster.start)
  2 * inked_columns >= height and ink >= 2 * height and ink >= area / 20
}

// The two strokes have to be in one row of the page as it was before it was leveled.
fn crosses_two_strokes(leveled: Leveled, rows: Rows, columns: Run) -> Bool {
  any y in 0..rows.bottom {
    runs_of(List.filled_by(leveled.shifts.size, at => {
      moved = y + leveled.shifts[at]
      if rows.top <= moved < rows.bottom { leveled.bitmap.row(moved)[at] } else { 0 }
    })).count(run => run.start < columns.end and columns.start < run.end) >= 2
  }
}

fn count_ink(page: Bitmap, rows: Rows, columns: Run) -> Int {
  var count = 0
  for y in rows.top..rows.bottom {
    row = page.row(y)
    columns.each_word((at, mask) => { count += (row[at] & mask).count_ones() })
  }

  count
}
