// Finds where to divide some writing in two.
//
// A gutter is a valley in the count of phrases that lie over each column of pixels, much as the gap
// between two lines is a valley in the count of strokes.
part headings

import ./bounds { Bounds }
import ./letters
import ./median
import ./phrases { Phrase }
import ./slant { Slant }

// A gutter has at least this many lines on each side.
const min_lines = 3

// A column's edge is where no more than a third of its lines go on. Those only poke out.
const poking_ratio = 3

// Where a phrase lies once the page is straightened, and the height of its small letters.
data Extent {
  left: Int,
  right: Int,
  top: Int,
  middle: Int,
  bottom: Int,
  height: Int,
  is_even: Bool,
}

fn Extent.new(phrase: Phrase, askew: Slant) -> Extent {
  var top = Int.max_value(), bottom = Int.min_value(), sum = 0
  for piece in phrase.pieces {
    upper = piece.top() - slant.drift(askew.tilt, piece.center().0)
    (top, bottom) = (min(top, upper), max(bottom, upper + piece.height()))
    sum += upper + piece.height() / 2
  }

  [start, end] = phrase.ends()
  (left, right) =
    (start.0 - slant.drift(askew.lean, start.1), end.0 - slant.drift(askew.lean, end.1))
  Extent {
    left,
    right,
    top,
    middle: sum / phrase.pieces.size,
    bottom,
    height: phrase.height,
    is_even: phrase.is_even,
  }
}

fn Extent.is_level_with(self, other: Extent) -> Bool {
  2 * (@middle - other.middle).abs() < @height + other.height
}

fn Extent.meets(self, left: Int, right: Int) -> Bool { @left < right and left < @right }

fn Extent.width(self) -> Int { @right - @left }

fn Extent.center(self) -> Int { (@left + @right) / 2 }

// The columns `left..right` each have `count` phrases over them.
data Step { left: Int = 0, right: Int = 0, count: Int = 0 }

fn Step.center(self) -> Int { (@left + @right) / 2 }

fn steps_of(extents: [Extent]) -> List<Step> {
  var changes = extents.flat_map(extent => [(extent.left, 1), (extent.right, -1)])
  changes.sort_by_int(change => change.0)
  var steps = List<Step>(), count = 0
  for index in 1..changes.size {
    (left, right) = (changes[index - 1].0, changes[index].0)
    count += changes[index - 1].1
    if left < right { steps.push(Step { left, right, count }) }
  }

  steps
}

// `floors` has the widest of the lowest steps between each peak and the next.
data Profile { peaks: List<Step>, floors: List<Step> }

// `is_valley` is given a floor's count, and the lower of those on its two sides.
fn Profile.new(extents: [Extent], is_valley: fn(Int, Int) -> Bool) -> Profile {
  var peaks: List<Step> = [Step {}], floors = List<Step>(), floor = Step {}
  for step in steps_of(extents) {
    lower = min(peaks[floors.size].count, step.count)
    if lower >= min_lines and is_valley(floor.count, lower) {
      floors.push(floor)
      peaks.push(Step {})
    }

    is_higher = step.count > peaks[floors.size].count
    is_lower = (step.count, floor.right - floor.left) < (floor.count, step.right - step.left)
    if is_higher { peaks[floors.size] = step }
    if is_higher or is_lower { floor = step }
  }

  Profile { peaks, floors }
}

// The first peak that a phrase reaches, or else the one on its side of the floor.
fn Profile.peak_of(self, extent: Extent) -> Size {
  next = @peaks.partition_point(peak => peak.right <= extent.left)
  if next == @peaks.size { return next - 1 }
  is_between = next > 0 and extent.right <= @peaks[next].left
  if is_between and extent.center() < @floors[next - 1].center() { next - 1 } else { next }
}

// It lies between two columns' edges, and is clearest at `center`. The columns fill `span`, and
// `height` is that of the smaller one's letters.
pub data Gutter { left: Int, right: Int, center: Int, span: (Int, Int), height: Int }

// Returns the wide gaps between columns, from the left, though a line or two may run across one.
fn gaps_between(extents: [Extent]) -> List<Gutter> {
  profile = Profile(extents, (floor, peak) => poking_ratio * floor <= peak)
  var columns = List.filled(profile.peaks.size, List<Extent>())
  for extent in extents {
    first = profile.peak_of(extent)
    end = max(profile.peaks.partition_point(peak => peak.left < extent.right), first + 1)
    for edit column in columns[first..end] { column.push(extent) }
  }

  pokes = profile.peaks.map(peak => peak.count / poking_ratio)
  gaps = List.filled_by(profile.floors.size, index => {
    (before, after) = (columns[index], columns[index + 1])
    left = try before.map(line => line.right).sorted().reversed().get(pokes[index])
    right = try after.map(line => line.left).sorted().get(pokes[index + 1])
    height = min(try usual_height(before), try usual_height(after))
    if right - left < 2 * height or not is_column(before) or not is_column(after) { return none }

    span = (try before.map(line => line.left).min(), try after.map(line => line.right).max())
    Gutter { left, right, center: profile.floors[index].center(), span, height }
  })

  gaps.filter_map(gap => gap)
}

// One of its lines may be a lone letter, which can't be even.
fn is_column(extents: [Extent]) -> Bool {
  even = extents.filter(extent => extent.is_even)
  line_count(extents) >= min_lines
    and line_count(even) >= min_lines - 1
    and 2 * even.sum(extent => extent.width()) > extents.sum(extent => extent.width())
}

// A peak can be higher than this, since part of a broken letter may be a phrase within another.
fn line_count(extents: [Extent]) -> Int {
  var count = 0, last: Extent? = none
  for extent in extents.sorted_by(extent => extent.middle + extent.height / 2) {
    if last is some(above) and above.is_level_with(extent) { continue }
    (count, last) = (count + 1, extent)
  }

  count
}

fn usual_height(extents: [Extent]) -> Int? {
  median.of(extents.map(extent => (extent.height, extent.width())))
}

// Returns a gutter that runs the whole height of the phrases. Of several it takes the middle one,
// so that a page of many columns is halved each time.
fn clear_gutter(extents: [Extent]) -> Gutter? {
  gaps = gaps_between(extents)
  gaps[try from_middle(gaps.size).first_where(at => gaps[at].headings(extents).is_empty())]
}

fn from_middle(count: Size) -> List<Int> {
  List.filled_by(count, at => at).sorted_by(at => (at - count / 2).abs())
}

// A phrase stays with the column that it reaches into.
fn Gutter.is_right_of(self, extent: Extent) -> Bool {
  extent.left < @left or (extent.right <= @right and extent.center() < @center)
}

// A straight line down the page or across it. It meets the page's edge at `place`, and drifts from
// there as the page does. `is_first` says which phrases belong to its left, or above it. `gutter`
// is the one that it runs down, or that it ends.
pub data Cut { is_upright: Bool, place: Int, askew: Slant, is_first: List<Bool>, gutter: Gutter }

// The column where it meets a row, or the row where it meets a column.
pub fn Cut.place_at(self, along: Int) -> Int {
  @place + slant.drift(if @is_upright { @askew.lean } else { @askew.tilt }, along)
}

// True if the middle of the box is to its left, or above it.
pub fn Cut.comes_after(self, box: Bounds) -> Bool {
  (x, y) = box.center()
  if @is_upright { x < @place_at(y) } else { y < @place_at(x) }
}

// Covers its gutter in the rows `top..bottom`, but for a margin beside each column.
pub fn Cut.inside_of_gutter(self, top: Size, bottom: Size) -> List<Bounds> {
  Gutter { left, right, height, .. } = @gutter
  var slices = List<Bounds>()
  for y in top..bottom by height {
    drift = slant.drift(@askew.lean, y + height / 2)
    (start, end) = (max(left + drift + height / 2, 0), right + drift - height / 2)
    if start >= end { continue }
    var slice = Bounds.between(start, y, end, min(y + height, bottom))
    if slices.last() is some(last) and (last.left(), last.right()) == (start, end) {
      slice = slice.joined_with(last)
      slices.truncate(slices.size - 1)
    }

    slices.push(slice)
  }

  slices
}

// Returns none if the phrases are one block.
pub fn find_cut(writing: [Phrase]) -> Cut? {
  if writing.size < 2 * min_lines { return none }

  // Ragged edges can line up by chance, so the page may be upright after all.
  var leans: List<F64> = [0.0]
  leans.push_unique(slant.lean_of(writing))
  tilt = slant.tilt_of(writing)
  views = leans.reversed().map(lean => {
    askew = Slant { tilt, lean }
    (askew, writing.map(phrase => Extent(phrase, askew)))
  })

  for (askew, extents) in views {
    gutter = clear_gutter(extents) else continue
    is_first = extents.map(extent => gutter.is_right_of(extent))
    return Cut { is_upright: true, place: gutter.center, askew, is_first, gutter }
  }

  for (askew, extents) in views {
    if cut_at_heading(extents, askew) is some(cut) { return cut }
  }

  none
}
