// Finds the lines that are written across a gutter, which are all called headings here, and the
// sections of columns between them.
part of gutters

// Returns the lines that are written across the gutter.
fn Gutter.headings(self, extents: [Extent]) -> List<Extent> {
  beside =
    extents.filter(extent => extent.meets(@span.0, @span.1)).sorted_by(extent => extent.middle)
  halfway = (@left + @right) / 2
  beside.filter_map(phrase => {
    if not phrase.meets(halfway - phrase.height, halfway + phrase.height) { return none }
    reach = 2 * max(phrase.height, @height)
    first = beside.partition_point(other => other.middle < phrase.middle - reach)
    end = beside.partition_point(other => other.middle < phrase.middle + reach)
    near = beside[first..end].sorted_by(other => other.left)
    line = @whole_line(phrase, near)
    is_across = line.left < @left and line.right > @right
    if is_across or @is_centered_alone(line, near) { line } else { none }
  })
}

// Widens a phrase to take in those that are only a space away. `near` goes from the left.
fn Gutter.whole_line(self, phrase: Extent, near: [Extent]) -> Extent {
  var line = phrase
  space = phrase.widest_space(near)
  for next in near {
    if @is_space(line, next, space) { line.right = max(line.right, next.right) }
  }

  for previous in reverse near {
    if @is_space(previous, line, space) { line.left = min(line.left, previous.left) }
  }

  line
}

// Some hands leave wide spaces. One gap in the line doesn't show that, but two do.
fn Extent.widest_space(self, near: [Extent]) -> Int {
  line = near.filter(other => other.is_level_with(self))
  gaps = List.filled_by(line.size - 1, at => line[at + 1].left - line[at].right)
  second = gaps.filter(gap => gap < 2 * @height).sorted().reversed().get(1) else 0
  max(second + @height / 4, letters.widest_space(@height))
}

// A gap that's narrower than a gutter is a space, unless it's at a column's edge. There it's what a
// poking line leaves of the gutter. The nearer it is to an ordinary space, the more exactly it has
// to be at the edge.
fn Gutter.is_space(self, before: Extent, after: Extent, ordinary: Int) -> Bool {
  gap = after.left - before.right
  off_edge = min((before.right - @left).abs(), (after.left - @right).abs())
  before.is_level_with(after)
    and before.left < after.left
    and gap < 2 * min(before.height, after.height)
    and off_edge > gap - ordinary
}

// A short heading needn't reach both columns, if neither has a line beside it.
fn Gutter.is_centered_alone(self, line: Extent, near: [Extent]) -> Bool {
  @left < line.center() < @right
    and line.left < (@left + @right) / 2 < line.right
    and line.width() >= 2 * @height
    and not near.any(other => {
      2 * (other.middle - line.middle).abs() < 3 * @height
        and not (line.left <= other.left and other.right <= line.right)
    })
}

// The phrases between two headings, which aren't level with either.
data Section { above: Extent?, below: Extent?, extents: List<Extent> = [] }

// Returns them from the middle of the page outward.
fn sections_between(headings: [Extent], extents: [Extent]) -> List<Section> {
  sorted = headings.sorted_by(heading => heading.middle)
  var sections = List.filled_by(sorted.size + 1, at => {
    Section { above: sorted.get(at - 1), below: sorted.get(at) }
  })

  for extent in extents {
    at = sorted.partition_point(heading => heading.middle < extent.middle)
    neighbors = sorted[max(at - 1, 0)..min(at + 1, sorted.size)]
    if not neighbors.any(heading => heading.is_level_with(extent)) {
      sections[at].extents.push(extent)
    }
  }

  from_middle(sections.size).map(at => sections[at])
}

// The phrases in the columns `left..right`, listed by each upright slab that they're in.
type ExtentIndex { left: Int, right: Int, width: Int, extents: List<List<Extent>> }

fn ExtentIndex.new(all: [Extent], width: Int) -> ExtentIndex {
  left = all.map(extent => extent.left).min() else panic("there's a phrase")
  right = all.map(extent => extent.right).max() else panic("there's a phrase")
  var extents = List.filled((right - left).ceil_div(width), List<Extent>())
  for extent in all {
    (first, end) = ((extent.left - left) / width, (extent.right - left).ceil_div(width))
    for edit slab in extents[first..end] { slab.push(extent) }
  }

  ExtentIndex { left, right, width, extents }
}

fn ExtentIndex.meeting(self, left: Int, right: Int) -> List<Extent> {
  var found = List<Extent>()
  first = (left - @left) / @width
  for slab in first..(right - @left).ceil_div(@width) {
    for extent in @extents[slab] {
      is_new = slab == first or extent.left >= @left + slab * @width
      if is_new and extent.meets(left, right) { found.push(extent) }
    }
  }

  found
}

// Cuts between a section of columns and its heading. Any dip in the count of phrases may be a
// gutter with lines across it, and those with the fewest are tried first.
fn cut_at_heading(extents: [Extent], askew: Slant) -> Cut? {
  // Grain makes a dip every few pixels, so it's only the lowest in each gutter's width.
  narrowest = 2 * (try usual_height(extents))
  dips = Profile(extents, (floor, peak) => peak - floor >= min_lines - 1).floors
  var floors = List<Step>()
  for close in dips.chunks_by(dip => dip.left.floor_div(narrowest)) {
    floors.push(try close.min_by(dip => dip.count))
  }

  index = ExtentIndex(extents, 16 * narrowest)
  for at in from_middle(floors.size).sorted_by(at => floors[at].count) {
    // Only the phrases near it matter, though a heading can make a second dip in the same gutter.
    near = index.meeting(
      floors.get(at - 2)?.left else index.left,
      floors.get(at + 2)?.right else index.right,
    )
    (section, gutter) = headed_section(near, floors[at]) else continue
    return section.cut_off(gutter, extents, askew)
  }

  none
}

// Some of the phrases over the floor may only poke, which is known once the gutter's edges are.
fn headed_section(extents: [Extent], floor: Step) -> (Section, Gutter)? {
  over = extents.filter(extent => extent.meets(floor.left, floor.right))
  for rough in sections_between([], extents) + sections_between(over, extents) {
    gaps = gaps_between(rough.extents)
    gap = gaps.first_where(found => found.is_at(floor)) else continue
    headings = gap.headings(extents)
    if headings.is_empty() { continue }
    for section in sections_between(headings, extents) {
      if clear_gutter(section.extents) is some(gutter) { return (section, gutter) }
    }
  }

  none
}

// The floor can be a little way into a ragged column.
fn Gutter.is_at(self, floor: Step) -> Bool {
  @left - 2 * @height < floor.right and floor.left < @right + 2 * @height
}

// Cuts below the heading that's above the section, or else above the one that's below it.
fn Section.cut_off(self, gutter: Gutter, extents: [Extent], askew: Slant) -> Cut {
  heading = @above else (@below else panic("the section has a heading"))
  is_first = extents.map(extent => {
    if extent.is_level_with(heading) { @above is not none } else { extent.middle < heading.middle }
  })

  var bottom = Int.min_value(), top = Int.max_value()
  for index, extent in extents {
    if is_first[index] { bottom = max(bottom, extent.bottom) } else { top = min(top, extent.top) }
  }

  Cut { is_upright: false, place: (bottom + top) / 2, askew, is_first, gutter }
}
