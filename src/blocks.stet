// Divides a page into blocks, such as columns, and finds the lines of each as if it were alone.
import parallel
import ./bounds { Bounds }
import ./gutters { Cut }
import ./lines
import ./page { Page }
import ./phrases { Phrase }
import ./pixel_sets { Point }
import ./regions { Region }
import ./ruling
import ./wiping

// Whether the writing is read from the left or from the right.
pub type Direction = ltr | rtl

// `rtl_place` is how many areas come before this one, if they're read from the right.
data Area { region: Region, rtl_place: Int = 0 }

pub data Block { lines: List<Bounds>, rtl_place: Int }

// Returns them in the order that they're read. Without `columns`, the whole page is one block.
pub fn find(page: Page, columns: Direction?) -> List<Block> {
  match columns {
    some(direction) => in_order(between_gutters(page), direction)
    none => [Block { lines: lines.find(page), rtl_place: 0 }]
  }
}

// Returns the blocks that have lines, as they're read from the left.
fn between_gutters(page: Page) -> List<Block> {
  sketch = phrases.find(page)
  Layout { areas, gaps } = divide(Region.whole(page), sketch.phrases, sketch.strays)
  if gaps.is_empty() { return blocks_of(areas, page) }
  blocks_of(areas, wiping.wiped(page, sketch, gaps))
}

fn blocks_of(areas: [Area], page: Page) -> List<Block> {
  // An area may have too little of a rule to know it by.
  unruled = ruling.erased(page)
  parallel
    .map(areas, area => Block {
      lines: lines_in(area.region, page, unruled),
      rtl_place: area.rtl_place,
    })
    .filter(block => not block.lines.is_empty())
}

fn in_order(found: [Block], direction: Direction) -> List<Block> {
  // The direction changes no block, and loses or repeats none.
  claim every block: Block {
    result.count(other => other == block) == found.count(other => other == block)
  }

  match direction {
    :ltr => copy found
    :rtl => found.sorted_by(block => block.rtl_place)
  }
}

fn lines_in(region: Region, page: Page, unruled: Page?) -> List<Bounds> {
  alone = region.cut_from(page) else return []
  alone_unruled = if unruled is some(whole) { region.cut_from(whole) } else { none }
  found = lines.find_given(alone, alone_unruled else alone)
  found.map(line => line.moved_by(region.left(), region.top()))
}

// The areas as they're read from the left, and the inside of each gutter between them.
data Layout { areas: List<Area>, gaps: List<Bounds> = [] }

fn divide(region: Region, writing: [Phrase], strays: [Bounds]) -> Layout {
  // Each pixel is in exactly one area.
  claim every p: Point {
    result.areas.count(area => area.region.has(p)) == Int(region.has(p))
  }

  cut = gutters.find_cut(writing) else return Layout { areas: [Area { region }] }
  seam = seam_of(cut, region, writing, strays)
  (first, second) = if cut.is_upright { region.side_by_side(seam) } else { region.stacked(seam) }
  var before = List<Phrase>(), after = List<Phrase>()
  for index, phrase in writing {
    if cut.is_first[index] { before.push(phrase) } else { after.push(phrase) }
  }

  var (earlier, later) = parallel.both_complete(
    () => divide(first, before, strays.filter(stray => cut.comes_after(stray))),
    () => divide(second, after, strays.filter(stray => not cut.comes_after(stray))),
  )

  if cut.is_upright {
    for edit area in earlier.areas { area.rtl_place += later.areas.size }
  } else {
    for edit area in later.areas { area.rtl_place += earlier.areas.size }
  }

  earlier.areas.append(take later.areas)
  earlier.gaps.append(take later.gaps)
  earlier.gaps.append(cut.inside_of_gutter(region.top(), region.top() + region.height()))
  earlier
}

// Follows the cut, but goes around each stray mark, and above all around each phrase. In a gutter
// it leaves room for a phrase's dots and accents too, unless another phrase is there.
fn seam_of(cut: Cut, region: Region, writing: [Phrase], strays: [Bounds]) -> List<Int> {
  first = if cut.is_upright { region.top() } else { region.left() }
  length = if cut.is_upright { region.height() } else { region.width() }
  var seam = Seam {
    is_upright: cut.is_upright,
    first,
    places: List.filled_by(length, at => cut.place_at(first + at)),
  }

  for stray in strays { seam.go_around(stray, 0, cut.comes_after(stray)) }
  for has_room in [cut.is_upright, false] {
    for index, phrase in writing {
      room = if has_room { phrase.height } else { 0 }
      for piece in phrase.pieces { seam.go_around(piece, room, cut.is_first[index]) }
    }
  }

  seam.places
}

// Where each row, or each column, is cut, from the `first` on.
type Seam { is_upright: Bool, first: Size, places: List<Int> }

fn Seam.go_around(edit self, box: Bounds, room: Size, is_first: Bool) {
  across = (box.left() - room, box.right() + room)
  down = (box.top() - room / 2, box.bottom() + room / 2)
  ((start, end), (near, far)) = if @is_upright { (down, across) } else { (across, down) }
  for at in max(start - @first, 0)..min(end - @first, @places.size) {
    @places[at] = if is_first { max(@places[at], far) } else { min(@places[at], near) }
  }
}
