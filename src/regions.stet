// A part of a page, whose sides can lean and wind. Dividing one loses no pixel and repeats none.
import ./bitmap { Bitmap }
import ./page { Page }
import ./pixel_sets { Point }

// The pixels `start..end` of one row or column, which may be none.
data Span { start: u32, end: u32 }

// The span of each row, or each column, from the `first` on.
data Spans { first: Size, spans: List<Span> }

spec fn Spans.has(self, along: Int, across: Int) -> Bool {
  @first <= along < @first + @spans.size
    and @spans[along - @first].start <= across < @spans[along - @first].end
}

// Cuts each span at its item of `seam`.
fn Spans.divided(self, seam: [Int]) -> (Spans, Spans) {
  require seam.size == @spans.size

  claim every p: Point {
    Int(result.0.has(p.y, p.x)) + Int(result.1.has(p.y, p.x)) == Int(@has(p.y, p.x))
  }

  before = List.filled_by(seam.size, at => {
    Span { ..@spans[at], end: u32(seam[at].clamp(0, @spans[at].end)) }
  })

  after = List.filled_by(seam.size, at => {
    Span { ..@spans[at], start: max(@spans[at].start, before[at].end) }
  })

  (Spans { first: @first, spans: before }, Spans { first: @first, spans: after })
}

// Leaves out the rows that none of the `crossing` columns reach, or the other way around.
fn Spans.reached_by(self, crossing: Spans) -> Spans {
  claim every p: Point {
    if crossing.has(p.x, p.y) { result.has(p.y, p.x) == @has(p.y, p.x) }
  }

  var start = @spans.size, end = 0
  for span in crossing.spans {
    if span.start < span.end {
      (start, end) = (min(start, max(span.start - @first, 0)), max(end, span.end - @first))
    }
  }

  Spans { first: @first + start, spans: @spans[start..end.clamp(start, @spans.size)] }
}

// It has the pixels that are in both their row's span and their column's.
pub type Region { rows: Spans, columns: Spans }

pub spec fn Region.has(self, p: Point) -> Bool { @rows.has(p.y, p.x) and @columns.has(p.x, p.y) }

pub fn Region.whole(page: Page) -> Region {
  claim every p: Point {
    result.has(p) == (0 <= p.x < page.width and 0 <= p.y < page.height)
  }

  (row, column) =
    (Span { start: 0, end: u32(page.width) }, Span { start: 0, end: u32(page.height) })
  Region {
    rows: Spans { first: 0, spans: List.filled(page.height, row) },
    columns: Spans { first: 0, spans: List.filled(page.width, column) },
  }
}

pub fn Region.left(self) -> Size { @columns.first }

pub fn Region.top(self) -> Size { @rows.first }

pub fn Region.width(self) -> Size { @columns.spans.size }

pub fn Region.height(self) -> Size { @rows.spans.size }

// Returns the parts on the left and the right. `seam` has the column where each row is cut.
pub fn Region.side_by_side(self, seam: [Int]) -> (Region, Region) {
  claim every p: Point { Int(result.0.has(p)) + Int(result.1.has(p)) == Int(@has(p)) }

  (left, right) = @rows.divided(seam)
  (
    Region { columns: @columns.reached_by(left), rows: left },
    Region { columns: @columns.reached_by(right), rows: right },
  )
}

// Returns the parts above and below. `seam` has the row where each column is cut.
pub fn Region.stacked(self, seam: [Int]) -> (Region, Region) {
  claim every p: Point { Int(result.0.has(p)) + Int(result.1.has(p)) == Int(@has(p)) }

  (upper, lower) = @columns.divided(seam)
  (
    Region { rows: @rows.reached_by(upper), columns: upper },
    Region { rows: @rows.reached_by(lower), columns: lower },
  )
}

// Returns a page with just the region's ink, from its `left` and `top` on, unless it's empty.
pub fn Region.cut_from(self, whole: Page) -> Page? {
  if @width() == 0 or @height() == 0 { return none }
  Page.drawn(@width(), @height(), (top, edit part) => {
    whole.copy_to(@left(), @top() + top, edit part)
    @clear_outside(top, edit part)
  })
}

// `part` has the region's rows from its own row `top` on.
fn Region.clear_outside(self, top: Size, edit part: Bitmap) {
  for y, span in @rows.spans[top..][..part.height] {
    part.fill(y, 0, span.start - @left(), false)
    part.fill(y, span.end - @left(), part.width, false)
  }

  first = @top() + top
  for x, span in @columns.spans {
    for y in 0..min(span.start - first, part.height) { part.fill(y, x, x + 1, false) }
    for y in max(span.end - first, 0)..part.height { part.fill(y, x, x + 1, false) }
  }
}
