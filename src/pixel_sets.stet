// Sets of pixels, and what it means for ink to be connected. Only claims use this module, so none
// of it is built.
part proofs/pixel_sets

pub spec data Point { x: Int, y: Int }

// Any set of pixels.
pub spec data PixelSet { points: List<Point> = [] }

pub spec fn PixelSet.has(self, point: Point) -> Bool {
  opaque
  @points.has(point)
}

// The pixels of a rectangle at the top left that pass a test.
pub spec fn pixels_where(width: Int, height: Int, is_set: fn(Point) -> Bool) -> PixelSet {
  opaque

  claim every p: Point {
    result.has(p) == (0 <= p.x < width and 0 <= p.y < height and is_set(p))
  }

  PixelSet { points: rectangle(width, height).filter(is_set) }
}

spec fn rectangle(width: Int, height: Int) -> [Point] {
  claim every p: Point { result.has(p) == (0 <= p.x < width and 0 <= p.y < height) }

  if height <= 0 { [] } else { rectangle(width, height - 1) + row(width, height - 1) }
}

spec fn row(width: Int, y: Int) -> [Point] {
  claim every p: Point { result.has(p) == (0 <= p.x < width and p.y == y) }

  if width <= 0 { [] } else { row(width - 1, y) + [Point { x: width - 1, y }] }
}

pub spec fn PixelSet.includes(self, part: PixelSet) -> Bool {
  every p: Point {
    if part.has(p) { @has(p) }
  }
}

pub spec fn PixelSet.matches(self, other: PixelSet) -> Bool {
  every p: Point { @has(p) == other.has(p) }
}

pub spec fn PixelSet.union(self, other: PixelSet) -> PixelSet {
  opaque

  claim every p: Point { result.has(p) == (@has(p) or other.has(p)) }

  PixelSet { points: @points + other.points }
}

pub spec fn PixelSet.without(self, other: PixelSet) -> PixelSet {
  opaque

  claim every p: Point { result.has(p) == (@has(p) and not other.has(p)) }

  PixelSet { points: @points.filter(p => not other.has(p)) }
}

pub spec fn Point.down(self, rows: Int) -> Point { Point { x: @x, y: @y + rows } }

spec fn PixelSet.down(self, rows: Int) -> PixelSet {
  opaque

  claim every p: Point { result.has(p) == @has(p.down(-rows)) }

  PixelSet { points: @points.map(p => p.down(rows)) }
}

pub spec fn top_of(strip: Int, strip_rows: Int) -> Int {
  opaque
  strip * strip_rows
}

// The strips put one below another, each `strip_rows` further down than the last.
pub spec fn stacked(strips: [PixelSet], strip_rows: Int) -> PixelSet {
  opaque

  claim every p: Point {
    result.has(p) == any i in 0..strips.size { strips[i].has(p.down(-top_of(i, strip_rows))) }
  }

  last = strips.last() else return PixelSet {}
  stacked(strips[..strips.size - 1], strip_rows)
    .union(last.down(top_of(strips.size - 1, strip_rows)))
}

// By a side or by a corner.
pub spec fn are_neighbors(p: Point, q: Point) -> Bool {
  -1 <= p.x - q.x <= 1 and -1 <= p.y - q.y <= 1
}

// True if the edge of `part` never runs between two neighboring pixels of this ink.
pub spec fn PixelSet.is_uncut_by(self, part: PixelSet) -> Bool {
  every p: Point {
    every q: Point {
      if part.has(p) and @has(p) and @has(q) and are_neighbors(p, q) { part.has(q) }
    }
  }
}

// Two pixels are connected if they can't be parted without cutting through the ink. That's so
// exactly when a chain of neighbors leads through the ink from one to the other.
pub spec fn PixelSet.connects(self, p: Point, q: Point) -> Bool {
  opaque
  @has(p) and @has(q) and every part: PixelSet {
    if @is_uncut_by(part) { part.has(p) == part.has(q) }
  }
}

// True if this ink connects a pixel to one of the `seeds`.
pub spec fn PixelSet.leads(self, seeds: PixelSet, to: Point) -> Bool {
  opaque
  any seed: Point { seeds.has(seed) and @connects(seed, to) }
}
