// What it means for ink to be connected. Only claims use this module, so none of it is built.

pub spec data Point { x: Int, y: Int }

// Any set of pixels.
pub spec data Picture { points: List<Point> = [] }

pub spec fn Picture.has(self, point: Point) -> Bool {
  opaque
  @points.has(point)
}

// The pixels of a rectangle at the top left that pass a test.
pub spec fn picture_where(width: Int, height: Int, is_set: fn(Point) -> Bool) -> Picture {
  opaque

  claim every p: Point {
    result.has(p) == (0 <= p.x < width and 0 <= p.y < height and is_set(p))
  }

  Picture { points: rectangle(width, height).filter(is_set) }
}

spec fn rectangle(width: Int, height: Int) -> [Point] {
  claim every p: Point { result.has(p) == (0 <= p.x < width and 0 <= p.y < height) }

  if height <= 0 { [] } else { rectangle(width, height - 1) + row(width, height - 1) }
}

spec fn row(width: Int, y: Int) -> [Point] {
  claim every p: Point { result.has(p) == (0 <= p.x < width and p.y == y) }

  if width <= 0 { [] } else { row(width - 1, y) + [Point { x: width - 1, y }] }
}

pub spec fn Picture.includes(self, part: Picture) -> Bool {
  every p: Point {
    if part.has(p) { @has(p) }
  }
}

pub spec fn Picture.matches(self, other: Picture) -> Bool {
  every p: Point { @has(p) == other.has(p) }
}

pub spec fn Picture.union(self, other: Picture) -> Picture {
  opaque

  claim every p: Point { result.has(p) == (@has(p) or other.has(p)) }

  Picture { points: @points + other.points }
}

pub spec fn Picture.without(self, other: Picture) -> Picture {
  opaque

  claim every p: Point { result.has(p) == (@has(p) and not other.has(p)) }

  Picture { points: @points.filter(p => not other.has(p)) }
}

// By a side or by a corner.
pub spec fn are_neighbors(p: Point, q: Point) -> Bool {
  -1 <= p.x - q.x <= 1 and -1 <= p.y - q.y <= 1
}

// True if the edge of `part` never runs between two neighboring pixels of this ink.
pub spec fn Picture.is_uncut_by(self, part: Picture) -> Bool {
  every p: Point {
    every q: Point {
      if part.has(p) and @has(p) and @has(q) and are_neighbors(p, q) { part.has(q) }
    }
  }
}

// Two pixels are connected if they can't be parted without cutting through the ink. That's so
// exactly when a chain of neighbors leads through the ink from one to the other.
pub spec fn Picture.connects(self, p: Point, q: Point) -> Bool {
  opaque
  @has(p) and @has(q) and every part: Picture {
    if @is_uncut_by(part) { part.has(p) == part.has(q) }
  }
}

// True if this ink connects a pixel to one of the `seeds`.
pub spec fn Picture.leads(self, seeds: Picture, to: Point) -> Bool {
  opaque
  any seed: Point { seeds.has(seed) and @connects(seed, to) }
}

pub proof fn connected_are_ink(ink: Picture, p: Point, q: Point) {
  about ink.connects(p, q)
  claim if ink.connects(p, q) { ink.has(p) and ink.has(q) }

  unfold ink.connects(p, q)
}

pub proof fn neighbors_connect(ink: Picture, p: Point, q: Point) {
  claim if ink.has(p) and ink.has(q) and are_neighbors(p, q) { ink.connects(p, q) }

  unfold ink.connects(p, q)
}

pub proof fn connects_back(ink: Picture, p: Point, q: Point) {
  claim ink.connects(p, q) == ink.connects(q, p)

  unfold ink.connects(p, q)
  unfold ink.connects(q, p)
}

pub proof fn connects_onward(ink: Picture, p: Point, q: Point, r: Point) {
  claim if ink.connects(p, q) and ink.connects(q, r) { ink.connects(p, r) }

  unfold ink.connects(p, q)
  unfold ink.connects(q, r)
  unfold ink.connects(p, r)
}

pub proof fn connected_stay_together(ink: Picture, part: Picture, p: Point, q: Point) {
  require ink.is_uncut_by(part)
  claim if ink.connects(p, q) { part.has(p) == part.has(q) }

  unfold ink.connects(p, q)
}

pub proof fn more_ink_connects(ink: Picture, more: Picture, p: Point, q: Point) {
  require more.includes(ink)
  claim if ink.connects(p, q) { more.connects(p, q) }

  unfold ink.connects(p, q)
  unfold more.connects(p, q)
}

pub proof fn leads_to_ink(ink: Picture, seeds: Picture, p: Point) {
  about ink.leads(seeds, p)
  claim if ink.leads(seeds, p) { ink.has(p) }
  claim if seeds.has(p) and ink.has(p) { ink.leads(seeds, p) }

  unfold ink.leads(seeds, p)
  neighbors_connect(ink, p, p)
}

pub proof fn leads_onward(ink: Picture, seeds: Picture, p: Point, q: Point) {
  claim if ink.leads(seeds, p) and ink.connects(p, q) { ink.leads(seeds, q) }

  unfold ink.leads(seeds, p)
  unfold ink.leads(seeds, q)
  prove every seed: Point {
    if ink.connects(seed, p) and ink.connects(p, q) { ink.connects(seed, q) }
  } by {
    connects_onward(ink, seed, p, q)
  }
}

pub proof fn leads_to_neighbor(ink: Picture, seeds: Picture, p: Point, q: Point) {
  claim if ink.leads(seeds, p) and ink.has(q) and are_neighbors(p, q) { ink.leads(seeds, q) }

  neighbors_connect(ink, p, q)
  leads_onward(ink, seeds, p, q)
}

// A part that has the seeds, and cuts no ink, has all that they lead to.
pub proof fn leads_no_further(ink: Picture, seeds: Picture, part: Picture) {
  require ink.is_uncut_by(part)
  require every p: Point {
    if seeds.has(p) and ink.has(p) { part.has(p) }
  }

  claim every p: Point {
    if ink.leads(seeds, p) { part.has(p) }
  } by {
    unfold ink.leads(seeds, p)
    prove every seed: Point {
      if ink.connects(seed, p) { part.has(seed) == part.has(p) }
    } by {
      connected_stay_together(ink, part, seed, p)
    }
  }
}

// If the seeds lead to `stops`, they lead wherever those do, through any part of the ink.
pub proof fn leads_by_way_of(ink: Picture, seeds: Picture, part: Picture, stops: Picture) {
  require ink.includes(part)
  require every p: Point {
    if stops.has(p) and part.has(p) { ink.leads(seeds, p) }
  }

  claim every p: Point {
    if part.leads(stops, p) { ink.leads(seeds, p) }
  } by {
    unfold part.leads(stops, p)
    prove every stop: Point {
      if stops.has(stop) and part.connects(stop, p) { ink.leads(seeds, p) }
    } by {
      more_ink_connects(part, ink, stop, p)
      leads_onward(ink, seeds, stop, p)
    }
  }
}
