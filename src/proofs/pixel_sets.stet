part of pixel_sets

spec data PixelChain { points: List<Point> }

spec fn PixelSet.has_chain(self, chain: PixelChain, from: Point, to: Point) -> Bool {
  points = chain.points
  points.size > 0
    and points[0] == from
    and points[points.size - 1] == to
    and (every point in points { @has(point) })
    and every i in 1..points.size { are_neighbors(points[i - 1], points[i]) }
}

spec fn PixelSet.chains(self, from: Point, to: Point) -> Bool {
  opaque
  any chain: PixelChain { @has_chain(chain, from, to) }
}

// This checks the definition of `connects` against the everyday one.
pub proof fn connected_means_chained(ink: PixelSet, p: Point, q: Point) {
  claim ink.connects(p, q) == ink.chains(p, q)

  spec chained = PixelSet { points: ink.points.filter(r => ink.chains(p, r)) }
  prove every r: Point { chained.has(r) == (ink.has(r) and ink.chains(p, r)) }

  prove every a: Point {
    every b: Point {
      if ink.chains(p, a) and ink.has(b) and are_neighbors(a, b) { ink.chains(p, b) }
    }
  } by {
    chain_goes_on(ink, p, a, b)
  }

  prove ink.has(p) == ink.has_chain(PixelChain { points: [p] }, p, p)
  prove every chain: PixelChain {
    if ink.has_chain(chain, p, q) { ink.connects(p, q) }
  } by {
    chain_connects(ink, chain, p, q, chain.points.size - 1)
  }
}

proof fn chain_goes_on(ink: PixelSet, from: Point, a: Point, b: Point) {
  require ink.chains(from, a), ink.has(b), are_neighbors(a, b)
  claim ink.chains(from, b)

  prove every chain: PixelChain {
    if ink.has_chain(chain, from, a) { ink.chains(from, b) }
  } by {
    prove ink.has_chain(PixelChain { points: chain.points + [b] }, from, b)
  }
}

proof fn chain_connects(ink: PixelSet, chain: PixelChain, from: Point, to: Point, at: Int) {
  require ink.has_chain(chain, from, to), 0 <= at < chain.points.size
  claim ink.connects(from, chain.points[at])
  decreases at

  if at > 0 { chain_connects(ink, chain, from, to, at - 1) }
}

pub proof fn connected_are_ink(ink: PixelSet, p: Point, q: Point) {
  about ink.connects(p, q)
  claim if ink.connects(p, q) { ink.has(p) and ink.has(q) }
}

pub proof fn neighbors_connect(ink: PixelSet, p: Point, q: Point) {
  claim if ink.has(p) and ink.has(q) and are_neighbors(p, q) { ink.connects(p, q) }
}

pub proof fn connects_back(ink: PixelSet, p: Point, q: Point) {
  claim ink.connects(p, q) == ink.connects(q, p)
}

pub proof fn connects_onward(ink: PixelSet, p: Point, q: Point, r: Point) {
  claim if ink.connects(p, q) and ink.connects(q, r) { ink.connects(p, r) }
}

pub proof fn connected_stay_together(ink: PixelSet, part: PixelSet, p: Point, q: Point) {
  require ink.is_uncut_by(part)
  claim if ink.connects(p, q) { part.has(p) == part.has(q) }
}

pub proof fn more_ink_connects(ink: PixelSet, more: PixelSet, p: Point, q: Point) {
  require more.includes(ink)
  claim if ink.connects(p, q) { more.connects(p, q) }
}

pub proof fn leads_to_ink(ink: PixelSet, seeds: PixelSet, p: Point) {
  about ink.leads(seeds, p)
  claim if ink.leads(seeds, p) { ink.has(p) }
  claim if seeds.has(p) and ink.has(p) { ink.leads(seeds, p) }
}

pub proof fn leads_onward(ink: PixelSet, seeds: PixelSet, p: Point, q: Point) {
  claim if ink.leads(seeds, p) and ink.connects(p, q) { ink.leads(seeds, q) }
}

pub proof fn leads_to_neighbor(ink: PixelSet, seeds: PixelSet, p: Point, q: Point) {
  claim if ink.leads(seeds, p) and ink.has(q) and are_neighbors(p, q) { ink.leads(seeds, q) }
}

// A part that has the seeds, and cuts no ink, has all that they lead to.
pub proof fn leads_no_further(ink: PixelSet, seeds: PixelSet, part: PixelSet) {
  require ink.is_uncut_by(part)
  require every p: Point {
    if seeds.has(p) and ink.has(p) { part.has(p) }
  }

  claim every p: Point {
    if ink.leads(seeds, p) { part.has(p) }
  }
}

// If the seeds lead to `stops`, they lead wherever those do, through any part of the ink.
pub proof fn leads_by_way_of(ink: PixelSet, seeds: PixelSet, part: PixelSet, stops: PixelSet) {
  require ink.includes(part)
  require every p: Point {
    if stops.has(p) and part.has(p) { ink.leads(seeds, p) }
  }

  claim every p: Point {
    if part.leads(stops, p) { ink.leads(seeds, p) }
  } by {
    prove every stop: Point {
      if stops.has(stop) and part.connects(stop, p) { ink.leads(seeds, p) }
    }
  }
}

// What's connected in a strip is connected on the page.
pub proof fn connects_lower_down(strip: PixelSet, page: PixelSet, rows: Int, p: Point, q: Point) {
  require every r: Point {
    if strip.has(r) { page.has(r.down(rows)) }
  }

  claim if strip.connects(p, q) { page.connects(p.down(rows), q.down(rows)) }

  unfold page.connects(p.down(rows), q.down(rows))
  prove every part: PixelSet {
    if strip.connects(p, q) and page.is_uncut_by(part) {
      part.has(p.down(rows)) == part.has(q.down(rows))
    }
  } by {
    connected_stay_together(strip, part.down(-rows), p, q)
    prove part.down(-rows).has(p) == part.down(-rows).has(q)
  }
}

pub proof fn tops_are_apart(a: Int, b: Int, strip_rows: Int) {
  require strip_rows > 0
  claim if a < b { top_of(a, strip_rows) + strip_rows <= top_of(b, strip_rows) }
  claim if a + 1 < b {
    top_of(a, strip_rows) + 2 * strip_rows <= top_of(b, strip_rows)
  }

  claim if a + 1 == b { top_of(a, strip_rows) + strip_rows == top_of(b, strip_rows) }
}
