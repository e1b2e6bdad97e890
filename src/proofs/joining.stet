part of strokes

spec fn Traced.pieces(self) -> Pieces {
  Pieces { ink: @ink, strong: @strong, starts: @borders.starts }
}

spec fn is_flagged(flags: [Bool], node: Int) -> Bool { 0 <= node < flags.size and flags[node] }

spec fn is_tidy(border: Border, count: Int) -> Bool {
  runs.is_in_order(border.runs)
    and border.pieces.size == border.runs.size
    and every piece in border.pieces { piece <= count }
}

// The strips' pieces are numbered one after another.
spec fn are_counted(firsts: [u32], borders: [Borders]) -> Bool {
  firsts.size == borders.size + 1
    and (every i in 0..borders.size {
      is_tidy(borders[i].top, borders[i].starts.size)
        and is_tidy(borders[i].bottom, borders[i].starts.size)
    })
    and every j in 0..firsts.size {
      every i in 0..j { firsts[i] + borders[i].starts.size < firsts[j] }
    }
}

spec fn are_strong_pieces(seeds: [Bool], firsts: [u32]) -> Bool {
  count = firsts.size - 1
  count >= 0
    and seeds.size == firsts[count]
    and (every i in 0..count { is_flagged(seeds, firsts[i]) })
    and every node in 0..seeds.size {
      if seeds[node] {
        any i in 0..count { firsts[i] == node }
      }
    }
}

// True if the run `pair.a` above a seam touches the run `pair.b` below it.
spec fn meet_at(seam: Int, pair: Link, borders: [Borders]) -> Bool {
  opaque
  0 <= seam < borders.size - 1
    and runs.touches(borders[seam].bottom.runs, borders[seam + 1].top.runs, pair)
}

// The page-wide numbers of the pieces that those two runs are in.
spec fn piece_above(seam: Int, pair: Link, borders: [Borders], firsts: [u32]) -> Int {
  (firsts.get(seam) else 0) + (borders.get(seam)?.bottom.pieces.get(pair.a) else 0)
}

spec fn piece_below(seam: Int, pair: Link, borders: [Borders], firsts: [u32]) -> Int {
  (firsts.get(seam + 1) else 0) + (borders.get(seam + 1)?.top.pieces.get(pair.b) else 0)
}

spec fn stands_for(link: Link, seam: Int, pair: Link, borders: [Borders], firsts: [u32]) -> Bool {
  link.a == piece_above(seam, pair, borders, firsts)
    and link.b == piece_below(seam, pair, borders, firsts)
}

spec fn are_links_at(links: [Link], seam: Int, borders: [Borders], firsts: [u32]) -> Bool {
  (every link in links {
    any pair: Link {
      meet_at(seam, pair, borders) and stands_for(link, seam, pair, borders, firsts)
    }
  })
    and every pair: Link {
      if meet_at(seam, pair, borders) {
        any link in links { stands_for(link, seam, pair, borders, firsts) }
      }
    }
}

// The flags include each strip's strong piece, and never part two pieces that touch.
spec fn is_fair_choice(flags: [Bool], borders: [Borders], firsts: [u32]) -> Bool {
  firsts.size == borders.size + 1
    and flags.size == firsts[borders.size]
    and (every i in 0..borders.size { is_flagged(flags, firsts[i]) })
    and every seam in 0..borders.size - 1 {
      every pair: Link {
        if meet_at(seam, pair, borders) {
          is_flagged(flags, piece_above(seam, pair, borders, firsts))
            == is_flagged(flags, piece_below(seam, pair, borders, firsts))
        }
      }
    }
}

spec fn is_least_choice(flags: [Bool], borders: [Borders], firsts: [u32]) -> Bool {
  is_fair_choice(flags, borders, firsts) and every other: [Bool] {
    if is_fair_choice(other, borders, firsts) { groups.includes(other, flags) }
  }
}

spec fn are_all_links(by_seam: [List<Link>], borders: [Borders], firsts: [u32]) -> Bool {
  by_seam.size == max(borders.size - 1, 0)
    and every seam, links in by_seam { are_links_at(links, seam, borders, firsts) }
}

proof fn choice_is_least(
  flags: [Bool],
  seeds: [Bool],
  by_seam: [List<Link>],
  borders: [Borders],
  firsts: [u32],
) {
  spec links = by_seam.flat_map(list => list)

  require are_counted(firsts, borders),
    are_strong_pieces(seeds, firsts),
    are_all_links(by_seam, borders, firsts)
  require groups.includes(flags, seeds), groups.is_closed(flags, links)
  require every other: [Bool] {
    if groups.includes(other, seeds) and groups.is_closed(other, links) {
      groups.includes(other, flags)
    }
  }

  claim is_least_choice(flags, borders, firsts)
}

// `kept` has the strong piece, and those others that are flagged from `first` on.
spec fn keeps(kept: PixelSet, pieces: Pieces, flags: [Bool], first: Int) -> Bool {
  opaque
  (every p: Point {
    if kept.has(p) {
      any piece in 0..pieces.starts.size + 1 { pieces.has(piece, p) }
    }
  })
    and every p: Point {
      every piece in 0..pieces.starts.size + 1 {
        if pieces.has(piece, p) {
          kept.has(p) == (piece == 0 or is_flagged(flags, first + piece))
        }
      }
    }
}

spec fn is_erased_up_to(
  last: Int,
  kept: PixelSet,
  whole: PixelSet,
  pieces: Pieces,
  flags: [Bool],
  first: Int,
) -> Bool {
  whole.includes(kept) and pieces.ink.is_uncut_by(kept) and every p: Point {
    every piece in 0..pieces.starts.size + 1 {
      if pieces.has(piece, p) {
        kept.has(p) == (piece == 0 or piece > last or is_flagged(flags, first + piece))
      }
    }
  }
}

proof fn one_more_erased(
  index: Size,
  before: PixelSet,
  after: PixelSet,
  whole: PixelSet,
  pieces: Pieces,
  flags: [Bool],
  first: Int,
) {
  require index < pieces.starts.size, pieces.make_up(whole)
  require is_erased_up_to(index, before, whole, pieces, flags, first)
  require if is_flagged(flags, first + index + 1) {
    after == before
  } else {
    flood.floods(before, after, pieces.starts[index].pixel())
  }

  claim is_erased_up_to(index + 1, after, whole, pieces, flags, first)

  spec start = pieces.starts[index]
  if not is_flagged(flags, first + index + 1) {
    prove every p: Point {
      pieces.has(index + 1, p) == pieces.ink.connects(start.point(), p)
    }

    flood_takes_a_piece(pieces.ink, before, after, start)
  }
}

// All that `join` has worked out. `kept` has each strip's pixels at the end.
spec data Joined {
  parts: List<Traced>,
  strip_rows: Int,
  borders: List<Borders>,
  first_pieces: List<u32>,
  is_kept: List<Bool>,
  kept: List<PixelSet>,
}

spec fn Joined.is_sound(self) -> Bool {
  @strip_rows > 0
    and @borders.size == @parts.size
    and @kept.size == @parts.size
    and are_counted(@first_pieces, @borders)
    and is_least_choice(@is_kept, @borders, @first_pieces)
    and every i, part in @parts {
      @borders[i] == part.borders
        and keeps(@kept[i], part.pieces(), @is_kept, @first_pieces[i])
        and part.strip.size().0 <= @strip_rows
        and (i + 1 == @parts.size or part.strip.size().0 == @strip_rows)
    }
}

spec fn Joined.ink(self) -> PixelSet { all_ink(@parts, @strip_rows) }

spec fn Joined.strong(self) -> PixelSet { all_strong(@parts, @strip_rows) }

spec fn Joined.page(self) -> PixelSet { pixel_sets.stacked(@kept, @strip_rows) }

spec fn Joined.on_page(self, strip: Int, p: Point) -> Point {
  p.down(pixel_sets.top_of(strip, @strip_rows))
}

spec fn Joined.in_strip(self, strip: Int, p: Point) -> Point {
  p.down(-pixel_sets.top_of(strip, @strip_rows))
}

proof fn strip_is_on_page(joined: Joined, strip: Int, p: Point) {
  require joined.is_sound(), 0 <= strip < joined.parts.size
  claim if joined.parts[strip].ink.has(p) { joined.ink().has(joined.on_page(strip, p)) }
  claim if joined.parts[strip].strong.has(p) { joined.strong().has(joined.on_page(strip, p)) }
  claim if joined.kept[strip].has(p) { joined.page().has(joined.on_page(strip, p)) }
}

// On the page, a piece is all connected to strong ink if it's the strong one, or any of it is.
proof fn piece_is_connected(joined: Joined, strip: Int, piece: Int, p: Point, q: Point) {
  require joined.is_sound(), 0 <= strip < joined.parts.size
  require joined.parts[strip].pieces().has(piece, p), joined.parts[strip].pieces().has(piece, q)
  require piece == 0 or joined.ink().leads(joined.strong(), joined.on_page(strip, p))
  claim joined.ink().leads(joined.strong(), joined.on_page(strip, q))

  spec pieces = joined.parts[strip].pieces()
  spec top = pixel_sets.top_of(strip, joined.strip_rows)
  prove every r: Point {
    if pieces.ink.has(r) { joined.ink().has(r.down(top)) }
  } by {
    strip_is_on_page(joined, strip, r)
  }

  if piece == 0 {
    prove every seed: Point {
      if pieces.strong.has(seed) and pieces.ink.connects(seed, q) {
        joined.ink().leads(joined.strong(), q.down(top))
      }
    } by {
      pixel_sets.connects_lower_down(pieces.ink, joined.ink(), top, seed, q)
    }
  } else {
    // Both pixels connect to the piece's start, and so to each other.
    spec start = pieces.starts[piece - 1].point()
    pixel_sets.connects_back(pieces.ink, start, p)
    pixel_sets.connects_onward(pieces.ink, p, start, q)
    pixel_sets.connects_lower_down(pieces.ink, joined.ink(), top, p, q)
    pixel_sets.leads_onward(joined.ink(), joined.strong(), p.down(top), q.down(top))
  }
}

// True if all of a piece connects to strong ink on the page.
spec fn Joined.is_due(self, strip: Int, piece: Int) -> Bool {
  opaque
  0 <= strip < @parts.size and every p: Point {
    if @parts[strip].pieces().has(piece, p) { @ink().leads(@strong(), @on_page(strip, p)) }
  }
}

proof fn due_by_one_pixel(joined: Joined, strip: Int, piece: Int, p: Point) {
  require joined.is_sound(),
    0 <= strip < joined.parts.size,
    joined.parts[strip].pieces().has(piece, p)
  claim joined.is_due(strip, piece) == joined.ink().leads(joined.strong(), joined.on_page(strip, p))

  if joined.ink().leads(joined.strong(), joined.on_page(strip, p)) {
    prove every q: Point {
      if joined.parts[strip].pieces().has(piece, q) {
        joined.ink().leads(joined.strong(), joined.on_page(strip, q))
      }
    } by {
      piece_is_connected(joined, strip, piece, p, q)
    }
  }
}

proof fn touching_are_due_alike(joined: Joined, seam: Int, pair: Link) {
  require joined.is_sound(), meet_at(seam, pair, joined.borders)
  claim 0 <= seam and seam + 1 < joined.parts.size
  claim joined.borders[seam].bottom.pieces.get(pair.a) is some(a)
    and joined.borders[seam + 1].top.pieces.get(pair.b) is some(b)
    and joined.is_due(seam, a) == joined.is_due(seam + 1, b)

  spec (above, below) = (joined.parts[seam].borders.bottom, joined.parts[seam + 1].borders.top)
  spec (a, b) = (above.runs[pair.a], below.runs[pair.b])
  spec x = max(a.start, b.start)
  spec p = Point { x: min(x, a.end - 1), y: joined.strip_rows - 1 }
  spec q = Point { x: min(x, b.end - 1), y: 0 }
  prove joined.parts[seam + 1].pieces().has(below.pieces[pair.b], q)
  due_by_one_pixel(joined, seam, above.pieces[pair.a], p)
  strip_is_on_page(joined, seam, p)
  strip_is_on_page(joined, seam + 1, q)
  pixel_sets.leads_to_neighbor(
    joined.ink(),
    joined.strong(),
    joined.on_page(seam, p),
    joined.on_page(seam + 1, q),
  )
  pixel_sets.leads_to_neighbor(
    joined.ink(),
    joined.strong(),
    joined.on_page(seam + 1, q),
    joined.on_page(seam, p),
  )
}

spec fn Joined.is_node_due(self, node: Int) -> Bool {
  opaque
  any i in 0..min(@borders.size, @first_pieces.size) {
    0 <= node - @first_pieces[i] <= @borders[i].starts.size and @is_due(i, node - @first_pieces[i])
  }
}

spec fn Joined.due_flags(self) -> [Bool] {
  opaque

  claim result.size == (@first_pieces.last() else 0)
  claim every node in 0..result.size { result[node] == @is_node_due(node) }

  range_list(0, @first_pieces.last() else 0).map(node => @is_node_due(node))
}

// To keep just what connects to strong ink is a fair choice, so the least one keeps no more.
proof fn kept_are_due(joined: Joined) {
  require joined.is_sound()
  claim groups.includes(joined.due_flags(), joined.is_kept)

  spec (due, borders, firsts) = (joined.due_flags(), joined.borders, joined.first_pieces)
  prove every i in 0..borders.size { is_flagged(due, firsts[i]) }

  prove every seam in 0..borders.size - 1 {
    every pair: Link {
      if meet_at(seam, pair, borders) {
        is_flagged(due, piece_above(seam, pair, borders, firsts))
          == is_flagged(due, piece_below(seam, pair, borders, firsts))
      }
    }
  } by {
    touching_are_due_alike(joined, seam, pair)
  }
}

proof fn kept_by_piece(joined: Joined, strip: Int, piece: Int, p: Point) {
  require joined.is_sound(),
    0 <= strip < joined.parts.size,
    joined.parts[strip].pieces().has(piece, p)
  claim joined.kept[strip].has(p) == is_flagged(joined.is_kept, joined.first_pieces[strip] + piece)
}

proof fn kept_is_in_piece(joined: Joined, strip: Int, p: Point) {
  require joined.is_sound(), 0 <= strip < joined.parts.size, joined.kept[strip].has(p)
  claim any piece in 0..joined.borders[strip].starts.size + 1 {
    joined.parts[strip].pieces().has(piece, p)
  }

  claim joined.parts[strip].ink.has(p)
}

proof fn kept_is_connected(joined: Joined, strip: Int, p: Point) {
  require joined.is_sound(), 0 <= strip < joined.parts.size, joined.kept[strip].has(p)
  claim joined.ink().leads(joined.strong(), joined.on_page(strip, p))

  kept_are_due(joined)
  prove every piece in 0..joined.borders[strip].starts.size + 1 {
    if joined.parts[strip].pieces().has(piece, p) {
      joined.ink().leads(joined.strong(), joined.on_page(strip, p))
    }
  } by {
    kept_by_piece(joined, strip, piece, p)
  }
}

proof fn kept_across_seam(joined: Joined, seam: Int, p: Point, q: Point) {
  require joined.is_sound(), 0 <= seam, seam + 1 < joined.parts.size
  require joined.parts[seam].ink.has(p), joined.parts[seam + 1].ink.has(q)
  require p.y == joined.strip_rows - 1, q.y == 0, -1 <= p.x - q.x <= 1
  claim joined.kept[seam].has(p) == joined.kept[seam + 1].has(q)

  spec (above, below) = (joined.parts[seam].borders.bottom, joined.parts[seam + 1].borders.top)
  prove every a in 0..above.runs.size {
    every b in 0..below.runs.size {
      if above.runs[a].has(p.x) and below.runs[b].has(q.x) {
        joined.kept[seam].has(p) == joined.kept[seam + 1].has(q)
      }
    }
  } by {
    runs_start_late(above.runs, a)
    spec pair = Link { a: u32(a), b: u32(b) }
    kept_by_piece(joined, seam, above.pieces[a], p)
    kept_by_piece(joined, seam + 1, below.pieces[b], q)
    prove is_flagged(joined.is_kept, piece_above(seam, pair, joined.borders, joined.first_pieces))
      == is_flagged(joined.is_kept, piece_below(seam, pair, joined.borders, joined.first_pieces))
  }
}

// So a run's position fits in a Link.
proof fn runs_start_late(row: [Run], at: Int) {
  require runs.is_in_order(row), 0 <= at < row.size
  claim at <= row[at].start
  decreases at

  if at > 0 { runs_start_late(row, at - 1) }
}

proof fn neighbor_is_kept(joined: Joined, a: Int, b: Int, p: Point, q: Point) {
  require joined.is_sound(), 0 <= a < joined.parts.size, 0 <= b < joined.parts.size
  require joined.kept[a].has(p), joined.parts[b].ink.has(q)
  require are_neighbors(joined.on_page(a, p), joined.on_page(b, q))
  claim joined.kept[b].has(q)

  kept_is_in_piece(joined, a, p)
  pixel_sets.tops_are_apart(a, b, joined.strip_rows)
  pixel_sets.tops_are_apart(b, a, joined.strip_rows)
  if a == b {
    prove every piece in 0..joined.borders[a].starts.size + 1 {
      if joined.parts[a].pieces().has(piece, p) { joined.kept[a].has(q) }
    } by {
      piece_has_neighbor(joined.parts[a].pieces(), piece, p, q)
    }
  } else {
    if a < b { kept_across_seam(joined, a, p, q) } else { kept_across_seam(joined, b, q, p) }
  }
}

proof fn strong_is_kept(joined: Joined, strip: Int, p: Point) {
  require joined.is_sound(), 0 <= strip < joined.parts.size, joined.parts[strip].strong.has(p)
  claim joined.kept[strip].has(p)
}

proof fn page_has_neighbor(joined: Joined, p: Point, q: Point) {
  require joined.is_sound(), joined.page().has(p), joined.ink().has(q), are_neighbors(p, q)
  claim joined.page().has(q)

  spec count = joined.parts.size
  prove any b in 0..count { joined.parts[b].ink.has(joined.in_strip(b, q)) }
  prove every a in 0..count {
    every b in 0..count {
      if joined.kept[a].has(joined.in_strip(a, p))
          and joined.parts[b].ink.has(joined.in_strip(b, q)) {
        joined.page().has(q)
      }
    }
  } by {
    neighbor_is_kept(joined, a, b, joined.in_strip(a, p), joined.in_strip(b, q))
  }
}

proof fn page_has_strong(joined: Joined, p: Point) {
  require joined.is_sound(), joined.strong().has(p)
  claim joined.page().has(p)

  prove every i in 0..joined.parts.size {
    if joined.parts[i].strong.has(joined.in_strip(i, p)) { joined.page().has(p) }
  } by {
    strong_is_kept(joined, i, joined.in_strip(i, p))
  }
}

proof fn page_is_connected(joined: Joined, p: Point) {
  require joined.is_sound(), joined.page().has(p)
  claim joined.ink().leads(joined.strong(), p)

  prove every i in 0..joined.parts.size {
    if joined.kept[i].has(joined.in_strip(i, p)) { joined.ink().leads(joined.strong(), p) }
  } by {
    kept_is_connected(joined, i, joined.in_strip(i, p))
  }
}

proof fn page_is_right(joined: Joined) {
  spec (ink, strong, page) = (joined.ink(), joined.strong(), joined.page())

  require joined.is_sound()

  claim page.includes(strong) and ink.is_uncut_by(page) and ink.includes(page)
  claim every p: Point { page.has(p) == ink.leads(strong, p) }

  prove every p: Point {
    if strong.has(p) { page.has(p) }
  } by {
    page_has_strong(joined, p)
  }

  prove every p: Point {
    if page.has(p) { ink.leads(strong, p) }
  } by {
    page_is_connected(joined, p)
  }

  prove every p: Point {
    every q: Point {
      if page.has(p) and ink.has(q) and are_neighbors(p, q) { page.has(q) }
    }
  } by {
    page_has_neighbor(joined, p, q)
  }

  // A page that has the strong pixels and cuts no stroke has all that connects to them.
  pixel_sets.leads_no_further(ink, strong, page)
}
