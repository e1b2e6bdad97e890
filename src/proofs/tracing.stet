part of strokes

// A strip's marks, and a pixel of each of its pieces but the strong one.
spec data Pieces { ink: PixelSet, strong: PixelSet, starts: List<Start> }

spec fn Start.point(self) -> Point { Point { x: @x, y: @y } }

spec fn Pieces.with_starts(self, starts: [Start]) -> Pieces { Pieces { ..self, starts } }

spec fn Pieces.has(self, piece: Int, p: Point) -> Bool {
  opaque

  claim if result { 0 <= piece <= @starts.size and @ink.has(p) }

  if piece == 0 {
    @ink.leads(@strong, p)
  } else {
    1 <= piece <= @starts.size and @ink.connects(@starts[piece - 1].point(), p)
  }
}

proof fn piece_has_neighbor(pieces: Pieces, piece: Int, p: Point, q: Point) {
  claim if pieces.has(piece, p) and pieces.ink.has(q) and are_neighbors(p, q) {
    pieces.has(piece, q)
  }
}

// The pieces make up `whole`, and no two of them overlap.
spec fn Pieces.make_up(self, whole: PixelSet) -> Bool {
  @ink.includes(@strong)
    and @ink.is_uncut_by(whole)
    and (every start in @starts { @ink.has(start.point()) })
    and (every p: Point {
      if whole.has(p) {
        any piece in 0..@starts.size + 1 { @has(piece, p) }
      }
    })
    and (every p: Point {
      every piece in 0..@starts.size + 1 {
        if @has(piece, p) { whole.has(p) }
      }
    })
    and every p: Point {
      every a in 0..@starts.size + 1 {
        every b in 0..@starts.size + 1 {
          if @has(a, p) and @has(b, p) { a == b }
        }
      }
    }
}

// The pieces are what has been made strong so far.
spec fn are_flooded(pieces: Pieces, marks: Marks) -> Bool {
  marks.all_ink().matches(pieces.ink) and pieces.make_up(marks.strong.pixel_set())
}

proof fn strong_piece_is_first(pieces: Pieces, marks: Marks) {
  require pieces.starts == [],
    pieces.ink.includes(pieces.strong),
    marks.all_ink().matches(pieces.ink)
  require every p: Point {
    marks.strong.pixel_set().has(p) == pieces.ink.leads(pieces.strong, p)
  }

  claim are_flooded(pieces, marks)

  prove every p: Point {
    every q: Point {
      if pieces.has(0, p) and pieces.ink.has(q) and are_neighbors(p, q) { pieces.has(0, q) }
    }
  }
}

// A flood of some whole pieces of the ink takes the one that it starts in.
proof fn flood_takes_a_piece(ink: PixelSet, before: PixelSet, after: PixelSet, start: Start) {
  require ink.includes(before), ink.is_uncut_by(before), before.has(start.point())
  require flood.floods(before, after, start.pixel())
  claim every p: Point {
    ink.connects(start.point(), p) == (before.has(p) and not after.has(p))
  }

  claim ink.is_uncut_by(after)

  prove every p: Point { start.pixel().has(p) == (p == start.point()) }

  prove every p: Point {
    ink.connects(start.point(), p) == (before.has(p) and not after.has(p))
  } by {
    pixel_sets.more_ink_connects(before, ink, start.point(), p)
  }
}

proof fn one_more_piece(pieces: Pieces, start: Start, before: Marks, after: Marks) {
  spec more = pieces.with_starts(pieces.starts + [start])
  spec count = pieces.starts.size

  require are_flooded(pieces, before), before.open().has(start.point())
  require flood.floods(before.open(), after.open(), start.pixel())
  require after.all_ink().matches(before.all_ink())

  claim every p: Point {
    every piece in 0..count + 1 { more.has(piece, p) == pieces.has(piece, p) }
  }

  claim every p: Point {
    more.has(count + 1, p) == (before.open().has(p) and not after.open().has(p))
  }

  claim are_flooded(more, after)
  claim after.strong.pixel_set().has(start.point())

  prove every p: Point {
    after.strong.pixel_set().has(p) == (pieces.ink.has(p) and not after.open().has(p))
  }

  flood_takes_a_piece(pieces.ink, before.open(), after.open(), start)
  pixel_sets.neighbors_connect(pieces.ink, start.point(), start.point())
  prove every p: Point {
    every piece in 0..count + 1 { more.has(piece, p) == pieces.has(piece, p) }
  }

  prove every p: Point {
    after.strong.pixel_set().has(p) == (before.strong.pixel_set().has(p) or more.has(count + 1, p))
  }

  prove every p: Point {
    if after.strong.pixel_set().has(p) {
      any piece in 0..count + 2 { more.has(piece, p) }
    }
  }
}

spec fn left_of(p: Point) -> Point { Point { x: p.x - 1, y: p.y } }

// `by_column` has the piece of each run of row `y` that has been reached, where that run starts.
spec fn is_noted(by_column: [u32], pieces: Pieces, reached: PixelSet, y: Int) -> Bool {
  every p: Point {
    if p.y == y and reached.has(p) and not pieces.ink.has(left_of(p)) {
      0 <= p.x < by_column.size and pieces.has(by_column[p.x], p)
    }
  }
}

spec fn is_numbered(numbering: Numbering, first: Pieces, marks: Marks) -> Bool {
  (pieces, columns) = (first.with_starts(numbering.starts), 64 * marks.ink.words_per_row())
  are_flooded(pieces, marks)
    and numbering.on_top.size == columns
    and numbering.on_bottom.size == columns
    and is_noted(numbering.on_top, pieces, marks.strong.pixel_set(), 0)
    and is_noted(numbering.on_bottom, pieces, marks.strong.pixel_set(), marks.ink.height - 1)
}

spec fn numbers_runs(taken: [Pixels], y: Int, piece: u32, before: [u32], after: [u32]) -> Bool {
  after.size == before.size and every p: Point {
    if p.y == y and y >= 0 and 0 <= p.x < after.size {
      if any_has(taken, p) {
        after[p.x] == piece or any_has(taken, left_of(p))
      } else {
        after[p.x] == before[p.x]
      }
    }
  }
}

proof fn one_more_word(
  taken: [Pixels],
  index: Size,
  y: Int,
  piece: u32,
  first: [u32],
  before: [u32],
  after: [u32],
) {
  require index < taken.size, after.size == before.size
  require numbers_runs(taken[..index], y, piece, first, before)
  require every x in 0..after.size {
    pixels = taken[index]
    is_first = pixels.y == y and has_bit(pixels.bits & ~(pixels.bits <<% 1), x - 64 * pixels.at)
    after[x] == if is_first { piece } else { before[x] }
  }

  claim numbers_runs(taken[..index + 1], y, piece, first, after)
}

proof fn one_more_noted(
  pieces: Pieces,
  start: Start,
  before: Marks,
  after: Marks,
  taken: [Pixels],
  y: Int,
  was: [u32],
  now: [u32],
) {
  spec more = pieces.with_starts(pieces.starts + [start])
  spec count = pieces.starts.size

  require count + 1 < 1 << 32, y >= 0, was.size == 64 * before.ink.words_per_row()
  require every p: Point {
    every piece in 0..count + 1 { more.has(piece, p) == pieces.has(piece, p) }
  }

  require every p: Point {
    if p.y == y { any_has(taken, p) == more.has(count + 1, p) }
  }

  require every p: Point {
    more.has(count + 1, p) == (before.open().has(p) and not after.open().has(p))
  }

  require after.all_ink().matches(before.all_ink())
  require is_noted(was, pieces, before.strong.pixel_set(), y),
    numbers_runs(taken, y, u32(count + 1), was, now)

  claim is_noted(now, more, after.strong.pixel_set(), y)
}

spec fn are_runs_in(row: [Run], ink: PixelSet, y: Int) -> Bool {
  runs.is_in_order(row)
    and (every run in row {
      every x in run.start..run.end { ink.has(Point { x, y }) }
    })
    and (every run in row { not ink.has(Point { x: run.start - 1, y }) })
    and every p: Point {
      if p.y == y and ink.has(p) {
        any run in row { run.has(p.x) }
      }
    }
}

proof fn row_has_the_ink(row: [u64], marks: Marks, y: Size) {
  require y < marks.ink.height, row.size == marks.ink.words_per_row()
  require every at in 0..row.size { row[at] == marks.ink.row(y)[at] | marks.strong.row(y)[at] }
  claim every p: Point {
    if p.y == y { marks.all_ink().has(p) == runs.is_set(row, p.x) }
  } by {
    unfold runs.is_set(row, p.x)
  }
}

// Row `y` of the ink is exactly the border's runs, and each of those is in the piece that it says.
spec fn is_border(border: Border, pieces: Pieces, y: Int) -> Bool {
  are_runs_in(border.runs, pieces.ink, y)
    and border.pieces.size == border.runs.size
    and every k, run in border.runs {
      every p: Point {
        if p.y == y and run.has(p.x) { pieces.has(border.pieces[k], p) }
      }
    }
}

proof fn piece_has_run(pieces: Pieces, piece: Int, start: Int, p: Point) {
  require start <= p.x, pieces.has(piece, Point { x: start, y: p.y })
  require every x in start..p.x + 1 { pieces.ink.has(Point { x, y: p.y }) }
  claim pieces.has(piece, p)
  decreases p.x - start

  if start < p.x { piece_has_run(pieces, piece, start, left_of(p)) }
}

proof fn runs_are_in_pieces(
  border: Border,
  by_column: [u32],
  pieces: Pieces,
  reached: PixelSet,
  y: Int,
) {
  require are_runs_in(border.runs, pieces.ink, y), is_noted(by_column, pieces, reached, y)
  require border.pieces.size == border.runs.size
  require every k, run in border.runs {
    reached.has(Point { x: run.start, y }) and by_column.get(run.start) == border.pieces[k]
  }

  claim is_border(border, pieces, y)

  prove every k, run in border.runs {
    every p: Point {
      if p.y == y and run.has(p.x) { pieces.has(border.pieces[k], p) }
    }
  } by {
    piece_has_run(pieces, border.pieces[k], run.start, p)
  }
}

spec fn is_traced(strip: Strip, borders: Borders, pieces: Pieces) -> Bool {
  pieces.make_up(strip.pixel_set())
    and (every p: Point {
      if pieces.ink.has(p) { 0 <= p.y < strip.size().0 }
    })
    and is_border(borders.top, pieces, 0)
    and is_border(borders.bottom, pieces, strip.size().0 - 1)
}

proof fn same_pixels(pieces: Pieces, whole: PixelSet, other: PixelSet) {
  require pieces.make_up(whole), other.matches(whole)
  claim pieces.make_up(other)
}
