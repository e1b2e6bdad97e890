// Follows faint strokes outward from strong ink.
//
// The page is cut into strips of rows, and a stroke can leave a strip and come back any number of
// times. So there are three steps, whose work doesn't depend on how the strokes wind:
// 1. Each strip, in parallel, keeps the ink that connects to a strong pixel or to a border.
// 2. The pieces that reach a strip's border are joined across all the seams at once.
// 3. Each strip, in parallel, erases the pieces that weren't joined to strong ink.
part proofs/tracing, proofs/joining

import parallel
import ./bits
import ./flood { Canvas, Flood, Pixels, any_has }
import ./groups { Groups, Link }
import ./marks { Marks }
import ./page { Page, Strip }
import ./pixel_sets { PixelSet, Point, are_neighbors }
import ./runs { Run, runs_of, touching }
import ./scan { Side }
import ./spreading

// A strip's first or last row, with the number of the piece that each run is in.
type Border { runs: List<Run>, pieces: List<u32> }

// All of a strip's ink that connects to a strong pixel within it counts as this one piece.
const strong_piece: u32 = 0

// The other pieces are numbered from 1, and `starts` has a pixel of each.
type Borders { top: Border, bottom: Border, starts: List<Start> }

data Start { x: u32, y: u32 }

fn Start.pixel(self) -> Pixels { Pixels { y: @y, at: @x / 64, bits: u64(1) << (@x % 64) } }

// A strip after the first step. `ink` and `strong` are the marks that it was traced from.
pub type Traced {
  strip: Strip,
  borders: Borders,
  pub readonly ink: ProofOnly<PixelSet>,
  pub readonly strong: ProofOnly<PixelSet>,
}
  claim is_traced(@strip, @borders, Pieces { ink: @ink, strong: @strong, starts: @borders.starts })

// Leaves the strong marks overwritten.
pub fn trace(edit marks: Marks) -> Traced {
  require marks.ink.height > 0
  claim result.ink == (old marks).all_ink() and result.strong == (old marks).strong.pixel_set()

  spec pieces = Pieces { ink: marks.all_ink(), strong: marks.strong.pixel_set(), starts: [] }
  spreading.spread(edit marks)
  proof strong_piece_is_first(pieces, marks)
  borders = add_border_pieces(edit marks, proof_only(pieces))
  strip = Strip(marks.strong)
  proof same_pixels(pieces.with_starts(borders.starts), marks.strong.pixel_set(), strip.pixel_set())

  Traced { strip, borders, ink: proof_only(pieces.ink), strong: proof_only(pieces.strong) }
}

// `on_top` and `on_bottom` have the piece of the run that starts in each column.
type Numbering { starts: List<Start>, on_top: List<u32>, on_bottom: List<u32> }

// Floods each piece of ink that's on a border and hasn't been reached, and gives it a number.
fn add_border_pieces(edit marks: Marks, first: ProofOnly<Pieces>) -> Borders {
  require marks.ink.height > 0
  proved require first.starts == [] and are_flooded(first, marks)
  claim marks.size() == (old marks).size()
  claim are_flooded(first.with_starts(result.starts), marks)
  claim is_border(result.top, first.with_starts(result.starts), 0)
  claim is_border(result.bottom, first.with_starts(result.starts), marks.ink.height - 1)

  last = marks.ink.height - 1
  (top, bottom) = (runs_in(marks, 0), runs_in(marks, last))
  blank = List.filled(64 * marks.ink.words_per_row(), strong_piece)
  var numbering = Numbering { starts: [], on_top: blank, on_bottom: blank }
  numbering.add_pieces(edit marks, 0, top, first)
  numbering.add_pieces(edit marks, last, bottom, first)
  spec pieces = first.with_starts(numbering.starts)
  (above, below) = (Border(top, numbering.on_top), Border(bottom, numbering.on_bottom))

  // Each run on either border is all in the piece that was noted at its start.
  proof runs_are_in_pieces(above, numbering.on_top, pieces, marks.strong.pixel_set(), 0)
  proof runs_are_in_pieces(below, numbering.on_bottom, pieces, marks.strong.pixel_set(), last)
  Borders { top: above, bottom: below, starts: take numbering.starts }
}

fn runs_in(marks: Marks, y: Size) -> List<Run> {
  require y < marks.ink.height
  claim are_runs_in(result, marks.all_ink(), y)

  (ink, strong) = (marks.ink.row(y), marks.strong.row(y))
  row = List.filled_by(ink.size, at => ink[at] | strong[at])
  found = runs_of(row)
  proof row_has_the_ink(row, marks, y)
  found
}

simd fn Numbering.add_pieces(
  edit self,
  edit marks: Marks,
  y: Size,
  runs: [Run],
  first: ProofOnly<Pieces>,
) {
  proved require are_runs_in(runs, first.ink, y) and is_numbered(self, first, marks)
  claim is_numbered(self, first, marks) and marks.size() == (old marks).size()
  claim marks.strong.pixel_set().includes((old marks).strong.pixel_set())
  claim every run in runs { marks.strong.pixel_set().has(Point { x: run.start, y }) }

  var flood = Flood()
  for index, run in runs {
    // Each run so far is in some piece.
    invariant every k in 0..index { marks.strong.pixel_set().has(Point { x: runs[k].start, y }) }

    prove first.ink.has(Point { x: run.start, y })
    if not marks.strong.has(run.start, y) {
      @add_piece(edit marks, edit flood, Start { x: run.start, y: u32(y) }, first)
    }
  }
}

inline fn Numbering.add_piece(
  edit self,
  edit marks: Marks,
  edit flood: Flood,
  start: Start,
  first: ProofOnly<Pieces>,
) {
  proved require is_numbered(self, first, marks) and marks.open().has(start.point())
  claim is_numbered(self, first, marks) and marks.size() == (old marks).size()
  claim marks.strong.pixel_set().includes((old marks).strong.pixel_set())
  claim marks.strong.pixel_set().has(start.point())

  spec (before, last) = (first.with_starts(@starts), marks.ink.height - 1)
  flood.run(edit marks, start.pixel())
  @starts.push(start)
  number_runs(flood.on_borders, 0, u32(@starts.size), edit @on_top)
  number_runs(flood.on_borders, marks.ink.height - 1, u32(@starts.size), edit @on_bottom)
  proof one_more_piece(before, start, old marks, marks)

  // The new piece is noted on both borders.
  proof one_more_noted(before, start, old marks, marks, flood.on_borders, 0, old @on_top, @on_top)
  proof one_more_noted(
    before,
    start,
    old marks,
    marks,
    flood.on_borders,
    last,
    old @on_bottom,
    @on_bottom,
  )
}

// Notes `piece` at the start of each run that was taken from row `y`.
inline fn number_runs(taken: [Pixels], y: Int, piece: u32, edit by_column: [u32]) {
  claim numbers_runs(taken, y, piece, old by_column, by_column)

  for index, pixels in taken {
    spec before = by_column
    if pixels.y == y { number_word(pixels, piece, edit by_column) }
    proof one_more_word(taken, index, y, piece, old by_column, before, by_column)
  }
}

inline fn number_word(pixels: Pixels, piece: u32, edit by_column: [u32]) {
  spec firsts = pixels.bits & ~(pixels.bits <<% 1)
  claim every x in 0..by_column.size {
    by_column[x] == if has_bit(firsts, x - 64 * pixels.at) { piece } else { (old by_column)[x] }
  }

  var starts = pixels.bits & ~(pixels.bits <<% 1)
  while starts != 0 {
    invariant every k in 0..64 {
      if has_bit(starts, k) { has_bit(firsts, k) }
    }

    invariant every x in 0..by_column.size {
      by_column[x]
        == if has_bit(firsts, x - 64 * pixels.at) and not has_bit(starts, x - 64 * pixels.at) {
          piece
        } else {
          (old by_column)[x]
        }
    }

    proof bits.lowest_bit(starts)
    by_column[64 * pixels.at + starts.trailing_zeros()] = piece
    starts &= starts - 1
  }
}

fn Border.new(runs: [Run], by_column: [u32]) -> Border {
  claim result.runs == runs and result.pieces.size == runs.size
  claim every k, run in runs { by_column.get(run.start) == result.pieces[k] }

  Border { runs, pieces: runs.map(run => by_column[run.start]) }
}

// The marks of the whole page that some strips were traced from.
pub spec fn all_ink(traced: [Traced], strip_rows: Int) -> PixelSet {
  pixel_sets.stacked(traced.map(part => part.ink), strip_rows)
}

pub spec fn all_strong(traced: [Traced], strip_rows: Int) -> PixelSet {
  pixel_sets.stacked(traced.map(part => part.strong), strip_rows)
}

// Returns the ink that's connected to a strong pixel in any strip, by sides or by corners.
pub fn join(take traced: List<Traced>, width: Side, height: Size, strip_rows: Side) -> Page {
  spec ink = all_ink(old traced, strip_rows)
  spec strong = all_strong(old traced, strip_rows)
  require every part in traced { part.strip.rows() <= strip_rows }
  require every i in 0..traced.size - 1 { traced[i].strip.rows() == strip_rows }

  // Faint ink is kept exactly when it connects to strong ink, however many strips it crosses.
  claim every p: Point { result.pixel_set().has(p) == ink.leads(strong, p) }

  // No strong mark is lost, no stroke is cut short, and no paper turns black.
  claim result.pixel_set().includes(strong)
  claim ink.is_uncut_by(result.pixel_set())
  claim ink.includes(result.pixel_set())

  spec parts = traced
  var strips = List<Strip>(), borders = List<Borders>(), first_pieces: List<u32> = [0]
  for done, part in take traced {
    invariant strips.size == done and borders.size == done and are_counted(first_pieces, borders)
    invariant every i in 0..done {
      strips[i] == parts[i].strip and borders[i] == parts[i].borders
    }

    first_pieces.push(first_pieces[strips.size] + u32(part.borders.starts.size) + 1)
    strips.push(take part.strip)
    borders.push(take part.borders)
  }

  is_kept = kept_pieces(borders, first_pieces)
  strips.parallel_each((index, edit strip) => {
    // Each strip is left with just the pieces that were chosen.
    invariant every i in 0..index {
      keeps(strips[i].pixel_set(), parts[i].pieces(), is_kept, first_pieces[i])
    }

    erase_pieces(edit strip, borders[index].starts, is_kept, first_pieces[index])
  })

  spec joined = Joined {
    parts,
    strip_rows,
    borders,
    first_pieces,
    is_kept,
    kept: strips.map(strip => strip.pixel_set()),
  }

  proof page_is_right(joined)
  Page { width, height, strip_rows, strips }
}

// Says for each piece on the page whether it connects to strong ink. `first_pieces` has the
// page-wide number of each strip's first piece, and then how many there are.
fn kept_pieces(borders: [Borders], first_pieces: [u32]) -> List<Bool> {
  proved require are_counted(first_pieces, borders)
  claim is_least_choice(result, borders, first_pieces)

  by_seam =
    parallel.filled_by(max(borders.size - 1, 0), seam => links_at(seam, borders, first_pieces))
  links = by_seam.flatten()
  seeds = strong_pieces(first_pieces)

  // allow(slow-guard): one pass over the links costs little beside joining them.
  is_kept = Groups(u32(seeds.size), links).reached_from(seeds)
  proof choice_is_least(is_kept, seeds, by_seam, borders, first_pieces)
  is_kept
}

fn links_at(seam: Size, borders: [Borders], first_pieces: [u32]) -> List<Link> {
  proved require are_counted(first_pieces, borders)
  claim are_links_at(result, seam, borders, first_pieces)

  above = borders[seam].bottom
  below = borders[seam + 1].top
  touching(above.runs, below.runs).map(pair => Link {
    a: first_pieces[seam] + above.pieces[pair.a],
    b: first_pieces[seam + 1] + below.pieces[pair.b],
  })
}

fn strong_pieces(first_pieces: [u32]) -> List<Bool> {
  require first_pieces.size > 0
  claim are_strong_pieces(result, first_pieces)

  count = first_pieces.size - 1
  var seeds = List.filled(first_pieces[count], false)
  for strip in 0..count { seeds[first_pieces[strip] + strong_piece] = true }

  seeds
}

// Floods each piece again, since to have stored their pixels would take more time and memory.
simd fn erase_pieces(edit strip: Strip, starts: [Start], is_kept: [Bool], first: u32) {
  spec whole = (old strip).pixel_set()
  claim every pieces: Pieces {
    if pieces.starts == starts and pieces.make_up(whole) {
      keeps(strip.pixel_set(), pieces, is_kept, first)
    }
  }

  var flood = Flood()
  for index, start in starts {
    invariant every pieces: Pieces {
      if pieces.starts == starts and pieces.make_up(whole) {
        is_erased_up_to(index, strip.pixel_set(), whole, pieces, is_kept, first)
      }
    }

    spec before = strip.pixel_set()
    if not is_kept[Int(first) + index + 1] { flood.run(edit strip, start.pixel()) }
    prove every pieces: Pieces {
      if pieces.starts == starts and pieces.make_up(whole) {
        is_erased_up_to(index + 1, strip.pixel_set(), whole, pieces, is_kept, first)
      }
    } by {
      one_more_erased(index, before, strip.pixel_set(), whole, pieces, is_kept, first)
    }
  }
}

// About two million pixels, or enough rows that the seams are a small part of the work.
pub fn strip_rows_for(width: Side) -> Side { max((1 << 15) / width.ceil_div(64), 256).round_up(64) }
