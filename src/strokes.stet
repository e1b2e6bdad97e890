// Follows faint strokes outward from strong ink.
//
// The page is cut into strips of rows, and a stroke can leave a strip and come back any number of
// times. So there are three steps, whose work doesn't depend on how the strokes wind:
// 1. Each strip, in parallel, keeps the ink that connects to a strong pixel or to a border.
// 2. The pieces that reach a strip's border are joined across all the seams at once.
// 3. Each strip, in parallel, erases the pieces that weren't joined to strong ink.
import parallel
import ./flood { Flood, Pixels }
import ./groups { Groups, Link }
import ./marks { Marks }
import ./page { Page, Strip }
import ./runs { Run, runs_of, touching }
import ./scan { Side }
import ./spreading

// A strip's first or last row, with the number of the piece that each run is in.
type Border { runs: List<Run>, pieces: List<u32> }

// All of a strip's ink that connects to a strong pixel within it counts as this one piece.
const strong_piece: u32 = 0

// The other pieces are numbered from 1, and `starts` has a pixel of each.
type Borders { top: Border, bottom: Border, starts: List<Start> }

data Start { x: u32, y: u32 }

fn Start.pixel(self) -> Pixels { Pixels { y: @y, at: @x / 64, bits: u64(1) << (@x % 64) } }

// A strip after the first step.
pub type Traced { strip: Strip, borders: Borders }

// Leaves the strong marks overwritten.
pub fn trace(edit marks: Marks) -> Traced {
  require marks.ink.height > 0

  spreading.spread(edit marks)
  borders = add_border_pieces(edit marks)
  Traced { strip: Strip(marks.strong), borders }
}

// `on_top` and `on_bottom` have the piece of the run that starts in each column.
type Numbering { starts: List<Start>, on_top: List<u32>, on_bottom: List<u32> }

// Floods each piece of ink that's on a border and hasn't been reached, and gives it a number.
fn add_border_pieces(edit marks: Marks) -> Borders {
  last = marks.ink.height - 1
  (top, bottom) = (runs_in(marks, 0), runs_in(marks, last))
  blank = List.filled(64 * marks.ink.words_per_row(), strong_piece)
  var numbering = Numbering { starts: [], on_top: blank, on_bottom: blank }
  numbering.add_pieces(edit marks, 0, top)
  numbering.add_pieces(edit marks, last, bottom)
  Borders {
    top: Border(top, numbering.on_top),
    bottom: Border(bottom, numbering.on_bottom),
    starts: take numbering.starts,
  }
}

fn runs_in(marks: Marks, y: Size) -> List<Run> {
  (ink, strong) = (marks.ink.row(y), marks.strong.row(y))
  runs_of(List.filled_by(ink.size, at => ink[at] | strong[at]))
}

simd fn Numbering.add_pieces(edit self, edit marks: Marks, y: Size, runs: [Run]) {
  var flood = Flood()
  for run in runs {
    start = Start { x: run.start, y: u32(y) }
    if marks.strong.has(run.start, y) { continue }
    flood.run(edit marks, start.pixel())
    @starts.push(start)
    number_runs(flood.on_borders, 0, u32(@starts.size), edit @on_top)
    number_runs(flood.on_borders, marks.ink.height - 1, u32(@starts.size), edit @on_bottom)
  }
}

// Notes `piece` at the start of each run that was taken from row `y`.
inline fn number_runs(taken: [Pixels], y: Int, piece: u32, edit by_column: [u32]) {
  for pixels in taken {
    if pixels.y != y { continue }
    var starts = pixels.bits & ~(pixels.bits <<% 1)
    while starts != 0 {
      by_column[64 * pixels.at + starts.trailing_zeros()] = piece
      starts &= starts - 1
    }
  }
}

fn Border.new(runs: [Run], by_column: [u32]) -> Border {
  Border { runs, pieces: runs.map(run => by_column[run.start]) }
}

// Returns the ink that's connected to a strong pixel in any strip, by sides or by corners.
pub fn join(take traced: List<Traced>, width: Side, height: Size, strip_rows: Side) -> Page {
  var strips = List<Strip>(), borders = List<Borders>(), first_pieces: List<u32> = [0]
  for part in take traced {
    first_pieces.push(first_pieces[strips.size] + u32(part.borders.starts.size) + 1)
    strips.push(take part.strip)
    borders.push(take part.borders)
  }

  is_kept = kept_pieces(borders, first_pieces)
  strips.parallel_each((index, edit strip) => {
    erase_pieces(edit strip, borders[index].starts, is_kept[first_pieces[index]..])
  })

  Page { width, height, strip_rows, strips }
}

// Says for each piece on the page whether it connects to strong ink. `first_pieces` has the
// page-wide number of each strip's first piece, and then how many there are.
fn kept_pieces(borders: [Borders], first_pieces: [u32]) -> List<Bool> {
  links = parallel
    .filled_by(max(borders.size - 1, 0), seam => {
      above = borders[seam].bottom
      below = borders[seam + 1].top
      touching(above.runs, below.runs).map(pair => Link {
        a: first_pieces[seam] + above.pieces[pair.a],
        b: first_pieces[seam + 1] + below.pieces[pair.b],
      })
    })
    .flatten()

  var seeds = List.filled(first_pieces[borders.size], false)
  for first in first_pieces[..borders.size] { seeds[first + strong_piece] = true }

  // allow(slow-guard): one pass over the links costs little beside joining them.
  Groups(u32(seeds.size), links).reached_from(seeds)
}

// Floods each piece again, since to have stored their pixels would take more time and memory.
simd fn erase_pieces(edit strip: Strip, starts: [Start], is_kept: [Bool]) {
  var flood = Flood()
  for index, start in starts {
    if not is_kept[index + 1] { flood.run(edit strip, start.pixel()) }
  }
}

// About two million pixels, or enough rows that the seams are a small part of the work.
pub fn strip_rows_for(width: Side) -> Side { max((1 << 15) / width.ceil_div(64), 256).round_up(64) }
