// Follows faint strokes outward from strong ink.
//
// The page is cut into strips of rows, and a stroke can leave a strip and come back any number of
// times. So there are three steps, whose work doesn't depend on how the strokes wind:
// 1. Each strip, in parallel, keeps the ink that connects to a strong pixel or to a border.
// 2. The pieces that reach a strip's border are joined across all the seams at once.
// 3. Each strip, in parallel, erases the pieces that weren't joined to strong ink.
import parallel
import ./bitmap { Bitmap }
import ./flood { Flood, Pixels, add_runs }
import ./groups { Groups, Link }
import ./marks { Marks }
import ./page { Page, Strip }
import ./runs { Run, runs_of, touching }
import ./scan { Side }

// A strip's first or last row, with the number of the piece that each run is in.
type Border { runs: List<Run>, pieces: List<u32> }

// All of a strip's ink that connects to a strong pixel within it counts as this one piece.
const strong_piece: u32 = 0

// The other pieces are numbered in the order of their first runs, on the top and then the bottom.
type Borders { top: Border, bottom: Border, piece_count: u32 }

// A strip after the first step.
pub type Traced { strip: Strip, borders: Borders }

// Leaves the strong marks overwritten.
pub fn trace(edit marks: Marks) -> Traced {
  require marks.ink.height > 0

  flood.spread(marks.ink, edit marks.strong.words[..])
  borders = add_border_pieces(marks.ink, edit marks.strong.words[..])
  Traced { strip: Strip(marks.strong), borders }
}

// Floods each piece of ink that's on a border and hasn't been reached, and gives it a number.
simd fn add_border_pieces(ink: Bitmap, edit reached: [u64]) -> Borders {
  (last, stride) = (ink.height - 1, ink.words_per_row())
  (top, bottom) = (runs_of(ink.row(0)), runs_of(ink.row(last)))

  // The piece of the run that starts in each column.
  var on_top = List.filled(ink.width, strong_piece)
  var on_bottom = List.filled(ink.width, strong_piece)
  var flood = Flood { rows: ink.height, stride }, piece_count = strong_piece + 1
  for (border, runs) in [(0, top[..]), (last, bottom[..])] {
    for run in runs {
      start = first_pixel(border, run)
      if reached[border * stride + start.at] & start.bits != 0 { continue }
      flood.run(start, (Pixels { y, at, bits }) => {
        added = add_runs(bits, ink.words[y * stride + at], edit reached[y * stride + at])
        if y == 0 { number_runs(added, piece_count, edit on_top[64 * at..]) }
        if y == last { number_runs(added, piece_count, edit on_bottom[64 * at..]) }
        added
      })

      piece_count += 1
    }
  }

  Borders { top: Border(top, on_top), bottom: Border(bottom, on_bottom), piece_count }
}

fn first_pixel(y: Size, run: Run) -> Pixels {
  Pixels { y, at: run.start / 64, bits: u64(1) << (run.start % 64) }
}

fn number_runs(word: u64, piece: u32, edit by_column: [u32]) {
  var starts = word & ~(word <<% 1)
  while starts != 0 {
    by_column[starts.trailing_zeros()] = piece
    starts &= starts - 1
  }
}

fn Border.new(runs: [Run], by_column: [u32]) -> Border {
  Border { runs, pieces: runs.map(run => by_column[run.start]) }
}

// Returns the ink that's connected to a strong pixel in any strip, by sides or by corners.
pub fn join(take traced: List<Traced>, width: Side, height: Size, strip_rows: Side) -> Page {
  var strips = List<Strip>(), borders = List<Borders>(), first_pieces: List<u32> = [0]
  for part in take traced {
    first_pieces.push(first_pieces[strips.size] + part.borders.piece_count)
    strips.push(take part.strip)
    borders.push(take part.borders)
  }

  is_kept = kept_pieces(borders, first_pieces)
  strips.parallel_each((index, edit strip) => {
    var flood = Flood {
      rows: min(strip_rows, height - index * strip_rows),
      stride: width.ceil_div(64),
    }

    erase_pieces(edit strip, edit flood, borders[index], is_kept[first_pieces[index]..])
  })

  Page { width, height, strip_rows, strips }
}

// Says for each piece on the page whether it connects to strong ink. `first_pieces` has the
// page-wide number of each strip's first piece, and then how many there are.
fn kept_pieces(borders: [Borders], first_pieces: [u32]) -> List<Bool> {
  links = parallel
    .filled_by(max(borders.size - 1, 0), seam => {
      above = borders[seam].bottom
      below = borders[seam + 1].top
      touching(above.runs, below.runs).map(pair => Link {
        a: first_pieces[seam] + above.pieces[pair.a],
        b: first_pieces[seam + 1] + below.pieces[pair.b],
      })
    })
    .flatten()

  var seeds = List.filled(first_pieces[borders.size], false)
  for first in first_pieces[..borders.size] { seeds[first + strong_piece] = true }

  // allow(slow-guard): one pass over the links costs little beside joining them.
  Groups(u32(seeds.size), links).reached_from(seeds)
}

// Floods each piece again, since to have stored their pixels would take more time and memory.
simd fn erase_pieces(edit strip: Strip, edit flood: Flood, borders: Borders, is_kept: [Bool]) {
  var next_piece = strong_piece + 1
  for is_top in [true, false] {
    border = if is_top { borders.top } else { borders.bottom }
    for index, piece in border.pieces {
      if piece != next_piece { continue }
      next_piece += 1
      if is_kept[piece] { continue }
      start = first_pixel(if is_top { 0 } else { flood.rows - 1 }, border.runs[index])
      flood.run(start, touched => strip.erase_runs(touched))
    }
  }
}

// About two million pixels, or enough rows that the seams are a small part of the work.
pub fn strip_rows_for(width: Side) -> Side { max((1 << 15) / width.ceil_div(64), 256).round_up(64) }
