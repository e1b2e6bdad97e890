// Follows faint strokes outward from strong ink.
//
// The page is cut into strips of rows, and a stroke can leave a strip and come back any number of
// times. So there are three steps, whose work doesn't depend on how the strokes wind:
// 1. Each strip, in parallel, groups its runs of ink into connected pieces.
// 2. The pieces that reach a strip's border are joined across all the seams at once.
// 3. Each strip, in parallel, paints the pieces that have strong ink or were joined to some.
import parallel
import ./bitmap { Bitmap }
import ./groups { Groups, Link }
import ./marks { Marks }
import ./runs { Run, each_run, runs_of, touching }
import ./scan { Side }

// A strip's first or last row, with the number of the border piece that each run is in.
type Border { runs: List<Run>, pieces: List<Size> }

// A strip's runs are numbered in reading order, and are the nodes of its `groups`.
type Strip {
  groups: Groups,
  is_kept: List<Bool>,       // For each run, whether it connects to strong ink within the strip.
  border_pieces: List<u32>,  // The leading run of each piece that reaches a border.
  top: Border,
  bottom: Border,
}

// About two million pixels, or enough rows that the seams are a small part of the work.
pub fn strip_rows_for(width: Side) -> Side { max((1 << 21) / width, 32) }

// Returns the ink that's connected to a strong pixel, by sides or by corners.
pub fn follow(marks: Marks, strip_rows: Side) -> Bitmap {
  height = marks.ink.height
  strips = parallel.filled_by(height.ceil_div(strip_rows), index => {
    Strip(marks, index * strip_rows, min((index + 1) * strip_rows, height))
  })

  first_pieces = number_border_pieces(strips)
  is_piece_kept = join_strips(strips, first_pieces)

  var page = Bitmap.blank(marks.ink.width, height)
  strip_words = strip_rows * page.words_per_row()
  page.words.parallel_chunks(strip_words, (start, edit words) => {
    index = start / strip_words
    is_kept = strips[index].kept_runs(is_piece_kept[first_pieces[index]..first_pieces[index + 1]])
    paint_runs(marks.ink, index * strip_rows, is_kept, edit words)
  })

  page
}

fn Strip.new(marks: Marks, top: Size, bottom: Size) -> Strip {
  require top < bottom <= marks.ink.height

  var is_strong = List<Bool>(), links = List<Link>(), above = List<Run>()
  for y in top..bottom {
    row = runs_of(marks.ink.row(y))
    first = u32(is_strong.size)
    first_above = first - u32(above.size)
    for pair in touching(above, row) {
      links.push(Link { a: first_above + pair.a, b: first + pair.b })
    }

    strong = marks.strong.row(y)
    for run in row { is_strong.push(run.meets(strong)) }
    above = row
  }

  // allow(slow-guard): one pass over the links costs little beside joining them.
  groups = Groups(u32(is_strong.size), links)
  var pieces = Map<u32, Size>()
  top_border = Border(runs_of(marks.ink.row(top)), groups.leaders, edit pieces)
  last_leaders = groups.leaders.last_items(above.size)
  bottom_border = Border(above, last_leaders, edit pieces)
  is_kept = groups.reached_from(is_strong)
  Strip { groups, is_kept, border_pieces: pieces.keys(), top: top_border, bottom: bottom_border }
}

// `leaders` starts with those of these runs. A leader that's new to `pieces` gets the next number.
fn Border.new(take runs: List<Run>, leaders: [u32], edit pieces: Map<u32, Size>) -> Border {
  var numbers = List<Size>()
  for leader in leaders[..runs.size] { numbers.push(pieces.get_or_insert(leader, pieces.size)) }
  Border { runs, pieces: numbers }
}

// Returns the page-wide number of each strip's first border piece, and then how many there are.
fn number_border_pieces(strips: [Strip]) -> List<Size> {
  var firsts: List<Size> = [0]
  for index, strip in strips { firsts.push(firsts[index] + strip.border_pieces.size) }
  firsts
}

// Says for each border piece on the page whether it connects to strong ink, in any strip.
fn join_strips(strips: [Strip], first_pieces: [Size]) -> List<Bool> {
  links = parallel
    .filled_by(max(strips.size - 1, 0), seam => {
      above = strips[seam].bottom
      below = strips[seam + 1].top
      touching(above.runs, below.runs).map(pair => Link {
        a: u32(first_pieces[seam] + above.pieces[pair.a]),
        b: u32(first_pieces[seam + 1] + below.pieces[pair.b]),
      })
    })
    .flatten()

  seeds = strips.flat_map(strip => strip.border_pieces.map(leader => strip.is_kept[leader]))

  // allow(slow-guard): one pass over the links costs little beside joining them.
  Groups(u32(seeds.size), links).reached_from(seeds)
}

// Says for each run whether it's kept, given that answer for each of the strip's border pieces.
fn Strip.kept_runs(self, is_piece_kept: [Bool]) -> List<Bool> {
  var seeds = copy @is_kept
  for piece, leader in @border_pieces { seeds[leader] = is_piece_kept[piece] }
  @groups.reached_from(seeds)
}

// Finds the strip's runs again, since to have stored them would take more memory than all the rest.
fn paint_runs(ink: Bitmap, top: Size, is_kept: [Bool], edit words: [u64]) {
  stride = ink.words_per_row()
  var number = 0
  for y in 0..words.size / stride {
    edit row = words.chunk(y, stride)
    each_run(ink.row(top + y), run => {
      if is_kept[number] { run.paint(edit row) }
      number += 1
    })
  }
}
