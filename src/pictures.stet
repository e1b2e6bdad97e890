// Erases the pictures that stand beside lines of writing, since they fill the valleys between them.
//
// Each column of words is cut into cells at its blank rows. In writing a cell is a bit of one line,
// and in a picture it goes on past the lines beside it.
import parallel
import ./letters { densest_writing, min_body_height }
import ./median
import ./page { Page }
import ./runs { runs_of }

// The rows `top..bottom` of a column of words, once the page is leveled. `strokes` is the most that
// start in one row, `held` is the ink that has ink above it, and `columns` has the bits that any
// row does.
data Cell {
  top: Size = 0,
  bottom: Size = 0,
  crossings: Int = 0,
  strokes: Int = 0,
  ink: Int = 0,
  held: Int = 0,
  columns: u64 = 0,
}

fn Cell.height(self) -> Int { @bottom - @top }

fn Cell.middle(self) -> Size { (@top + @bottom) / 2 }

// Cells are known to be in a line once they have this many strokes side by side.
const fewest_line_strokes = 5

// A line of letters has at most about this many crossings for each pixel of its width.
const fullest_line = 3

// Returns none if there's no such picture. `shifts` level the columns of words.
pub fn erased(page: Page, shifts: [Size]) -> Page? {
  columns = parallel.filled_by(shifts.size, at => cells_in(page, at, shifts[at]))
  lettered = in_lines(columns)
  usual = try usual_height(lettered)

  // A row of accents is too small to count as a line.
  beside = Stacking(
    lettered.filter(cell => 2 * cell.height() >= usual),
    page.height + (shifts.max() else 0),
  )
  by_column = parallel.filled_by(columns.size, at => {
    columns[at].filter(cell => cell.outruns(beside)).flat_map(cell => {
      (top, height) = (cell.top - shifts[at], cell.height())
      if is_even(words_in(page, at, top, height)) {
        erasures_around(page, at, top, height, usual)
      } else {
        []
      }
    })
  })

  erasures = by_column.flat_map(found => found)
  if erasures.is_empty() { return none }
  page.edited((top, edit strip) => {
    for erasure in erasures {
      for y in max(erasure.top - top, 0)..min(erasure.bottom - top, strip.height) {
        strip.keep_only(y, erasure.at, ~erasure.columns)
      }
    }
  })
}

// Some `columns` of the words at `at`, in the page's rows `top..bottom`.
data Erasure { at: Size, columns: u64, top: Size, bottom: Size }

// A picture's edge can be anywhere in its cell or in the words next to it, with letters beside it.
// So those are divided at their blank columns and rows, and it has the parts that are too tall.
fn erasures_around(page: Page, middle: Size, top: Size, height: Size, usual: Int) -> List<Erasure> {
  var erasures = List<Erasure>()
  for at in max(middle - 1, 0)..min(middle + 2, page.words_per_row()) {
    words = words_in(page, at, top, height)
    var inked: u64 = 0
    for word in words { inked |= word }

    // A gap of two columns may be within a letter.
    for run in runs_of([inked | (inked <<% 1) | (inked >> 1)]) {
      run.each_word((_, columns) => {
        var y = top
        for part in words.map(word => word & columns).split_where(word => word == 0) {
          if 2 * part.size > 3 * usual and is_even(part) {
            erasures.push(Erasure { at, columns, top: y, bottom: y + part.size })
          }

          y += part.size + 1
        }
      })
    }
  }

  erasures
}

fn words_in(page: Page, at: Size, top: Size, height: Size) -> List<u64> {
  var words = List<u64>.filled(height, 0)
  page.each_word(at, top, top + height, (y, word) => { words[y - top] = word })
  words
}

// Returns those that are tall enough for letters, from the top down.
simd fn cells_in(page: Page, at: Size, shift: Size) -> List<Cell> {
  var cells = List<Cell>(), cell = Cell {}, above: u64 = 0
  page.each_word(at, 0, page.height, (y, word) => {
    if word == 0 { return }
    if y + shift != cell.bottom {
      if cell.height() >= min_body_height { cells.push(cell) }
      (cell, above) = (Cell { top: y + shift }, 0)
    }

    // A stroke in the first column may only be coming in from the left.
    starts = starts_in(word)
    cell.strokes = max(cell.strokes, (starts >> 1).count_ones())
    cell.crossings += starts.count_ones()
    cell.ink += word.count_ones()
    cell.held += (word & replace(edit above, word)).count_ones()
    cell.columns |= word
    cell.bottom = y + shift + 1
  })

  if cell.height() >= min_body_height { cells.push(cell) }
  cells
}

fn Cell.width(self) -> Int { @columns.bit_width() - @columns.trailing_zeros() }

fn Cell.is_too_full(self) -> Bool { @crossings > fullest_line * @width() }

// Even the narrowest letters are less dense than this.
fn Cell.is_hatching(self) -> Bool { @strokes >= 2 and @crossings > densest_writing * @width() }

// Large letters can be beside one line, so it takes two unless the cell is plainly no letter.
fn Cell.outruns(self, beside: Stacking) -> Bool {
  first_bottom = beside.bottoms[@top]
  (@is_too_full() and beside.middles[first_bottom] < @bottom)
    or (@is_hatching() and first_bottom < @bottom)
}

// Lines that touch make a tall cell too, but many of its rows have little ink or few strokes.
fn is_even(words: [u64]) -> Bool {
  (ink, crossings) =
    (words.sum(word => word.count_ones()), words.sum(word => starts_in(word).count_ones()))
  thin_rows = words.count(word => {
    2 * word.count_ones() * words.size < ink
      or 2 * starts_in(word).count_ones() * words.size < crossings
  })

  3 * thin_rows < words.size
}

inline fn starts_in(word: u64) -> u64 { word & ~(word <<% 1) }

// Letters' strokes are thinner than they're tall, unlike rules and blots. And unlike specks, they
// go on from row to row.
fn Cell.has_letters(self) -> Bool {
  3 * @ink <= 2 * @height() * @crossings and 3 * @held >= @ink and not @is_hatching()
}

fn Cell.is_level_with(self, other: Cell) -> Bool {
  2 * (min(@bottom, other.bottom) - max(@top, other.top)) >= max(@height(), other.height())
}

// Returns the cells that end a run of a few letters.
fn in_lines(columns: [List<Cell>]) -> List<Cell> {
  // The last column's cells, each with the strokes of its run so far.
  var found = List<Cell>(), runs = List<(Cell, Int)>()
  for cells in columns {
    var at = 0
    runs = cells.filter(cell => cell.has_letters()).map(cell => {
      while at < runs.size and runs[at].0.bottom <= cell.middle() { at += 1 }
      earlier = if at < runs.size and runs[at].0.is_level_with(cell) { runs[at].1 } else { 0 }
      if earlier + cell.strokes >= fewest_line_strokes { found.push(cell) }
      (cell, earlier + cell.strokes)
    })
  }

  found
}

// The median of the strokes. A small picture can pass for letters, so it goes by the sparser cells
// if there are any.
fn usual_height(lettered: [Cell]) -> Int? {
  sparse = lettered.filter(cell => not cell.is_too_full())
  judged = if sparse.is_empty() { lettered } else { sparse[..] }
  median.of(judged.map(cell => (cell.height(), cell.strokes)))
}

// For each row, the highest bottom of a line whose middle is there or lower, and the highest middle
// of one whose top is.
type Stacking { bottoms: List<Int>, middles: List<Int> }

fn Stacking.new(lettered: [Cell], height: Size) -> Stacking {
  var bottoms = List.filled(height + 1, height), middles = List.filled(height + 1, height)
  for cell in lettered {
    bottoms[cell.middle()] = min(bottoms[cell.middle()], cell.bottom)
    middles[cell.top] = min(middles[cell.top], cell.middle())
  }

  for y in reverse 0..height {
    (bottoms[y], middles[y]) = (min(bottoms[y], bottoms[y + 1]), min(middles[y], middles[y + 1]))
  }

  Stacking { bottoms, middles }
}
