// The plain version of ../pictures, which works on a whole bitmap. Tests compare the two.
import ../bitmap { Bitmap }
import ../runs { runs_of }

// The `words` of column `at` between two blank rows. `top` is the first one's leveled row.
data Cell { at: Size, top: Int, words: List<u64> }

fn Cell.height(self) -> Int { @words.size }

fn Cell.bottom(self) -> Int { @top + @height() }

fn Cell.middle(self) -> Int { @top + @height() / 2 }

fn Cell.ink(self) -> Int { @words.sum(word => word.count_ones()) }

fn Cell.crossings(self) -> Int { @words.sum(word => runs_of([word]).size) }

fn Cell.strokes(self) -> Int {
  @words.map(word => runs_of([word]).count(run => run.start > 0)).max() else 0
}

// True if it has over so many crossings for each pixel of its width.
fn Cell.is_fuller_than(self, crossings: Int) -> Bool {
  runs = @words.flat_map(word => runs_of([word]))
  width = (runs.map(run => run.end).max() else 0) - (runs.map(run => run.start).min() else 0)
  @crossings() > crossings * width
}

fn Cell.is_hatching(self) -> Bool { @strokes() >= 2 and @is_fuller_than(8) }

fn Cell.has_letters(self) -> Bool {
  held = List.filled_by(@height() - 1, y => (@words[y] & @words[y + 1]).count_ones()).sum()
  3 * held >= @ink() and 3 * @ink() <= 2 * @height() * @crossings() and not @is_hatching()
}

fn cells_of(page: Bitmap, at: Size, shift: Size) -> List<Cell> {
  var cells: List<Cell> = [Cell { at, top: shift, words: [] }]
  for y in 0..page.height {
    word = page.row(y)[at]
    if word == 0 {
      cells.push(Cell { at, top: y + 1 + shift, words: [] })
    } else {
      cells[cells.size - 1].words.push(word)
    }
  }

  cells.filter(cell => cell.height() >= 4)
}

// True if it has so many strokes, together with the letters that lead up to it from the left.
fn Cell.ends_a_run_of(self, strokes: Int, lettered: [List<Cell>]) -> Bool {
  if @strokes() >= strokes { return true }
  before = lettered.get(@at - 1)?.first_where(other => other.bottom() > @middle()) else return false
  shared_rows = min(@bottom(), before.bottom()) - max(@top, before.top)
  2 * shared_rows >= max(@height(), before.height())
    and before.ends_a_run_of(strokes - @strokes(), lettered)
}

fn Cell.is_picture(self, lines: [Cell]) -> Bool {
  beside = lines.filter(line => @top <= line.middle() < @bottom())
  has_two = beside.any(upper => beside.any(lower => upper.bottom() <= lower.top))
  has_one = beside.any(line => line.bottom() < @bottom())
  ((has_two and @is_fuller_than(3)) or (has_one and @is_hatching())) and is_even(@words)
}

pub fn erased(page: Bitmap, shifts: [Size]) -> Bitmap {
  columns = List.filled_by(shifts.size, at => cells_of(page, at, shifts[at]))
  lettered = columns.map(cells => cells.filter(cell => cell.has_letters()))
  in_lines = lettered.flat_map(cells => cells.filter(cell => cell.ends_a_run_of(5, lettered)))

  // The usual height is the median of the letters' strokes, and accents are under half of it.
  has_sparse = in_lines.any(cell => not cell.is_fuller_than(3))
  judged = in_lines.filter(cell => not has_sparse or not cell.is_fuller_than(3))
  heights = judged.flat_map(cell => List.filled(cell.strokes(), cell.height())).sorted()
  usual = heights.get(heights.size / 2) else return copy page
  lines = in_lines.filter(cell => 2 * cell.height() >= usual)

  var unpictured = copy page
  for cell in columns.flat_map(cells => cells.filter(cell => cell.is_picture(lines))) {
    top = cell.top - shifts[cell.at]
    for at in max(cell.at - 1, 0)..min(cell.at + 2, shifts.size) {
      rows = List.filled_by(cell.height(), row => top + row)
      for mask in parts_of(rows.map(y => page.row(y)[at])) {
        for unbroken in rows.split_where(y => page.row(y)[at] & mask == 0) {
          if 2 * unbroken.size > 3 * usual and is_even(unbroken.map(y => page.row(y)[at] & mask)) {
            for y in unbroken { unpictured.words[y * shifts.size + at] &= ~mask }
          }
        }
      }
    }
  }

  unpictured
}

// Divides the inked columns wherever three in a row are blank.
fn parts_of(words: [u64]) -> List<u64> {
  var parts = List<u64>(), last = -4
  for x in 0..64 {
    if words.all(word => (word >> x) & 1 == 0) { continue }
    if x - last > 3 { parts.push(0) }
    parts[parts.size - 1] |= u64(1) << x
    last = x
  }

  parts
}

// Under a third of the rows have less than half the usual ink, or half the usual strokes.
fn is_even(words: [u64]) -> Bool {
  (inks, counts) = (words.map(word => word.count_ones()), words.map(word => runs_of([word]).size))
  are_thin = List.filled_by(
    words.size,
    y => 2 * inks[y] * words.size < inks.sum() or 2 * counts[y] * words.size < counts.sum(),
  )
  3 * are_thin.count(is_thin => is_thin) < words.size
}
