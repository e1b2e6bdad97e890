// Finds which columns of a band have writing, and not just margins, rules or specks.
import ./leveling { Leveled, Rows }
import ./runs { Run, runs_of }

// Each stretch of a body's columns that has words, and how many of the body's pixels are ink.
pub data Writing { stretches: List<Run> = [], ink: Int = 0 }

// The stretches' widths, added up.
pub fn Writing.width(self) -> Int { @stretches.sum(words => Int(words.end - words.start)) }

// The columns from the first word to the last, unless there are no words.
pub fn Writing.span(self) -> Run? {
  Run { start: try @stretches.first()?.start, end: try @stretches.last()?.end }
}

// Ruling along the edge of a body can join a short word to a cluster that doesn't pass for writing.
pub fn find(leveled: Leveled, body: Rows) -> Writing {
  found = writing_across(leveled, body, body)
  if found.stretches.is_empty() {
    writing_across(leveled, body, body.middle_third())
  } else {
    found
  }
}

// Groups the columns that have ink in these rows into clusters, and returns those that are writing.
simd fn writing_across(leveled: Leveled, body: Rows, rows: Rows) -> Writing {
  var has_ink = List<u64>.filled(leveled.shifts.size, 0)
  for at, edit column in has_ink {
    leveled.each_word(at, rows, (_, word) => { column |= word })
  }

  (runs, height) = (runs_of(has_ink), body.height())
  var stretches = List<Run>(), first = 0, inked_columns = 0, all_ink = 0
  for index, run in runs {
    inked_columns += run.end - run.start
    if runs.get(index + 1) is some(next) and next.start - run.end <= 2 * height { continue }
    cluster = Run { start: runs[first].start, end: run.end }
    ink = leveled.ink_in(body, cluster)
    if is_writing(cluster, height, ink, inked_columns) { stretches.push(cluster) }
    (first, inked_columns, all_ink) = (index + 1, 0, all_ink + ink)
  }

  has_letters = stretches.any(cluster => crosses_two_strokes(leveled, body, cluster))
  Writing { stretches: if has_letters { stretches } else { [] }, ink: all_ink }
}

// A ruled margin is much narrower than a letter. Specks have less ink than two stems, or cover less
// than a twentieth of the area that they're spread over.
fn is_writing(cluster: Run, height: Size, ink: Int, inked_columns: Int) -> Bool {
  area = height * Int(cluster.end - cluster.start)
  2 * inked_columns >= height and ink >= 2 * height and ink >= area / 20
}

// True if any row of the original page does, within these leveled rows and columns. Leveling cuts a
// tilted rule into steps, which aren't strokes of their own.
fn crosses_two_strokes(leveled: Leveled, rows: Rows, columns: Run) -> Bool {
  // For each row, where its first stroke has got to.
  (first, last) = (leveled.shifts[columns.start / 64], leveled.shifts[(columns.end - 1) / 64])
  top = rows.top - max(first, last)
  var ends = List<Int?>.filled(rows.height() + (first - last).abs(), none), is_found = false
  columns.each_word((at, mask) => {
    if is_found { return }
    leveled.each_word(at, rows, (y, word) => {
      ink = word & mask
      if ink == 0 { return }
      edit end = ends[y - top]
      (start, width) = (64 * at + ink.trailing_zeros(), ink.bit_width() - ink.trailing_zeros())
      if ink.count_ones() < width or (end else start) != start { is_found = true }
      end = start + width
    })
  })

  is_found
}
