// Measures the box around a line's ink.
import ./bands { Band }
import ./bounds { Bounds }
import ./leveling { Leveled, Rows }
import ./runs { Run }

// The line was found on `unpictured`, with its words in the columns `span`. Its box is in the
// `page`'s own pixels, as they were before leveling. There's none if it has no ink.
pub simd fn around(band: Band, span: Run, unpictured: Leveled, page: Leveled) -> Bounds? {
  // Strokes can overhang the first word and the last.
  overhang = band.body.height()
  columns = Run {
    start: u32(max(span.start - overhang, 0)),
    end: u32(min(span.end + overhang, page.width())),
  }

  rows = try written_rows(band, columns, unpictured, page)
  var box: Bounds? = none
  columns.each_word((at, mask) => {
    var ink: u64 = 0, top = Int.max_value(), bottom = 0
    page.each_word(at, rows, (y, word) => {
      if word & mask != 0 {
        (ink, top, bottom) = (ink | (word & mask), min(top, y), y + 1)
      }
    })

    if ink == 0 { return }
    part = Bounds.between(at * 64 + ink.trailing_zeros(), top, at * 64 + ink.bit_width(), bottom)
    box = part.joined_with(box else part)
  })

  box
}

// Returns the rows of its ink on `unpictured`. What was erased from that may be part of a letter,
// so they go on as far as the `page`'s ink does without a break.
fn written_rows(band: Band, columns: Run, unpictured: Leveled, page: Leveled) -> Rows? {
  // Ascenders and descenders go no further than this, though the band may take in a whole margin.
  reach = 2 * band.body.height()
  rows = Rows {
    top: max(band.rows.top, band.body.top - reach),
    bottom: min(band.rows.bottom, band.body.bottom + reach),
  }

  (is_written, is_inked) = (inked_rows(unpictured, rows, columns), inked_rows(page, rows, columns))
  var top = try is_written.find(true)
  var bottom = 1 + try is_written.find_last_where(has_ink => has_ink)
  while is_inked.get(top - 1) == true { top -= 1 }
  while is_inked.get(bottom) == true { bottom += 1 }
  Rows { top: rows.top + top, bottom: rows.top + bottom }
}

fn inked_rows(leveled: Leveled, rows: Rows, columns: Run) -> List<Bool> {
  var is_inked = List.filled(rows.height(), false)
  columns.each_word((at, mask) => {
    leveled.each_word(at, rows, (y, word) => {
      if word & mask != 0 { is_inked[y + leveled.shifts[at] - rows.top] = true }
    })
  })

  is_inked
}
