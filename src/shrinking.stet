// Makes a smaller page for reading, on which each pixel stands for a square of the full one.
//
// A square is black if it has any ink. Going by the majority would drop dots and break hairlines.
import parallel
import ./bitmap { Bitmap }
import ./blocks { Block }
import ./lines { Line }
import ./page { Page, Strip }

// The side of a square, in the full page's pixels.
pub type Factor = Int where 1 <= it <= 64

// True if the squares `start..end` cover the pixels `from..to`, and no fewer would.
spec fn just_cover(start: Int, end: Int, from: Int, to: Int, factor: Int) -> Bool {
  start * factor <= from < (start + 1) * factor and (end - 1) * factor < to <= end * factor
}

// True if they're the same lines in the same order, each in the smallest box that covers it.
spec fn are_shrunk(small: [Line], full: [Line], factor: Int) -> Bool {
  small.size == full.size and every i, line in full {
    just_cover(small[i].left, small[i].right, line.left, line.right, factor)
      and just_cover(small[i].top, small[i].bottom, line.top, line.bottom, factor)
  }
}

// True if the box isn't empty, and is inside a page of this size.
spec fn is_on_page(line: Line, width: Int, height: Int) -> Bool {
  0 <= line.left < line.right <= width and 0 <= line.top < line.bottom <= height
}

// A box that was on the full page is on the small one, whose size is as `shrink_page` claims.
pub proof fn boxes_stay_on_page(full: [Line], factor: Factor, width: Size, height: Size) {
  require every line in full { is_on_page(line, width, height) }
  claim every line in shrink_lines(full, factor) {
    is_on_page(line, width.ceil_div(factor), height.ceil_div(factor))
  }
}

pub fn shrink_blocks(full: [Block], factor: Factor) -> List<Block> {
  claim result.size == full.size
  claim every i, block in full { are_shrunk(result[i].lines, block.lines, factor) }

  full.map(block => Block { ..block, lines: shrink_lines(block.lines, factor) })
}

pub fn shrink_lines(full: [Line], factor: Factor) -> List<Line> {
  claim are_shrunk(result, full, factor)

  full.map(line => Line {
    left: line.left.floor_div(factor),
    top: line.top.floor_div(factor),
    right: line.right.ceil_div(factor),
    bottom: line.bottom.ceil_div(factor),
  })
}

pub fn shrink_page(full: Page, factor: Factor) -> Page {
  claim result.width == full.width.ceil_div(factor)
  claim result.height == full.height.ceil_div(factor)

  (height, strip_rows) = (full.height.ceil_div(factor), full.strip_rows.ceil_div(factor))
  strips = parallel.filled_by(height.ceil_div(strip_rows), index => {
    top = index * strip_rows * factor
    var part = Bitmap.blank(full.width, min(strip_rows * factor, full.height - top))
    full.copy_to(0, top, edit part)
    Strip(shrink_bitmap(part, factor))
  })

  Page { width: full.width.ceil_div(factor), height, strip_rows, strips }
}

simd fn shrink_bitmap(full: Bitmap, factor: Factor) -> Bitmap {
  var small = Bitmap.blank(full.width.ceil_div(factor), full.height.ceil_div(factor))
  stride = small.words_per_row()
  for y in 0..small.height {
    inked = inked_columns(full, y * factor, min((y + 1) * factor, full.height))
    mark_squares(inked, factor, edit small.words.chunk(y, stride))
  }

  small
}

// Has a bit for each column with any ink in the rows `top..bottom`.
inline fn inked_columns(full: Bitmap, top: Size, bottom: Size) -> List<u64> {
  var inked = List<u64>.filled(full.words_per_row(), 0)
  for y in top..bottom {
    row = full.row(y)[..inked.size]
    for at in 0..row.size { inked[at] |= row[at] }
  }

  inked
}

// Sets the bit of each square that has an inked column.
inline fn mark_squares(inked: [u64], factor: Factor, edit squares: [u64]) {
  for at, word in inked {
    var left = word
    while left != 0 {
      x = (64 * at + left.trailing_zeros()) / factor
      squares[x / 64] |= u64(1) << (x % 64)
      left &= left - 1
    }
  }
}
