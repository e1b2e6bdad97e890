// Makes a smaller page for reading, on which each pixel stands for a square of the full one.
//
// A square is black if it has any ink. Going by the majority would drop dots and break hairlines.
part proofs/shrinking

import parallel
import ./bitmap { Bitmap }
import ./bits
import ./blocks { Block }
import ./bounds { Bounds }
import ./page { Page, Strip }
import ./pixel_sets { Point }

// The side of a square, in the full page's pixels.
pub type Factor = Int where 1 <= it <= 64

// A box that was on the full page is on the small one, whose size is as `shrink_page` claims.
pub proof fn boxes_stay_on_page(full: [Bounds], factor: Factor, width: Size, height: Size) {
  require every line in full { is_on_page(line, width, height) }
  claim every line in shrink_lines(full, factor) {
    is_on_page(line, width.ceil_div(factor), height.ceil_div(factor))
  }
}

pub fn shrink_blocks(full: [Block], factor: Factor) -> List<Block> {
  claim result.size == full.size
  claim every i, block in full { are_shrunk(result[i].lines, block.lines, factor) }

  full.map(block => Block { ..block, lines: shrink_lines(block.lines, factor) })
}

fn shrink_lines(full: [Bounds], factor: Factor) -> List<Bounds> {
  // They're the same lines in the same order, each in the smallest box that covers it.
  claim are_shrunk(result, full, factor)

  full.map(
    line => Bounds.between(
      line.left() / factor,
      line.top() / factor,
      line.right().ceil_div(factor),
      line.bottom().ceil_div(factor),
    )
  )
}

pub fn shrink_page(full: Page, factor: Factor) -> Page {
  claim result.width == full.width.ceil_div(factor)
  claim result.height == full.height.ceil_div(factor)

  (height, strip_rows) = (full.height.ceil_div(factor), full.strip_rows.ceil_div(factor))
  strips = parallel.filled_by(height.ceil_div(strip_rows), index => {
    top = index * strip_rows * factor
    var part = Bitmap.blank(full.width, min(strip_rows * factor, full.height - top))
    full.copy_to(0, top, edit part)
    Strip(shrink_bitmap(part, factor))
  })

  Page { width: full.width.ceil_div(factor), height, strip_rows, strips }
}

simd fn shrink_bitmap(full: Bitmap, factor: Factor) -> Bitmap {
  // No ink is lost, and no square of paper turns black.
  claim every p: Point { result.pixel_set().has(p) == square_has_ink(full, p, factor) }

  var small = Bitmap.blank(full.width.ceil_div(factor), full.height.ceil_div(factor))
  for y in 0..small.height {
    invariant every p: Point {
      small.pixel_set().has(p) == (p.y < y and square_has_ink(full, p, factor))
    }

    set_row(edit small, y, shrink_row(full, y, factor))
  }

  small
}

inline fn set_row(edit bitmap: Bitmap, y: Size, row: [u64]) {
  require y < bitmap.height, row.size == bitmap.words_per_row()
  claim bitmap.width == old bitmap.width and bitmap.height == old bitmap.height
  claim every p: Point {
    bitmap.pixel_set().has(p)
      == if p.y == y { has_pixel(row, p.x) } else { (old bitmap).pixel_set().has(p) }
  }

  stride = bitmap.words_per_row()
  bitmap.words.chunk(y, stride).copy_from(row)
}

inline fn shrink_row(full: Bitmap, y: Size, factor: Factor) -> List<u64> {
  claim every x: Int {
    has_pixel(result, x) == square_has_ink(full, Point { x, y }, factor)
  }

  inked_squares(inked_columns(full, y * factor, min((y + 1) * factor, full.height)), factor)
}

// Has a bit for each column with any ink in the rows `top..bottom`.
inline fn inked_columns(full: Bitmap, top: Size, bottom: Size) -> List<u64> {
  claim every x: Int { has_pixel(result, x) == has_ink(full, x, top, bottom) }

  var inked = List<u64>.filled(full.words_per_row(), 0)
  for y in top..bottom {
    invariant every x: Int { has_pixel(inked, x) == has_ink(full, x, top, y) }

    add_row(full.row(y), edit inked)
  }

  inked
}

inline fn add_row(row: [u64], edit inked: [u64]) {
  require row.size == inked.size
  claim every x: Int {
    has_pixel(inked, x) == (has_pixel(old inked, x) or has_pixel(row, x))
  }

  for at in 0..row.size { inked[at] |= row[at] }
}

// Has a bit for each square that has an inked column.
inline fn inked_squares(inked: [u64], factor: Factor) -> List<u64> {
  claim result.size == inked.size.ceil_div(factor)
  claim every square: Int {
    has_pixel(result, square) == is_marked(inked, 64 * inked.size, square, factor)
  }

  var squares = List<u64>.filled(inked.size.ceil_div(factor), 0)
  for at, word in inked {
    // The squares are marked for every pixel before this word, and then for `done` of its own.
    invariant every square: Int {
      has_pixel(squares, square) == is_marked(inked, 64 * at, square, factor)
    }

    var rest = word
    spec var done = 0
    while rest != 0 {
      invariant squares.size == inked.size.ceil_div(factor) and 0 <= done <= 64
      invariant every k in 0..64 { has_bit(rest, k) == (k >= done and has_bit(word, k)) }
      invariant every square: Int {
        has_pixel(squares, square) == is_marked(inked, 64 * at + done, square, factor)
      }

      proof bits.lowest_bit(rest)
      x = 64 * at + rest.trailing_zeros()
      prove has_pixel(inked, x)
      set_pixel(edit squares, x / factor)
      spec done = rest.trailing_zeros() + 1
      rest &= rest - 1
    }
  }

  squares
}

inline fn set_pixel(edit row: [u64], x: Size) {
  claim every other: Int {
    has_pixel(row, other) == (has_pixel(old row, other) or other == x)
  }

  row[x / 64] |= u64(1) << (x % 64)
}
