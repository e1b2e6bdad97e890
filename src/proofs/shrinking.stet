part of shrinking

// True if the squares `start..end` cover the pixels `from..to`, and no fewer would.
spec fn just_cover(start: Int, end: Int, from: Int, to: Int, factor: Int) -> Bool {
  start * factor <= from < (start + 1) * factor and (end - 1) * factor < to <= end * factor
}

// True if they're the same lines in the same order, each in the smallest box that covers it.
spec fn are_shrunk(small: [Bounds], full: [Bounds], factor: Int) -> Bool {
  small.size == full.size and every i, line in full {
    just_cover(small[i].left(), small[i].right(), line.left(), line.right(), factor)
      and just_cover(small[i].top(), small[i].bottom(), line.top(), line.bottom(), factor)
  }
}

// True if the box isn't empty, and is inside a page of this size.
spec fn is_on_page(line: Bounds, width: Int, height: Int) -> Bool {
  0 <= line.left() < line.right() <= width and 0 <= line.top() < line.bottom() <= height
}

spec fn has_ink(full: Bitmap, x: Int, top: Int, bottom: Int) -> Bool {
  any y in top..bottom { full.pixel_set().has(Point { x, y }) }
}

// True if the square at `p` on the small page has any ink on the full one.
spec fn square_has_ink(full: Bitmap, p: Point, factor: Int) -> Bool {
  any x in p.x * factor..(p.x + 1) * factor { has_ink(full, x, p.y * factor, (p.y + 1) * factor) }
}

spec fn has_pixel(row: [u64], x: Int) -> Bool {
  0 <= x < 64 * row.size and has_bit(row[x / 64], x % 64)
}

// True if one of the pixels before `end` is set, and is in this square.
spec fn is_marked(inked: [u64], end: Int, square: Int, factor: Factor) -> Bool {
  any x in 0..end { has_pixel(inked, x) and x / factor == square }
}
