// Marks the rim of a leaf again, as if the leaf had been scanned bare.
//
// Only a window that has some backdrop in it is any different then. So the rest of the leaf keeps
// the marks that it got with the whole scan.
import masks
import ./backdrop { Backdrop }
import ./bounds { Bounds }
import ./marks { Marker, Marks }
import ./pixel_sets { Point }
import ./sauvola { Thresholds }
import ./source { Source }
import ./survey { Survey }

// A leaf lies within `bounds`, which is the smallest rectangle that holds it.
pub data Leaf { scan: read Source, around: read Backdrop, bounds: Bounds, thresholds: Thresholds }
  where bounds.right() <= around.top.size, bounds.bottom() <= around.left.size

// What becomes of the whole scan's marks in a part of those bounds.
pub type Fate = kept | cleared | replaced

// A part starts at a whole word of the leaf's rows, and is as tall as its tier.
pub data Part { bounds: Bounds, fate: Fate }

// This limits the memory that each core needs.
const widest_part = 2048

// Cuts the rows `top..bottom` of the scan into parts, from left to right.
pub fn Leaf.parts_of_tier(self, top: Size, bottom: Size, survey: Survey) -> List<Part> {
  require top < bottom <= @bounds.bottom()

  claim fill_the_tier(result, @bounds.left(), @bounds.right(), top, bottom)
  claim every part in result { part.is_sound(@around, @thresholds.window / 2) }

  (width, height, radius) = (@around.top.size, @around.left.size, @thresholds.window / 2)
  (above, below) = (max(top - radius, 0), min(bottom + radius, height))
  (first_seen, last_seen) =
    (least(@around.left[top..bottom]), width - least(@around.right[top..bottom]))
  (first_clear, last_clear) =
    (most(@around.left[above..below]), width - most(@around.right[above..below]))
  (first_light, last_light) = survey.light_columns(top, bottom)

  var parts = List<Part>()
  for left in @bounds.left()..@bounds.right() by 64 {
    invariant fill_the_tier(parts, @bounds.left(), min(left, @bounds.right()), top, bottom)
    invariant every part in parts { part.is_sound(@around, radius) }

    right = min(left + 64, @bounds.right())
    (before, after) = (max(left - radius, 0), min(right + radius, width))
    is_covered = right <= first_seen
      or left >= last_seen
      or least(@around.top[left..right]) >= bottom
      or height - least(@around.bottom[left..right]) <= top
    is_unchanged = first_light <= left
      and right <= last_light
      and first_clear <= before
      and after <= last_clear
      and most(@around.top[before..after]) <= above
      and below <= height - most(@around.bottom[before..after])
    fate: Fate = if is_covered { :cleared } else if is_unchanged { :kept } else { :replaced }
    if edit parts.last() is some(last) and last.fate == fate and last.bounds.width() < widest_part {
      last.bounds = last.bounds.with_right(right)
    } else {
      parts.push(Part { bounds: Bounds.between(left, top, right, bottom), fate })
    }
  }

  parts
}

// The parts leave no gap, and don't overlap.
spec fn fill_the_tier(parts: [Part], left: Int, right: Int, top: Int, bottom: Int) -> Bool {
  (if parts.last() is some(last) { last.bounds.right() } else { left }) == right
    and every index in 0..parts.size {
      bounds = parts[index].bounds
      bounds.left() == (if index > 0 { parts[index - 1].bounds.right() } else { left })
        and (bounds.left() - left) % 64 == 0
        and bounds.top() == top
        and bounds.bottom() == bottom
    }
}

// Marks are wiped only from the backdrop, and kept only if their windows saw none of it.
spec fn Part.is_sound(self, around: Backdrop, radius: Int) -> Bool {
  every p: Point {
    (@fate is not :cleared or not @bounds.reaches(p, 0) or around.covers(p))
      and (@fate is not :kept or not @bounds.reaches(p, radius) or not around.covers(p))
  }
}

simd fn least(depths: [u32]) -> Int {
  claim every depth in depths { result <= depth }

  var found = u32.max_value()
  for depth in depths { found = min(found, depth) }
  found
}

simd fn most(depths: [u32]) -> Int {
  claim every depth in depths { result >= depth }

  var found: u32 = 0
  for depth in depths { found = max(found, depth) }
  found
}

// None of the marks is on the backdrop.
pub fn Leaf.mark(self, part: Bounds) -> Marks {
  claim if succeeds {
    every p: Point {
      if result.all_ink().has(p) {
        not @around.covers(Point { x: part.left() + p.x, y: part.top() + p.y })
      }
    }
  }

  radius = @thresholds.window / 2
  seen = part.grown(radius.round_up(marks.batch_rows), @bounds)
  patch = @around.painted_over(@scan, seen, radius)

  // The marker's columns have to start at a whole word, and no window reaches the padding.
  margin = (part.left() - seen.left()).round_up(64)
  padding = margin - (part.left() - seen.left())
  var marker = Marker(padding + seen.width(), seen.height(), @thresholds)
  var marked = Marks.blank(part.width(), part.height())
  marker.keep_to(margin, margin + part.width())
  marker.mark(
    part.top() - seen.top(),
    edit marked,
    (y, edit grays) => grays[padding..].copy_from(
      patch.pixels[patch.index((seen.left(), seen.top() + y))..][..seen.width()]
    ),
    (_, _) => {},
  )

  clear_backdrop(@around, part, edit marked)
  marked
}

// Some backdrop is still within the leaf's bounds if it's askew or ragged.
simd fn clear_backdrop(around: Backdrop, part: Bounds, edit marked: Marks) {
  require marked.ink.width == part.width(), marked.ink.height == part.height()

  claim is_cleared(around, part, old marked, marked, part.width().ceil_div(64), 0)

  spec before = marked
  (width, height, stride) = (around.top.size, around.left.size, part.width().ceil_div(64))
  for at in 0..stride {
    invariant is_cleared(around, part, before, marked, at, 0)

    left = part.left() + 64 * at
    count = min(part.right() - left, 64)
    var first_rows = [u32(0); 64], end_rows = [u32(0); 64]
    for k in 0..count {
      invariant every j in 0..64 {
        if j < k {
          left + j < width
            and first_rows[j] == around.top[left + j]
            and end_rows[j] == height - around.bottom[left + j]
        } else {
          end_rows[j] == 0
        }
      }

      (first_rows[k], end_rows[k]) = (around.top[left + k], u32(height - around.bottom[left + k]))
    }

    for row in 0..part.height() {
      invariant is_cleared(around, part, before, marked, at, row)

      y = u32(part.top() + row)
      on_leaf = masks.bitmask_x64(k => (first_rows[k] <= y) & (y < end_rows[k]))
        & ~pixels_before(around.left[y] - left)
        & pixels_before(width - around.right[y] - left)
      marked.ink.keep_only(row, at, on_leaf)
      marked.strong.keep_only(row, at, on_leaf)
    }
  }
}

// Up to row `row` of the column of words `at`, just the marks that are on the leaf are left.
spec fn is_cleared(
  around: Backdrop,
  part: Bounds,
  before: Marks,
  after: Marks,
  at: Int,
  row: Int,
) -> Bool {
  after.ink.width == part.width() and after.ink.height == part.height() and every p: Point {
    is_done = p.x / 64 < at or (p.x / 64 == at and p.y < row)
    stays = not is_done
      or (p.x < part.width()
        and not around.covers(Point { x: part.left() + p.x, y: part.top() + p.y }))
    after.ink.pixel_set().has(p) == (before.ink.pixel_set().has(p) and stays)
      and after.strong.pixel_set().has(p) == (before.strong.pixel_set().has(p) and stays)
  }
}

// The pixels of a word that are left of column `x`, which may be outside it.
inline fn pixels_before(x: Int) -> u64 {
  claim every k in 0..64 { has_bit(result, k) == (k < x) }

  if x >= 64 { u64.max_value() } else { (u64(1) << max(x, 0)) - 1 }
}
