// Marks the rim of a leaf again, as if the leaf had been scanned bare.
//
// Only a window that has some backdrop in it is any different then. So the rest of the leaf keeps
// the marks that it got with the whole scan.
import masks
import ./backdrop { Backdrop }
import ./marks { Marker, Marks }
import ./patch { Bounds }
import ./sauvola { Thresholds }
import ./source { Source }
import ./survey { Survey }

// A leaf lies within `bounds`, which is the smallest rectangle that holds it.
pub data Leaf { scan: read Source, around: read Backdrop, bounds: Bounds, thresholds: Thresholds }

// What becomes of the whole scan's marks in a part of those bounds.
pub type Fate = kept | cleared | replaced

// A part starts at a whole word of the leaf's rows, and is as tall as its tier.
pub data Part { bounds: Bounds, fate: Fate }

// This limits the memory that each core needs.
const widest_part = 2048

// Cuts the rows `top..bottom` of the scan into parts, from left to right.
pub fn Leaf.parts_of_tier(self, top: Size, bottom: Size, survey: Survey) -> List<Part> {
  (width, height, radius) = (@scan.width, @scan.height, @thresholds.window / 2)
  (above, below) = (max(top - radius, 0), min(bottom + radius, height))
  (first_seen, last_seen) =
    (least(@around.left[top..bottom]), width - least(@around.right[top..bottom]))
  (first_clear, last_clear) =
    (most(@around.left[above..below]), width - most(@around.right[above..below]))
  (first_light, last_light) = survey.light_columns(top, bottom)

  var parts = List<Part>()
  for left in @bounds.left..@bounds.right() by 64 {
    right = min(left + 64, @bounds.right())
    (before, after) = (max(left - radius, 0), min(right + radius, width))
    is_covered = right <= first_seen
      or left >= last_seen
      or least(@around.top[left..right]) >= bottom
      or height - least(@around.bottom[left..right]) <= top
    is_unchanged = first_light <= left
      and right <= last_light
      and first_clear <= before
      and after <= last_clear
      and most(@around.top[before..after]) <= above
      and below <= height - most(@around.bottom[before..after])
    fate: Fate = if is_covered { :cleared } else if is_unchanged { :kept } else { :replaced }
    if edit parts.last() is some(last) and last.fate == fate and last.bounds.width < widest_part {
      last.bounds.width += right - left
    } else {
      parts.push(Part { bounds: Bounds.between(left, top, right, bottom), fate })
    }
  }

  parts
}

simd fn least(depths: [u32]) -> Int {
  var found = u32.max_value()
  for depth in depths { found = min(found, depth) }
  found
}

simd fn most(depths: [u32]) -> Int {
  var found: u32 = 0
  for depth in depths { found = max(found, depth) }
  found
}

// None of the marks is on the backdrop.
pub fn Leaf.mark(self, part: Bounds) -> Marks {
  radius = @thresholds.window / 2
  seen = part.grown(radius.round_up(marks.batch_rows), @bounds)
  patch = @around.painted_over(@scan, seen, radius)

  // The marker's columns have to start at a whole word, and no window reaches the padding.
  margin = (part.left - seen.left).round_up(64)
  padding = margin - (part.left - seen.left)
  var marker = Marker(padding + seen.width, seen.height, @thresholds)
  var marked = Marks.blank(part.width, part.height)
  marker.keep_to(margin, margin + part.width)
  marker.mark(
    part.top - seen.top,
    edit marked,
    (y, edit grays) => grays[padding..].copy_from(
      patch.pixels[patch.index((seen.left, seen.top + y))..][..seen.width]
    ),
    (_, _) => {},
  )

  clear_backdrop(@around, part, edit marked.ink.words[..], edit marked.strong.words[..])
  marked
}

// Some backdrop is still within the leaf's bounds if it's askew or ragged.
simd fn clear_backdrop(around: Backdrop, part: Bounds, edit ink: [u64], edit strong: [u64]) {
  (width, height, stride) = (around.top.size, around.left.size, part.width.ceil_div(64))
  for at in 0..stride {
    left = part.left + 64 * at
    var first_rows = [u32(0); 64], end_rows = [u32(0); 64]
    for k in 0..min(part.right() - left, 64) {
      (first_rows[k], end_rows[k]) = (around.top[left + k], u32(height - around.bottom[left + k]))
    }

    for row in 0..part.height {
      y = u32(part.top + row)
      on_leaf = masks.bitmask_x64(k => (first_rows[k] <= y) & (y < end_rows[k]))
        & ~pixels_before(around.left[y] - left)
        & pixels_before(width - around.right[y] - left)
      ink[row * stride + at] &= on_leaf
      strong[row * stride + at] &= on_leaf
    }
  }
}

// The pixels of a word that are left of column `x`, which may be outside it.
inline fn pixels_before(x: Int) -> u64 {
  if x >= 64 { u64.max_value() } else { (u64(1) << max(x, 0)) - 1 }
}
