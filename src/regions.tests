import random
import ./drawings { bitmap_where, is_set, page_of, pixels_of }

fn any_seam(edit rng: random.Rng, length: Int, first: Int, size: Int) -> List<Int> {
  (place, winding) = (first - 5 + rng.below(size + 10), 1 + rng.below(30))
  List.filled_by(length, _ => place + rng.below(winding))
}

test "however a page is divided, its parts have each pixel of ink once" (seed: u32) {
  var rng = random.new(seed)
  bitmap = bitmap_where(1 + rng.below(200), 1 + rng.below(150), (_, _) => rng.below(4) > 0)
  whole = page_of(bitmap, 1 + rng.below(150))
  var parts: List<Region> = [Region.whole(whole)]
  for _ in 0..rng.below(6) {
    part = parts.swap_remove(rng.below(parts.size))
    (first, second) = if rng.below(2) == 0 {
      part.side_by_side(any_seam(edit rng, part.height(), part.left(), part.width()))
    } else {
      part.stacked(any_seam(edit rng, part.width(), part.top(), part.height()))
    }

    parts.extend([first, second])
  }

  var counts = List.filled(bitmap.width * bitmap.height, 0)
  for part in parts {
    ink = pixels_of(part.cut_from(whole) else continue)
    for y in 0..ink.height {
      for x in 0..ink.width {
        counts[(part.top() + y) * bitmap.width + part.left() + x] += Int(is_set(ink, x, y))
      }
    }
  }

  expect counts
    == List.filled_by(counts.size, at => Int(is_set(bitmap, at % bitmap.width, at / bitmap.width)))
}

test "each part is no larger than it has to be" {
  (left, right) = Region.whole(page_of(Bitmap.blank(10, 3), 64)).side_by_side([4, 6, 5])
  expect (left.left(), left.width(), right.left(), right.width()) == (0, 6, 4, 6)

  (upper, lower) = right.stacked([1, 1, 1, 2, 2, 2])
  expect (upper.top(), upper.height(), lower.top(), lower.height()) == (0, 2, 1, 2)
}
