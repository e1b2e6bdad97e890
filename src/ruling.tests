import random
import ./drawings { Written, bitmap_where, bitmap_with, is_set, page_of, pixels_of }

fn without_rules(bitmap: Bitmap) -> Bitmap? {
  erased(page_of(bitmap, 70)).map(page => pixels_of(page))
}

test "a rule is at least 64 rows long, and 32 times as long as it's thick" {
  (thickness, length) = each((1, 64), (2, 64), (3, 96), (10, 320))
  (top, spare) = (each(0, 1, 17, 31), each(-1, 0))
  page =
    bitmap_where(100, 400, (x, y) => 60 <= x < 60 + thickness and top <= y < top + length + spare)
  if spare == 0 {
    expect without_rules(page) == Bitmap.blank(100, 400)
  } else {
    expect without_rules(page) is none
  }
}

test "any upright rules are erased, and the level ones and the letters beside them stay" (
  seed: u32,
) {
  var rng = random.new(seed)
  (thickness, lean, pitch) =
    (1 + rng.below(4), rng.below(2) * (rng.below(19) - 9), 20 + rng.below(30))
  (first, spacing) = (100 + rng.below(64), thickness + 2 + rng.below(40))
  letters = bitmap_with(400, 300, [Written { left: 10, top: 70, words: [2, 2] }])
  rest = bitmap_where(400, 300, (x, y) => y % pitch < thickness or is_set(letters, x, y))
  page = bitmap_where(400, 300, (x, y) => {
    across = x - first - lean * y / 100
    is_set(rest, x, y) or (0 <= across < 4 * spacing and across % spacing < thickness)
  })

  expect without_rules(page) == rest
}

test "a rule is followed through letters and across the threads' slabs, and they stay whole" {
  edge = 64 * slab_words
  written = [50, 150].map(top => Written { left: edge - 90, top, words: [4], height: 36 })
  letters = bitmap_with(edge + 100, 300, written)
  page = bitmap_where(edge + 100, 300, (x, y) => x == edge - 20 + y / 12 or is_set(letters, x, y))
  rest = without_rules(page) else panic("it has a rule")
  for y in 0..300 {
    for x in edge - 100..edge + 100 {
      if is_set(letters, x, y) { expect is_set(rest, x, y) }
      if not (50 <= y < 86 or 150 <= y < 186) { expect not is_set(rest, x, y) }
    }
  }
}
