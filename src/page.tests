import random
import ./drawings { bitmap_where, page_of }
import ./runs { runs_of }

fn any_bitmap(edit rng: random.Rng) -> Bitmap {
  percent = [1, 50, 99][rng.below(3)]
  bitmap_where(1 + rng.below(200), 1 + rng.below(150), (_, _) => rng.below(100) < percent)
}

test "any part of a page has the pixels that were stored, for any strip height" (seed: u32) {
  var rng = random.new(seed)
  bitmap = any_bitmap(edit rng)
  (left, top) = (rng.below(bitmap.width), rng.below(bitmap.height))
  (width, height) = (1 + rng.below(bitmap.width - left), 1 + rng.below(bitmap.height - top))
  var part = bitmap_where(width, height, (_, _) => true)
  page_of(bitmap, 1 + rng.below(150)).copy_to(left, top, edit part)
  expect part == bitmap_where(width, height, (x, y) => drawings.is_set(bitmap, left + x, top + y))
}

test "a row crosses one stroke for each of its runs, until they're erased" (seed: u32) {
  var rng = random.new(seed)
  bitmap = any_bitmap(edit rng)
  var page = page_of(bitmap, bitmap.height)
  erased = rng.below(bitmap.height)
  for at, word in bitmap.row(erased) {
    expect page.strips[0].take_runs(Pixels { y: erased, at, bits: word & ~(word >> 1) }) == word
  }

  expect page.crossings(0, List<Size>.filled(page.words_per_row(), 0), 0, page.height)
    == List.filled_by(
      page.height,
      y => u32(if y == erased { 0 } else { runs_of(bitmap.row(y)).size }),
    )
}
