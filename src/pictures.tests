import random
import ./drawings { bitmap_where, page_of, pixels_of }
import ./plain/pictures as plain_pictures

test "lines, hatching and grain lose the same cells as in the plain version" (seed: u32) {
  var rng = random.new(seed)
  (width, height) = (1 + rng.below(500), 1 + rng.below(200))

  // Each part of the page has its own lines, which may fill their rows.
  parts =
    List.filled_by(6, _ => (8 + rng.below(80), 4 + rng.below(60), 3 + rng.below(20), rng.below(3)))
  (part_width, specks) = (90 + rng.below(100), rng.below(2) * rng.below(100))
  bitmap = bitmap_where(width, height, (x, y) => {
    (pitch, tall, spacing, slant) = parts[x / part_width]
    (y % pitch < tall and (x + slant * y) % spacing < 2) != (rng.below(1000) < specks)
  })

  step = rng.below(4)
  shifts = List.filled_by(bitmap.words_per_row(), at => Size(at * step))
  found = erased(page_of(bitmap, 1 + rng.below(150)), shifts).map(page => pixels_of(page))
  expect (found else bitmap) == plain_pictures.erased(bitmap, shifts)
}
