import random
import ./drawings { bitmap_of, bitmap_where, is_set, page_of, pixels_of }

fn shrunk(full: Bitmap, factor: Factor, strip_rows: Int = 64) -> Bitmap {
  pixels_of(shrink_page(page_of(full, strip_rows), factor))
}

// Looks at each square a pixel at a time.
fn plain_shrunk(full: Bitmap, factor: Int) -> Bitmap {
  (width, height) = ((full.width + factor - 1) / factor, (full.height + factor - 1) / factor)
  bitmap_where(width, height, (column, row) => {
    for y in row * factor..min((row + 1) * factor, full.height) {
      for x in column * factor..min((column + 1) * factor, full.width) {
        if is_set(full, x, y) { return true }
      }
    }

    false
  })
}

test "a dot and a hairline are kept, even in the partial squares at the edges" {
  full = bitmap_of("""
    ###.........#
    ###..........
    ###..........
    .......#.....
    ........#....
    .........#...
    .#........#..
    """)
  expect shrunk(full, 3) == bitmap_of("#...#\n..##.\n#..#.")
}

test "a page that's all ink stays black, and one that's all paper stays white" {
  (factor, is_black) = (each(1..=64), each(true, false))
  expect shrunk(bitmap_where(131, 67, (_, _) => is_black), factor)
    == bitmap_where(131.ceil_div(factor), 67.ceil_div(factor), (_, _) => is_black)
}

test "a square is black exactly when it has ink, for any strip height" (seed: u32, factor: Factor) {
  var rng = random.new(seed)

  // The wide one is more than a word across, even when it's shrunk.
  (width, height) = [(200, 150), (100 * factor, 3 * factor)][rng.below(2)]
  var full = Bitmap.blank(1 + rng.below(width), 1 + rng.below(height))
  squares = full.width.ceil_div(factor) * full.height.ceil_div(factor)
  for _ in 0..rng.below(squares + 1) {
    x = rng.below(full.width)
    full.fill(rng.below(full.height), x, x + 1 + rng.below(2) * rng.below(3 * factor), true)
  }

  expect shrunk(full, factor, 1 + rng.below(150)) == plain_shrunk(full, factor)
}
