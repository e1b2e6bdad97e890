import random
import ./bitmap { Bitmap }
import ./drawings { bitmap_of, bitmap_where, is_set, page_of }
import ./slabs { slab_width }

fn shapes_on(bitmap: Bitmap, thinnest: Size) -> List<Text> {
  find(page_of(bitmap, 70), thinnest).map(shape => "{shape}").sorted()
}

// Erases the shape that has this pixel, and returns its box.
fn take_shape(edit bitmap: Bitmap, x: Int, y: Int) -> Bounds {
  var box = Bounds.sized(x, y, 1, 1)
  var open: List<(Int, Int)> = [(x, y)]
  while open.pop() is some((left, top)) {
    is_inside = 0 <= left < bitmap.width and 0 <= top < bitmap.height
    if not is_inside or not is_set(bitmap, left, top) { continue }
    bitmap.fill(top, left, left + 1, false)
    box = box.joined_with(Bounds.sized(left, top, 1, 1))
    for near in 0..9 { open.push((left + near % 3 - 1, top + near / 3 - 1)) }
  }

  box
}

test "any page has the shapes that a plain flood fill finds" (seed: u32) {
  var rng = random.new(seed), expected = List<Text>()
  percent = 20 + rng.below(30)
  bitmap = bitmap_where(1 + rng.below(100), 1 + rng.below(150), (_, _) => rng.below(100) < percent)
  var rest = copy bitmap
  for y in 0..rest.height {
    for x in 0..rest.width {
      if not is_set(rest, x, y) { continue }
      box = take_shape(edit rest, x, y)
      if max(box.width(), box.height()) >= min_body_height { expected.push("{box}") }
    }
  }

  expect shapes_on(bitmap, 1) == expected.sorted()
}

test "letters on a thin rule are one shape with it, or else their own" {
  page = bitmap_of("""
    .##.......
    .##...###.
    .##...###.
    .##...###.
    ##########
    """)
  expect shapes_on(page, 1) == ["0,0,10,5"]
  expect shapes_on(page, 2) == ["1,0,2,5", "6,1,3,4"]
}

test "each word is found once, wherever it lies among the threads' slabs" {
  left = slab_width + each(-300, -150, -100, -50, 0)
  page = bitmap_where(2 * slab_width, 10, (x, y) => left <= x < left + 200 and y > 2)
  expect shapes_on(page, 1) == ["{left},3,200,7"]
}
