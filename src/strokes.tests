import random
import ./drawings { bitmap_of, bitmap_where, follow }
import ./bitmap { Bitmap }

type Pixel = paper | faint | strong

fn marks_where(width: Int, height: Int, pixel_at: fn(Int, Int) -> Pixel) -> Marks {
  Marks {
    ink: bitmap_where(width, height, (x, y) => pixel_at(x, y) != :paper),
    strong: bitmap_where(width, height, (x, y) => pixel_at(x, y) == :strong),
  }
}

// The plain version floods outward from the strong pixels, and knows nothing of runs or strips.
fn plain_flood(pixels: [Pixel], width: Int, height: Int) -> Bitmap {
  var is_kept = pixels.map(pixel => pixel == :strong), waiting = List<Int>()
  for at, pixel in pixels {
    if pixel == :strong { waiting.push(at) }
  }

  while waiting.pop() is some(at) {
    for y in max(at / width - 1, 0)..min(at / width + 2, height) {
      for x in max(at % width - 1, 0)..min(at % width + 2, width) {
        near = y * width + x
        if pixels[near] == :faint and not is_kept[near] {
          is_kept[near] = true
          waiting.push(near)
        }
      }
    }
  }

  bitmap_where(width, height, (x, y) => is_kept[y * width + x])
}

test "the page is what a flood from the strong pixels reaches, for any strip height" (seed: u32) {
  var rng = random.new(seed)
  width = if rng.below(4) == 0 { 64 * (1 + rng.below(2)) } else { 1 + rng.below(140) }
  expect_plain_page(edit rng, width)
}

test "a page that's wide enough to be swept with vectors matches the flood" (seed: u32) {
  var rng = random.new(seed)
  width = 64 * (10 + rng.below(10)) - rng.below(2) * rng.below(64)
  expect_plain_page(edit rng, width)
}

fn expect_plain_page(edit rng: random.Rng, width: Int) {
  height = 1 + rng.below(24)

  // Near 40% ink, the shapes are at their longest and most winding.
  ink_percent = if rng.below(2) == 0 { 40 } else { rng.below(101) }
  pixels: List<Pixel> = List.filled_by(width * height, _ => {
    if rng.below(100) >= ink_percent {
      :paper
    } else if rng.below(80) == 0 {
      :strong
    } else {
      :faint
    }
  })

  marks = marks_where(width, height, (x, y) => pixels[y * width + x])
  expected = plain_flood(pixels, width, height)
  for strip_rows in [1, 2, 3 + rng.below(8), height] {
    expect follow(marks, strip_rows) == expected
  }
}

test "every page of three by three pixels matches the flood" {
  for code in 0..3.pow(9) {
    pixels = List.filled_by(9, at => Pixel.all[code / 3.pow(at) % 3])
    marks = marks_where(3, 3, (x, y) => pixels[y * 3 + x])
    expected = plain_flood(pixels, 3, 3)
    expect follow(marks, 1) == expected and follow(marks, 2) == expected
  }
}

test "a stroke is followed up and down through the same strips, until it breaks" {
  drawing = """
    +++.+++.+++.ooo.o
    +.+.+.+.+.+.o.o.o
    +.+.+.+.+...o.o.o
    +.+.+.+.+.o.o.o.o
    #..+...+...o..ooo
    """
  marks = Marks { ink: bitmap_of(drawing, "#+o"), strong: bitmap_of(drawing) }
  expect follow(marks, each(1..=6)) == bitmap_of(drawing, "#+")
}

test "a hairline is kept across a thousand strips, from a strong pixel at either end" {
  strong_row = each(0, 999)
  marks = marks_where(3, 1000, (x, y) => {
    if x == 1 { :paper } else if x == 0 and y == strong_row { :strong } else { :faint }
  })

  expect follow(marks, 1) == bitmap_where(3, 1000, (x, _) => x == 0)
}

test "a strong dot of one pixel is kept wherever it is" {
  dot = (each(0, 63, 64, 69), each(0..5))
  marks = marks_where(70, 5, (x, y) => if (x, y) == dot { :strong } else { :paper })
  expect follow(marks, 2) == marks.strong
}
