// Helpers that let tests make and read bitmaps a pixel at a time, and draw scans.
import random
import ./bitmap { Bitmap }
import ./bounds { Bounds }
import ./marks { Marks }
import ./page { Page, Strip }
import ./scan { Scan, Side }
import ./strokes

pub fn bitmap_where(width: Int, height: Int, is_black: fn(Int, Int) -> Bool) -> Bitmap {
  var bitmap = Bitmap.blank(width, height)
  for y in 0..height {
    for x in 0..width {
      if is_black(x, y) {
        bitmap.words[y * width.ceil_div(64) + x / 64] |= u64(1) << (x % 64)
      }
    }
  }

  bitmap
}

// Sets the pixels whose character in the drawing is one of `set`.
pub fn bitmap_of(drawing: Str, set: Str = "#") -> Bitmap {
  rows = drawing.lines()
  bitmap_where(rows[0].size, rows.size, (x, y) => set.bytes.has(rows[y][x]))
}

pub fn is_set(bitmap: Bitmap, x: Int, y: Int) -> Bool {
  (bitmap.row(y)[x / 64] >> (x % 64)) & 1 == 1
}

pub fn page_of(bitmap: Bitmap, strip_rows: Side) -> Page {
  strips = bitmap.words.chunks(strip_rows * bitmap.words_per_row()).map(words => {
    Strip(Bitmap { width: bitmap.width, height: words.size / bitmap.words_per_row(), words })
  })

  Page { width: bitmap.width, height: bitmap.height, strip_rows, strips }
}

pub fn pixels_of(page: Page) -> Bitmap {
  var bitmap = Bitmap.blank(page.width, page.height)
  page.copy_to(0, 0, edit bitmap)
  bitmap
}

pub fn scan_where(width: Int, height: Int, gray_at: fn(Int, Int) -> Int) -> Scan {
  pixels = List.filled_by(width * height, at => u8(gray_at(at % width, at / width)))
  Scan { width, height, pixels }
}

// A line of square letters, which are two thirds as wide as they're tall. `words` has the number in
// each word, and a space is as wide as a letter is tall. The line drops `slope` rows in a hundred.
pub data Written { left: Int, top: Int, words: List<Int>, height: Int = 12, slope: Int = 0 }

pub fn Written.letters(self) -> List<Bounds> {
  var letters = List<Bounds>(), x = @left
  for count in @words {
    for _ in 0..count {
      top = @top + ((x - @left) * @slope + 50).floor_div(100)
      letters.push(Bounds.sized(x, top, 2 * @height / 3, @height))
      x += @height
    }

    x += 2 * @height / 3
  }

  letters
}

pub fn Written.bounds(self) -> Bounds {
  letters = @letters()
  letters[0].joined_with(letters[letters.size - 1])
}

// Lines that start at `left` and are `pitch` apart, each with the number of letters in its words.
pub fn paragraph(
  left: Int,
  top: Int,
  words: [List<Int>],
  pitch: Int = 26,
  height: Int = 12,
) -> List<Written> {
  List.filled_by(words.size, number => {
    Written { left, top: top + number * pitch, words: words[number], height }
  })
}

// A paragraph whose lines are one word each, of so many letters.
pub fn column(left: Int, top: Int, letters: [Int], height: Int = 12) -> List<Written> {
  paragraph(left, top, letters.map(count => List.filled(1, count)), 2 * height + 2, height)
}

pub fn paint(edit bitmap: Bitmap, box: Bounds, is_black: Bool = true) {
  for y in box.top()..box.bottom() { bitmap.fill(y, box.left(), box.right(), is_black) }
}

pub fn bitmap_with(width: Int, height: Int, lines: [Written]) -> Bitmap {
  var bitmap = Bitmap.blank(width, height)
  for letter in lines.flat_map(line => line.letters()) {
    pen = max(letter.height() / 6, 2)
    (left, top) = (letter.left() + pen, letter.top() + pen)
    paint(edit bitmap, letter)
    paint(
      edit bitmap,
      Bounds.between(left, top, letter.right() - pen, letter.bottom() - pen),
      false,
    )
  }

  bitmap
}

// A written leaf that lies askew on grainy cloth, and may run off any side. There are light and
// dark specks and blots anywhere.
pub fn any_scene(edit rng: random.Rng) -> Scan {
  (width, height) = [(700, 70), (300, 160), (70, 400), (20, 20)][rng.below(4)]
  (across, down) = (width - rng.below(width / 2 + 10), height - rng.below(height / 2 + 10))
  margins = List.filled_by(4, side => rng.below([across, down][side % 2] / 3 + 9) - 8)
  (cloth, grain, paper) = (rng.below(60), [0, 2, 6, 25][rng.below(4)], 70 + rng.below(180))
  (slope, raggedness) = (rng.below(2) * (rng.below(21) - 10), 1 + rng.below(2) * rng.below(6))
  bites = List.filled_by(across + down, _ => rng.below(raggedness))
  var pixels = List.filled_by(across * down, at => {
    (column, row) = (at % across, at / across)
    (x, y) =
      (column + slope * row / 100 + bites[row], row - slope * column / 300 + bites[down + column])
    is_leaf = margins[0] <= x < across - margins[2] and margins[1] <= y < down - margins[3]
    shade = if y % 18 < 8 and x % 7 < 2 { 3 } else if y % 18 == 4 or x % 31 == 0 { 7 } else { 10 }
    u8(
      (rng.below(2 * grain + 1) - grain + if is_leaf { paper * shade / 10 } else { cloth }).clamp(
        0,
        255,
      )
    )
  })

  for _ in 0..rng.below(3) * rng.below(8) {
    (left, top, gray) = (rng.below(across), rng.below(down), u8(rng.below(16).pow(2)))
    right = min(left + 1 + rng.below(11), across)
    for y in top..min(top + 1 + rng.below(11), down) {
      pixels[y * across + left..y * across + right].fill(gray)
    }
  }

  Scan { width: across, height: down, pixels }
}

// Returns the ink that the strokes module keeps, given marks that cover a whole page.
pub fn follow(marks: Marks, strip_rows: Side) -> Bitmap {
  Bitmap { width, height, .. } = marks.ink
  strip_words = strip_rows * marks.ink.words_per_row()
  traced = List.filled_by(height.ceil_div(strip_rows), index => {
    rows = min(strip_rows, height - index * strip_rows)
    var part = Marks {
      ink: Bitmap { width, height: rows, words: marks.ink.words.chunk_up_to(index, strip_words) },
      strong: Bitmap {
        width,
        height: rows,
        words: marks.strong.words.chunk_up_to(index, strip_words),
      },
    }

    strokes.trace(edit part)
  })

  pixels_of(strokes.join(traced, width, height, strip_rows))
}
