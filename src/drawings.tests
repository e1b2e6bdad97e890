// Helpers that let tests make and read bitmaps a pixel at a time.
import ./bitmap { Bitmap }
import ./page { Page, Strip }
import ./scan

pub fn bitmap_where(width: Int, height: Int, is_black: fn(Int, Int) -> Bool) -> Bitmap {
  var bitmap = Bitmap.blank(width, height)
  for y in 0..height {
    for x in 0..width {
      if is_black(x, y) {
        bitmap.words[y * width.ceil_div(64) + x / 64] |= u64(1) << (x % 64)
      }
    }
  }

  bitmap
}

// Sets the pixels whose character in the drawing is one of `set`.
pub fn bitmap_of(drawing: Str, set: Str = "#") -> Bitmap {
  rows = drawing.lines()
  bitmap_where(rows[0].size, rows.size, (x, y) => set.bytes.has(rows[y][x]))
}

pub fn is_set(bitmap: Bitmap, x: Int, y: Int) -> Bool {
  (bitmap.row(y)[x / 64] >> (x % 64)) & 1 == 1
}

pub fn page_of(bitmap: Bitmap, strip_rows: scan.Side) -> Page {
  strips = bitmap.words.chunks(strip_rows * bitmap.words_per_row()).map(words => {
    Strip(Bitmap { width: bitmap.width, height: words.size / bitmap.words_per_row(), words })
  })

  Page { width: bitmap.width, height: bitmap.height, strip_rows, strips }
}

pub fn pixels_of(page: Page) -> Bitmap {
  var bitmap = Bitmap.blank(page.width, page.height)
  page.copy_to(0, 0, edit bitmap)
  bitmap
}
