// The files that the command's tests give it, and the pages that they expect.
import ../bitmap { Bitmap }
import ../drawings { bitmap_of, bitmap_where, is_set, page_of, scan_where }
import ../netpbm
import ../scan { Scan }

// # is strong ink, + is faint ink that connects to it, and o is faint ink that doesn't.
const drawing = """
  ....................
  ..#.................
  ....................
  ..#....#.......o....
  ..#....#.......o....
  ..#..++#.......o....
  ..#++..#............
  ..#....#+++.........
  ....................
  """

// Out of 127, the paper is 120, faint ink is 100 and strong ink is 50, which are all ASCII.
pub fn scan_file() -> Text {
  var file = "P5 20 9 127\n"
  for pixel in drawing.replace("\n", "").bytes {
    file.add(match pixel {
      '.' => "x"
      '#' => "2"
      else => "d"
    })
  }

  file
}

pub fn page_file(black: Str) -> List<u8> { pbm_of(bitmap_of(drawing, black)) }

pub const old_page = "P4\n1 1\n "

// It's wide enough to be left in its file. Each sample is one ASCII byte, or two that are alike.
pub fn wide_scan(kind: Str, white: Int, pixel_bytes: Int) -> Text {
  row = ("x".repeat(7 * pixel_bytes) + "F".repeat(3 * pixel_bytes)).repeat(30)
  "{kind} 300 20 #\n{white}\n{row.repeat(20)}"
}

// A PGM file whose samples go up to `white`.
pub fn pgm_where(width: Int, height: Int, white: Int, sample_at: fn(Int, Int) -> Int) -> List<u8> {
  concat(["P5\n{width} {height}\n{white}\n", scan_where(width, height, sample_at).pixels])
}

// Three lines of stems that fill 62 by 44 pixels, out of 126. Their ink is gray 40, which is as
// dark as a backdrop.
pub fn three_lines(x: Int, y: Int) -> Int {
  (left, right) = if y < 18 { (0, 62) } else if y < 36 { (0, 17) } else { (5, 62) }
  if left <= x < right and 0 <= y < 44 and x % 5 < 2 and y % 18 < 8 { 20 } else { 110 }
}

pub fn for_each_edge(draw: fn() -> Int) -> (Int, Int, Int, Int) { (draw(), draw(), draw(), draw()) }

// The page's file for this ink.
pub fn pbm_of(ink: Bitmap) -> List<u8> {
  var file = List<u8>()
  netpbm.encode(page_of(ink, 64), piece => file.extend(piece))
  file
}

// A line of square letters from column 12, which are 8 pixels wide and 12 tall.
pub fn is_letter(x: Int, y: Int, top: Int, count: Int) -> Bool {
  (across, down) = ((x - 12) % 12, y - top)
  is_inside = 12 <= x < 12 + 12 * count and across < 8 and 0 <= down < 12
  is_inside and not (2 <= across < 6 and 2 <= down < 10)
}

// It fills 110 by 92 pixels, out of 126. Its second line may be struck through.
pub fn draft(x: Int, y: Int, is_struck: Bool = false) -> Int {
  is_written = is_letter(x, y, 14, 7) or is_letter(x, y, 40, 6) or is_letter(x, y, 66, 3)
  if is_written or (is_struck and 12 <= x < 80 and 45 <= y < 47) { 20 } else { 110 }
}

pub const draft_boxes: List<List<Int>> = [[12, 14, 80, 12], [12, 40, 68, 12], [12, 66, 32, 12]]

pub fn blank_scan(last_sample: Str = "n") -> Text { "P5\n12 8\n126\n{"n".repeat(95)}{last_sample}" }

// A PGM or PPM file. Each gray is written as 1, 2, 3 or 6 equal bytes, which keeps its value in
// every format.
pub fn file_of(scan: Scan, pixel_bytes: Int) -> List<u8> {
  (kind, white) =
    (if pixel_bytes < 3 { 5 } else { 6 }, if pixel_bytes % 2 == 0 { 65_535 } else { 255 })
  samples = scan.pixels.flat_map(gray => List.filled(pixel_bytes, gray))
  concat(["P{kind} {scan.width} {scan.height} {white}\n", samples])
}

// A PGM file of this ink on plain paper, out of 126.
pub fn pgm_of(ink: Bitmap, ink_gray: Int = 20) -> List<u8> {
  pgm_where(ink.width, ink.height, 126, (x, y) => if is_set(ink, x, y) { ink_gray } else { 110 })
}

// Reads a page's file, without the program's own code.
pub fn ink_in(file: List<u8>?) -> Bitmap {
  (size, some(rows)) = (file else panic("a page"))[3..].cut('\n') else panic("a header")
  [width, height] = size.split(' ').filter_map(part => part.to_int()) else panic("a size")
  expect rows.size == height * width.ceil_div(8)
  bitmap_where(
    width,
    height,
    (x, y) => (rows[y * width.ceil_div(8) + x / 8] >> (7 - x % 8)) & 1 == 1,
  )
}
