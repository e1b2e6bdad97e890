// The files that the command's tests give it, and the pages that they expect.
import ../drawings { bitmap_of, page_of, scan_where }
import ../netpbm

// # is strong ink, + is faint ink that connects to it, and o is faint ink that doesn't.
const drawing = """
  ....................
  ..#.................
  ....................
  ..#....#.......o....
  ..#....#.......o....
  ..#..++#.......o....
  ..#++..#............
  ..#....#+++.........
  ....................
  """

// Out of 127, the paper is 120, faint ink is 100 and strong ink is 50, which are all ASCII.
pub fn scan_file() -> Text {
  var file = "P5 20 9 127\n"
  for pixel in drawing.replace("\n", "").bytes {
    file.add(match pixel {
      '.' => "x"
      '#' => "2"
      else => "d"
    })
  }

  file
}

pub fn page_file(black: Str) -> List<u8> {
  var file = List<u8>()
  netpbm.encode(page_of(bitmap_of(drawing, black), 64), piece => file.extend(piece))
  file
}

pub const old_page = "P4\n1 1\n "

// It's wide enough to be left in its file. Each sample is one ASCII byte, or two that are alike.
pub fn wide_scan(kind: Str, white: Int, pixel_bytes: Int) -> Text {
  row = ("x".repeat(7 * pixel_bytes) + "F".repeat(3 * pixel_bytes)).repeat(30)
  "{kind} 300 20 #\n{white}\n{row.repeat(20)}"
}

// A PGM file whose samples go up to `white`.
pub fn pgm_where(width: Int, height: Int, white: Int, sample_at: fn(Int, Int) -> Int) -> List<u8> {
  concat(["P5\n{width} {height}\n{white}\n", scan_where(width, height, sample_at).pixels])
}
