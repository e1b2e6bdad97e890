// The latest rows of a scan, which are all that a window needs as it moves down.
import ./scan { Side }

// Each row is padded with zeros to a multiple of 64 pixels.
pub type Ring {
  pub readonly width: Side,
  pub readonly height: Side,
  pub readonly kept_rows: Side,
  pixels: List<u8>,  // The last row is always zeros.
}

pub fn Ring.new(width: Side, height: Side, most_rows: Side) -> Ring {
  kept_rows = min(most_rows, height)
  Ring { width, height, kept_rows, pixels: List.filled((kept_rows + 1) * width.round_up(64), 0) }
}

// Where to put row `y`, in place of the oldest.
pub fn Ring.room_for(self, y: Size) -> edit [u8] {
  @pixels.chunk(y % @kept_rows, @width.round_up(64))[..@width]
}

// A row that's off the scan is all zeros, so it adds nothing to a total.
pub fn Ring.row(self, y: Int) -> [u8] {
  @pixels.chunk(if 0 <= y < @height { y % @kept_rows } else { @kept_rows }, @width.round_up(64))
}

// Some rows of the scan, one after another. They can't go around the ring's end.
pub fn Ring.rows(self, top: Size, count: Size) -> [u8] {
  require top % @kept_rows + count <= @kept_rows

  @pixels[top % @kept_rows * @width.round_up(64)..][..count * @width.round_up(64)]
}
