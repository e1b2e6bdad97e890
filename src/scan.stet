// A scanned page, as gray levels.

// A width or a height. Netpbm's own tools keep these in 32 signed bits.
pub type Side = Int where 1 <= it < 1 << 31

// The pixels go row by row from the top left. 0 is black, and 255 is white.
pub data Scan { width: Side, height: Side, pixels: List<u8> } where pixels.size == width * height

pub fn Scan.row(self, y: Size) -> [u8] {
  require y < @height
  claim result.size == @width

  @pixels[y * @width..(y + 1) * @width]
}
