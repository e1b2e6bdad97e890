// A rectangle of a scan, in memory.
import ./bounds { Bounds }
import ./source { Source }

pub data Patch { bounds: Bounds, pixels: List<u8> }
  where pixels.size == bounds.width() * bounds.height()

pub fn Patch.new(scan: Source, bounds: Bounds) -> Patch {
  var pixels = List<u8>.filled(bounds.width() * bounds.height(), 0), buffer = List<u8>()
  for row in 0..bounds.height() {
    scan.read(
      bounds.left(),
      bounds.top() + row,
      edit pixels.chunk(row, bounds.width()),
      edit buffer,
    )
  }

  Patch { bounds, pixels }
}

// Where a pixel of the scan is in `pixels`.
pub inline fn Patch.index(self, point: (Size, Size)) -> Int {
  (point.1 - @bounds.top()) * @bounds.width() + point.0 - @bounds.left()
}
