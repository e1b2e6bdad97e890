// A rectangle of a scan, in memory.
import ./picture { Point }
import ./scan { Side }
import ./source { Source }

pub data Bounds { left: Size, top: Size, width: Side, height: Side }

pub fn Bounds.between(left: Int, top: Int, right: Int, bottom: Int) -> Bounds {
  require 0 <= left < right, 0 <= top < bottom

  Bounds { left, top, width: right - left, height: bottom - top }
}

pub fn Bounds.right(self) -> Size { @left + @width }

pub fn Bounds.bottom(self) -> Size { @top + @height }

// True if the pixel is inside, or no more than `margin` outside.
pub spec fn Bounds.reaches(self, p: Point, margin: Int) -> Bool {
  @left - margin <= p.x < @right() + margin and @top - margin <= p.y < @bottom() + margin
}

// Adds a margin on every side, as far as `limit` allows.
pub fn Bounds.grown(self, margin: Size, limit: Bounds) -> Bounds {
  Bounds.between(
    max(@left - margin, limit.left),
    max(@top - margin, limit.top),
    min(@right() + margin, limit.right()),
    min(@bottom() + margin, limit.bottom()),
  )
}

pub data Patch { bounds: Bounds, pixels: List<u8> }
  where pixels.size == bounds.width * bounds.height

pub fn Patch.new(scan: Source, bounds: Bounds) -> Patch {
  var pixels = List<u8>.filled(bounds.width * bounds.height, 0), buffer = List<u8>()
  for row in 0..bounds.height {
    scan.read(bounds.left, bounds.top + row, edit pixels.chunk(row, bounds.width), edit buffer)
  }

  Patch { bounds, pixels }
}

// Where a pixel of the scan is in `pixels`.
pub inline fn Patch.index(self, point: (Size, Size)) -> Int {
  (point.1 - @bounds.top) * @bounds.width + point.0 - @bounds.left
}
