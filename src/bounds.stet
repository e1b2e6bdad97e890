// Where a rectangle lies on a scan, in pixels from the top left.
import ./pixel_sets { Point }
import ./scan { Side }

pub data Bounds { left: Size, top: Size, width: Side, height: Side }

// On the command line, it's written as LEFT,TOP,WIDTH,HEIGHT.
pub Bounds is Shown {
  fn text(self) -> Text { "{@left},{@top},{@width},{@height}" }
}

pub Bounds is FromText {
  misfit = "must be LEFT,TOP,WIDTH,HEIGHT in whole pixels, with a width and a height of at least 1"

  fn read(text: Str) -> Bounds? {
    [left, top, width, height] = text.split(',').map(part => part.parse_digits(10)) else return none
    Bounds {
      left: try Size.of(try left),
      top: try Size.of(try top),
      width: try Side.of(try width),
      height: try Side.of(try height),
    }
  }
}

pub fn Bounds.between(left: Int, top: Int, right: Int, bottom: Int) -> Bounds {
  require 0 <= left < right, 0 <= top < bottom

  Bounds { left, top, width: right - left, height: bottom - top }
}

pub fn Bounds.right(self) -> Size { @left + @width }

pub fn Bounds.bottom(self) -> Size { @top + @height }

pub fn Bounds.center(self) -> (Int, Int) { (@left + @width / 2, @top + @height / 2) }

pub fn Bounds.joined_with(self, other: Bounds) -> Bounds {
  Bounds.between(
    min(@left, other.left),
    min(@top, other.top),
    max(@right(), other.right()),
    max(@bottom(), other.bottom()),
  )
}

// True if the pixel is inside, or no more than `margin` outside.
pub spec fn Bounds.reaches(self, p: Point, margin: Int) -> Bool {
  @left - margin <= p.x < @right() + margin and @top - margin <= p.y < @bottom() + margin
}

// Adds a margin on every side, as far as `limit` allows.
pub fn Bounds.grown(self, margin: Size, limit: Bounds) -> Bounds {
  Bounds.between(
    max(@left - margin, limit.left),
    max(@top - margin, limit.top),
    min(@right() + margin, limit.right()),
    min(@bottom() + margin, limit.bottom()),
  )
}
