// A rectangle of pixels, such as a leaf on its scan, or the box around a line, a shape or a stem.
import ./pixel_sets { Point }
import ./scan { Side }

// It's counted from the top left, and ends just before `end_x` and `end_y`. A grainy page has many
// millions, so they're kept in 32 bits, and read as Ints so that a difference can be negative.
pub type Bounds { x: u32, y: u32, end_x: u32, end_y: u32 } where x < end_x, y < end_y

// The columns `left..right` of the rows `top..bottom`.
pub inline fn Bounds.between(left: Int, top: Int, right: Int, bottom: Int) -> Bounds {
  require 0 <= left < right, 0 <= top < bottom

  Bounds { x: u32(left), y: u32(top), end_x: u32(right), end_y: u32(bottom) }
}

pub fn Bounds.sized(left: Int, top: Int, width: Int, height: Int) -> Bounds {
  Bounds.between(left, top, left + width, top + height)
}

pub fn Bounds.left(self) -> Size { @x }

pub fn Bounds.top(self) -> Size { @y }

pub fn Bounds.right(self) -> Size { @end_x }

pub fn Bounds.bottom(self) -> Size { @end_y }

pub fn Bounds.width(self) -> Size { @end_x - @x }

pub fn Bounds.height(self) -> Size { @end_y - @y }

pub fn Bounds.center(self) -> (Int, Int) { (@left() + @width() / 2, @top() + @height() / 2) }

pub fn Bounds.moved_by(self, across: Int, down: Int) -> Bounds {
  Bounds.between(@left() + across, @top() + down, @right() + across, @bottom() + down)
}

pub fn Bounds.with_right(self, right: Int) -> Bounds {
  Bounds.between(@left(), @top(), right, @bottom())
}

pub inline fn Bounds.joined_with(self, other: Bounds) -> Bounds {
  Bounds {
    x: min(@x, other.x),
    y: min(@y, other.y),
    end_x: max(@end_x, other.end_x),
    end_y: max(@end_y, other.end_y),
  }
}

// True if the pixel is inside, or no more than `margin` outside.
pub spec fn Bounds.reaches(self, p: Point, margin: Int) -> Bool {
  @left() - margin <= p.x < @right() + margin and @top() - margin <= p.y < @bottom() + margin
}

// Adds a margin on every side, as far as `limit` allows.
pub fn Bounds.grown(self, margin: Size, limit: Bounds) -> Bounds {
  Bounds.between(
    max(@left() - margin, limit.left()),
    max(@top() - margin, limit.top()),
    min(@right() + margin, limit.right()),
    min(@bottom() + margin, limit.bottom()),
  )
}

// On the command line, it's written as LEFT,TOP,WIDTH,HEIGHT.
pub Bounds is Shown {
  fn text(self) -> Text { "{@left()},{@top()},{@width()},{@height()}" }
}

// No scan reaches this far. A rectangle that starts further off is read as starting here, so that
// it's still refused for being outside the scan, and not for how it's written.
const beyond_any_scan = 1 << 31

pub Bounds is FromText {
  misfit = "must be LEFT,TOP,WIDTH,HEIGHT in whole pixels, with a width and a height of at least 1"

  fn read(text: Str) -> Bounds? {
    [left, top, width, height] = text.split(',').map(part => part.parse_digits(10)) else return none
    Bounds.sized(
      min(try Size.of(try left), beyond_any_scan),
      min(try Size.of(try top), beyond_any_scan),
      try Side.of(try width),
      try Side.of(try height),
    )
  }
}
