// Reads single pixels of a scan, when most are near the one before.
import masks
import ./source { Source }
import ./survey { Survey, Tile, tile_height, tile_width }

// Tiles that the survey didn't keep are read a few at a time, side by side. If that has to be done
// very often, as on a speckled backdrop, they're read many at a time.
const few_tiles = 4
const many_tiles = 16
const many_loads = 8192

// Tiles are known by their column and course.
pub type Tiles {
  source: read Source,
  survey: read Survey,
  loaded: Map<(Int, Int), Tile> = Map(),
  loads: Size = 0,
  place: (Int, Int) = (-1, -1),
  current: Tile = [0; 512],
  buffer: List<u8> = [],
}

pub fn Tiles.new(source: Source, survey: Survey) -> Tiles { Tiles { source, survey } }

pub inline fn Tiles.gray(edit self, x: Size, y: Size) -> u8 {
  if @place != (x / tile_width, y / tile_height) { @move_to(x / tile_width, y / tile_height) }
  @current[y % tile_height * tile_width + x % tile_width]
}

// True if a pixel of the tile is one of eight in a line that are all lighter than `limit`.
pub fn Tiles.has_light_run(edit self, column: Size, course: Size, limit: u8) -> Bool {
  own = @lighter_than(limit, column, course)
  if own.all(row => row == 0) { return false }
  if own.any(row => has_eight_in_a_row(row)) { return true }

  // A run that goes down has some rows of this tile, and the other rows of the one above or below.
  (above, below) =
    (@lighter_than(limit, column, course - 1), @lighter_than(limit, column, course + 1))
  for first in 0..tile_height {
    var upper = u64.max_value(), lower = u64.max_value()
    for y in 0..tile_height {
      upper &= if y > first { above[y] } else { own[y] }
      lower &= if y >= first { own[y] } else { below[y] }
    }

    if upper | lower != 0 { return true }
  }

  (left, right) =
    (@lighter_than(limit, column - 1, course), @lighter_than(limit, column + 1, course))
  any y in 0..tile_height {
    crosses_in_a_run(left[y], own[y]) or crosses_in_a_run(own[y], right[y])
  }
}

fn has_eight_in_a_row(bits: u64) -> Bool {
  twos = bits & (bits >> 1)
  fours = twos & (twos >> 2)
  fours & (fours >> 4) != 0
}

fn crosses_in_a_run(left: u64, right: u64) -> Bool {
  has_eight_in_a_row((left >> 57) | ((right & 127) << 7))
}

// Returns a word for each of a tile's rows. A tile that's off the scan has no light pixels.
simd fn Tiles.lighter_than(edit self, limit: u8, column: Int, course: Int) -> [u64; 8] {
  var rows = [u64(0); 8]
  if 0 <= column * tile_width < @source.width and 0 <= course * tile_height < @source.height {
    @move_to(column, course)
    for y in 0..tile_height {
      grays = @current.chunk(y, tile_width)
      rows[y] = masks.bitmask_x64(k => grays[k] > limit)
    }
  }

  rows
}

fn Tiles.move_to(edit self, column: Size, course: Size) {
  if not @survey.copy_tile(column, course, edit @current) {
    if not @loaded.has((column, course)) { @load(column, course) }
    @current = @loaded.get((column, course)) else panic("the tile was just loaded")
  }

  @place = (column, course)
}

fn Tiles.load(edit self, column: Size, course: Size) {
  @loads += 1
  count = if @loads > many_loads { many_tiles } else { few_tiles }

  // There's room for what a ray needs, to go all the way down or across.
  room = 2 * count * @survey.courses.size + 3 * @source.width.ceil_div(tile_width)
  if @loaded.size > room { @loaded.clear() }

  first_column = column - column % count
  (left, top) = (first_column * tile_width, course * tile_height)
  width = min(count * tile_width, @source.width - left)
  var tiles = List<Tile>.filled(count, [0; 512]), grays = List<u8>.filled(count * tile_width, 0)
  for row in 0..min(tile_height, @source.height - top) {
    @source.read(left, top + row, edit grays[..width], edit @buffer)
    for index, edit tile in tiles {
      tile.chunk(row, tile_width).copy_from(grays.chunk(index, tile_width))
    }
  }

  for index, tile in tiles { @loaded[(first_column + index, course)] = tile }
}
