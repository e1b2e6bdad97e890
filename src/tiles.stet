// Reads single pixels of a scan, when most are near the one before.
part proofs/tiles

import masks
import ./pixel_sets { PixelSet, Point }
import ./source { Source }
import ./survey { LightRun, Survey, Tile, tile_height, tile_width }

// Tiles that the survey didn't keep are read a few at a time, side by side. If that has to be done
// very often, as on a speckled backdrop, they're read many at a time.
const few_tiles = 4
const many_tiles = 16
const many_loads = 8192

// Tiles are known by their column and course.
pub type Tiles {
  source: read Source,
  survey: read Survey,
  loaded: Map<(Int, Int), Tile> = Map(),
  loads: Size = 0,
  place: (Int, Int) = (-1, -1),
  current: Tile = [0; 512],
  buffer: List<u8> = [],
}

pub fn Tiles.new(source: Source, survey: Survey) -> Tiles { Tiles { source, survey } }

pub inline fn Tiles.gray(edit self, x: Size, y: Size) -> u8 {
  if @place != (x / tile_width, y / tile_height) { @move_to(x / tile_width, y / tile_height) }
  @current[y % tile_height * tile_width + x % tile_width]
}

// True if a pixel of the tile is one of eight in a line that are all lighter than `limit`.
pub fn Tiles.has_light_run(edit self, column: Size, course: Size, limit: u8) -> Bool {
  own = @lighter_than(limit, column, course)
  if is_blank(own) { return false }
  if own.any(row => has_eight_in_a_row(row)) { return true }

  Neighborhood {
    own,
    above: @lighter_than(limit, column, course - 1),
    below: @lighter_than(limit, column, course + 1),
    left: @lighter_than(limit, column - 1, course),
    right: @lighter_than(limit, column + 1, course),
  }.has_light_run()
}

// The light pixels of a tile, with a word for each row.
type LightRows = [u64; 8]

// True if these are the `light` pixels of that tile.
spec fn are_rows_of(rows: LightRows, light: PixelSet, column: Int, course: Int) -> Bool {
  every p: Point {
    (x, y) = (p.x - tile_width * column, p.y - tile_height * course)
    if light.has(p) and 0 <= x < tile_width and 0 <= y < tile_height { has_bit(rows[y], x) }
  }
}

// A run in some light pixels, which meets the tile in this column and course.
spec data TileSighting { light: PixelSet, run: LightRun, column: Int, course: Int }

spec fn TileSighting.is_in(self, own: LightRows) -> Bool {
  @run.is_in(@light)
    and @run.meets_tile(@column, @course)
    and are_rows_of(own, @light, @column, @course)
}

fn is_blank(own: LightRows) -> Bool {
  claim every seen: TileSighting {
    if seen.is_in(own) { not result }
  }

  own.all(row => row == 0)
}

// A tile and the four that share a side with it.
type Neighborhood {
  own: LightRows,
  above: LightRows,
  below: LightRows,
  left: LightRows,
  right: LightRows,
}

spec fn Neighborhood.shows(self, seen: TileSighting) -> Bool {
  seen.is_in(@own)
    and are_rows_of(@above, seen.light, seen.column, seen.course - 1)
    and are_rows_of(@below, seen.light, seen.column, seen.course + 1)
    and are_rows_of(@left, seen.light, seen.column - 1, seen.course)
    and are_rows_of(@right, seen.light, seen.column + 1, seen.course)
}

fn Neighborhood.has_light_run(self) -> Bool {
  // No tile that has a pixel of such a line is skipped.
  claim every seen: TileSighting {
    if @shows(seen) { result }
  } by {
    run_is_found(self, seen)
  }

  (any first in 0..tile_height { @runs_down_from(first) != 0 })
    or any y in 0..tile_height { @has_run_across(y) }
}

// The columns that are light from a row of the tile above, or from row `first` to the tile below.
fn Neighborhood.runs_down_from(self, first: Size) -> u64 {
  claim every x in 0..64 {
    if (every y in 0..tile_height {
      has_bit(if y > first { @above[y] } else { @own[y] }, x)
    })
        or every y in 0..tile_height {
          has_bit(if y >= first { @own[y] } else { @below[y] }, x)
        } {
      has_bit(result, x)
    }
  }

  var upper = u64.max_value(), lower = u64.max_value()
  for y in 0..tile_height {
    upper &= if y > first { @above[y] } else { @own[y] }
    lower &= if y >= first { @own[y] } else { @below[y] }
  }

  upper | lower
}

fn Neighborhood.has_run_across(self, y: Size) -> Bool {
  require y < tile_height

  has_eight_in_a_row(@own[y])
    or crosses_in_a_run(@left[y], @own[y])
    or crosses_in_a_run(@own[y], @right[y])
}

fn has_eight_in_a_row(bits: u64) -> Bool {
  claim every start in 0..57 {
    if every k in 0..8 { has_bit(bits, start + k) } { result }
  }

  twos = bits & (bits >> 1)
  fours = twos & (twos >> 2)
  fours & (fours >> 4) != 0
}

fn crosses_in_a_run(left: u64, right: u64) -> Bool {
  claim every start in 57..64 {
    if every k in 0..8 { has_bit(left, start + k) or has_bit(right, start + k - 64) } { result }
  }

  has_eight_in_a_row((left >> 57) | ((right & 127) << 7))
}

// Returns a word for each of a tile's rows. A tile that's off the scan has no light pixels.
simd fn Tiles.lighter_than(edit self, limit: u8, column: Int, course: Int) -> LightRows {
  var rows = [u64(0); 8]
  if 0 <= column * tile_width < @source.width and 0 <= course * tile_height < @source.height {
    @move_to(column, course)
    for y in 0..tile_height {
      grays = @current.chunk(y, tile_width)
      rows[y] = masks.bitmask_x64(k => grays[k] > limit)
    }
  }

  rows
}

fn Tiles.move_to(edit self, column: Size, course: Size) {
  if not @survey.copy_tile(column, course, edit @current) {
    if not @loaded.has((column, course)) { @load(column, course) }
    @current = @loaded.get((column, course)) else panic("the tile was just loaded")
  }

  @place = (column, course)
}

fn Tiles.load(edit self, column: Size, course: Size) {
  @loads += 1
  count = if @loads > many_loads { many_tiles } else { few_tiles }

  // There's room for what a ray needs, to go all the way down or across.
  room = 2 * count * @survey.courses.size + 3 * @source.width.ceil_div(tile_width)
  if @loaded.size > room { @loaded.clear() }

  first_column = column - column % count
  (left, top) = (first_column * tile_width, course * tile_height)
  width = min(count * tile_width, @source.width - left)
  var tiles = List<Tile>.filled(count, [0; 512]), grays = List<u8>.filled(count * tile_width, 0)
  for row in 0..min(tile_height, @source.height - top) {
    @source.read(left, top + row, edit grays[..width], edit @buffer)
    for index, edit tile in tiles {
      tile.chunk(row, tile_width).copy_from(grays.chunk(index, tile_width))
    }
  }

  for index, tile in tiles { @loaded[(first_column + index, course)] = tile }
}
