// Reads single pixels of a scan, when most are near the one before.
import ./source { Source }
import ./survey { Survey, Tile, tile_height, tile_width }

// Tiles that the survey didn't keep are read this many at a time, side by side.
const tiles_per_read = 4

// About two megabytes.
const tiles_to_keep = 4096

// Tiles are known by their column and course.
pub type Tiles {
  source: read Source,
  survey: read Survey,
  loaded: Map<(Int, Int), Tile> = Map(),
  place: (Int, Int) = (-1, -1),
  current: Tile = [0; 512],
  buffer: List<u8> = [],
}

pub fn Tiles.new(source: Source, survey: Survey) -> Tiles { Tiles { source, survey } }

pub inline fn Tiles.gray(edit self, x: Size, y: Size) -> u8 {
  if @place != (x / tile_width, y / tile_height) { @move_to(x / tile_width, y / tile_height) }
  @current[y % tile_height * tile_width + x % tile_width]
}

pub simd fn Tiles.lightest_in(edit self, column: Size, course: Size) -> u8 {
  @move_to(column, course)
  var lightest: u8 = 0
  for gray in @current { lightest = max(lightest, gray) }
  lightest
}

// Call this on moving to another part of the scan, or all of it may end up in memory.
pub fn Tiles.trim(edit self) {
  if @loaded.size > tiles_to_keep { @loaded.clear() }
}

fn Tiles.move_to(edit self, column: Size, course: Size) {
  if not @survey.copy_tile(column, course, edit @current) {
    if not @loaded.has((column, course)) { @load(column - column % tiles_per_read, course) }
    @current = @loaded.get((column, course)) else panic("the tile was just loaded")
  }

  @place = (column, course)
}

fn Tiles.load(edit self, first_column: Size, course: Size) {
  (left, top) = (first_column * tile_width, course * tile_height)
  width = min(tiles_per_read * tile_width, @source.width - left)
  var tiles = [[u8(0); 512]; tiles_per_read], grays = [u8(0); tiles_per_read * tile_width]
  for row in 0..min(tile_height, @source.height - top) {
    @source.read(left, top + row, edit grays[..width], edit @buffer)
    for index, edit tile in tiles {
      tile.chunk(row, tile_width).copy_from(grays.chunk(index, tile_width))
    }
  }

  for index, tile in tiles { @loaded[(first_column + index, course)] = tile }
}
