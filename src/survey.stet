// Notes on the dark ground at a scan's sides, which are taken as its rows go by. With them, the
// search for a backdrop reads little of the scan again. They never change what it finds.
//
// The scan is cut into courses of 8 rows, and those into tiles of 64 columns.
import ./pixel_sets { PixelSet, Point }
import ./ring { Ring }
import ./scan { Side }

pub const tile_width = 64
pub const tile_height = 8

// Its pixels go row by row, and any that are off the scan are 0.
pub type Tile = [u8; 512]

// A backdrop is about gray 48 or darker, and this leaves room for its grain.
pub const lightest_backdrop: u8 = 64

// A band is judged by about this many rays, so that a scan with no backdrop costs almost nothing.
pub const probe_count = 256

// The dark ground ends at this many light tiles in a row, which is more than a speck can touch.
const light_tiles = 3

// A tile's level is at least the gray of its lightest aligned run of four pixels, across or down,
// where a run is as dark as its darkest pixel. `kept` has the tiles where the dark ground ends, by
// their columns. If the whole course is dark, `probed` has evenly spaced grays from each row.
// `light` is the range of tiles that's between the dark ground on the two sides.
pub type Course {
  pub readonly light: (Int, Int) = (0, 0),
  levels: List<u8>,
  kept: List<(Int, Tile)> = [],
  probed: List<u8> = [],
}

spec fn gray_at(rows: [[u8]], x: Int, y: Int) -> u8 {
  if rows.get(y) is some(row) { row.get(x) else 0 } else { 0 }
}

// The darkest of four pixels, from `x` and `y` on.
spec fn run_across(rows: [[u8]], x: Int, y: Int) -> u8 {
  min(
    min(gray_at(rows, x, y), gray_at(rows, x + 1, y)),
    min(gray_at(rows, x + 2, y), gray_at(rows, x + 3, y)),
  )
}

spec fn run_down(rows: [[u8]], x: Int, y: Int) -> u8 {
  min(
    min(gray_at(rows, x, y), gray_at(rows, x, y + 1)),
    min(gray_at(rows, x, y + 2), gray_at(rows, x, y + 3)),
  )
}

spec fn is_level(level: u8, rows: [[u8]], column: Int) -> Bool {
  every y in 0..tile_height {
    every k in 0..tile_width {
      (k % 4 != 0 or run_across(rows, tile_width * column + k, y) <= level)
        and (y % 4 != 0 or run_down(rows, tile_width * column + k, y) <= level)
    }
  }
}

spec fn are_levels(levels: [u8], rows: [[u8]]) -> Bool {
  every column, level in levels { is_level(level, rows, column) }
}

// The ring has to hold the course's rows.
pub fn Course.new(top: Size, ring: Ring) -> Course {
  Course.of(List.filled_by(tile_height, row => ring.row(top + row)), ring.width)
}

simd fn Course.of(rows: [[u8]], width: Side) -> Course {
  claim result.levels.size == width.ceil_div(tile_width) and are_levels(result.levels, rows)

  count = width.ceil_div(tile_width)
  var course = Course { levels: List.filled(count, 255) }
  for (start, inward) in [(0, 1), (count - 1, -1)] {
    var column = start, light = 0
    while 0 <= column < count and light < light_tiles {
      course.levels[column] = level_of(rows, column)
      light = if course.levels[column] > lightest_backdrop { light + 1 } else { 0 }
      column += inward
    }

    if light < light_tiles {
      step = width.ceil_div(probe_count)
      for row in rows {
        for x in 0..width by step { course.probed.push(row[x]) }
      }

      break
    }

    edge = column - light_tiles * inward
    if inward > 0 { course.light.0 = edge } else { course.light.1 = edge + 1 }
    course.kept.reserve(6 - course.kept.size)
    for near in max(edge - 1, 0)..min(edge + 2, count) {
      course.kept.push((near, tile_of(rows, near)))
    }
  }

  course
}

inline fn tile_of(rows: [[u8]], column: Size) -> Tile {
  var tile = [u8(0); 512]
  for y in 0..tile_height {
    tile.chunk(y, tile_width).copy_from(rows[y].chunk(column, tile_width))
  }

  tile
}

inline fn level_of(rows: [[u8]], column: Size) -> u8 {
  claim is_level(result, rows, column)

  (upper, lower) = (lightest_runs(rows, column, 0), lightest_runs(rows, column, 4))
  var level: u8 = 0
  for k in 0..64 { level = max(level, max(upper[k], lower[k])) }

  level
}

// For each column of four rows of a tile, the lightest of the aligned runs that it's in.
inline fn lightest_runs(rows: [[u8]], column: Size, top: Size) -> [u8; 64] {
  spec left = tile_width * column
  claim every k in 0..64 { run_down(rows, left + k, top) <= result[k] }
  claim every y in top..top + 4 {
    every k in 0..64 { k % 4 != 0 or run_across(rows, left + k, y) <= result[k] }
  }

  var lightest = [u8(0); 64], down = [u8(255); 64]
  for y in 0..4 {
    invariant every k in 0..64 { run_down(rows, left + k, top) <= down[k] }

    part = rows[top + y].chunk(column, tile_width)
    var grays = [u8(0); 64]
    for k in 0..64 { grays[k] = part[k] }
    fours = darkest_of_fours(grays)

    for k in 0..64 { down[k] = min(down[k], grays[k]) }
    for k in 0..64 { lightest[k] = max(lightest[k], fours[k]) }
  }

  for k in 0..64 { lightest[k] = max(lightest[k], down[k]) }
  lightest
}

inline fn darkest_of_fours(grays: [u8; 64]) -> [u8; 64] {
  claim every k in 0..61 {
    k % 4 != 0 or result[k] == min(min(grays[k], grays[k + 1]), min(grays[k + 2], grays[k + 3]))
  }

  var twos = [u8(0); 64], fours = [u8(0); 64]
  for k in 0..64 { twos[k] = min(grays[k], grays[k ^ 1]) }
  for k in 0..64 { fours[k] = min(twos[k], twos[k ^ 2]) }
  fours
}

pub data Survey { width: Side, courses: List<Course> }

// Eight light pixels in a line, which a ray never takes for a speck.
pub spec data LightRun { start: Point, is_down: Bool }

pub spec fn LightRun.point(self, step: Int) -> Point {
  if @is_down {
    Point { x: @start.x, y: @start.y + step }
  } else {
    Point { x: @start.x + step, y: @start.y }
  }
}

pub spec fn LightRun.is_in(self, light: PixelSet) -> Bool {
  every step in 0..8 { light.has(@point(step)) }
}

pub spec fn LightRun.meets_tile(self, column: Int, course: Int) -> Bool {
  last = @point(7)
  @start.x / tile_width <= column <= last.x / tile_width
    and @start.y / tile_height <= course <= last.y / tile_height
    and @start.x >= 0
    and @start.y >= 0
}

// True if the levels were taken from a scan in which the `light` pixels are lighter than `limit`.
spec fn Survey.is_of(self, scan: [[[u8]]], light: PixelSet, limit: u8) -> Bool {
  scan.size == @courses.size
    and (every course, rows in scan { are_levels(@courses[course].levels, rows) })
    and every p: Point {
      if light.has(p) {
        0 <= p.y < tile_height * scan.size
          and 0 <= p.x < tile_width * @courses[p.y / tile_height].levels.size
          and gray_at(scan[p.y / tile_height], p.x, p.y % tile_height) > limit
      }
    }
}

// A run in a scan, whose rows are in courses.
spec data Sighting { scan: List<List<List<u8>>>, light: PixelSet, run: LightRun }

proof fn run_raises_a_level(
  survey: Survey,
  scan: [[[u8]]],
  light: PixelSet,
  limit: u8,
  run: LightRun,
) {
  spec step = (4 - (if run.is_down { run.start.y } else { run.start.x }) % 4) % 4
  spec p = run.point(step)

  require survey.is_of(scan, light, limit), run.is_in(light), run.start.x >= 0, run.start.y >= 0

  claim survey.courses.get(p.y / tile_height) is some(course)
    and course.levels.get(p.x / tile_width) is some(level)
    and level > limit

  spec rows = scan[p.y / tile_height]
  spec level = survey.courses[p.y / tile_height].levels[p.x / tile_width]
  prove is_level(level, rows, p.x / tile_width)
}

// False if no pixel of the tile is one of eight in a line that are all lighter than `limit`. Such a
// line has an aligned run of four, in that tile or the next.
pub inline fn Survey.may_have_light_run(self, column: Size, course: Size, limit: u8) -> Bool {
  // No tile that has a pixel of such a line is skipped.
  claim every sighting: Sighting {
    if @is_of(sighting.scan, sighting.light, limit)
        and sighting.run.is_in(sighting.light)
        and sighting.run.meets_tile(column, course) {
      result
    }
  } by {
    run_raises_a_level(self, sighting.scan, sighting.light, limit, sighting.run)
  }

  levels = @courses[course].levels[..]
  max(levels[max(column - 1, 0)], max(levels[column], levels[min(column + 1, levels.size - 1)]))
      > limit
    or @courses[max(course - 1, 0)].levels[column] > limit
    or @courses[min(course + 1, @courses.size - 1)].levels[column] > limit
}

// Returns false if the tile wasn't kept.
pub fn Survey.copy_tile(self, column: Size, course: Size, edit tile: Tile) -> Bool {
  kept = @courses[course].kept.first_where(pair => pair.0 == column) else return false
  tile = kept.1
  true
}

// The grays of row `y` in every `step`th column, if those were noted.
pub fn Survey.probed(self, y: Size, step: Side) -> [u8]? {
  grays = @courses[y / tile_height].probed[..]
  if grays.is_empty() or step != @width.ceil_div(probe_count) { return none }
  grays.chunk(y % tile_height, grays.size / tile_height)
}

// The range of the scan's columns that's light in all of the rows `top..bottom`.
pub fn Survey.light_columns(self, top: Size, bottom: Size) -> (Int, Int) {
  var first = 0, end = Int(@width)
  for course in @courses[top / tile_height..bottom.ceil_div(tile_height)] {
    (first, end) = (max(first, course.light.0 * tile_width), min(end, course.light.1 * tile_width))
  }

  (first, end)
}
