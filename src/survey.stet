// Notes on the dark ground at a scan's sides, which are taken as its rows go by. With them, the
// search for a backdrop reads little of the scan again. They never change what it finds.
//
// The scan is cut into courses of 8 rows, and those into tiles of 64 columns.
import ./ring { Ring }
import ./scan { Side }

pub const tile_width = 64
pub const tile_height = 8

// Its pixels go row by row, and any that are off the scan are 0.
pub type Tile = [u8; 512]

// A backdrop is about gray 48 or darker, and this leaves room for its grain.
pub const lightest_backdrop: u8 = 64

// A band is judged by about this many rays, so that a scan with no backdrop costs almost nothing.
pub const probe_count = 256

// The dark ground ends at this many light tiles in a row, which is more than a speck can touch.
const light_tiles = 3

// A tile's level is at least the gray of its lightest aligned run of four pixels, across or down,
// where a run is as dark as its darkest pixel. `kept` has the tiles where the dark ground ends, by
// their columns. If the whole course is dark, `probed` has evenly spaced grays from each row.
// `light` is the range of tiles that's between the dark ground on the two sides.
pub type Course {
  pub readonly light: (Int, Int) = (0, 0),
  levels: List<u8>,
  kept: List<(Int, Tile)> = [],
  probed: List<u8> = [],
}

// The ring has to hold the course's rows.
pub simd fn Course.new(top: Size, ring: Ring) -> Course {
  rows = List.filled_by(tile_height, row => ring.row(top + row))
  count = ring.width.ceil_div(tile_width)
  var course = Course { levels: List.filled(count, 255) }
  for (start, inward) in [(0, 1), (count - 1, -1)] {
    var column = start, light = 0
    while 0 <= column < count and light < light_tiles {
      course.levels[column] = level_of(rows, column)
      light = if course.levels[column] > lightest_backdrop { light + 1 } else { 0 }
      column += inward
    }

    if light < light_tiles {
      step = ring.width.ceil_div(probe_count)
      for row in rows {
        for x in 0..ring.width by step { course.probed.push(row[x]) }
      }

      break
    }

    edge = column - light_tiles * inward
    if inward > 0 { course.light.0 = edge } else { course.light.1 = edge + 1 }
    course.kept.reserve(6 - course.kept.size)
    for near in max(edge - 1, 0)..min(edge + 2, count) {
      course.kept.push((near, tile_of(rows, near)))
    }
  }

  course
}

inline fn tile_of(rows: [[u8]], column: Size) -> Tile {
  var tile = [u8(0); 512]
  for y in 0..tile_height {
    tile.chunk(y, tile_width).copy_from(rows[y].chunk(column, tile_width))
  }

  tile
}

inline fn level_of(rows: [[u8]], column: Size) -> u8 {
  var lightest = [u8(0); 64], level: u8 = 0
  for half in 0..2 {
    var down = [u8(255); 64]
    for y in 0..4 {
      part = rows[4 * half + y].chunk(column, tile_width)
      var grays = [u8(0); 64], twos = [u8(0); 64]
      for k in 0..64 { grays[k] = part[k] }
      for k in 0..64 { down[k] = min(down[k], grays[k]) }
      for k in 0..64 { twos[k] = min(grays[k], grays[k ^ 1]) }
      for k in 0..64 { lightest[k] = max(lightest[k], min(twos[k], twos[k ^ 2])) }
    }

    for k in 0..64 { lightest[k] = max(lightest[k], down[k]) }
  }

  for k in 0..64 { level = max(level, lightest[k]) }
  level
}

pub data Survey { width: Side, courses: List<Course> }

// False if no pixel of the tile is one of eight in a line that are all lighter than `limit`. Such a
// line has an aligned run of four, in that tile or the next.
pub inline fn Survey.may_have_light_run(self, column: Size, course: Size, limit: u8) -> Bool {
  levels = @courses[course].levels[..]
  max(levels[max(column - 1, 0)], max(levels[column], levels[min(column + 1, levels.size - 1)]))
      > limit
    or @courses[max(course - 1, 0)].levels[column] > limit
    or @courses[min(course + 1, @courses.size - 1)].levels[column] > limit
}

// Returns false if the tile wasn't kept.
pub fn Survey.copy_tile(self, column: Size, course: Size, edit tile: Tile) -> Bool {
  kept = @courses[course].kept.first_where(pair => pair.0 == column) else return false
  tile = kept.1
  true
}

// The grays of row `y` in every `step`th column, if those were noted.
pub fn Survey.probed(self, y: Size, step: Side) -> [u8]? {
  grays = @courses[y / tile_height].probed[..]
  if grays.is_empty() or step != @width.ceil_div(probe_count) { return none }
  grays.chunk(y % tile_height, grays.size / tile_height)
}

// The range of the scan's columns that's light in all of the rows `top..bottom`.
pub fn Survey.light_columns(self, top: Size, bottom: Size) -> (Int, Int) {
  var first = 0, end = Int(@width)
  for course in @courses[top / tile_height..bottom.ceil_div(tile_height)] {
    (first, end) = (max(first, course.light.0 * tile_width), min(end, course.light.1 * tile_width))
  }

  (first, end)
}
