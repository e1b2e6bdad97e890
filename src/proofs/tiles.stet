part of tiles

proof fn run_down_is_found(tiles: Neighborhood, seen: TileSighting) {
  require tiles.shows(seen), seen.run.is_down
  claim any first in 0..tile_height { tiles.runs_down_from(first) != 0 }

  spec x = seen.run.start.x - tile_width * seen.column
  spec start = seen.run.start.y - tile_height * seen.course
  spec first = if start < 0 { start + 7 } else { start }
  if start < 0 {
    prove every y in 0..tile_height {
      has_bit(if y > first { tiles.above[y] } else { tiles.own[y] }, x)
    } by {
      prove seen.light.has(seen.run.point(if y > first { y - 8 - start } else { y - start }))
    }
  } else {
    prove every y in 0..tile_height {
      has_bit(if y >= first { tiles.own[y] } else { tiles.below[y] }, x)
    }
  }

  prove has_bit(tiles.runs_down_from(first), x)
}

proof fn run_across_is_found(tiles: Neighborhood, seen: TileSighting) {
  require tiles.shows(seen), not seen.run.is_down
  claim any y in 0..tile_height { tiles.has_run_across(y) }

  spec start = seen.run.start.x - tile_width * seen.column
  spec y = seen.run.start.y - tile_height * seen.course
  spec (left, own, right) = (tiles.left[y], tiles.own[y], tiles.right[y])

  row_has_run(left, own, right, start)
}

proof fn row_has_run(left: u64, own: u64, right: u64, start: Int) {
  require -7 <= start < 64
  require every k in 0..8 {
    has_bit(left, start + k + 64) or has_bit(own, start + k) or has_bit(right, start + k - 64)
  }

  claim has_eight_in_a_row(own) or crosses_in_a_run(left, own) or crosses_in_a_run(own, right)
}

proof fn run_is_found(tiles: Neighborhood, seen: TileSighting) {
  require tiles.shows(seen)
  claim (any first in 0..tile_height { tiles.runs_down_from(first) != 0 })
    or any y in 0..tile_height { tiles.has_run_across(y) }

  if seen.run.is_down { run_down_is_found(tiles, seen) } else { run_across_is_found(tiles, seen) }
}
