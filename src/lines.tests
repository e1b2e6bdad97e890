import random
import ./drawings { bitmap_of, bitmap_where }

test "a blank page has no lines" { expect find(Bitmap.blank(100, 100)) == [] }

test "dots belong to the line below them, and specks and rules to none" {
  page = bitmap_of("""
    ........................
    ..#...#.................
    ........................
    ..#.#.#.#...............
    ..#.#.#.#.............#.
    ..#.#.#.#...............
    ..#.#.#.#...............
    ........................
    ........................
    ...#.#..................
    ........................
    .#.#.#..................
    .#.#.#..................
    .#.#.#..................
    .#.#.#..................
    ........................
    ........................
    ........................
    ........................
    ........................
    ########################
    """)
  expect find(page) == [
    Line { left: 2, top: 1, right: 9, bottom: 7 },
    Line { left: 1, top: 9, right: 6, bottom: 15 },
  ]
}

test "two lines stay apart when a descender joins them" {
  page = bitmap_of("""
    #.#.#.#
    #.#.#.#
    #.#.#.#
    #.#.#.#
    ..#....
    ..#....
    #.#.#..
    #.#.#..
    #.#.#..
    #.#.#..
    """)
  expect find(page) == [
    Line { left: 0, top: 0, right: 7, bottom: 5 },
    Line { left: 0, top: 5, right: 5, bottom: 10 },
  ]
}

test "a ruled margin is no part of a line" {
  page = bitmap_where(120, 60, (x, y) => x == 2 or (x >= 40 and x % 4 == 0 and 10 <= y % 30 < 20))
  expect find(page) == [
    Line { left: 40, top: 10, right: 117, bottom: 20 },
    Line { left: 40, top: 40, right: 117, bottom: 50 },
  ]
}

test "whatever is on a page, each box is inside it" (seed: u32) {
  var rng = random.new(seed)
  width = 1 + rng.below(300)
  densities = List.filled_by(1 + rng.below(12), _ => rng.below(11).pow(2))
  page = bitmap_where(width, densities.size * 3, (_, y) => rng.below(100) < densities[y / 3])
  for line in find(page) {
    expect 0 <= line.left < line.right <= width and 0 <= line.top < line.bottom <= page.height
  }
}

test "tilted lines are told apart, though no blank row lies between them" {
  drop = each(-50, -23, 0, 9, 50)
  page = bitmap_where(641, 200, (x, y) => {
    level_y = y - 60 - drop * x / 640
    x % 5 == 0 and 0 <= level_y < 72 and level_y % 24 < 12
  })

  expect find(page) == [60, 84, 108].map(top => {
    Line { left: 0, top: top + min(drop, 0), right: 641, bottom: top + 12 + max(drop, 0) }
  })
}

test "tall accents aren't a line of their own" {
  page = bitmap_where(60, 20, (x, y) => (y < 5 and x % 12 == 0) or (7 <= y < 19 and x % 4 == 0))
  expect find(page) == [Line { left: 0, top: 0, right: 57, bottom: 19 }]
}

test "a scanner's level black border doesn't hide the tilt of the writing" {
  page = bitmap_where(641, 200, (x, y) => {
    level_y = y - 60 - 40 * x / 640
    y < 30 or (x % 5 == 0 and 0 <= level_y < 72 and level_y % 24 < 12)
  })

  expect find(page) == [60, 84, 108].map(top => Line { left: 0, top, right: 641, bottom: top + 52 })
}

test "scattered specks aren't a line" {
  expect find(bitmap_where(60, 20, (x, y) => 5 <= y < 11 and x % 30 == 5 * (y - 5))) == []
}
