import ./bitmap { Bitmap }
import ./drawings { bitmap_of, bitmap_where, page_of }
import ./slabs { slab_width }

// Each stem's left, top, width and height.
fn stems_on(bitmap: Bitmap) -> List<Text> { find(page_of(bitmap, 70)).map(stem => "{stem.box}") }

test "a stem can be upright or slanted, and takes in the near part of a bar" {
  page = bitmap_of("""
    #.......#..#....
    #......#...#....
    #.....#....#....
    #....#.....#....
    #...#......#####
    """)
  expect stems_on(page) == ["0,0,1,5", "4,0,5,5", "11,0,3,5"]
}

test "a strike doesn't cut stems or join them" {
  page = bitmap_where(100, 100, (x, y) => 64 <= y < 67 or (60 <= y < 72 and x % 40 is 10 | 11))
  expect stems_on(page) == ["10,60,2,12", "50,60,2,12", "90,60,2,12"]
}

test "an upright rule is one stem, though it leans and crosses the ruling" {
  page = bitmap_where(100, 200, (x, y) => y % 20 == 10 or x == 55 + y / 12)
  expect stems_on(page).size == 1 and find(page_of(page, 70))[0].height() == 200
}

test "specks, blots and ruling aren't stems, though the ruling is frayed or tilted" {
  page = bitmap_where(200, 100, (x, y) => match y {
    0..=2 => x % 5 == 0
    10..=19 => x % 20 < 10
    30 | 36 => x % 3 == 0
    31..=35 => true
    else => 0 <= y - 60 - x / 11 < 3
  })

  expect stems_on(page) == []
}

test "a stem takes in little of the tilted ruling that it stands on" {
  page = bitmap_where(100, 60, (x, y) => y == 40 + x / 11 or (x == 44 and 33 <= y < 45))
  expect stems_on(page).size == 1 and find(page_of(page, 70))[0].box.right() == 50
}

test "each stem is found once, wherever it lies among the threads' slabs" {
  first = each(0..7)
  page = bitmap_where(2 * slab_width + 10, 20, (x, y) => (x + y / 3) % 7 == first and 4 <= y < 16)
  found = find(page_of(page, 70)).filter(stem => stem.height() == 12)
  expect found.size >= page.width / 7 - 1
  for at in 1..found.size { expect found[at].box.left() == found[at - 1].box.left() + 7 }
}
