import ./bitmap { Bitmap }
import ./drawings { Written, bitmap_where, bitmap_with, page_of, paint }

// The box around each phrase, and the height of its letters.
fn phrases_on(bitmap: Bitmap) -> List<(Bounds, Int)> {
  find(page_of(bitmap, 70)).phrases.map(phrase => {
    (phrase.pieces[0].joined_with(phrase.pieces[phrase.pieces.size - 1]), Int(phrase.height))
  })
}

fn phrases_of(lines: [Written]) -> List<(Bounds, Int)> {
  lines.map(line => (line.bounds(), line.height))
}

test "a phrase goes on past spaces and up a tilt, and ends at a wide gap" {
  slope = each(-9, 0, 9)
  lines = [
    Written { left: 10, top: 30, words: [4, 1, 5], slope },
    Written { left: 11, top: 56, words: [3], slope },
    Written { left: 67, top: 66, words: [1] },
  ]

  expect phrases_on(bitmap_with(200, 100, lines)) == phrases_of(lines)
}

test "each phrase has its own size of letters" {
  lines = [
    Written { left: 10, top: 10, words: [3, 3], height: 60 },
    Written { left: 11, top: 80, words: [9, 9, 9], height: 18 },
    Written { left: 12, top: 110, words: [2, 3], height: 9 },
  ]

  expect phrases_on(bitmap_with(600, 130, lines)) == phrases_of(lines)
}

test "upright rules are no phrase, and don't break one" {
  lines = [Written { left: 30, top: 40, words: [4, 4, 4] }]
  rules = [10, 14, 79, 250, 254].map(left => Bounds.sized(left, 5, 2, 75))
  var bitmap = bitmap_with(300, 100, lines)
  for rule in rules { paint(edit bitmap, rule) }
  expect phrases_on(bitmap) == phrases_of(lines)
  expect find(page_of(bitmap, 70)).rules == rules
}

test "a page with no words has no phrases" {
  expect phrases_on(bitmap_where(100, 100, (x, y) => x == 50 or y == 50)) == []
}
