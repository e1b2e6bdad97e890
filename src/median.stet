// The weighted median, which is how every usual height is found.

// Returns the middle of some values, each of which is paired with its weight. There's none if they
// weigh nothing.
pub fn of(weighted: [(Int, Int)]) -> Int? {
  var remaining = weighted.sum(pair => pair.1) / 2
  for (value, weight) in weighted.sorted() {
    remaining -= weight
    if remaining < 0 { return value }
  }

  none
}

expect of([(30, 1), (10, 1), (20, 1)]) == 20
expect of([(10, 1), (20, 1), (30, 3)]) == 30
expect of([(10, 2), (20, 2)]) == 20
expect of([(10, 0)]) is none
