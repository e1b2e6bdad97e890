fn Run.paint(self, edit row: [u64]) {
  @each_word((at, mask) => { row[at] |= mask })
}

test "a row's runs are in order and apart, and paint that row" (row: List<u64>) {
  runs = runs_of(row)
  for i in 1..runs.size { expect runs[i - 1].end < runs[i].start }

  var painted = List<u64>.filled(row.size, 0)
  for run in runs { run.paint(edit painted) }
  expect painted == row
}

test "a run goes on through whole words, to the row's end" {
  expect runs_of([1 << 63, u64.max_value(), u64.max_value()]) == [Run { start: 63, end: 192 }]
}

test "a run covers its own pixels, and no others" {
  run = Run { start: each(0, 1, 63, 64), end: each(65, 128, 129, 192) }
  var row = [u64(0); 3]
  run.paint(edit row)
  for x in 0..192 {
    expect ((row[x / 64] >> (x % 64)) & 1 == 1) == (run.start <= x < run.end)
  }
}

test "runs touch at a corner, but not across a gap" {
  expect touching(runs_of([0b00100]), runs_of([0b01010]))
    == [Link { a: 0, b: 0 }, Link { a: 0, b: 1 }]
  expect touching(runs_of([0b00100]), runs_of([0b10001])) == []
}
