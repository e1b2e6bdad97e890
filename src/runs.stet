// A bitmap's row as runs of set pixels, which are far fewer than the pixels.
part proofs/runs

import ./bits
import ./groups { Link }

// The pixels in columns `start..end`.
pub data Run { start: u32, end: u32 } where start < end

pub spec fn Run.has(self, x: Int) -> Bool { @start <= x < @end }

// True if the pixel in column `x` is set.
pub spec fn is_set(row: [u64], x: Int) -> Bool {
  opaque
  0 <= x < 64 * row.size and has_bit(row[x / 64], x % 64)
}

// True if the runs have the row's set pixels left of column `end`, and no others.
pub spec fn are_runs_of(runs: [Run], row: [u64], end: Int) -> Bool {
  is_in_order(runs)
    and (every run in runs {
      run.end <= end and every x in run.start..run.end { is_set(row, x) }
    })
    and every x in 0..end {
      if is_set(row, x) {
        any run in runs { run.has(x) }
      }
    }
}

pub fn runs_of(row: [u64]) -> List<Run> {
  claim are_runs_of(result, row, 64 * row.size)

  var runs = List<Run>(), start = 0, is_inside = false
  for at, word in row {
    // The runs so far are just those of the words before this one.
    invariant is_progress(runs, row, start, is_inside, 64 * at)

    var changes = word ^ ((word <<% 1) | u64(is_inside))
    spec var done = 64 * at
    proof find_changes(row, at)
    while changes != 0 {
      invariant 64 * at <= done <= 64 * at + 64
      invariant is_progress(runs, row, start, is_inside, done)
      invariant every k in 0..64 {
        has_bit(changes, k) == (64 * at + k >= done and is_change(row, 64 * at + k))
      }

      proof bits.lowest_bit(changes)
      x = at * 64 + changes.trailing_zeros()

      proof stays_alike(row, done, x)
      if is_inside { runs.push(Run { start: u32(start), end: u32(x) }) } else { start = x }
      is_inside = not is_inside
      changes &= changes - 1
      spec done = x + 1
    }

    proof stays_alike(row, done, 64 * at + 64)
  }

  if is_inside {
    runs.push(Run { start: u32(start), end: u32(row.size * 64) })
  }

  runs
}

// Visits the index of each word that the run is in, and the run's bits in that word.
pub inline fn Run.each_word(self, visit: fn(Int, u64)) {
  last = @end - 1
  var mask = u64.max_value() <<% (@start % 64)
  for at in @start / 64..last / 64 {
    visit(at, mask)
    mask = u64.max_value()
  }

  visit(last / 64, mask & (u64.max_value() >> (63 - last % 64)))
}

// Runs in neighboring rows touch if they share a column or meet at a corner.
pub spec fn touches(above: [Run], below: [Run], pair: Link) -> Bool {
  above.get(pair.a) is some(a)
    and below.get(pair.b) is some(b)
    and a.start <= b.end
    and b.start <= a.end
}

pub spec fn is_in_order(runs: [Run]) -> Bool {
  every j in 0..runs.size {
    every i in 0..j { runs[i].end < runs[j].start }
  }
}

// Returns the pairs of runs that touch, as positions in `above` and `below`.
pub fn touching(above: [Run], below: [Run]) -> List<Link> {
  claim every pair in result { touches(above, below, pair) }
  claim if is_in_order(above) and is_in_order(below) {
    every pair: Link {
      if touches(above, below, pair) { result.has(pair) }
    }
  }

  var pairs = List<Link>(), a: u32 = 0, b: u32 = 0
  while a < above.size and b < below.size {
    // Each pair that touches has been found, or is still ahead in both rows.
    invariant if is_in_order(above) and is_in_order(below) {
      every pair: Link {
        if touches(above, below, pair) { pairs.has(pair) or (pair.a >= a and pair.b >= b) }
      }
    }

    if above[a].start <= below[b].end and below[b].start <= above[a].end {
      pairs.push(Link { a, b })
    }

    // The run that ends first can't touch anything further right.
    if above[a].end < below[b].end { a += 1 } else { b += 1 }
  }

  pairs
}
