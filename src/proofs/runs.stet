part of runs

// The columns before `done` are in `runs`, or in the unfinished run from `start` on.
spec fn is_progress(runs: [Run], row: [u64], start: Int, is_inside: Bool, done: Int) -> Bool {
  end = if is_inside { start } else { done }
  is_inside == is_set(row, done - 1)
    and (if is_inside {
      0 <= start < done and every x in start..done { is_set(row, x) }
    })
    and are_runs_of(runs, row, end)
    and every run in runs { run.end < end }
}

spec fn is_change(row: [u64], x: Int) -> Bool { is_set(row, x) != is_set(row, x - 1) }

proof fn stays_alike(row: [u64], from: Int, to: Int) {
  require every x in from..to { not is_change(row, x) }
  claim every x in from..to { is_set(row, x) == is_set(row, from - 1) }
  decreases to - from

  if from < to { stays_alike(row, from, to - 1) }
}

proof fn find_changes(row: [u64], at: Int) {
  require 0 <= at < row.size
  claim every k in 0..64 {
    has_bit(row[at] ^ ((row[at] <<% 1) | u64(is_set(row, 64 * at - 1))), k)
      == is_change(row, 64 * at + k)
  }
}
