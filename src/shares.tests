import random
import tasks

test "each job is given out once, whichever worker asks next" (count: u8, seed: u32) {
  var rng = random.new(seed), given = List<Int>()
  var working = List.filled_by(1 + rng.below(8), worker => worker)
  var stretches = Stretches(count, working.size, rng.below(4))
  while not working.is_empty() {
    asker = rng.below(1 + rng.below(working.size))
    if stretches.next_for(working[asker]) is some(job) {
      given.push(job)
    } else {
      _ = working.remove(asker)
    }
  }

  expect given.sorted() == List.filled_by(count, job => Int(job))
}

test "the results are in order, though some workers are slower" {
  squares = map(
    30,
    0,
    () => 0,
    (edit _state, job) => {
      _ = tasks.sleep(if job < 8 { 1s } else { 1ms })
      job * job
    },
  )

  expect squares == List.filled_by(30, job => job * job)
}

test "workers that take turns in any order do each job once" (count: u8) {
  simulate(only: [], () => {
    jobs = map(
      count % 24,
      1,
      () => 0,
      (edit _state, job) => {
        _ = tasks.sleep(Duration.from_ms(job * count % 7))
        job
      },
    )

    expect cores.count() > 1
    expect jobs == List.filled_by(count % 24, job => job)
  })
}
