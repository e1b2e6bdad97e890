// Shares numbered jobs among the cores, when a job is cheaper if it follows the one before.
//
// Each core starts with an equal stretch of the jobs. One that runs out takes over the far end of
// the longest stretch that's left.
import cores

// The jobs `next..end`.
type Stretch { next: Int, end: Int }

spec fn Stretch.has(self, job: Int) -> Bool { @next <= job < @end }

// `given` has the jobs that have been given out.
type Stretches {
  by_worker: List<Stretch>,
  jump_cost: Size,
  count: Size,
  given: ProofOnly<List<Int>>,
}
  // No job is lost. Each has been given out, or is in some worker's stretch.
  claim every job in 0..@count {
    @given.has(job) or any stretch in @by_worker { stretch.has(job) }
  }

  // None is in two places.
  claim every stretch in @by_worker { 0 <= stretch.next <= stretch.end <= @count }
  claim every stretch in @by_worker {
    every job in @given { not stretch.has(job) }
  }
  claim every a, first in @by_worker {
    every b, second in @by_worker { a == b or first.is_apart_from(second) }
  }

spec fn Stretch.is_apart_from(self, other: Stretch) -> Bool {
  @next == @end or other.next == other.end or @end <= other.next or other.end <= @next
}

locked port Jobs = Stretches { next_for }

fn Stretches.next_for(edit self, worker: Size) -> Int? {
  require worker < @by_worker.size

  // No job is given out twice, whichever worker asks and whenever.
  claim if result is some(job) {
    0 <= job < @count and not (old @given).has(job) and @given == old @given + [job]
  } else {
    @given == old @given
  }

  // A worker is only sent away with an empty stretch, and no other can fill that. So once they have
  // all been sent away, every job has been given out.
  claim result is not none or @by_worker[worker].next == @by_worker[worker].end
  claim @count == old @count and @by_worker.size == (old @by_worker).size
  claim every other, stretch in old @by_worker {
    if other != worker and stretch.next == stretch.end { @by_worker[other] == stretch }
  }

  if @by_worker[worker].next == @by_worker[worker].end {
    longest = try @by_worker.find_max_by(stretch => stretch.end - stretch.next)
    Stretch { next, end } = @by_worker[longest]
    taken = (end - next + 1 - @jump_cost) / 2
    if taken <= 0 { return none }
    @by_worker[longest].end = end - taken
    @by_worker[worker] = Stretch { next: end - taken, end }
  }

  job = @by_worker[worker].next
  @by_worker[worker].next += 1
  @given = proof_only(@given + [job])
  job
}

// Returns the results of the jobs `0..count`, in order. Each worker has a state from `start`, which
// mustn't affect the results. Starting a new stretch takes about as long as `jump_cost` jobs.
pub inline fn map<S, R: Copy + Owned, E: Copy>(
  count: Size,
  jump_cost: Size,
  start: concurrent fn() -> S,
  work: concurrent fn(edit S, Int) -> R fails E,
) -> List<R> {
  workers = min(cores.count(), count.ceil_div(jump_cost + 1))
  with Jobs = Stretches(count, workers, jump_cost) {
    in_order(count, cores.map(List.filled_by(workers, worker => worker), worker => {
      var state = start(), done = List<(Int, R)>()
      while Jobs.next_for(worker) is some(job) { done.push((job, work(edit state, job))) }
      done
    }))
  }
}

fn Stretches.new(count: Size, workers: Size, jump_cost: Size) -> Stretches {
  require workers > 0 or count == 0
  claim result.count == count and result.given == []

  var by_worker = List<Stretch>(), next = 0
  for worker in 0..workers {
    invariant 0 <= next <= count and (worker < workers or next == count)
    invariant every job in 0..next {
      any stretch in by_worker { stretch.has(job) }
    }

    invariant every stretch in by_worker { 0 <= stretch.next <= stretch.end <= next }

    end = next + (count - next) / (workers - worker)
    by_worker.push(Stretch { next, end })
    next = end
  }

  Stretches { by_worker, jump_cost, count, given: proof_only([]) }
}

// The proofs above can't follow the workers' calls, so this checks that each job was done once.
fn in_order<R: Owned>(count: Size, take by_worker: List<List<(Int, R)>>) -> List<R> {
  var numbered = List<(Int, R)>(), results = List<R>()
  for done in take by_worker { numbered.append(done) }
  numbered.sort_by(pair => pair.0)
  is_each_once = numbered.size == count and every job, pair in numbered { pair.0 == job }
  if not is_each_once { panic("a job was lost, or done twice") }
  for pair in take numbered { results.push(take pair.1) }
  results
}
