// Shares numbered jobs among the cores, when a job is cheaper if it follows the one before.
//
// Each core starts with an equal stretch of the jobs. One that runs out takes over the far end of
// the longest stretch that's left.
import cores

// The jobs `next..end`.
type Stretch { next: Int, end: Int }

type Stretches { by_worker: List<Stretch>, jump_cost: Size }

locked port Jobs = Stretches { next_for }

fn Stretches.next_for(edit self, worker: Size) -> Int? {
  if @by_worker[worker].next == @by_worker[worker].end {
    longest = try @by_worker.find_max_by(stretch => stretch.end - stretch.next)
    Stretch { next, end } = @by_worker[longest]
    taken = (end - next + 1 - @jump_cost) / 2
    if taken <= 0 { return none }
    @by_worker[longest].end = end - taken
    @by_worker[worker] = Stretch { next: end - taken, end }
  }

  @by_worker[worker].next += 1
  @by_worker[worker].next - 1
}

// Returns the results of the jobs `0..count`, in order. Each worker has a state from `start`, which
// mustn't affect the results. Starting a new stretch takes about as long as `jump_cost` jobs.
pub inline fn map<S, R: Copy + Owned, E: Copy>(
  count: Size,
  jump_cost: Size,
  start: concurrent fn() -> S,
  work: concurrent fn(edit S, Int) -> R fails E,
) -> List<R> {
  workers = min(cores.count(), count.ceil_div(jump_cost + 1))
  with Jobs = Stretches(count, workers, jump_cost) {
    in_order(cores.map(List.filled_by(workers, worker => worker), worker => {
      var state = start(), done = List<(Int, R)>()
      while Jobs.next_for(worker) is some(job) { done.push((job, work(edit state, job))) }
      done
    }))
  }
}

fn Stretches.new(count: Size, workers: Size, jump_cost: Size) -> Stretches {
  by_worker = List.filled_by(workers, worker => Stretch {
    next: worker * count / workers,
    end: (worker + 1) * count / workers,
  })

  Stretches { by_worker, jump_cost }
}

fn in_order<R: Owned>(take by_worker: List<List<(Int, R)>>) -> List<R> {
  var numbered = List<(Int, R)>(), results = List<R>()
  for done in take by_worker { numbered.append(done) }
  numbered.sort_by(pair => pair.0)
  for pair in take numbered { results.push(take pair.1) }
  results
}
