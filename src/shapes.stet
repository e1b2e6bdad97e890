// Finds the box around each connected shape on a page, such as a letter or a joined-up word.
import ./bounds { Bounds }
import ./letters { min_body_height }
import ./page { Page }
import ./runs { Run, runs_of }
import ./slabs { Slab }

// A shape may be a whole joined-up word, so it needs a wider margin than a stem does.
const slab_margin = 512

// It sees only the ink that's at least `thinnest` rows thick, and leaves out the smallest specks.
pub fn find(page: Page, thinnest: Size) -> List<Bounds> {
  slabs.find_all(page, slab_margin, slab => shapes_in(slab, thinnest), shape => shape)
}

simd fn shapes_in(slab: Slab, thinnest: Size) -> List<Bounds> {
  var sweep = Sweep {}
  slab.each_batch(thinnest - 1, (top, rows, batch) => {
    for y in 0..rows {
      var row = copy batch.row(y)
      for below in y + 1..y + thinnest {
        for at, word in batch.row(below) { row[at] &= word }
      }

      sweep.add_row(runs_of(row), top + y, top + y + thinnest)
    }

    sweep.set_aside_ended()
  })

  sweep.runs.clear()
  sweep.set_aside_ended()
  for edit shape in sweep.ended { shape = shape.moved_by(slab.left, 0) }
  sweep.ended
}

// `runs` are the last row's, each with its place in `open`. A shape that has run into another has
// that one as its leader, and any other leads itself.
type Sweep {
  runs: List<(Run, u32)> = [],
  open: List<Bounds> = [],
  leaders: List<u32> = [],
  ended: List<Bounds> = [],
}

// The runs are at least in the rows `top..bottom`.
inline fn Sweep.add_row(edit self, runs: [Run], top: Size, bottom: Size) {
  var first = 0
  @runs = runs.map(run => {
    var shape = Bounds.between(run.start, top, run.end, bottom)
    var owner = u32(@open.size)
    while first < @runs.size and @runs[first].0.end < run.start { first += 1 }
    for (above, place) in @runs[first..] {
      if above.start > run.end { break }
      leader = leader_of(edit @leaders, place)
      if owner == @open.size { owner = leader }
      (@leaders[leader], shape) = (owner, shape.joined_with(@open[leader]))
    }

    if owner == @open.size {
      @open.push(shape)
      @leaders.push(owner)
    } else {
      @open[owner] = shape
    }

    (run, owner)
  })
}

// Keeps open only the shapes that reach the last row, so that grain doesn't fill the memory.
fn Sweep.set_aside_ended(edit self) {
  var going_on = List<Bounds>(), places = List<u32?>.filled(@open.size, none)
  for edit run in @runs {
    leader = leader_of(edit @leaders, run.1)
    run.1 = places[leader] else u32(going_on.size)
    if run.1 == going_on.size { going_on.push(@open[leader]) }
    places[leader] = run.1
  }

  for at, shape in @open {
    has_ended = @leaders[at] == at and places[at] is none
    if has_ended and max(shape.width(), shape.height()) >= min_body_height { @ended.push(shape) }
  }

  @leaders = List.filled_by(going_on.size, at => u32(at))
  @open = going_on
}

inline fn leader_of(edit leaders: [u32], start: u32) -> u32 {
  var at = start
  while leaders[at] != at {
    leaders[at] = leaders[leaders[at]]
    at = leaders[at]
  }

  at
}
