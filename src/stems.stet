// Finds the strokes that run down a page, whatever their size. Letters are made of those, and so
// are upright rules and folds, but level ruling and specks aren't.
//
// Each pixel of ink ends a path, which goes down by a row and at most one column at each step. So a
// stem is followed straight through a rule or a strike, and never along it to the next letter.
import parallel
import ./bounds { Bounds }
import ./letters { min_body_height }
import ./page { Page }
import ./runs { Run, runs_of }
import ./slabs { Slab }

// `thickness` is how wide its ink usually is.
pub data Stem { box: Bounds, thickness: u32 }

pub fn Stem.height(self) -> Int { @box.height() }

// A path to a pixel, which has no rows if that's paper. It's `shown` in the rows where no
// level stroke hides it, and `ink` adds up its width in those. It's astray if it has stepped
// aside since it last showed, and so may just have spread along that stroke.
data Path {
  rows: u32 = 0,
  left: u32 = 0,
  right: u32 = 0,
  shown: u32 = 0,
  ink: u32 = 0,
  is_astray: Bool = false,
}

inline fn Path.extended(self, x: u32, run: Run, is_aside: Bool) -> Path {
  var path = if @rows == 0 { Path { left: x, right: x } } else { self }
  path.rows += 1

  // A bar that's no wider than the stem is tall is part of its letter. But it could be a bit of
  // tilted ruling, so only the near part counts.
  width = run.end - run.start
  reach = if width <= path.rows { path.rows / 3 } else { 0 }
  (left, right) = (x - min(x - run.start, reach), x + 1 + min(run.end - x - 1, reach))
  (path.left, path.right) = (min(path.left, left), max(path.right, right))
  is_shown = width <= 4 * max(Int(path.rows), min_body_height)
  path.is_astray = not is_shown and (path.is_astray or is_aside)
  if is_shown {
    (path.shown, path.ink) = (path.shown + 1, path.ink.saturating_add(width))
  }

  path
}

// A frayed rule has short paths that barely show, and a blot is about as thick as it's tall.
fn Path.stem(self, bottom: Int) -> Stem? {
  if @shown < max(min_body_height, @rows / 3) { return none }
  thickness = @ink / @shown
  if 10 * Int(thickness) > 7 * Int(@rows) { return none }
  Stem { box: Bounds.between(@left, bottom - @rows, @right, bottom), thickness }
}

// A stem is no wider than one letter.
const slab_margin = 256

// Returns them from the left, and then from the top.
pub fn find(page: Page) -> List<Stem> {
  var all = slabs.find_all(page, slab_margin, slab => stems_in(slab), stem => stem.box)
  parallel.sort_by_int(edit all, stem => (stem.box.left() << 31) + stem.box.top())
  all
}

fn stems_in(slab: Slab) -> List<Stem> {
  // The path to column `x` is at `x + 1`, so that each has two neighbors.
  var above = List.filled(slab.width + 2, Path {}), here = List.filled(slab.width + 2, Path {})
  var found = List<Stem>(), runs_above = List<Run>()
  slab.each_batch(0, (top, rows, batch) => {
    for y in 0..rows {
      runs = runs_of(batch.row(y))
      for run in runs { extend_paths(run, above, edit here) }
      for run in runs_above { end_paths(run, top + y, edit above, here, edit found) }
      swap(edit above, edit here)
      runs_above = runs
    }
  })

  for run in runs_above {
    end_paths(run, slab.page.height, edit above, here, edit found)
  }

  found.sort_by_int(stem => (stem.box.top() << 31) + stem.box.left())
  join_branches(edit found)
  for edit stem in found { stem.box = stem.box.moved_by(slab.left, 0) }
  found
}

// A stroke that forks has several ends, and a frayed rule has one at every bump. They all start in
// the same row, and overlap.
fn join_branches(edit stems: List<Stem>) {
  var count = 0
  for at in 0..stems.size {
    stem = stems[at]
    if count > 0 and stem.branches_from(stems[count - 1]) {
      edit last = stems[count - 1]
      if stem.height() > last.height() { last.thickness = stem.thickness }
      last.box = last.box.joined_with(stem.box)
    } else {
      stems[count] = stem
      count += 1
    }
  }

  stems.truncate(count)
}

fn Stem.branches_from(self, earlier: Stem) -> Bool {
  @box.top() == earlier.box.top() and @box.left() < earlier.box.right()
}

inline fn extend_paths(run: Run, above: [Path], edit here: [Path]) {
  for x in run.start..run.end {
    var longest = x + 1
    if above[x].rows > above[longest].rows { longest = x }
    if above[x + 2].rows > above[longest].rows { longest = x + 2 }

    // A letter that touches an upright rule keeps its own path.
    straight = above[x + 1]
    if straight.shown > 0 and above[longest].rows / 2 > straight.rows + min_body_height {
      longest = x + 1
    }

    here[x + 1] = above[longest].extended(u32(x), run, longest != x + 1)
  }
}

// Clears the run's paths, and keeps those that go no further. Neighbors of one length are one stem.
inline fn end_paths(run: Run, y: Int, edit paths: [Path], below: [Path], edit found: List<Stem>) {
  var ended = Path {}
  for x in run.start..run.end {
    path = replace(edit paths[x + 1], Path {})
    goes_on = below[x].rows | below[x + 1].rows | below[x + 2].rows != 0
    if goes_on or path.is_astray or path.rows != ended.rows {
      if ended.stem(y) is some(stem) { found.push(stem) }
      ended = Path {}
    }

    if goes_on or path.is_astray { continue }
    if ended.rows == 0 { ended = copy path }
    (ended.left, ended.right) = (min(ended.left, path.left), max(ended.right, path.right))
    is_clearer = (path.shown, ended.ink) > (ended.shown, path.ink)
    if is_clearer { (ended.shown, ended.ink) = (path.shown, path.ink) }
  }

  if ended.stem(y) is some(stem) { found.push(stem) }
}
