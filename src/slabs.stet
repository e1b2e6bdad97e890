// Walks down a page in upright slabs, one to a thread, to find things such as stems or shapes.
import parallel
import ./bitmap { Bitmap }
import ./bounds { Bounds }
import ./page { Page }

// A thread takes this many columns at a time, as well as its margins.
pub const slab_width = 4096

// This many rows are unpacked at a time.
const batch_rows = 64

// Some of a page's columns, from `left` on.
pub data Slab { page: read Page, left: Size, width: Size }

// Returns what `find_in` finds in each slab, from the left. It has to give the page's own columns.
//
// A slab goes on for `margin` columns into each neighbor, and keeps what has its middle short of
// those. So a thing that's up to twice as wide as the margin is found once, and whole. A wider one
// may be cut off.
pub fn find_all<T: Plain>(
  page: Page,
  margin: Size,
  find_in: pure fn(Slab) -> List<T>,
  box_of: pure fn(T) -> Bounds,
) -> List<T> {
  by_slab = parallel.filled_by(page.width.ceil_div(slab_width), index => {
    (start, end) = (index * slab_width, (index + 1) * slab_width)
    left = max(start - margin, 0)
    var found = find_in(Slab { page, left, width: min(end + margin, page.width) - left })
    found.retain(thing => start <= box_of(thing).center().0 < end)
    found
  })

  var all = List<T>()
  all.reserve(by_slab.sum(found => found.size))
  for found in take by_slab { all.append(found) }
  all
}

// Visits its rows from the top, a batch at a time. `visit` gets the page's row that a batch starts
// at, how many rows it has, and a bitmap of those and of the `extra_rows` below them.
pub inline fn Slab.each_batch(self, extra_rows: Size, visit: fn(Int, Int, Bitmap)) {
  var batch = Bitmap.blank(@width, batch_rows + extra_rows)
  for top in 0..@page.height by batch_rows {
    @page.copy_to(@left, top, edit batch)
    visit(top, min(batch_rows, @page.height - top), batch)
  }
}
