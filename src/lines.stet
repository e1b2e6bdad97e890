// Finds the lines of text on a clean page.
//
// Upright rules and pictures are erased, and the `tilt` of what's left is measured. That's leveled
// and cut into `bands`, `judging` keeps those that are lines, and `boxes` measures each of them.
import parallel
import ./bounds { Bounds }
import ./boxes
import ./judging
import ./leveling { Leveled }
import ./page { Page }
import ./pictures
import ./ruling
import ./runs { Run }
import ./tilt { Drops }
import ./writing

// The `page` has all the ink, `unruled` lacks its upright rules, and `unpictured` lacks its
// pictures too. Most pages have neither, and then all three are the same. Lines are looked for on
// the last, but letters may have been erased from it, so their boxes are measured with the others.
type Layers { page: read Page, unruled: read Page, unpictured: read Page, has_pictures: Bool }

// Returns the box around each line's ink, from the top line down.
pub fn find(page: Page) -> List<Bounds> {
  erased = ruling.erased(page)
  find_given(page, erased else page)
}

// The same, for a caller that has erased the upright rules itself.
pub fn find_given(page: Page, unruled: Page) -> List<Bounds> {
  first_drops = tilt.measure_drops(unruled)
  shifts = tilt.leveling_shifts(page, first_drops.rival else first_drops.best)
  erased = pictures.erased(unruled, shifts)
  layers = Layers {
    page,
    unruled,
    unpictured: erased else unruled,
    has_pictures: erased is not none,
  }

  // A picture sways the tilt.
  drops = if layers.has_pictures { tilt.measure_drops(layers.unpictured) } else { first_drops }
  at_likelier(drops, drop => layers.lines_at(drop))
}

// Takes the rival drop if it parts lines that the best one brings together, from a line's height
// apart.
fn at_likelier(drops: Drops, lines_at: fn(Int) -> List<Bounds>) -> List<Bounds> {
  found = lines_at(drops.best)
  rival = drops.rival else return found
  parted = lines_at(rival)
  if parted.size <= found.size { return found }
  heights = parted.map(line => line.height()).sorted()
  if (drops.best - rival).abs() >= heights[heights.size / 2] { parted } else { found }
}

fn Layers.lines_at(self, drop: Int) -> List<Bounds> {
  (page, unruled, unpictured) =
    (Leveled(@page, drop), Leveled(@unruled, drop), Leveled(@unpictured, drop))
  found = parallel.map(judging.lines_on(unpictured), line => {
    var span = try line.writing.span()

    // A picture may have taken the line's first or last letters with it.
    if @has_pictures and writing.find(unruled, line.band.body).span() is some(wider) {
      span = Run { start: min(span.start, wider.start), end: max(span.end, wider.end) }
    }

    boxes.around(line.band, span, unpictured, page)
  })

  found.filter_map(box => box)
}
