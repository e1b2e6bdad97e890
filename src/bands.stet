// Cuts a page into bands of rows, any of which may be a line of text.
//
// A row through the middle of a line crosses many strokes, and a row between lines crosses few. So
// the page is cut at the valleys of that count. Strokes are counted and not pixels, so that a blot
// or a black margin weighs no more than a letter's stem.
import ./letters { min_body_height }
import ./leveling { Rows }

// The rows between two valleys. In a line of text, the body is as tall as the small letters. `peak`
// is the most strokes that a row crosses, and `crossings` adds up those of the body's rows.
pub data Band { rows: Rows, body: Rows, peak: Int, crossings: Int }

// A valley has at most a third as many crossings as the peaks on both sides.
pub const valley_ratio = 3

// The bands, from the top down, and each row's count after the two steps that lead to them.
pub data Banding { unfrayed: List<Int>, above_floors: List<Int>, bands: List<Band> }

// `counted` has the strokes that each row crosses. A rise for under `fewest_rows` rows is a fray.
pub fn cut(counted: [Int], fewest_rows: Size) -> Banding {
  unfrayed = without_frays(counted, fewest_rows)
  above_floors = without_floors(unfrayed)
  Banding { bands: cut_at_valleys(above_floors, unfrayed), unfrayed, above_floors }
}

// The grain frays a level edge, so that one row of a rule or a bar can cross more strokes than the
// letters do. So a count stands only as far as it's held for `rows` rows. Two strokes always
// stand, so that no thin mark goes unseen.
fn without_frays(crossings: [Int], rows: Size) -> List<Int> {
  var held = crossings.map(count => min(count, 2))
  for bottom in rows..=crossings.size {
    lowest = crossings[bottom - rows..bottom].min() else panic("there are some rows")
    for edit count in held[bottom - rows..bottom] { count = max(count, lowest) }
  }

  held
}

// Every row crosses a ruled margin, and a short line may not rise far enough above that. Such rules
// show as a flat floor between two bands, which goes on both ways for as long as the count allows.
//
// The module `ruling` has erased the long, slender rules by now, so this is for those that are too
// short or too thick to tell from letters by their shape. It can't take that module's place, since
// a level rule breaks the floor, and the upright ones between two of those then pass for a line.
fn without_floors(crossings: [Int]) -> List<Int> {
  bands = cut_at_valleys(crossings, crossings)
  var floors = List.filled(crossings.size, 0)
  for index in 1..bands.size {
    top = bands[index - 1].body.bottom
    gap = crossings[top..bands[index].body.top]
    lowest = gap.find_min_by(count => count) else continue
    is_flat = gap.count(count => count == gap[lowest]) >= max(gap.size / 8, min_body_height)
    if is_flat { floors[top + lowest] = gap[lowest] }
  }

  for y in 1..floors.size { floors[y] = max(floors[y], min(floors[y - 1], crossings[y])) }
  for y in reverse 0..floors.size - 1 {
    floors[y] = max(floors[y], min(floors[y + 1], crossings[y]))
  }

  List.filled_by(floors.size, y => crossings[y] - floors[y])
}

// Valleys are found without the floors, but they're cut where `all` the strokes are fewest, since a
// long descender can pass for a rule.
fn cut_at_valleys(crossings: [Int], all: [Int]) -> List<Band> {
  // The valley is the lowest ground since the peak.
  var bands = List<Band>(), top = 0, peak = 0, valley = 0, valley_start = 0, valley_end = 0
  for y, count in crossings {
    if peak > 0 and count > valley and min(peak, count) >= valley_ratio * valley {
      cut = valley_start + middle_of_lowest(all[valley_start..valley_end])
      bands.push(Band(crossings, Rows { top, bottom: cut }, peak))
      (top, peak) = (cut, 0)
    }

    if count > peak or count < valley { (valley, valley_start) = (count, y) }
    if count == valley { valley_end = y + 1 }
    peak = max(peak, count)
  }

  if peak > 0 {
    bands.push(Band(crossings, Rows { top, bottom: crossings.size }, peak))
  }

  bands
}

fn middle_of_lowest(counts: [Int]) -> Size {
  first = counts.find_min_by(count => count) else panic("a valley has a row")
  last = counts.find_last_where(count => count == counts[first]) else panic("the first matches")
  (first + last + 1) / 2
}

fn Band.new(crossings: [Int], rows: Rows, peak: Int) -> Band {
  var top = rows.top, bottom = rows.bottom
  while crossings[top] * valley_ratio <= peak { top += 1 }
  while crossings[bottom - 1] * valley_ratio <= peak { bottom -= 1 }
  Band { rows, body: Rows { top, bottom }, peak, crossings: crossings[top..bottom].sum() }
}
