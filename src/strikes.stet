// Finds the lines that are struck through.
//
// A row along a strike crosses just that one stroke, so it looks like the valley between two lines.
// But the letters' strokes are only hidden there. They run into the strike from above and come out
// below, which few do at a rule between lines.
import parallel
import ./bands { Band, valley_ratio }
import ./leveling { Leveled, Rows }
import ./runs { runs_of }

// At least this many rows of the letters have to show on each side. One could be a frayed edge.
const min_half_height = 2

// Strokes are followed this far into each half, which is past any fraying.
const followed_rows = 3

// The halves of a line's letters. The strike hides their strokes in the rows `covered`, and the
// rows `crossed` go a little further into each half.
pub data Strike { upper: Band, lower: Band, covered: Rows, crossed: Rows }

fn Strike.body(self) -> Rows { Rows { top: @upper.body.top, bottom: @lower.body.bottom } }

// Returns the crossings as they'd be without the strikes.
pub fn unstruck(counted: [Int], strikes: [Strike]) -> List<Int> {
  var crossings = copy counted
  for strike in strikes {
    strokes = max(counted[strike.crossed.top], counted[strike.crossed.bottom - 1])
    crossings[strike.covered.top..strike.covered.bottom].fill(strokes)
  }

  crossings
}

// Two lines that both touch a rule look just like a struck line of twice their height. And a rule
// along the edge of the small letters parts only a fringe from them, which joins them anyway.
pub fn Strike.halves_a_line(self, usual_height: Int?) -> Bool {
  usual = usual_height else return false
  is_along_edge = [(@upper, @lower), (@lower, @upper)].any(((letters, fringe)) => {
    3 * letters.body.height() >= 2 * usual and 3 * fringe.crossings <= letters.crossings
  })

  usual / 2 <= @body().height() <= 2 * usual and not is_along_edge
}

// Returns the places that look like a struck line, from the top down, whatever their height.
pub fn find(leveled: Leveled, counted: [Int]) -> List<Strike> {
  banding = bands.cut(counted, min_half_height)
  all = banding.bands[..]
  by_band = parallel.filled_by(all.size, index => {
    // The holes in a thick stroke can make small bands between the halves.
    lower = try all[index + 1..].first_where(band => valley_ratio * band.peak > all[index].peak)
    strike = try Strike.between(all[index], lower, banding.above_floors)
    if strike.is_drawn_on(leveled, counted) { strike } else { none }
  })

  lone_strikes(by_band.filter_map(strike => strike))
}

// Strokes that run through one bar after another are a grid or a picture.
fn lone_strikes(strikes: [Strike]) -> List<Strike> {
  var lone = List<Strike>(), earlier_bottom = 0
  for index, strike in strikes {
    Rows { top, bottom } = strike.body()
    meets_next = strikes.get(index + 1) is some(next) and next.body().top < bottom
    if earlier_bottom <= top and not meets_next { lone.push(strike) }
    earlier_bottom = max(earlier_bottom, bottom)
  }

  lone
}

// Two bands can be halves if neither has three times the other's strokes, and enough of them shows.
fn Strike.between(upper: Band, lower: Band, crossings: [Int]) -> Strike? {
  shown = upper.body.height() + lower.body.height()
  are_halves = valley_ratio * min(upper.peak, lower.peak) > max(upper.peak, lower.peak)
    and min(upper.body.height(), lower.body.height()) >= min_half_height
    and shown >= 2 * followed_rows
    and upper.body.gap_to(lower.body) <= 2 * shown
  if not are_halves { return none }

  (above, below) = (full_rows(upper, crossings), full_rows(lower, crossings))
  if above.gap_to(below) == 0 { return none }
  crossed = Rows {
    top: max(above.bottom - followed_rows, above.top),
    bottom: min(below.top + followed_rows, below.bottom),
  }

  Strike { upper, lower, covered: Rows { top: above.bottom, bottom: below.top }, crossed }
}

// From the first to the last row that crosses most of the band's strokes.
fn full_rows(band: Band, crossings: [Int]) -> Rows {
  var top = band.body.top, bottom = band.body.bottom
  while 3 * crossings[top] < 2 * band.peak { top += 1 }
  while 3 * crossings[bottom - 1] < 2 * band.peak { bottom -= 1 }
  Rows { top, bottom }
}

// True if the valley has a long stroke beside letters, and most of the strokes on each side run
// through it.
fn Strike.is_drawn_on(self, leveled: Leveled, counted: [Int]) -> Bool {
  (first, last, height) = (@crossed.top, @crossed.bottom - 1, @body().height())
  lowest = first + (counted[first..=last].find_min_by(count => count) else panic("it has rows"))
  if runs_of(leveled.row(lowest)).all(run => run.end - run.start < height) { return false }

  // Leveling cuts a tilted rule's edges into steps, which are far wider than a letter's strokes.
  widest = min(height, 4 * min(@upper.body.height(), @lower.body.height()))
  is_stepped =
    [@covered.top - 1, @covered.bottom].all(y => leveled.ink_in_row(y) > widest * counted[y])

  // Ruled margins run through any valley, so the strokes that still show there don't count.
  not is_stepped and [(first, last), (last, first)].all(((from, to)) => {
    2 * (strokes_reached(leveled, from, to) - counted[lowest]) > counted[to] - counted[lowest]
  })
}

// Counts the strokes of row `to` that can be reached from row `from`, by going through ink and at
// most one pixel aside for each row.
fn strokes_reached(leveled: Leveled, from: Size, to: Size) -> Int {
  var reached = leveled.row(from), y = from
  while y != to {
    y += (to - y).sign()
    var next = leveled.row(y)
    for at, edit word in next {
      (before, after) = (reached.get(at - 1) else 0, reached.get(at + 1) else 0)
      rightward = (reached[at] <<% 1) | (before >> 63)
      leftward = (reached[at] >> 1) | (after <<% 63)
      word &= reached[at] | rightward | leftward
    }

    reached = next
  }

  runs_of(reached).size
}
