// Judges which of a page's bands are lines of text, by how they compare with the usual ones.
import parallel
import ./bands { Band }
import ./letters { densest_writing, min_body_height }
import ./leveling { Leveled, Rows }
import ./median
import ./strikes { unstruck }
import ./writing { Writing }

// A band that may be a line of text, and what's been measured to tell.
pub data Candidate { band: Band, writing: Writing, is_mostly_ruling: Bool, starts_blank: Bool }

// Returns those that are lines, from the top down. The valley that a struck line has along its
// middle is filled in first.
pub fn lines_on(leveled: Leveled) -> List<Candidate> {
  counted = leveled.crossings()
  possible = strikes.find(leveled, counted)
  var candidates = candidates_on(leveled, unstruck(counted, possible))

  // The usual height is only known once the struck lines are whole.
  usual = usual_body_height(candidates)
  fitting = possible.filter(strike => strike.halves_a_line(usual))
  if fitting != possible {
    candidates = candidates_on(leveled, unstruck(counted, fitting))
  }

  lines_among(candidates)
}

fn candidates_on(leveled: Leveled, counted: [Int]) -> List<Candidate> {
  banding = bands.cut(counted, min_body_height)
  parallel.map(banding.bands, band => {
    written = writing.find(leveled, band.body)
    Candidate {
      band,
      is_mostly_ruling: has_long_strokes(band, written.ink, leveled, banding.unfrayed),
      starts_blank: banding.unfrayed[band.rows.top] == 0,
      writing: written,
    }
  })
}

// Keeps the candidates that could be lines. The others hold dots, accents, rules or specks.
fn lines_among(candidates: [Candidate]) -> List<Candidate> {
  usual = usual_body_height(candidates)
  var lines = List<Candidate>(), others = List<Band>()
  for index, candidate in candidates {
    near = candidates[max(index - 1, 0)..min(index + 2, candidates.size)]
    is_fringe = near.any(other => candidate.is_fringe_of(other))
    if candidate.could_be_line(usual) and not is_fringe {
      lines.push(candidate)
    } else {
      others.push(candidate.band)
    }
  }

  for marks in others { join_nearer_line(marks, edit lines) }
  lines
}

// It only joins if it's within that line's reach, and isn't as tall as a picture.
fn join_nearer_line(marks: Band, edit lines: [Candidate]) {
  below = lines.partition_point(line => line.band.body.top < marks.body.top)
  edit neighbors = lines[max(below - 1, 0)..min(below + 1, lines.size)]
  nearer = neighbors.find_min_by(line => line.band.body.gap_to(marks.body)) else return
  edit band = neighbors[nearer].band
  is_small = marks.body.height() <= 3 * band.body.height()
  if is_small and band.body.gap_to(marks.body) < band.body.height() {
    band.rows = Rows {
      top: min(band.rows.top, marks.rows.top),
      bottom: max(band.rows.bottom, marks.rows.bottom),
    }
  }
}

fn Candidate.height(self) -> Size { @band.body.height() }

// There's no usual height if the page has no lettering.
fn Candidate.could_be_line(self, usual_height: Int?) -> Bool {
  is_tall = match usual_height {
    some(usual) if @is_mostly_ruling => @height() >= 2 * usual / 3 and @band.peak >= 4
    some(usual) => @height() >= usual / 3
    none => not @is_mostly_ruling
  }

  @band.peak >= 2 and @height() >= min_body_height and is_tall
}

// A level rule that wavers can be as tall as small writing, but its strokes are far longer.
// A short word on a long rule has only a few such rows.
fn has_long_strokes(band: Band, ink: Int, leveled: Leveled, crossings: [Int]) -> Bool {
  longest = 2 * band.body.height()
  if ink <= longest * band.crossings { return false }
  var long_rows = 0
  for y in band.body.top..band.body.bottom {
    long_rows += Int(leveled.ink_in_row(y) > longest * crossings[y])
  }

  2 * long_rows >= band.body.height()
}

// Dots and ascenders can be as tall as small writing, but they sit right against a much fuller
// band.
fn Candidate.is_fringe_of(self, other: Candidate) -> Bool {
  3 * @band.crossings <= other.band.crossings
    and 2 * @band.body.gap_to(other.band.body) < other.height()
    and @band.peak < other.band.peak
    and other.is_lettering()
    and not @is_word_like(other)
}

// A short line is about as tall and as dense as a long one, and a blank row sets it apart.
fn Candidate.is_word_like(self, other: Candidate) -> Bool {
  (if @band.body.top < other.band.body.top { other.starts_blank } else { @starts_blank })
    and @writing.width() > 0
    and 4 * @height() >= 3 * other.height()
    and 3 * @band.crossings * other.writing.width() >= 2 * other.band.crossings * @writing.width()
}

// False for a picture, a patch of grain or a rule, and for a band that has no writing at all.
fn Candidate.is_lettering(self) -> Bool {
  @height() >= min_body_height
    and @band.crossings <= densest_writing * @writing.width()
    and not @is_mostly_ruling
}

// How many strokes of letters it has side by side.
fn Candidate.strokes(self) -> Int {
  if @is_lettering() { @band.crossings / @height() } else { 0 }
}

// The median of all the strokes, so that neither many specks nor one tall thing outvotes the text.
fn usual_body_height(candidates: [Candidate]) -> Int? {
  median.of(candidates.map(candidate => (candidate.height(), candidate.strokes())))
}
