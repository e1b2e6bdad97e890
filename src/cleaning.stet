// Turns a scan into a clean page in one pass. Each core reads, marks and traces a strip at a time,
// so neither the scan nor its marks are ever held whole.
import ./backdrop
import ./bitmap { Bitmap }
import ./marks { Marker, Marks }
import ./page { Page, Strip }
import ./sauvola { Thresholds }
import ./scan { Side }
import ./shares
import ./source { Source }
import ./strokes { Traced }
import ./survey { Course, Survey }

// What a core keeps from one strip to the next.
type Worker { marker: Marker, marks: Marks, faint: Bitmap, buffer: List<u8> = [] }

fn Worker.new(width: Side, height: Side, thresholds: Thresholds) -> Worker {
  Worker {
    marker: Marker(width, height, thresholds),
    marks: Marks.blank(width, 0),
    faint: Bitmap.blank(width, 0),
  }
}

// There are notes only if the scan may have a backdrop.
pub data Cleaned { page: Page, notes: Notes? }

// `faint` has the ink that isn't strong, kept or not, in the tiles that the survey calls light.
pub data Notes { survey: Survey, faint: Page }

// Fills `marks` with those from column `left` of row `top` on. They're only right in light tiles.
pub simd fn Notes.restore_marks(self, page: Page, left: Size, top: Size, edit marks: Marks) {
  @faint.copy_to(left, top, edit marks.ink)
  page.copy_to(left, top, edit marks.strong)
  edit ink = marks.ink.words[..]
  edit strong = marks.strong.words[..ink.size]
  for at in 0..ink.size {
    (ink[at], strong[at]) = (ink[at] | strong[at], strong[at] & ~ink[at])
  }
}

// `strip_rows` affects only the speed.
pub fn clean(source: Source, thresholds: Thresholds, strip_rows: Side) -> Cleaned {
  require strip_rows % marks.batch_rows == 0

  (width, height) = (source.width, source.height)
  takes_notes = backdrop.is_possible(source)

  // A core that jumps has to read a window's rows first, which is about half of their work.
  strips = shares.map(
    height.ceil_div(strip_rows),
    thresholds.window / (2 * strip_rows),
    () => Worker(width, height, thresholds),
    (edit worker, strip) => worker.clean_strip(source, strip * strip_rows, strip_rows, takes_notes),
  )

  var traced = List<Traced>(), courses = List<Course>(), faint = List<Strip>()
  for strip in take strips {
    traced.push(take strip.traced)
    courses.append(take strip.courses)
    if take strip.faint is some(part) { faint.push(part) }
  }

  page = strokes.join(traced, width, height, strip_rows)
  if not takes_notes { return Cleaned { page, notes: none } }
  notes = Notes {
    survey: Survey { width, courses },
    faint: Page { width, height, strip_rows, strips: faint },
  }

  Cleaned { page, notes }
}

type CleanStrip { traced: Traced, courses: List<Course>, faint: Strip? }

fn Worker.clean_strip(
  edit self,
  source: Source,
  top: Size,
  most_rows: Side,
  takes_notes: Bool,
) -> CleanStrip {
  @marks.resize(min(most_rows, source.height - top))
  var courses = List<Course>()
  @marker.mark(
    top,
    edit @marks,
    (y, edit grays) => source.read(0, y, edit grays, edit @buffer),
    (y, ring) => if takes_notes { courses.push(Course(y, ring)) },
  )

  faint: Strip? = if takes_notes { @faint_ink(courses) } else { none }
  CleanStrip { traced: strokes.trace(edit @marks), courses, faint }
}

// The dark ground is left out, since its grain would take more memory than the writing.
simd fn Worker.faint_ink(edit self, courses: [Course]) -> Strip {
  if @faint.height != @marks.ink.height { @faint = Bitmap.blank(@faint.width, @marks.ink.height) }
  stride = @faint.words_per_row()
  for y in 0..@faint.height {
    (first, end) = courses[y / survey.tile_height].light
    (ink, strong) = (@marks.ink.row(y)[..end], @marks.strong.row(y)[..end])
    edit row = @faint.words.chunk(y, stride)
    row[..first].fill(0)
    for at in first..end { row[at] = ink[at] & ~strong[at] }
    row[end..].fill(0)
  }

  Strip(@faint)
}
