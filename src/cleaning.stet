// Turns a scan into a clean page in one pass. Each core reads, marks and traces a strip at a time,
// so neither the scan nor its marks are ever held whole.
import ./backdrop
import ./marks { Marker, Marks }
import ./page { Page }
import ./sauvola { Thresholds }
import ./scan { Side }
import ./shares
import ./source { Source }
import ./strokes { Traced }
import ./survey { Course, Survey }

// What a core keeps from one strip to the next.
type Worker { marker: Marker, marks: Marks, buffer: List<u8> = [] }

// There's a survey only if the scan may have a backdrop.
pub data Cleaned { page: Page, survey: Survey? }

// `strip_rows` affects only the speed.
pub fn clean(source: Source, thresholds: Thresholds, strip_rows: Side) -> Cleaned {
  require strip_rows % marks.batch_rows == 0

  (width, height) = (source.width, source.height)
  takes_notes = backdrop.is_possible(source)

  // A core that jumps has to read a window's rows first, which is about half of their work.
  strips = shares.map(
    height.ceil_div(strip_rows),
    thresholds.window / (2 * strip_rows),
    () => Worker { marker: Marker(width, height, thresholds), marks: Marks.blank(width, 0) },
    (edit worker, strip) => {
      worker.marks.resize(min(strip_rows, height - strip * strip_rows))
      worker.clean_strip(source, strip * strip_rows, takes_notes)
    },
  )

  var traced = List<Traced>(), courses = List<Course>()
  for strip in take strips {
    traced.push(take strip.traced)
    courses.append(take strip.courses)
  }

  page = strokes.join(traced, width, height, strip_rows)
  Cleaned { page, survey: if takes_notes { Survey { width, courses } } else { none } }
}

type CleanStrip { traced: Traced, courses: List<Course> }

fn Worker.clean_strip(edit self, source: Source, top: Size, takes_notes: Bool) -> CleanStrip {
  var courses = List<Course>()
  @marker.mark(
    top,
    edit @marks,
    (y, edit grays) => source.read(0, y, edit grays, edit @buffer),
    (y, ring) => if takes_notes { courses.push(Course(y, ring)) },
  )

  CleanStrip { traced: strokes.trace(edit @marks), courses }
}
