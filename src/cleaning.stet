// Turns a scan into a clean page in one pass. Each core reads, marks and traces a strip at a time,
// so neither the scan nor its marks are ever held whole.
import ./marks { Marker, Marks }
import ./page { Page }
import ./sauvola { Thresholds }
import ./scan { Side }
import ./shares
import ./source { Source }
import ./strokes

// What a core keeps from one strip to the next.
type Worker { marker: Marker, marks: Marks, buffer: List<u8> = [] }

pub fn clean(source: Source, thresholds: Thresholds, strip_rows: Side) -> Page {
  (width, height) = (source.width, source.height)

  // A core that jumps has to read a window's rows first, which is about half of their work.
  traced = shares.map(
    height.ceil_div(strip_rows),
    thresholds.window / (2 * strip_rows),
    () => Worker { marker: Marker(width, height, thresholds), marks: Marks.blank(width, 0) },
    (edit worker, strip) => {
      top = strip * strip_rows
      worker.marks.resize(min(strip_rows, height - top))
      worker.marker.mark(top, edit worker.marks, (y, edit grays) => {
        source.read(0, y, edit grays, edit worker.buffer)
      })

      strokes.trace(edit worker.marks)
    },
  )

  strokes.join(traced, width, height, strip_rows)
}
