// Finds the lines of a leaf that lies on a backdrop.
//
// The clean page won't do for that. A backdrop leaves its rim and its grain there as ink, and it
// darkens the windows near it, so that pale writing is lost. So the leaf is cut out of the scan and
// marked again, as if it had been scanned bare.
import ./backdrop { Backdrop }
import ./bitmap { Bitmap }
import ./lines { Line }
import ./marks { Marks }
import ./sauvola { Thresholds }
import ./scan { Scan, Side }
import ./strokes

// A rectangle of the scan.
data Bounds { left: Size, top: Size, width: Side, height: Side }

// The marks cover the smallest rectangle that holds the leaf, and none is on the backdrop.
pub type Leaf { bounds: Bounds, marks: Marks }

// Returns none unless the scan shows a leaf on a backdrop.
pub fn mark(take scan: Scan, around: Backdrop, thresholds: Thresholds) -> Leaf? {
  (left, top) = (try around.left.min(), try around.top.min())
  bounds = Bounds {
    left,
    top,
    width: try Side.of(scan.width - left - try around.right.min()),
    height: try Side.of(scan.height - top - try around.bottom.min()),
  }

  around.paint_over(edit scan, thresholds.window / 2)
  marked = marks.mark(crop(scan, bounds), thresholds)
  ink = without_backdrop(take marked.ink, bounds, around)
  strong = without_backdrop(take marked.strong, bounds, around)
  Leaf { bounds, marks: Marks { ink, strong } }
}

// The boxes are counted from the scan's top left.
pub fn Leaf.lines(self) -> List<Line> {
  page = strokes.follow(@marks, strokes.strip_rows_for(@bounds.width))
  lines.find(page).map(line => line.moved_by(@bounds.left, @bounds.top))
}

// Works in place, since a second giant scan would double the memory.
fn crop(take scan: Scan, bounds: Bounds) -> Scan {
  Scan { width, pixels: whole, .. } = take scan
  var pixels = whole
  for y in 0..bounds.height {
    pixels.copy_items((bounds.top + y) * width + bounds.left, y * bounds.width, bounds.width)
  }

  pixels.truncate(bounds.width * bounds.height)
  Scan { width: bounds.width, height: bounds.height, pixels }
}

// Some backdrop is still within the bounds if the leaf is askew or ragged.
fn without_backdrop(take marked: Bitmap, bounds: Bounds, around: Backdrop) -> Bitmap {
  stride = marked.words_per_row()
  marked.words.parallel_chunks(stride, (start, edit row) => {
    y = bounds.top + start / stride
    for at, edit word in row {
      var unseen = word
      while unseen != 0 {
        bit = unseen.trailing_zeros()
        if around.covers(bounds.left + at * 64 + bit, y) { word ^= u64(1) << bit }
        unseen &= unseen - 1
      }
    }
  })

  marked
}
