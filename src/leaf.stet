// Finds the lines of a leaf that lies on a backdrop, or in a rectangle that the user gives.
//
// The clean page won't do for that. A backdrop leaves its rim and its grain there as ink, and it
// darkens the windows near it, so that pale writing is lost. So the leaf gets a page of its own,
// as if it had been scanned bare.
import cores
import ./backdrop { Backdrop }
import ./blocks { Block, Direction }
import ./bounds { Bounds }
import ./cleaning { Cleaned, Notes }
import ./marks { Marks }
import ./page { Page }
import ./rim { Leaf }
import ./sauvola { Thresholds }
import ./source { Source }
import ./strokes { Traced }

// A leaf's own page, and where that lies on the scan.
pub type CleanLeaf { page: Page, bounds: Bounds }

// Returns none unless the scan shows a leaf on a backdrop. It reads parts of the scan again.
pub fn find(scan: Source, whole: Cleaned, thresholds: Thresholds) -> CleanLeaf? {
  notes = try whole.notes
  around = try backdrop.find(scan, notes.survey)
  bounds = try bounds_within(around)
  CleanLeaf { page: clean(Leaf { scan, around, bounds, thresholds }, whole.page, notes), bounds }
}

// Cuts the scan to `given`, and then reads it again just as a scan of that size would be.
pub fn find_within(edit scan: Source, given: Bounds, thresholds: Thresholds) -> CleanLeaf {
  // Nothing is read until the rest has been cut off.
  claim before Source.read(_, _, _, _, _) { Source.cut_to(bounds: given) returned _ }

  scan.cut_to(given)
  cut = cleaning.clean(scan, thresholds, strokes.strip_rows_for(scan.width))
  var found = find(scan, cut, thresholds) else return CleanLeaf { page: cut.page, bounds: given }
  found.bounds = found.bounds.moved_by(given.left(), given.top())
  found
}

// The boxes are counted from the scan's top left.
pub fn CleanLeaf.blocks(self, columns: Direction?) -> List<Block> {
  blocks.find(@page, columns).map(block => {
    Block { ..block, lines: block.lines.map(line => line.moved_by(@bounds.left(), @bounds.top())) }
  })
}

fn bounds_within(around: Backdrop) -> Bounds? {
  (left, top) = (try around.left.min(), try around.top.min())
  right = around.top.size - try around.right.min()
  bottom = around.left.size - try around.bottom.min()
  if left < right and top < bottom { Bounds.between(left, top, right, bottom) } else { none }
}

// The rim is marked for this many strips at a time, so that fewer rows are read twice.
const strips_per_tier = 2

fn clean(leaf: Leaf, whole: Page, notes: Notes) -> Page {
  tier_rows = strips_per_tier * whole.strip_rows
  count = leaf.bounds.height().ceil_div(tier_rows)

  // The tiers at the top and the bottom have the most rim, so they go first.
  order = List.filled_by(count, turn => if turn % 2 == 0 { turn / 2 } else { count - 1 - turn / 2 })
  var tiers = cores.map(order, tier => {
    top = leaf.bounds.top() + tier * tier_rows
    (tier, trace_tier(leaf, top, min(top + tier_rows, leaf.bounds.bottom()), whole, notes))
  })

  tiers.sort_by(pair => pair.0)
  var traced = List<Traced>()
  for pair in take tiers { traced.append(take pair.1) }
  strokes.join(traced, leaf.bounds.width(), leaf.bounds.height(), whole.strip_rows)
}

// Traces the leaf's strips in the rows `top..bottom` of the scan.
fn trace_tier(leaf: Leaf, top: Size, bottom: Size, whole: Page, notes: Notes) -> List<Traced> {
  parts = leaf.parts_of_tier(top, bottom, notes.survey).filter(part => part.fate is not :kept)
  var replacements = List<Marks?>()
  var traced = List<Traced>()
  var marks = Marks.blank(leaf.bounds.width(), 0)
  for part in parts {
    replacements.push(if part.fate is :replaced { leaf.mark(part.bounds) } else { none })
  }

  for y in top..bottom by whole.strip_rows {
    marks.resize(min(whole.strip_rows, bottom - y))
    notes.restore_marks(whole, leaf.bounds.left(), y, edit marks)
    for index, part in parts {
      first = (part.bounds.left() - leaf.bounds.left()) / 64
      if replacements[index] is some(fresh) {
        marks.ink.paste(first, fresh.ink, y - top)
        marks.strong.paste(first, fresh.strong, y - top)
      } else {
        marks.ink.clear_columns(first, part.bounds.width().ceil_div(64))
        marks.strong.clear_columns(first, part.bounds.width().ceil_div(64))
      }
    }

    traced.push(strokes.trace(edit marks))
  }

  traced
}
