// Wipes the rules, folds and specks out of a page's gutters, so that neither column takes them in.
import ./bitmap { Bitmap }
import ./bounds { Bounds }
import ./page { Page, stack_rows }
import ./phrases { Sketch }

// Wipes what's in `gutters` and is beside a rule, or else far from any letter. It spares every
// phrase, and leaves room for its punctuation.
pub fn wiped(whole: Page, sketch: Sketch, gutters: [Bounds]) -> Page {
  limit = Bounds.between(0, 0, whole.width, whole.height)
  var open = Stencil(limit), ruled = Stencil(limit)
  var written = Stencil(limit), lettered = Stencil(limit)
  for gutter in gutters { open.add(gutter, 0, 0) }
  for rule in sketch.rules { ruled.add(rule, sketch.height / 2, sketch.height / 2) }
  for stray in sketch.strays { lettered.add(stray, sketch.height / 2, sketch.height / 2) }
  for phrase in sketch.phrases {
    for piece in phrase.pieces {
      written.add(piece, phrase.height / 2, 0)
      lettered.add(piece, 3 * phrase.height / 4, phrase.height)
    }
  }

  Page.drawn(whole.width, whole.height, (top, edit part) => {
    whole.copy_to(0, top, edit part)
    (is_open, is_ruled) = (open.strip_at(top).words, ruled.strip_at(top).words)
    (is_written, is_lettered) = (written.strip_at(top).words, lettered.strip_at(top).words)
    for at, edit word in part.words[..] {
      word &= ~is_open[at] | is_written[at] | (is_lettered[at] & ~is_ruled[at])
    }
  })
}

// Some rectangles of a page, listed by the strips that they're in.
type Stencil { limit: Bounds, strips: List<List<Bounds>> }

fn Stencil.new(limit: Bounds) -> Stencil {
  Stencil { limit, strips: List.filled(limit.height().ceil_div(stack_rows), List<Bounds>()) }
}

// Adds a rectangle with margins at its sides and its ends.
fn Stencil.add(edit self, box: Bounds, side: Size, end: Size) {
  (top, bottom) = (max(box.top() - end, 0), min(box.bottom() + end, @limit.height()))
  grown = Bounds.between(max(box.left() - side, 0), top, box.right() + side, bottom)
  for edit strip in @strips[top / stack_rows..bottom.ceil_div(stack_rows)] { strip.push(grown) }
}

fn Stencil.strip_at(self, top: Size) -> Bitmap {
  var strip = Bitmap.blank(@limit.width(), min(stack_rows, @limit.height() - top))
  for box in @strips[top / stack_rows] {
    for y in max(box.top() - top, 0)..min(box.bottom() - top, strip.height) {
      strip.fill(y, box.left(), box.right(), true)
    }
  }

  strip
}
