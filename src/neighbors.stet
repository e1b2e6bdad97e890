// Lists all that a phrase may take in as it grows, so that what's beside it is quick to find.
import parallel
import ./bounds { Bounds }
import ./letters { min_body_height }
import ./page { Page }
import ./shapes
import ./sorting { longest_word, tallest_shape }

pub type Kind =
  | shape        // connected ink
  | stray        // stems that weren't writing by themselves
  | thick_shape  // what's left of connected ink without its thin ruling
  | phrase(u32)  // the first piece of the phrase with this index

pub data Neighbor { box: Bounds, kind: Kind, is_taken: Bool = false }

// `connected` has the page's shapes, and `phrases` has each one's first piece and letters' height.
pub fn find(
  page: Page,
  connected: [Bounds],
  strays: [Bounds],
  phrases: [(Bounds, Int)],
  usual_height: Int,
) -> Neighbors {
  var all = connected.map(box => Neighbor { box, kind: :shape })
  for box in strays.filter(stray => 3 * stray.height() >= 2 * usual_height) {
    all.push(Neighbor { box, kind: :stray })
  }

  // Letters that touch the ruling are one shape with it, but are thicker from top to bottom.
  is_ruled =
    connected.any(box => box.width() > longest_word * usual_height and box.height() >= usual_height)
  if is_ruled {
    for box in shapes.find(page, max(usual_height / 3 + 1, min_body_height)) {
      all.push(Neighbor { box, kind: :thick_shape })
    }
  }

  // No phrase would take a taller one, and it would be in many buckets.
  tallest = max(phrases.map(((_, height)) => height).max() else 0, usual_height)
  all.retain(neighbor => neighbor.box.height() <= tallest_shape * tallest)
  for index, (box, _) in phrases { all.push(Neighbor { box, kind: :phrase(u32(index)) }) }
  Neighbors(all, usual_height, page.height)
}

// They go from the left. Each bucket of `rows` rows has the places of those in it or near it.
pub type Neighbors { pub all: List<Neighbor>, rows: Int, pub readonly buckets: List<List<u32>> }

fn Neighbors.new(take all: List<Neighbor>, rows: Int, page_height: Int) -> Neighbors {
  parallel.sort_by_int(edit all, neighbor => neighbor.box.left())
  var buckets = List.filled(page_height.ceil_div(rows), List<u32>())
  for at, neighbor in all {
    box = neighbor.box
    near = max(box.height(), rows) / 2
    (top, bottom) = (max(box.top() - near, 0), min(box.bottom() + near, page_height))
    for edit bucket in buckets[top / rows..bottom.ceil_div(rows)] { bucket.push(u32(at)) }
  }

  Neighbors { all, rows, buckets }
}

// The bucket that's level with a piece, and how many of those in it start further left.
pub fn Neighbors.place_of(self, piece: Bounds) -> (Size, Size) {
  bucket = piece.center().1 / @rows
  (bucket, @buckets[bucket].partition_point(at => @all[at].box.left() < piece.left()))
}
