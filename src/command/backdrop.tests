// The lines of a leaf that lies on a dark backdrop.
import random
import server/scenarios
import ../drawings { bitmap_where, follow, page_of, scan_where }
import ../lines
import ../plain/marks
import ../sauvola { Thresholds, Window }
import ../scan { Scan }
import ./running { fields_of, moved, run }
import ./samples { for_each_edge, pbm_of, pgm_where, three_lines }

// The boxes of `three_lines`.
const three_boxes: List<List<Int>> = [[0, 0, 62, 8], [0, 18, 17, 8], [5, 36, 57, 8]]

test "a plain or grainy surround only moves the lines" with scenarios {
  (border, grain, options) = each((12, 0, ""), (30, 3, "--window 15"), (30, 3, "--window 15 -j 1"))
  var rng = random.new(1)
  scan = pgm_where(110 + 2 * border, 90 + 2 * border, 126, (x, y) => {
    if 0 <= x - border < 110 and 0 <= y - border < 90 {
      three_lines(x - border - 22, y - border - 22)
    } else {
      9 - grain + rng.below(2 * grain + 1)
    }
  })

  expect run(scan, options).boxes() == moved(three_boxes, border + 22, border + 22)
}

test "a backdrop along one edge is no part of a line" with scenarios {
  var rng = random.new(1)
  scan = pgm_where(146, 90, 126, (x, y) => {
    if x < 110 { three_lines(x - 22, y - 22) } else { 6 + rng.below(7) }
  })

  expect run(scan, "--window 15").boxes() == moved(three_boxes, 22, 22)
}

test "a blank leaf on a backdrop has no lines" with scenarios {
  var rng = random.new(1)
  scan = pgm_where(130, 110, 126, (x, y) => {
    if 30 <= x < 100 and 30 <= y < 80 { 110 } else { 6 + rng.below(7) }
  })

  expect run(scan, "--window 15").boxes() == []
}

test "a leaf that lies askew has only its own lines" with scenarios {
  scan = pgm_where(130, 110, 126, (x, y) => {
    is_leaf =
      15 - (y - 5) / 16 <= x < 120 - (y - 10) / 16 and 10 + (x - 10) / 16 <= y < 94 + (x - 9) / 16
    if is_leaf { three_lines(x - 32, y - 32) } else { 9 }
  })

  expect run(scan).boxes() == moved(three_boxes, 32, 32)
}

test "writing that runs off a tightly cropped scan is still writing" with scenarios {
  expect run(pgm_where(62, 44, 126, three_lines)).boxes() == three_boxes
}

// Three to five lines of stems, whose margins may be missing.
fn draw_leaf(edit rng: random.Rng, paper: Int, ink: Int) -> Scan {
  (left, top, right, bottom) = for_each_edge(() => rng.below(3) * rng.below(12))
  ends = List.filled_by(3 + rng.below(3), line => if line == 0 { 92 } else { 20 + rng.below(73) })
  (width, height) = (left + 92 + right, top + 18 * ends.size - 10 + bottom)
  scan_where(width, height, (column, row) => {
    (x, y) = (column - left, row - top)
    is_ink = 0 <= y < 18 * ends.size and y % 18 < 8 and 0 <= x < ends[y / 18] and x % 5 < 2
    rng.below(5) + if is_ink { ink } else { paper }
  })
}

// The boxes on a scan's clean page, with all of that scan taken for leaf.
fn boxes_when_bare(leaf: Scan, window: Window) -> List<List<Int>> {
  marked = marks.mark(leaf, Thresholds { window, strong: 30, faint: 10 })
  lines.find(page_of(follow(marked, leaf.height), leaf.height)).map(line => fields_of(line))
}

test "a level leaf has the same lines on any backdrop as it has bare" (seed: u32) with scenarios {
  var rng = random.new(seed)
  paper = 130 + rng.below(120)
  leaf = draw_leaf(edit rng, paper, rng.below(2) * paper * 2 / 5 + rng.below(50))
  window = [15, 101, 301][rng.below(3)]
  (left, top, right, bottom) = for_each_edge(() => [0, 1, 3, 20, 70][rng.below(5)])
  (gray, grain) = (rng.below(49), rng.below(2) * rng.below(9))
  scan = pgm_where(left + leaf.width + right, top + leaf.height + bottom, 255, (x, y) => {
    if 0 <= x - left < leaf.width and 0 <= y - top < leaf.height {
      leaf.row(y - top)[x - left]
    } else {
      (gray - grain + rng.below(2 * grain + 1)).abs()
    }
  })

  expect run(scan, "--window {window}").boxes() == moved(boxes_when_bare(leaf, window), left, top)
}

test "a leaf's lines are its writing, whether its edges are askew, ragged or blurred" (seed: u32)
    with scenarios {
  var rng = random.new(seed)
  (gray, grain) = (rng.below(49), rng.below(2) * rng.below(5))
  (paper, window) = (150 + rng.below(100), [15, 101][rng.below(2)])
  (ink, is_blank) = ([40, paper * 3 / 5][rng.below(2)], rng.below(5) == 0)
  (border, slope, blur) = (6 + rng.below(30), F64(rng.below(17) - 8) / 100.0, F64(1 + rng.below(4)))
  roughness = if blur == 1.0 { rng.below(6) } else { 0 }
  (width, height) = (102 + 2 * border, 84 + 2 * border)
  bites = List.filled_by(width + height, _ => F64(rng.below(roughness + 1)))
  scan = pgm_where(width, height, 255, (x, y) => {
    (across, down) = (F64(x - width / 2), F64(y - height / 2))
    inside = min(
      51.0 - (across + slope * down).abs() - bites[y],
      42.0 - (down - slope * across).abs() - bites[height + x],
    )
    cloth = (gray - grain + rng.below(2 * grain + 1)).abs()
    is_ink = not is_blank and three_lines(x - border - 20, y - border - 20) == 20
    if is_ink {
      ink
    } else {
      cloth + (F64(paper - cloth) * inside / blur).to_int_clamped(0, paper - cloth)
    }
  })

  expect run(scan, "--window {window}").boxes()
    == if is_blank { [] } else { moved(three_boxes, border + 20, border + 20) }
}

fn draw_shaded_leaf(seed: u32) -> Scan {
  var rng = random.new(seed)
  var leaf = draw_leaf(edit rng, 200, 40)
  (darkest, start, is_upright) = (10 + rng.below(25), rng.below(100), rng.below(2) == 0)
  for at, edit pixel in leaf.pixels {
    distance = if is_upright { at % leaf.width } else { at / leaf.width }
    pixel = u8(Int(pixel) * (darkest + distance - start).clamp(darkest, 100) / 100)
  }

  leaf
}

fn expect_no_backdrop(leaf: Scan) {
  expect run(pgm_where(leaf.width, leaf.height, 255, (x, y) => leaf.row(y)[x])).boxes()
    == boxes_when_bare(leaf, 101)
}

test "dim light or a deep shadow isn't a backdrop" (seed: u32) with scenarios {
  expect_no_backdrop(draw_shaded_leaf(seed))
}

test "close strokes where a shadow fades don't make it a backdrop" with scenarios {
  expect_no_backdrop(draw_shaded_leaf(each(22, 655_407, 3_600_001)))
}

test "a backdrop doesn't hide pale writing beside an edge that's askew" with scenarios {
  scan = pgm_where(700, 160, 255, (x, y) => {
    below_edge = y - x / 14
    is_ink = 20 <= x < 680 and x % 10 < 2 and 6 <= below_edge < 18
    if below_edge < 0 { 15 } else if is_ink { 130 } else { 200 }
  })

  expect run(scan).boxes() == [[20, 7, 652, 58]]
}

test "the saved page is of the whole scan, with the backdrop's rim" with scenarios {
  outcome = run(pgm_where(40, 30, 255, (x, _) => if x < 10 { 0 } else { 200 }), "--window 7")
  expect outcome.ran.exit_code == 0
  expect outcome.page == pbm_of(bitmap_where(40, 30, (x, _) => 7 <= x < 10))
}
