import random
import ./cleaning
import ./drawings { any_scene, scan_where }
import ./plain/backdrop as plain_backdrop
import ./sauvola { Thresholds }
import ./scan { Scan }

fn backdrop_of(scan: Scan) -> Backdrop? {
  source = Source.of(scan)
  cleaned = cleaning.clean(source, Thresholds { window: 3, strong: 30, faint: 10 }, 64)
  find(source, try cleaned.notes?.survey)
}

test "any scene has the plain version's backdrop" (seed: u32) {
  var rng = random.new(seed)
  scan = any_scene(edit rng)
  expect backdrop_of(scan) == plain_backdrop.find(scan)
}

test "a thin scratch on the cloth ends the same rays as in the plain version" (seed: u32) {
  var rng = random.new(seed)
  (width, height) = [(1, 7), (1, 8), (7, 1), (8, 1)][rng.below(4)]
  (left, top) = (55 + rng.below(11), 8 + rng.below(9))
  scan = scan_where(140, 40, (x, y) => {
    if y >= 35 or (0 <= x - left < width and 0 <= y - top < height) { 200 } else { 10 }
  })

  expect backdrop_of(scan) == plain_backdrop.find(scan)
}

// The depths from the top edge of a scan that's 40 by 40.
fn top_depths(gray_at: fn(Int, Int) -> Int) -> List<u32>? {
  backdrop_of(scan_where(40, 40, gray_at))?.top
}

test "the backdrop reaches from each edge to the leaf, or across the scan" {
  scan = scan_where(30, 20, (x, y) => if 1 <= x < 27 and 2 <= y < 16 { 200 } else { 48 })
  expect backdrop_of(scan) == Backdrop {
    top: List.filled_by(30, x => if 1 <= x < 27 { 2 } else { 20 }),
    bottom: List.filled_by(30, x => if 1 <= x < 27 { 4 } else { 20 }),
    left: List.filled_by(20, y => if 2 <= y < 16 { 1 } else { 30 }),
    right: List.filled_by(20, y => if 2 <= y < 16 { 3 } else { 30 }),
  }
}

test "a backdrop is gray 64 or darker" {
  expect top_depths((_, y) => if y < 5 { 64 } else { 200 }) == List<u32>.filled(40, 5)
  expect top_depths((_, y) => if y < 5 { 65 } else { 200 }) is none
}

test "a backdrop runs from a corner, for a quarter of the longer side" {
  expect top_depths((x, y) => if y < 3 and x >= 30 { 10 } else { 200 })
    == List.filled_by(40, x => if x >= 30 { u32(3) } else { 0 })
  expect top_depths((x, y) => if y < 3 and x >= 31 { 10 } else { 200 }) is none
  expect top_depths((x, y) => if y < 3 and 1 <= x < 39 { 10 } else { 200 }) is none
}

test "lint doesn't end a backdrop" {
  expect top_depths((x, y) => if y >= 20 or (5 <= x < 12 and 5 <= y < 12) { 200 } else { 10 })
    == List<u32>.filled(40, 20)
}

test "a backdrop can have two shades" {
  expect top_depths((_, y) => if y < 5 { 0 } else if y < 10 { 45 } else { 200 })
    == List<u32>.filled(40, 10)
}

test "a dark stain on the leaf's edge ends a darker backdrop" {
  expect top_depths((x, y) => if y < 5 { 10 } else if x < 20 and y < 20 { 50 } else { 200 })
    == List<u32>.filled(40, 5)
}

test "a shadow, a pattern or a scan that's all dark has no backdrop" {
  expect top_depths((_, y) => 20 + 3 * y) is none
  expect top_depths((x, y) => if y < 20 and (x + y) % 2 == 0 { 10 } else { 200 }) is none
  expect top_depths((_, _) => 10) is none
}

test "the backdrop takes in a blurred edge" {
  expect top_depths((_, y) => (10 + 40 * (y - 4)).clamp(10, 200)) == List<u32>.filled(40, 9)
}

test "at a level edge, a stroke is on the leaf and a notch isn't" {
  (width, depth) = each((7, u32(5)), (8, u32(15)))
  expect top_depths((x, y) => if y < 5 or (y < 15 and 20 <= x < 20 + width) { 10 } else { 200 })
    == List.filled_by(40, x => if 20 <= x < 20 + width { depth } else { 5 })
}

test "a letter that runs off the scan isn't made longer by the backdrop beside it" {
  right = each(35, 40)
  expect top_depths((x, y) => if x < 12 or x >= right or (x < 20 and y < 2) { 10 } else { 200 })
    == List<u32>.filled(40, 0)
}

test "coarse grain beside the leaf is part of the backdrop, however narrow that is" {
  border = each(1, 5)
  expect top_depths((x, y) => if y >= border {
    200
  } else if y == border - 1 and x % 15 == 7 {
    70
  } else {
    48
  }) == List<u32>.filled(40, u32(border))
}

test "the backdrop takes in the pixels that the leaf's edge cuts through, however few" {
  expect top_depths((x, y) => if y < 5 { 10 } else if y == 5 and x < 9 { 90 } else { 200 })
    == List.filled_by(40, x => if x < 9 { u32(6) } else { 5 })
}

test "a small leaf is found on a wide backdrop" {
  expect backdrop_of(scan_where(200, 200, (x, y) => if 90 <= x < 110 and 90 <= y < 110 {
    200
  } else {
    10
  }))?.top == List.filled_by(200, x => if 90 <= x < 110 { u32(90) } else { 200 })
}

test "at a level edge, the tip of a stroke that was trimmed off is on the leaf" {
  expect top_depths((x, y) => if y < 5 { 10 } else if y == 5 and 20 <= x < 24 { 50 } else { 200 })
    == List<u32>.filled(40, 5)
}

test "at a level edge, a sliver of ink that lies along the backdrop is on the leaf" {
  expect top_depths((x, y) => if y < 5 { 10 } else if y == 5 and 10 <= x < 21 { 50 } else { 200 })
    == List<u32>.filled(40, 5)
}

test "at a level edge, a long step of the backdrop's own shade isn't on the leaf" {
  expect top_depths((x, y) => if y < 5 or (y == 5 and 10 <= x < 21) { 10 } else { 200 })
    == List.filled_by(40, x => if 10 <= x < 21 { u32(6) } else { 5 })
}

test "a notch or a blot in one place doesn't lose the strokes elsewhere on that edge" {
  expect top_depths((x, y) => if y < 5 or (y < 15 and (5 <= x < 8 or 20 <= x < 28)) {
    10
  } else {
    200
  }) == List.filled_by(40, x => if 20 <= x < 28 { u32(15) } else { 5 })
}
