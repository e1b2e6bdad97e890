// The option --leaf.
import random
import server/scenarios
import ../drawings { any_scene, scan_where }
import ./running { moved, run }
import ./samples { blank_scan, draft, draft_boxes, file_of, for_each_edge, pgm_where, wide_scan }

test "--leaf leaves out a ruler, and a dark backdrop inside it is found as usual" with scenarios {
  scan = pgm_where(170, 116, 126, (x, y) => {
    if 14 <= x < 124 and 12 <= y < 104 {
      draft(x - 14, y - 12)
    } else if 140 <= x < 160 and 10 <= y < 106 {
      if x < 149 and y % 6 < 2 { 15 } else { 120 }
    } else {
      9
    }
  })

  expect run(scan, "--leaf 4,2,130,112").boxes() == moved(draft_boxes, 14, 12)
}

test "--leaf leaves out a gray backdrop, in a scan that's piped in" with scenarios {
  scan =
    pgm_where(130, 108, 126, (x, y) => if x >= 20 and y >= 16 { draft(x - 20, y - 16) } else { 45 })
  expect run(scan, "--leaf 20,16,110,92 -j 1", from: "-").boxes() == moved(draft_boxes, 20, 16)
}

test "a --leaf that isn't a rectangle inside the scan is refused by name" with scenarios {
  value = each(
    "2,0,11,8",
    "0,1,12,8",
    "12,0,1,1",
    "0,8,1,1",
    "2,2,0,4",
    "2,2,4,0",
    "",
    "1,2,3",
    "1,2,3,4,5",
    "1,2,3,4,",
    "1,,3,4",
    "-1,2,3,4",
    "+1,2,3,4",
    "1,2,3.0,4",
    "1,2,3x4",
    "a,b,c,d",
    "72057594037927936,0,1,1",
    "0,0,2147483647,1",
    "0,0,1,4294967297",
    "18446744073709551617,0,1,1",
  )
  (from, joint) = (each("scan", "-"), each(" ", "="))
  outcome = run(blank_scan(), "--leaf{joint}{value}", from: from)
  expect outcome.is_refusal(2, naming: "--leaf") and outcome.page is none
}

test "a --leaf that starts beyond the largest scan is outside it, as any other is" with scenarios {
  far = each(2_147_483_647, 2_147_483_648, 4_294_967_296, 72_057_594_037_927_935)
  value = each("{far},0,1,1", "0,{far},1,2147483647")
  expect run(blank_scan(), "--leaf {value}")
    .is_refusal(2, naming: "inside the scan, which is 12 by 8")
}

test "a --leaf can be the whole scan, or any corner's pixel" with scenarios {
  value = each("0,0,12,8", "0,0,1,1", "11,0,1,1", "0,7,1,1", "11,07,1,1")
  expect run(blank_scan(), "--leaf {value}").boxes() == []
}

test "damage outside the --leaf is still refused" with scenarios {
  wide = wide_scan("P5", 125, 1)
  scan = each(
    blank_scan("\u{7f}"),
    blank_scan(""),
    blank_scan("nn"),
    wide.first_bytes(wide.size - 1) + "~",
  )
  (from, value) = (each("scan", "-"), each("0,0,6,4", "0,0,600,4"))
  outcome = run(scan, "--leaf {value}", from: from)
  expect outcome.is_refusal(1, naming: from) and outcome.page is none
}

test "--leaf gives the lines of the cut scan, and the page of the whole one" (seed: u32)
    with scenarios {
  var rng = random.new(seed)
  cut = any_scene(edit rng)
  (left, top, right, bottom) = for_each_edge(() => rng.below(2) * rng.below(70))
  (darkest, range) = [(0, 30), (70, 30), (200, 1), (0, 256)][rng.below(4)]
  surrounded = scan_where(left + cut.width + right, top + cut.height + bottom, (column, row) => {
    (x, y) = (column - left, row - top)
    if 0 <= x < cut.width and 0 <= y < cut.height {
      cut.row(y)[x]
    } else {
      darkest + rng.below(range)
    }
  })

  whole = file_of(surrounded, [1, 2, 3, 6][rng.below(4)])
  options = "--window {[15, 101][rng.below(2)]} --strong {20 + rng.below(20)}"
  given = run(whole, "{options} --leaf {left},{top},{cut.width},{cut.height}")
  expect given.boxes() == moved(run(file_of(cut, 1), options).boxes(), left, top)
  expect given.page == run(whole, options).page
}
