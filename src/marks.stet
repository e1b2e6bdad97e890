// Marks strong and faint ink against the local paper, by Sauvola's rule. A pixel is ink if
//
//     gray < mean * (1 - k * (1 - deviation / 128))
//
// where the mean and the standard deviation are those of a square window around it. So on plain
// paper it has to be darker than the mean by the fraction k, which is larger for strong ink.
import masks
import parallel
import ./bitmap { Bitmap }
import ./scan { Scan, Side }
import ./summed_area { Table, Totals }

pub type Window = Int
  where 3 <= it <= summed_area.max_side and it % 2 == 1, "has to be odd, and from 3 to 1025"

pub type Percent = Int where 0 <= it <= 100

// `strong` and `faint` are the two values of k.
pub data Thresholds { window: Window, strong: Percent, faint: Percent } where faint <= strong

// `ink` has every pixel that's at least faint, and so it has the strong ones too.
pub data Marks { ink: Bitmap, strong: Bitmap }
  where strong.width == ink.width and strong.height == ink.height

// How the work is cut up, which affects only the speed. The table advances a band of rows at a
// time, in panels of columns, and a thread marks a batch of that band's rows.
pub data Tiling { band_rows: Side, batch_rows: Side, panel_width: Side }

pub fn Tiling.for_width(width: Side) -> Tiling {
  batch_rows = max((1 << 17) / width, 4)
  Tiling { band_rows: 32 * batch_rows, batch_rows, panel_width: 512 }
}

pub fn mark(scan: Scan, thresholds: Thresholds, tiling: Tiling) -> Marks {
  radius = thresholds.window / 2
  kept_rows = min(tiling.band_rows + thresholds.window, scan.height + 1)
  var table = Table(scan.width, kept_rows, tiling.panel_width)

  stride = scan.width.ceil_div(64)
  var ink = List<u64>.filled(stride * scan.height, 0)
  var strong = List<u64>.filled(stride * scan.height, 0)
  window_widths =
    List.filled_by(scan.width, x => { F64(min(x + radius + 1, scan.width) - max(x - radius, 0)) })

  marker = Marker { scan, thresholds, window_widths }
  batch_words = tiling.batch_rows * stride
  for top in 0..scan.height by tiling.band_rows {
    bottom = min(top + tiling.band_rows, scan.height)
    table.advance_to(scan, min(bottom + radius, scan.height))

    edit band_ink = ink[top * stride..bottom * stride]
    edit band_strong = strong[top * stride..bottom * stride]
    parallel.each_index((bottom - top).ceil_div(tiling.batch_rows), batch => {
      marker.mark_rows(
        table,
        top + batch * tiling.batch_rows,
        edit band_ink.chunk_up_to(batch, batch_words),
        edit band_strong.chunk_up_to(batch, batch_words),
      )
    })
  }

  Marks {
    ink: Bitmap { width: scan.width, height: scan.height, words: ink },
    strong: Bitmap { width: scan.width, height: scan.height, words: strong },
  }
}

// A window stops at the page's edge, so `window_widths` has its width for each column.
type Marker { scan: read Scan, thresholds: Thresholds, window_widths: List<F64> }

// Fills `ink` and `strong`, which are whole rows of a bitmap, starting at `first_row`.
fn Marker.mark_rows(self, table: Table, first_row: Size, edit ink: [u64], edit strong: [u64]) {
  width = @scan.width
  stride = width.ceil_div(64)
  radius = @thresholds.window / 2

  // The running totals go on past both edges, so that a window there needs no special case.
  var running = List<Totals>.filled(width + @thresholds.window, 0)
  var levels = List<u8>.filled(stride * 64, paper)
  for row in 0..ink.size / stride {
    y = first_row + row
    top = max(y - radius, 0)
    bottom = min(y + radius + 1, @scan.height)
    table.totals_between(top, bottom, edit running[radius + 1..radius + 1 + width])
    whole_width = running[radius + width]
    running[radius + 1 + width..].fill(whole_width)

    @judge_row(@scan.row(y), running, F64(bottom - top), edit levels[..width])
    pack_levels(levels, edit ink.chunk(row, stride), edit strong.chunk(row, stride))
  }
}

// A pixel's level is the number of thresholds that it passes.
const paper: u8 = 0
const strong_ink: u8 = 2

// The rule is multiplied through by 100 * 128 * area * area, which leaves no division to round.
simd fn Marker.judge_row(
  self,
  grays: [u8],
  running: [Totals],
  window_height: F64,
  edit levels: [u8],
) {
  require levels.size == grays.size

  before = running[..grays.size]
  through = running[@thresholds.window..][..grays.size]
  window_widths = @window_widths[..grays.size]
  strong = F64(@thresholds.strong)
  faint = F64(@thresholds.faint)
  for x in 0..grays.size {
    totals = through[x] -% before[x]
    area = window_widths[x] * window_height
    sum = small_to_float(summed_area.sum_of(totals))
    spread = (area * small_to_float(summed_area.squares_of(totals)) - sum * sum).sqrt()
    darkness = (sum - F64(grays[x]) * area) * (12_800.0 * area)
    one_percent = sum * (128.0 * area - spread)
    levels[x] = u8(darkness > faint * one_percent) + u8(darkness > strong * one_percent)
  }
}

// Converts a number below 2^52 exactly. AVX2 has no instruction for a plain `F64(n)`.
inline fn small_to_float(n: u64) -> F64 {
  F64.from_bits(n | 0x4330_0000_0000_0000) - 4_503_599_627_370_496.0
}

simd fn pack_levels(levels: [u8], edit ink: [u64], edit strong: [u64]) {
  for at in 0..ink.size {
    block = levels.chunk(at, 64)
    ink[at] = masks.bitmask_x64(k => block[k] != paper)
    strong[at] = masks.bitmask_x64(k => block[k] == strong_ink)
  }
}
