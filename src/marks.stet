// Marks strong and faint ink against the local paper, as a scan's rows go by.
import masks
import ./bitmap { Bitmap }
import ./pixel_sets { PixelSet }
import ./ring { Ring }
import ./sauvola { Estimator, Shades, Thresholds }
import ./scan { Side }
import ./sieve { Sieve }
import ./summed_area { Columns, Lanes, next_windows, window_total }

// `ink` has every pixel that's at least faint, and so it has the strong ones too.
pub data Marks { ink: Bitmap, strong: Bitmap }
  where strong.width == ink.width and strong.height == ink.height

pub spec fn Marks.all_ink(self) -> PixelSet { @ink.pixel_set().union(@strong.pixel_set()) }

pub fn Marks.blank(width: Side, height: Size) -> Marks {
  Marks { ink: Bitmap.blank(width, height), strong: Bitmap.blank(width, height) }
}

// Keeps the memory, and whatever is in it, if the height is the same.
pub fn Marks.resize(edit self, height: Size) {
  if height != @ink.height { self = Marks.blank(@ink.width, height) }
}

// Rows are marked this many at a time.
pub const batch_rows = sieve.cell_side

// A panel's width in words, which affects only the speed. Its totals should fit the fastest cache.
pub type PanelWords = Int where 1 <= it <= 64

const usual_panel_words = 32

// Some neighboring columns of the scan. The totals go on for a margin past each side, and are zero
// off the scan, so that a window there needs no special case.
type Panel { left: Size, first_word: Size, words: PanelWords, columns: Columns }

fn margin_for(thresholds: Thresholds) -> Size { (thresholds.window / 2 + 1).round_up(16) }

// The marks of one row of a panel, as the bytes of its words.
type PanelRow { ink: [u8; 512] = [0; 512], strong: [u8; 512] = [0; 512] }

// Room for what's known about each group of a row that's in doubt.
type Scratch { totals: List<(Lanes, Lanes)>, shades: List<Shades>, close: List<u16> }

// A window stops at the scan's edge, so `per_column` has one over its width for each column.
type Windows { thresholds: Thresholds, ring: Ring, sieve: Sieve, per_column: List<F32> }

pub type Marker {
  windows: Windows,
  panels: List<Panel>,
  scratch: Scratch,
  next_row: Size? = none,
  rows_read: Size = 0,
}

pub fn Marker.new(
  width: Side,
  height: Side,
  thresholds: Thresholds,
  panel_words: PanelWords = usual_panel_words,
) -> Marker {
  radius = thresholds.window / 2
  ring = Ring(width, height, 2 * radius.round_up(batch_rows) + 2 * batch_rows)
  per_column = List.filled_by(width.round_up(64), x => {
    if x < width { 1.0 / F32(window_span(x, radius, width)) } else { F32(0) }
  })

  windows = Windows { thresholds, ring, sieve: Sieve(width, height, thresholds), per_column }
  scratch = Scratch {
    totals: List.filled(256, ([i32(0); 16], [i32(0); 16])),
    shades: List.filled(256, Shades {}),
    close: List.filled(256, 0),
  }

  Marker { windows, panels: panels_for(0, width, panel_words), scratch }
}

// Makes a new marker leave out all but the columns `left..right`, so that its marks are that wide.
pub fn Marker.keep_to(edit self, left: Size, right: Size) {
  require left % 64 == 0, @next_row is none

  @panels = panels_for(left, right, usual_panel_words)
}

fn panels_for(start: Size, end: Size, most_words: PanelWords) -> List<Panel> {
  var panels = List<Panel>()
  for left in start..end by 64 * most_words {
    words = min((end - left).ceil_div(64), most_words)
    panels.push(Panel { left, first_word: (left - start) / 64, words, columns: Columns(0) })
  }

  panels
}

// How many of a line's `size` pixels are within `radius` of the one at `at`.
fn window_span(at: Size, radius: Size, size: Side) -> Int {
  min(at + radius + 1, size) - max(at - radius, 0)
}

// Fills `marks` for the rows from `top` on. It's quickest if they follow those of the last call.
// `read_row` has to fill in the grays of the row that it's given. `visit` is given the top row of
// each batch, while the ring holds that batch.
pub fn Marker.mark<E>(
  edit self,
  top: Size,
  edit marks: Marks,
  read_row: fn(Int, edit [u8]) fails E,
  visit: fn(Int, Ring),
) {
  require top % batch_rows == 0

  reach = (@windows.thresholds.window / 2).round_up(batch_rows)
  is_fresh = @next_row != top
  if is_fresh { @rows_read = max(top - reach - batch_rows, 0) }

  bottom = top + marks.ink.height
  for first in top..bottom by batch_rows {
    while @rows_read < min(first + batch_rows + reach, @windows.ring.height) {
      read_row(@rows_read, edit @windows.ring.room_for(@rows_read))
      @rows_read += 1
      if @rows_read % batch_rows == 0 {
        @windows.sieve.add_cells(@rows_read - batch_rows, @windows.ring)
      }
    }

    visit(first, @windows.ring)
    @windows.sieve.move_to(first)
    for edit panel in @panels {
      if is_fresh and first == top { panel.start_above(top, @windows) }
      panel.mark_batch(top, first - top, @windows, edit @scratch, edit marks)
    }
  }

  @next_row = bottom
}

// Sets the totals to those for the row above `y`.
simd fn Panel.start_above(edit self, y: Size, windows: Windows) {
  radius = windows.thresholds.window / 2
  @columns = Columns(64 * @words + 2 * margin_for(windows.thresholds))
  for near in max(y - 1 - radius, 0)..min(y + radius, windows.ring.height) {
    @slide(near, -1, windows)
  }
}

inline fn Panel.slide(edit self, entering: Int, leaving: Int, windows: Windows) {
  margin = margin_for(windows.thresholds)
  (start, end) =
    (max(@left - margin, 0), min(@left + 64 * @words + margin, windows.per_column.size))

  // The ring is too large for a core's cache, so the next row's pixels are fetched meanwhile.
  next_entering = windows.ring.row(entering + 1)[start..end]
  next_judged = windows.ring.row(entering + 1 - windows.thresholds.window / 2)[start..end]
  next_leaving = windows.ring.row(leaving + 1)[start..end]
  @columns.slide(
    start + margin - @left,
    windows.ring.row(entering)[start..end],
    windows.ring.row(leaving)[start..end],
    at => {
      next_entering.prefetch(at)
      next_judged.prefetch(at)
      next_leaving.prefetch(at)
    },
  )
}

// Fills this panel's part of a batch of rows in `marks`, whose row 0 is the scan's row `top`.
simd fn Panel.mark_batch(
  edit self,
  top: Size,
  first_row: Size,
  windows: Windows,
  edit scratch: Scratch,
  edit marks: Marks,
) {
  (stride, radius) = (marks.ink.words_per_row(), windows.thresholds.window / 2)
  end_row = min(first_row + batch_rows, marks.ink.height)
  edit ink = marks.ink.words[..]
  edit strong = marks.strong.words[..]
  var marked = PanelRow {}
  for row in first_row..end_row {
    y = top + row
    grays = windows.ring.row(y)[@left..][..64 * @words]
    windows.sieve.sift(@left, grays, edit marked.ink, edit marked.strong)
    @slide(y + radius, y - radius - 1, windows)
    var doubts = [u64(0); 4]
    for block in 0..@words.ceil_div(16) {
      doubts[block] = u64(marked.doubts(2 * block)) | (u64(marked.doubts(2 * block + 1)) << 32)
    }

    if doubts[0] | doubts[1] | doubts[2] | doubts[3] != 0 {
      @settle(y, doubts, windows, edit scratch, edit marked)
    }

    copy_words(marked.ink, edit ink[row * stride + @first_word..][..@words])
    copy_words(marked.strong, edit strong[row * stride + @first_word..][..@words])
  }
}

inline fn copy_words(bytes: [u8], edit words: [u64]) {
  require 8 * words.size <= bytes.size

  for at in 0..words.size { words[at] = bytes.load_le64(8 * at) }
}

// A bit for each of a panel's groups of 16 pixels.
type GroupMask = [u64; 4]

// Visits each group's place among those that are set, and its number.
inline fn each_group(groups: GroupMask, visit: fn(u8, u8)) {
  var place: u8 = 0
  for block in 0..4 {
    var rest = groups[block]
    while rest != 0 {
      visit(place, u8(64 * block + rest.trailing_zeros()))
      (place, rest) = (place +% 1, rest & (rest - 1))
    }
  }
}

// Judges the groups that are in doubt. It takes three short loops, since the processor can overlap
// many passes of those, and few of one long one.
simd fn Panel.settle(
  self,
  y: Size,
  doubts: GroupMask,
  windows: Windows,
  edit scratch: Scratch,
  edit marked: PanelRow,
) {
  side = windows.thresholds.window
  rows: Size = window_span(y, side / 2, windows.ring.height)
  shift = summed_area.shift_for(rows * side)
  estimator = Estimator(windows.thresholds, rows, shift)

  // These start with the window that's one pixel left of the panel.
  first = margin_for(windows.thresholds) - side / 2 - 1
  sums = @columns.sums[first..][..64 * @words + side]
  squares = @columns.squares[first..][..64 * @words + side]
  grays = windows.ring.row(y)[@left..][..64 * @words]
  per_column = windows.per_column[@left..][..64 * @words]
  edit totals = scratch.totals[..256]
  edit shades = scratch.shades[..256]
  edit close_pixels = scratch.close[..256]

  var sum = [i32(0); 16], square_sum = [i32(0); 16], next_x = -1
  each_group(doubts, (place, group) => {
    x = 16 * Int(group)
    if x != next_x {
      sum = window_total(sums, x, side, 0)
      square_sum = window_total(squares, x, side, shift)
    }

    sum = next_windows(sum, sums, x, side, 0)
    square_sum = next_windows(square_sum, squares, x, side, shift)
    totals[place] = (sum, square_sum)
    next_x = x + 16
  })

  each_group(doubts, (place, group) => {
    shades[place] = estimator.shades(per_column.chunk(group, 16), totals[place].0, totals[place].1)
  })

  var close = [u64(0); 4]
  each_group(doubts, (place, group) => {
    found = estimator.estimate(grays.chunk(group, 16), shades[place])
    marked.ink.store_le16(2 * Int(group), found.ink)
    marked.strong.store_le16(2 * Int(group), found.strong)
    if found.close != 0 {
      close[group / 64] |= u64(1) << (group % 64)
      close_pixels[group] = found.close
    }
  })

  each_group(
    close,
    (_, group) => @judge_exactly(y, group, close_pixels[group], windows, edit marked),
  )
}

// Returns a bit for each of 32 groups, if a pixel there may be ink and isn't known to be strong.
inline fn PanelRow.doubts(self, block: Size) -> u32 {
  require block < 8

  var unsure = [u16(0); 32]
  for k in 0..32 {
    unsure[k] = @ink.load_le16(64 * block + 2 * k) ^ @strong.load_le16(64 * block + 2 * k)
  }

  masks.bitmask_x32(k => unsure[k] != 0)
}

// Marks again those of a group's pixels that are `close`.
simd fn Panel.judge_exactly(
  self,
  y: Size,
  group: Size,
  close: u16,
  windows: Windows,
  edit marked: PanelRow,
) {
  (side, left) = (windows.thresholds.window, @left + 16 * group)
  first = margin_for(windows.thresholds) - side / 2 - 1 + 16 * group
  sums = @columns.sums[first..][..side + 16]
  squares = @columns.squares[first..][..side + 16]
  var sum = 0, square_sum = 0
  var ink = marked.ink.load_le16(2 * group) & ~close
  var strong = marked.strong.load_le16(2 * group) & ~close
  for at in 0..side {
    sum = sum +% Int(sums[at])
    square_sum = square_sum +% Int(squares[at])
  }

  rows = window_span(y, side / 2, windows.ring.height)
  for k, gray in windows.ring.row(y)[left..][..(windows.ring.width - left).clamp(0, 16)] {
    sum += sums[side + k] - sums[k]
    square_sum += squares[side + k] - squares[k]
    if (close >> k) & 1 == 0 { continue }
    area = rows * window_span(left + k, side / 2, windows.ring.width)
    (is_ink, is_strong) = windows.thresholds.judge(gray, area, sum, square_sum)
    ink |= u16(is_ink) << k
    strong |= u16(is_strong) << k
  }

  marked.ink.store_le16(2 * group, ink)
  marked.strong.store_le16(2 * group, strong)
}
