// Works out which grays are surely paper, and which surely strong ink, in all the windows that
// contain one square of cells and lie within another.
part proofs/limits

import ./sauvola { Thresholds }
import ./summed_area { Lanes }
import ./totals { Totals }

// Each cell's squares are divided by this, rounding down.
pub const square_unit = 64

// The totals of 16 squares of cells.
pub data SquareTotals { sums: Lanes, squares: Lanes }

pub data Sizes { thresholds: Thresholds, inner_area: Size, outer_area: Size }

fn Sizes.window_area(self) -> Int { @thresholds.window * @thresholds.window }

// A window's grays are those of the inner square and the `rest`. The outer one has some `beyond`.
pub spec data Nest { inner: List<u8>, rest: List<u8>, beyond: List<u8> }

pub spec fn Nest.window(self) -> Totals { Totals.of(@inner + @rest) }

pub spec fn Nest.outer(self) -> Totals { Totals.of(@inner + @rest + @beyond) }

// Each cell's rounding loses less than 1 for each of its pixels.
pub spec fn are_totals_of(square: Totals, area: Int, sum: i32, squares: i32) -> Bool {
  square.area == area
    and square.sum == sum
    and squares >= 0
    and 0 <= square.squares - square_unit * squares <= area
}

// True if one lane is given this nest's totals, and bounds on its grays.
pub spec fn Sizes.describe(
  self,
  nest: Nest,
  inner: (i32, i32),
  outer: (i32, i32),
  low: u8,
  high: u8,
) -> Bool {
  opaque
  nest.window().area == @window_area()
    and are_totals_of(Totals.of(nest.inner), @inner_area, inner.0, inner.1)
    and are_totals_of(nest.outer(), @outer_area, outer.0, outer.1)
    and every gray in nest.inner + nest.rest { low <= gray <= high }
}

pub spec fn are_safe(
  window: Totals,
  thresholds: Thresholds,
  paper_from: u8,
  strong_below: u8,
) -> Bool {
  opaque
  every gray: u8 {
    (if gray >= paper_from { not window.is_ink(gray, thresholds.faint) })
      and (if gray < strong_below { window.is_ink(gray, thresholds.strong) })
  }
}

// The sizes as floats.
pub type Limiter {
  pub readonly sizes: Sizes,
  per_pixel: F32,
  rest: F32,
  outer_area: F32,
  per_inner: F32,
  per_outer: F32,
  faint: F32,
  strong: F32,
}
  claim @sizes.are_nested()
  claim identical(@per_pixel, 1.0 / F32(@sizes.window_area()))
  claim identical(@rest, F32(@sizes.window_area() - @sizes.inner_area))
  claim identical(@per_inner, 1.0 / F32(@sizes.inner_area))
  claim identical(@outer_area, F32(@sizes.outer_area))
    and identical(@per_outer, 1.0 / F32(@sizes.outer_area))
  claim identical(@faint, F32(@sizes.thresholds.faint) / 100.0)
  claim identical(@strong, F32(@sizes.thresholds.strong) / 100.0)

// The slack for rounding is only enough if the outer square isn't much larger than the window.
pub fn Sizes.are_nested(self) -> Bool {
  64 <= @inner_area <= @window_area() <= @outer_area <= min(5 * @window_area(), totals.max_area)
}

pub fn Limiter.new(sizes: Sizes) -> Limiter {
  require sizes.are_nested()
  claim result.sizes == sizes

  Limiter {
    sizes,
    per_pixel: 1.0 / F32(sizes.window_area()),
    rest: F32(sizes.window_area() - sizes.inner_area),
    outer_area: F32(sizes.outer_area),
    per_inner: 1.0 / F32(sizes.inner_area),
    per_outer: 1.0 / F32(sizes.outer_area),
    faint: F32(sizes.thresholds.faint) / 100.0,
    strong: F32(sizes.thresholds.strong) / 100.0,
  }
}

// Finds the limits for 16 cells. `low` and `high` are each outer square's darkest and lightest
// gray.
pub inline fn Limiter.find(
  self,
  inner: SquareTotals,
  outer: SquareTotals,
  low: [u8],
  high: [u8],
  edit paper_from: [u8],
  edit strong_below: [u8],
) {
  require low.size == 16, high.size == 16, paper_from.size == 16, strong_below.size == 16

  // No pixel is settled wrongly, whatever else is in its window.
  claim every k in 0..16 {
    every nest: Nest {
      if @sizes.describe(nest, inner.lane(k), outer.lane(k), low[k], high[k]) {
        are_safe(nest.window(), @sizes.thresholds, paper_from[k], strong_below[k])
      }
    }
  }

  var paper = [F32(0); 16], ink = [F32(0); 16]
  for k in 0..16 {
    paper[k] = @paper_limit(inner.sums[k], outer.lane(k), high[k])
    ink[k] = @strong_limit(inner.lane(k), low[k])
  }

  for k in 0..16 {
    paper_from[k] = min(u8(paper[k].to_int_clamped(0, 255)), high[k])
  }

  for k in 0..16 { strong_below[k] = u8(ink[k].to_int_clamped(0, 255)) }
  prove every k in 0..16 {
    every nest: Nest {
      if @sizes.describe(nest, inner.lane(k), outer.lane(k), low[k], high[k]) {
        are_safe(nest.window(), @sizes.thresholds, paper_from[k], strong_below[k])
      }
    }
  } by {
    limits_are_safe(self, nest, inner.lane(k), outer.lane(k), low[k], high[k])
  }
}

pub inline fn SquareTotals.lane(self, k: Size) -> (i32, i32) {
  require k < 16

  (@sums[k], @squares[k])
}

// These are more than rounding can move a variance or a gray.
const variance_slack: F32 = 0.5
const gray_slack: F32 = 0.01

// Adding pixels to a set never lessens their squared differences from their mean. So the outer
// square gives the most variance that a window can have, and the inner one the least.
inline fn Limiter.paper_limit(self, inner_sum: i32, outer: (i32, i32), high: u8) -> F32 {
  variance = (scatter(outer, @per_outer) + @outer_area).mul_add(@per_pixel, variance_slack)
  threshold(@mean_with(inner_sum, high), variance, @faint) + (1.0 + gray_slack)
}

inline fn Limiter.strong_limit(self, inner: (i32, i32), low: u8) -> F32 {
  variance = scatter(inner, @per_inner).mul_add(@per_pixel, -variance_slack)
  threshold(@mean_with(inner.0, low), variance, @strong) + (1.0 - gray_slack)
}

// A window's mean, if all of it that's outside the inner square is this gray.
inline fn Limiter.mean_with(self, inner_sum: i32, gray: u8) -> F32 {
  F32(gray).mul_add(@rest, F32(inner_sum)) * @per_pixel
}

// The sum of a square's squared differences from its own mean. It's too low by at most the area.
inline fn scatter(square: (i32, i32), per_pixel: F32) -> F32 {
  F32(square.1) * F32(square_unit) - F32(square.0) * F32(square.0) * per_pixel
}

// The gray that ink is darker than. A variance below zero counts as zero.
inline fn threshold(mean: F32, variance: F32, k: F32) -> F32 {
  deviation = (if variance > 0.0 { variance } else { 0.0 }).sqrt()
  mean * deviation.mul_add(k / 128.0, 1.0 - k)
}
