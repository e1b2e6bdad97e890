// Sauvola's rule, which tells ink from the local paper. A pixel is ink if
//
//     gray < mean * (1 - k * (1 - deviation / 128))
//
// where the mean and the standard deviation are those of a square window around it. So on plain
// paper it has to be darker than the mean by the fraction k, which is larger for strong ink.
part proofs/sauvola

import masks
import ./summed_area { Lanes }
import ./totals { Totals }

pub type Window = Int
  where 3 <= it <= summed_area.max_side and it % 2 == 1, "has to be odd, and from 3 to 1025"

pub type Percent = Int where 0 <= it <= 100

// `strong` and `faint` are the two values of k.
pub data Thresholds { window: Window, strong: Percent, faint: Percent } where faint <= strong

// Says whether a pixel is at least faint, and whether it's strong, given its window's totals.
pub inline fn Thresholds.judge(self, gray: u8, area: Int, sum: Int, squares: Int) -> (Bool, Bool) {
  spec window = Totals { area, sum, squares }
  claim result == (window.is_ink(gray, @faint), window.is_ink(gray, @strong))

  spread = area * squares - sum * sum
  (is_ink(gray, @faint, area, sum, spread), is_ink(gray, @strong, area, sum, spread))
}

// The rule is multiplied through by 100 * 128 * area * area and squared, so nothing is rounded.
inline fn is_ink(gray: u8, percent: Percent, area: Int, sum: Int, spread: Int) -> Bool {
  excess = i128(128 * area * (100 * area * Int(gray) - (100 - percent) * sum))
  factor = i128(percent * sum)
  excess < 0 or excess * excess < factor * factor * i128(spread)
}

// The marks of 16 pixels. Those in `close` are too near a threshold to be trusted.
pub data Estimate { ink: u16, strong: u16, close: u16 }

// The thresholds as fractions, and what a window's totals have to be multiplied by to get the means
// of one of its rows.
pub type Estimator {
  faint: F32,
  strong: F32,
  per_sum: F32,
  per_square: F32,
  pub readonly setting: ProofOnly<Setting>,
}
  claim identical(@faint, F32(@setting.thresholds.faint) / 100.0)
  claim identical(@strong, F32(@setting.thresholds.strong) / 100.0)
  claim identical(@per_sum, 1.0 / F32(@setting.rows))
  claim identical(@per_square, F32(1 << @setting.shift) / F32(@setting.rows))

// What an estimator was made for.
pub data Setting { thresholds: Thresholds, rows: Size, shift: summed_area.Shift }

pub fn Estimator.new(thresholds: Thresholds, rows: Size, shift: summed_area.Shift) -> Estimator {
  claim result.setting == Setting { thresholds, rows, shift }

  Estimator {
    faint: F32(thresholds.faint) / 100.0,
    strong: F32(thresholds.strong) / 100.0,
    per_sum: 1.0 / F32(rows),
    per_square: F32(1 << shift) / F32(rows),
    setting: proof_only(Setting { thresholds, rows, shift }),
  }
}

// True if one lane is given this window's numbers. The bits that were shifted off its squares may
// come to a sixteenth for each pixel.
pub spec fn Setting.describes(
  self,
  window: Totals,
  per_column: F32,
  sum: i32,
  squares: i32,
) -> Bool {
  opaque
  1 <= @rows <= summed_area.max_side
    and window.is_possible()
    and window.sum == sum
    and squares >= 0
    and 0 <= 16 * (window.squares - squares * (1 << @shift)) <= window.area
    and any columns in 1..summed_area.max_side + 1 {
      window.area == @rows * columns and identical(per_column, 1.0 / F32(columns))
    }
}

// True if rounding has moved a window's mean and deviation by no more than `estimate` allows for.
pub spec fn is_near(window: Totals, mean: F32, deviation: F32) -> Bool {
  opaque
  window.is_possible()
    and (if window.sum == 0 {
      mean == 0.0
    } else {
      (F64(mean) - window.mean()).abs() <= 4.5e-7 * window.mean()
    })
    and 0.0 <= deviation <= 128.0
    and (F64(deviation) - window.variance().sqrt()).abs()
      <= if deviation > 2.0 { 0.07 } else { 0.39 }
}

// The most that a threshold can be out by, as a fraction of the mean, for each unit of k. It's less
// if the deviation is over 2.
const flat_error: F32 = 0.4 / 128.0
const usual_error: F32 = 0.08 / 128.0

// Adding this to k covers the rounding that doesn't grow with it.
const spare_k: F32 = 0.005

// The windows of 16 pixels.
pub data Shades { means: [F32; 16] = [0.0; 16], deviations: [F32; 16] = [0.0; 16] }

// `per_column` has one over each window's width.
pub inline fn Estimator.shades(self, per_column: [F32], sums: Lanes, squares: Lanes) -> Shades {
  require per_column.size == 16
  claim every k in 0..16 {
    every window: Totals {
      if @setting.describes(window, per_column[k], sums[k], squares[k]) {
        is_near(window, result.means[k], result.deviations[k])
      }
    }
  }

  var means = [F32(0); 16], deviations = [F32(0); 16]
  for k in 0..16 {
    (means[k], deviations[k]) = @shade(per_column[k], sums[k], squares[k])
  }

  prove every k in 0..16 {
    every window: Totals {
      if @setting.describes(window, per_column[k], sums[k], squares[k]) {
        is_near(window, means[k], deviations[k])
      }
    }
  } by {
    shade_is_near(self, window, per_column[k], sums[k], squares[k])
  }

  Shades { means, deviations }
}

inline fn Estimator.shade(self, per_column: F32, sum: i32, squares: i32) -> (F32, F32) {
  mean = F32(sum) * (per_column * @per_sum)
  (mean, F32(squares).mul_add(per_column * @per_square, -(mean * mean)).abs().sqrt())
}

// Applies the rule in single precision.
pub inline fn Estimator.estimate(self, grays: [u8], shades: Shades) -> Estimate {
  require grays.size == 16

  // Rounding changes no mark, unless that pixel is said to be close.
  claim every k in 0..16 {
    every window: Totals {
      if not has_bit(result.close, k) and is_near(window, shades.means[k], shades.deviations[k]) {
        has_bit(result.ink, k) == window.is_ink(grays[k], @setting.thresholds.faint)
          and has_bit(result.strong, k) == window.is_ink(grays[k], @setting.thresholds.strong)
      }
    }
  }

  var over_faint = [F32(0); 16], over_strong = [F32(0); 16], error = [F32(0); 16]
  for k in 0..16 {
    (mean, deviation) = (shades.means[k], shades.deviations[k])
    over_faint[k] = over(grays[k], mean, deviation, @faint)
    over_strong[k] = over(grays[k], mean, deviation, @strong)
    error[k] = error_of(mean, deviation)
  }

  close = masks.bitmask_x16(k => over_faint[k].abs() < error[k] * (@faint + spare_k))
    | masks.bitmask_x16(k => over_strong[k].abs() < error[k] * (@strong + spare_k))
  prove every k in 0..16 {
    every window: Totals {
      if not has_bit(close, k) and is_near(window, shades.means[k], shades.deviations[k]) {
        (over_faint[k] < 0.0) == window.is_ink(grays[k], @setting.thresholds.faint)
          and (over_strong[k] < 0.0) == window.is_ink(grays[k], @setting.thresholds.strong)
      }
    }
  } by {
    margin_is_enough(
      window,
      grays[k],
      shades.means[k],
      shades.deviations[k],
      @setting.thresholds.faint,
    )
    margin_is_enough(
      window,
      grays[k],
      shades.means[k],
      shades.deviations[k],
      @setting.thresholds.strong,
    )
  }

  Estimate {
    ink: masks.bitmask_x16(k => over_faint[k] < 0.0),
    strong: masks.bitmask_x16(k => over_strong[k] < 0.0),
    close,
  }
}

// How much lighter a gray is than the threshold.
inline fn over(gray: u8, mean: F32, deviation: F32, k: F32) -> F32 {
  (mean * deviation.mul_add(-1.0 / 128.0, 1.0)).mul_add(k, F32(gray) - mean)
}

inline fn error_of(mean: F32, deviation: F32) -> F32 {
  mean * if deviation > 2.0 { usual_error } else { flat_error }
}
