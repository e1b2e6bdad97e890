// Sauvola's rule, which tells ink from the local paper. A pixel is ink if
//
//     gray < mean * (1 - k * (1 - deviation / 128))
//
// where the mean and the standard deviation are those of a square window around it. So on plain
// paper it has to be darker than the mean by the fraction k, which is larger for strong ink.
import masks
import ./summed_area { Lanes }

pub type Window = Int
  where 3 <= it <= summed_area.max_side and it % 2 == 1, "has to be odd, and from 3 to 1025"

pub type Percent = Int where 0 <= it <= 100

// `strong` and `faint` are the two values of k.
pub data Thresholds { window: Window, strong: Percent, faint: Percent } where faint <= strong

// Says whether a pixel is at least faint, and whether it's strong, given its window's totals. The
// rule is multiplied through by 100 * 128 * area * area, which leaves no division to round.
pub inline fn Thresholds.judge(self, gray: F64, area: F64, sum: F64, squares: F64) -> (Bool, Bool) {
  darkness = (sum - gray * area) * (12_800.0 * area)
  one_percent = sum * (128.0 * area - (area * squares - sum * sum).sqrt())
  (darkness > F64(@faint) * one_percent, darkness > F64(@strong) * one_percent)
}

// The gray that ink is darker than. A variance below zero counts as zero.
pub inline fn threshold(mean: F32, variance: F32, k: F32) -> F32 {
  deviation = (if variance > 0.0 { variance } else { 0.0 }).sqrt()
  mean * deviation.mul_add(k / 128.0, 1.0 - k)
}

// The marks of 16 pixels. If `is_close`, one is too near a threshold for them to be trusted.
pub data Estimate { ink: u16, strong: u16, is_close: Bool }

// The thresholds as fractions, and what a window's totals have to be multiplied by to get the means
// of one of its rows.
pub data Estimator { faint: F32, strong: F32, per_sum: F32, per_square: F32 }

pub fn Estimator.new(thresholds: Thresholds, rows: Size, shift: summed_area.Shift) -> Estimator {
  Estimator {
    faint: F32(thresholds.faint) / 100.0,
    strong: F32(thresholds.strong) / 100.0,
    per_sum: 1.0 / F32(rows),
    per_square: F32(1 << shift) / F32(rows),
  }
}

// Rounding and the bits that were shifted off the squares move a variance by less than 0.15. So
// they move a deviation by less than 0.4, and by less than 0.08 if it's over 2. These are the most
// that a threshold can then be out by, as a fraction of the mean, for each unit of k.
const flat_error: F32 = 0.4 / 128.0
const usual_error: F32 = 0.08 / 128.0

// Adding this to k covers all the other rounding, which is less than a millionth of the mean.
const spare_k: F32 = 0.005

// The windows of 16 pixels.
pub data Shades { means: [F32; 16] = [0.0; 16], deviations: [F32; 16] = [0.0; 16] }

// `per_column` has one over each window's width.
pub inline fn Estimator.shades(self, per_column: [F32], sums: Lanes, squares: Lanes) -> Shades {
  require per_column.size == 16

  var means = [F32(0); 16], deviations = [F32(0); 16]
  for k in 0..16 {
    means[k] = F32(sums[k]) * (per_column[k] * @per_sum)
    variance = F32(squares[k]).mul_add(per_column[k] * @per_square, -(means[k] * means[k]))
    deviations[k] = variance.abs().sqrt()
  }

  Shades { means, deviations }
}

// Applies the rule in single precision.
pub inline fn Estimator.estimate(self, grays: [u8], shades: Shades) -> Estimate {
  require grays.size == 16

  var over_faint = [F32(0); 16], over_strong = [F32(0); 16], error = [F32(0); 16]
  for k in 0..16 {
    (mean, deviation) = (shades.means[k], shades.deviations[k])
    unit = mean * deviation.mul_add(-1.0 / 128.0, 1.0)
    over_faint[k] = unit.mul_add(@faint, F32(grays[k]) - mean)
    over_strong[k] = unit.mul_add(@strong, F32(grays[k]) - mean)
    error[k] = mean * if deviation > 2.0 { usual_error } else { flat_error }
  }

  close = masks.bitmask_x16(k => over_faint[k].abs() < error[k] * (@faint + spare_k))
    | masks.bitmask_x16(k => over_strong[k].abs() < error[k] * (@strong + spare_k))
  Estimate {
    ink: masks.bitmask_x16(k => over_faint[k] < 0.0),
    strong: masks.bitmask_x16(k => over_strong[k] < 0.0),
    is_close: close != 0,
  }
}
