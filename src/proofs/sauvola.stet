part of sauvola

proof fn small_is_exact(n: Int) {
  require 1 <= n <= summed_area.max_side
  claim F64(F32(n)) == F64(n)
}

// One over a window's area, times `scale`.
proof fn per_pixel_is_near(rows: Int, columns: Int, scale: Int) {
  spec share = (1.0 / F32(columns)) * (F32(scale) / F32(rows))

  require 1 <= rows <= 1025, 1 <= columns <= 1025, 1 <= scale <= 32

  claim (F64(share) * F64(rows * columns) - F64(scale)).abs() <= 1.9e-7 * F64(scale)
  claim 1e-7 <= share <= 33.0

  small_is_exact(scale)
  prove F64(F32(rows)) * F64(F32(columns)) == F64(rows) * F64(columns)
  prove (F64(rows * columns) - F64(rows) * F64(columns)).abs() <= 1e-15 * F64(rows * columns)
}

proof fn mean_is_near(sum: i32, area: Int, share: F32) {
  spec exact = F64(sum) / F64(area)

  require 1 <= area <= totals.max_area, 1 <= sum, 1e-7 <= share <= 33.0
  require (F64(share) * F64(area) - 1.0).abs() <= 1.9e-7

  claim (F64(F32(sum) * share) - exact).abs() <= 3.2e-7 * exact
}

proof fn squares_are_near(squares: i32, scale: Int, area: Int, share: F32, exact: Int) {
  require 1 <= area <= totals.max_area, 0 <= squares, 1 <= scale <= 32, 1e-7 <= share <= 33.0
  require (F64(share) * F64(area) - F64(scale)).abs() <= 1.9e-7 * F64(scale)
  require 0 <= 16 * (exact - squares * scale) <= area, exact <= 65_025 * area
  claim (F64(F32(squares)) * F64(share) - F64(exact) / F64(area)).abs() <= 0.081
}

proof fn variance_is_near(
  squares: F32,
  share: F32,
  mean: F32,
  true_squares: F64,
  true_mean: F64,
  variance: F64,
) {
  require 0.0 <= squares <= 3e9,
    1e-7 <= share <= 33.0,
    0.0 <= true_mean <= 255.001,
    0.0 <= variance <= 16_258.0,
    0.0 <= true_squares <= 90_000.0
  require (F64(squares) * F64(share) - true_squares).abs() <= 0.081
  require (F64(mean) - true_mean).abs() <= 3.2e-7 * true_mean
  require (variance - (true_squares - true_mean * true_mean)).abs() <= 1e-9
  claim (F64(squares.mul_add(share, -(mean * mean))) - variance).abs() <= 0.15
}

proof fn root_is_near(near: F32, variance: F64) {
  spec root = near.abs().sqrt()

  require 0.0 <= variance <= 16_258.0, (F64(near) - variance).abs() <= 0.15

  claim 0.0 <= root <= 128.0 and (F64(root) - variance.sqrt()).abs() <= 0.39
  claim if root > 2.0 { (F64(root) - variance.sqrt()).abs() <= 0.07 }
}

proof fn shade_is_near_in(
  estimator: Estimator,
  window: Totals,
  columns: Int,
  sum: i32,
  squares: i32,
) {
  spec (rows, scale) = (estimator.setting.rows, 1 << estimator.setting.shift)
  spec shade = estimator.shade(1.0 / F32(columns), sum, squares)

  require 1 <= rows <= 1025, 1 <= columns <= 1025, window.area == rows * columns
  require window.is_possible(), window.sum == sum, squares >= 0
  require 0 <= 16 * (window.squares - squares * scale) <= window.area

  claim is_near(window, shade.0, shade.1)

  spec (per_pixel, per_square) =
    ((1.0 / F32(columns)) * estimator.per_sum, (1.0 / F32(columns)) * estimator.per_square)
  totals.in_floats(window)
  per_pixel_is_near(rows, columns, 1)
  per_pixel_is_near(rows, columns, scale)
  prove identical(per_pixel, (1.0 / F32(columns)) * (F32(1) / F32(rows)))
  if sum > 0 {
    mean_is_near(sum, window.area, per_pixel)
  } else {
    prove shade.0 == 0.0 and window.mean() == 0.0
  }

  squares_are_near(squares, scale, window.area, per_square, window.squares)
  variance_is_near(
    F32(squares),
    per_square,
    shade.0,
    F64(window.squares) / F64(window.area),
    window.mean(),
    window.variance(),
  )
  root_is_near(F32(squares).mul_add(per_square, -(shade.0 * shade.0)), window.variance())
  unfold is_near(window, shade.0, shade.1)
}

proof fn shade_is_near(
  estimator: Estimator,
  window: Totals,
  per_column: F32,
  sum: i32,
  squares: i32,
) {
  spec shade = estimator.shade(per_column, sum, squares)

  require estimator.setting.describes(window, per_column, sum, squares)

  claim is_near(window, shade.0, shade.1)

  prove every columns in 1..summed_area.max_side + 1 {
    if window.area == estimator.setting.rows * columns
        and identical(per_column, 1.0 / F32(columns)) {
      is_near(window, shade.0, shade.1)
    }
  } by {
    shade_is_near_in(estimator, window, columns, sum, squares)
  }
}

proof fn mul_add_is_near(a: F32, k: F32, c: F32, size: F64) {
  require 1e-7 <= size <= 1000.0, 0.0 <= k <= 1.001, a.abs() <= 300.0, c.abs() <= 300.0
  require F64(a).abs() <= size, F64(c).abs() <= size
  claim (F64(a.mul_add(k, c)) - (F64(a) * F64(k) + F64(c))).abs() <= 2e-7 * size by {
    cases a.mul_add(k, c) >= 0.0
  }
}

proof fn errors_add(near: F64, part: F64, gap: F64, drop: F64, exact: F64, gray: F64, mean: F64) {
  require 5e-7 <= mean <= 255.001, 0.0 <= gray <= 255.0
  require near.abs() <= 1e3,
    part.abs() <= 1e3,
    gap.abs() <= 1e3,
    drop.abs() <= 1e3,
    exact.abs() <= 1e3
  require (near - (part + gap)).abs() <= 2e-7 * (1.02 * (mean + gray))
  require (part - drop).abs() <= 9e-7 * mean
  require (gap - (gray - mean)).abs() <= 5.5e-7 * mean + 2e-7 * gray
  require (exact - (gray - mean + drop)).abs() <= 1e-14 * (mean + gray)
  require part.abs() <= 1.02 * mean
  claim (near - exact).abs() <= 1.8e-6 * mean + 4.2e-7 * gray
}

proof fn sum_is_near(
  unit: F32,
  k: F32,
  gap: F32,
  gray: F64,
  mean: F64,
  deviation: F64,
  true_k: F64,
) {
  require 5e-7 <= mean <= 255.001,
    0.0 <= deviation <= 128.0,
    0.0 <= true_k <= 1.001,
    0.0 <= gray <= 255.0
  require 0.0 <= k <= 1.001,
    (F64(k) - true_k).abs() <= 1.3e-7,
    unit.abs() <= 300.0,
    gap.abs() <= 300.0
  require (F64(unit) - mean * (1.0 - deviation / 128.0)).abs() <= 7e-7 * mean
  require (F64(gap) - (gray - mean)).abs() <= 5.5e-7 * mean + 2e-7 * gray
  claim (F64(unit.mul_add(k, gap)) - (gray - totals.threshold(mean, deviation, true_k))).abs()
    <= 1.8e-6 * mean + 4.2e-7 * gray

  spec part = F64(unit) * F64(k)
  prove F64(unit).abs() <= 1.01 * mean
  prove part.abs() <= 1.02 * mean
  prove (part - mean * (1.0 - deviation / 128.0) * true_k).abs() <= 9e-7 * mean
  mul_add_is_near(unit, k, gap, 1.02 * (mean + gray))
  spec drop = mean * (1.0 - deviation / 128.0) * true_k
  spec exact = gray - totals.threshold(mean, deviation, true_k)
  prove (exact - (gray - mean + drop)).abs() <= 1e-14 * (mean + gray)
  errors_add(F64(unit.mul_add(k, gap)), part, F64(gap), drop, exact, gray, mean)
}

proof fn margin_is_wide(mean: F32, k: F32, error: F32, true_mean: F64, true_k: F64, slip: F64) {
  require 5e-7 <= true_mean <= 255.001, 0.0 <= true_k <= 1.001, 0.0 <= k <= 1.001
  require (F64(k) - true_k).abs() <= 1.3e-7, (F64(mean) - true_mean).abs() <= 4.5e-7 * true_mean
  require (slip == 0.39 and error == flat_error) or (slip == 0.07 and error == usual_error)
  claim F64(mean * error * (k + spare_k)) >= true_mean * true_k * slip / 128.0 + 3e-6 * true_mean

  spec share = F64(error) * F64(k + spare_k)
  prove 0.0006 <= error <= 0.004 and 0.0 <= slip <= 0.4
  prove 3e-6 <= share <= 0.01
  prove 0.99999 * share >= true_k * slip / 128.0 + 3.05e-6 by { cases slip == 0.39 }
  prove F64(mean * error * (k + spare_k)) >= 0.999995 * true_mean * share
}

// `slip` is how far out the deviation may be, and `error` is what's allowed for that.
proof fn over_is_near(
  gray: u8,
  mean: F32,
  deviation: F32,
  k: F32,
  error: F32,
  true_mean: F64,
  true_deviation: F64,
  true_k: F64,
  slip: F64,
) {
  spec near = over(gray, mean, deviation, k)
  spec exact = F64(gray) - totals.threshold(true_mean, true_deviation, true_k)
  spec margin = mean * error * (k + spare_k)

  require 5e-7 <= true_mean <= 255.001, 0.0 <= true_deviation <= 128.0, 0.0 <= true_k <= 1.001
  require 0.0 <= deviation <= 128.0, 0.0 <= k <= 1.001, (F64(k) - true_k).abs() <= 1.3e-7
  require (F64(mean) - true_mean).abs() <= 4.5e-7 * true_mean
  require (F64(deviation) - true_deviation).abs() <= slip
  require (slip == 0.39 and error == flat_error) or (slip == 0.07 and error == usual_error)

  claim margin > 0.0 and near.abs() <= 1000.0
  claim if near >= margin { exact >= 5e-7 * true_mean }
  claim if near <= -margin { exact <= -5e-7 * true_mean }

  spec middle = F64(gray) - totals.threshold(true_mean, F64(deviation), true_k)
  spec room = true_mean * true_k * slip / 128.0
  spec unit = mean * deviation.mul_add(-1.0 / 128.0, 1.0)
  prove (F64(unit) - true_mean * (1.0 - F64(deviation) / 128.0)).abs() <= 7e-7 * true_mean
  prove (F64(F32(gray) - mean) - (F64(gray) - true_mean)).abs()
    <= 5.5e-7 * true_mean + 2e-7 * F64(gray)
  sum_is_near(unit, k, F32(gray) - mean, F64(gray), true_mean, F64(deviation), true_k)
  margin_is_wide(mean, k, error, true_mean, true_k, slip)
  prove (middle - exact).abs() <= room + 1e-12 * true_mean + 1e-12 * F64(gray)
  prove 0.0 <= room <= 0.01 * true_mean
  prove F64(gray) <= exact + 1.01 * true_mean
}

proof fn margin_is_enough(window: Totals, gray: u8, mean: F32, deviation: F32, percent: Percent) {
  spec k = F32(percent) / 100.0
  spec near = over(gray, mean, deviation, k)

  require is_near(window, mean, deviation)
  require not (near.abs() < error_of(mean, deviation) * (k + spare_k))

  claim (near < 0.0) == window.is_ink(gray, percent)

  unfold is_near(window, mean, deviation)
  totals.in_floats(window)
  if window.sum == 0 {
    totals.light_is_paper(window, gray, percent)
    prove near >= 0.0
  } else {
    totals.threshold_decides(window, gray, percent)
    if deviation > 2.0 {
      over_is_near(
        gray,
        mean,
        deviation,
        k,
        usual_error,
        window.mean(),
        window.variance().sqrt(),
        F64(percent) / 100.0,
        0.07,
      )
    } else {
      over_is_near(
        gray,
        mean,
        deviation,
        k,
        flat_error,
        window.mean(),
        window.variance().sqrt(),
        F64(percent) / 100.0,
        0.39,
      )
    }
  }
}
