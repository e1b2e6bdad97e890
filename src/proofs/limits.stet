part of limits

// The sum of the squared differences from the mean, rounded down.
spec fn whole_scatter(square: Totals) -> Int {
  require square.is_possible()
  claim 0 <= result <= 16_257 * square.area
  claim 0 <= square.spread() - result * square.area < square.area

  square.spread() / square.area
}

proof fn scatter_grows(part: Totals, whole: Totals) {
  require part.is_possible(), whole.is_possible()
  require part.area * whole.spread() >= whole.area * part.spread()
  claim whole_scatter(part) <= whole_scatter(whole)
}

proof fn scatter_in_floats(area: Int, sum: Int, squares: Int, whole: Int) {
  spec left_over = area * squares - sum * sum - whole * area

  require 64 <= area <= totals.max_area, 0 <= sum <= 255 * area, 0 <= squares <= 65_025 * area
  require 0 <= whole <= 16_257 * area, 0 <= left_over < area

  claim -0.01 <= F64(squares) - F64(sum) * F64(sum) / F64(area) - F64(whole) <= 1.01

  share_of(left_over, area)
}

proof fn share_of(part: Int, area: Int) {
  require 1 <= area <= totals.max_area, 0 <= part < area
  claim 0.0 <= F64(part) / F64(area) <= 1.001
}

proof fn scatter_is_near(square: Totals, given: (i32, i32)) {
  spec near = F64(scatter(given, 1.0 / F32(square.area)))
  spec area = F64(square.area)

  require square.is_possible(),
    square.area >= 64,
    are_totals_of(square, square.area, given.0, given.1)

  claim -1.07 * area <= near - F64(whole_scatter(square)) <= 0.09 * area

  spec (sum, squares) = (F32(given.0), F32(given.1))
  spec (first, second) = (squares * F32(square_unit), sum * sum * (1.0 / F32(square.area)))
  spec exact = F64(square.sum) * F64(square.sum) / area
  scatter_in_floats(square.area, square.sum, square.squares, whole_scatter(square))
  prove 0.0 <= F64(square.sum) <= 255.001 * area
  prove 0.0 <= exact <= 65_026.0 * area
  prove 0.0 <= F64(square.squares) <= 65_026.0 * area
  prove (F64(second) - exact).abs() <= 4e-7 * exact + 1e-6
  prove (F64(first) - 64.0 * F64(given.1)).abs() <= 0.012 * area
  prove -0.001 <= F64(square.squares) - 64.0 * F64(given.1) <= 1.001 * area
  difference_is_near(first, second, area)
  prove (F64(second) - exact).abs() <= 0.027 * area
}

proof fn difference_is_near(a: F32, b: F32, area: F64) {
  require 64.0 <= area <= 1.2e6, 0.0 <= a <= 1e11, 0.0 <= b <= 1e11
  require F64(a) <= 66_000.0 * area, F64(b) <= 66_000.0 * area
  claim (F64(a - b) - (F64(a) - F64(b))).abs() <= 0.009 * area
}

proof fn variance_by_scatter(window: Totals) {
  require window.is_possible(), window.area >= 64
  claim -0.001 <= window.variance() - F64(whole_scatter(window)) / F64(window.area) <= 0.017
}

proof fn least_is_below(
  near: F32,
  inner: Int,
  whole: Int,
  inner_area: Int,
  area: Int,
  variance: F64,
) {
  spec least = near.mul_add(1.0 / F32(area), -variance_slack)

  require 64 <= inner_area <= area <= totals.max_area, 0 <= inner <= whole <= 16_257 * area
  require -1.07 * F64(inner_area) <= F64(near) - F64(inner) <= 0.09 * F64(inner_area)
  require -0.001 <= variance - F64(whole) / F64(area) <= 0.017

  claim -1e5 <= least <= 1e5 and F64(least) <= variance
}

proof fn per_pixel_is_near(total: F32, area: Int, slack: F32) {
  require 64 <= area <= totals.max_area, total.abs() <= 2e11, slack.abs() <= 1.0
  require -2.0 <= F64(total) / F64(area) <= 82_000.0
  claim (F64(total.mul_add(1.0 / F32(area), slack)) - (F64(total) / F64(area) + F64(slack))).abs()
      <= 0.03 by {
    cases total >= 0.0
  }
}

proof fn most_is_above(
  near: F32,
  outer: Int,
  whole: Int,
  outer_area: Int,
  area: Int,
  variance: F64,
) {
  spec most = (near + F32(outer_area)).mul_add(1.0 / F32(area), variance_slack)

  require 64 <= area <= outer_area <= totals.max_area, outer_area <= 5 * area
  require 0 <= whole <= outer <= 16_257 * outer_area
  require -1.07 * F64(outer_area) <= F64(near) - F64(outer) <= 0.09 * F64(outer_area)
  require -0.001 <= variance - F64(whole) / F64(area) <= 0.017

  claim -1e5 <= most <= 1e5 and F64(most) >= variance

  spec total = near + F32(outer_area)
  prove near.abs() <= 3e10
  prove -1.08 * F64(outer_area) <= F64(near) <= 16_258.0 * F64(outer_area)
  prove (F64(total) - (F64(near) + F64(outer_area))).abs() <= 0.003 * F64(outer_area) by {
    cases near >= 0.0, total >= 0.0
  }

  prove F64(total) >= F64(whole) - 0.38 * F64(area)
  prove F64(total) <= 81_500.0 * F64(area)
  prove F64(whole) / F64(area) - 0.39 <= F64(total) / F64(area) <= 82_000.0
  per_pixel_is_near(total, area, variance_slack)
}

spec fn root_of(variance: F32) -> F32 {
  (if variance > 0.0 { variance } else { 0.0 }).sqrt()
}

proof fn roots_compare(near: F32, variance: F64) {
  require -1e5 <= near <= 1e5, 0.0 <= variance <= 16_258.0
  claim 0.0 <= root_of(near) <= 317.0 and 0.0 <= variance.sqrt() <= 128.0
  claim if F64(near) >= variance { F64(root_of(near)) >= variance.sqrt() - 0.0001 }
  claim if F64(near) <= variance { F64(root_of(near)) <= variance.sqrt() + 0.0001 }
}

proof fn threshold_is_near(mean: F32, deviation: F32, percent: Int) {
  spec k = F32(percent) / 100.0

  require 0.0 <= mean <= 256.0, 0.0 <= deviation <= 317.0, 0 <= percent <= 100

  claim (
    F64(mean * deviation.mul_add(k / 128.0, 1.0 - k))
      - totals.threshold(F64(mean), F64(deviation), F64(percent) / 100.0)
  ).abs() <= 0.001
}

proof fn threshold_grows(mean: F64, deviation: F64, more_mean: F64, more_deviation: F64, k: F64) {
  require 0.0 <= mean <= 256.0, 0.0 <= more_mean <= 256.0, 0.0 <= k <= 1.000_000_001
  require 0.0 <= deviation <= 317.0, 0.0 <= more_deviation <= 317.0
  require mean <= more_mean + 0.0003, deviation <= more_deviation + 0.0002
  claim totals.threshold(mean, deviation, k)
    <= totals.threshold(more_mean, more_deviation, k) + 0.002
}

proof fn means_compare(sum: i32, gray: u8, rest: Int, area: Int, true_sum: Int) {
  spec near = F32(gray).mul_add(F32(rest), F32(sum)) * (1.0 / F32(area))
  spec total = sum + gray * rest

  require 64 <= area <= totals.max_area, 0 <= rest <= area, 0 <= sum, total <= 255 * area
  require 0 <= true_sum <= 255 * area

  claim 0.0 <= near <= 256.0
  claim if true_sum <= total { F64(true_sum) / F64(area) <= F64(near) + 0.0003 }
  claim if true_sum >= total { F64(near) <= F64(true_sum) / F64(area) + 0.0003 }
}

proof fn limit_is_above(
  mean: F32,
  variance: F32,
  percent: Int,
  true_mean: F64,
  true_variance: F64,
) {
  spec near = threshold(mean, variance, F32(percent) / 100.0)
  spec (limit, k) = (near + (1.0 + gray_slack), F64(percent) / 100.0)

  require 0.0 <= mean <= 256.0, -1e5 <= variance <= 1e5, 0 <= percent <= 100
  require 0.0 <= true_mean <= 255.001, 0.0 <= true_variance <= 16_258.0
  require true_mean <= F64(mean) + 0.0003, F64(variance) >= true_variance

  claim limit.abs() <= 1000.0
    and F64(limit) >= totals.threshold(true_mean, true_variance.sqrt(), k) + 1.005

  spec (middle, exact) = (
    totals.threshold(F64(mean), F64(root_of(variance)), k),
    totals.threshold(true_mean, true_variance.sqrt(), k),
  )
  roots_compare(variance, true_variance)
  threshold_is_near(mean, root_of(variance), percent)
  threshold_grows(true_mean, true_variance.sqrt(), F64(mean), F64(root_of(variance)), k)
  slack_is_enough(near, middle, exact)
}

proof fn limit_is_below(
  mean: F32,
  variance: F32,
  percent: Int,
  true_mean: F64,
  true_variance: F64,
) {
  spec near = threshold(mean, variance, F32(percent) / 100.0)
  spec (limit, k) = (near + (1.0 - gray_slack), F64(percent) / 100.0)

  require 0.0 <= mean <= 256.0, -1e5 <= variance <= 1e5, 0 <= percent <= 100
  require 0.0 <= true_mean <= 255.001, 0.0 <= true_variance <= 16_258.0
  require F64(mean) <= true_mean + 0.0003, F64(variance) <= true_variance

  claim limit.abs() <= 1000.0
    and F64(limit) <= totals.threshold(true_mean, true_variance.sqrt(), k) + 0.995

  spec (middle, exact) = (
    totals.threshold(F64(mean), F64(root_of(variance)), k),
    totals.threshold(true_mean, true_variance.sqrt(), k),
  )
  roots_compare(variance, true_variance)
  threshold_is_near(mean, root_of(variance), percent)
  threshold_grows(F64(mean), F64(root_of(variance)), true_mean, true_variance.sqrt(), k)
  slack_is_enough(near, middle, exact)
}

proof fn slack_is_enough(near: F32, middle: F64, exact: F64) {
  spec (paper, ink) = (near + (1.0 + gray_slack), near + (1.0 - gray_slack))

  require near.abs() <= 700.0,
    middle.abs() <= 700.0,
    exact.abs() <= 700.0,
    (F64(near) - middle).abs() <= 0.001

  claim paper.abs() <= 1000.0 and ink.abs() <= 1000.0
  claim if exact <= middle + 0.002 { F64(paper) >= exact + 1.005 }
  claim if middle <= exact + 0.002 { F64(ink) <= exact + 0.995 }
}

proof fn nest_is_possible(
  sizes: Sizes,
  nest: Nest,
  inner: (i32, i32),
  outer: (i32, i32),
  low: u8,
  high: u8,
) {
  spec (least, window, most) = (Totals.of(nest.inner), nest.window(), nest.outer())
  spec rest = sizes.window_area() - sizes.inner_area

  require sizes.are_nested(), sizes.describe(nest, inner, outer, low, high)

  claim least.is_possible()
    and window.is_possible()
    and most.is_possible()
    and whole_scatter(least) <= whole_scatter(window) <= whole_scatter(most)
  claim window.area == sizes.window_area()
  claim are_totals_of(least, sizes.inner_area, inner.0, inner.1)
    and are_totals_of(most, sizes.outer_area, outer.0, outer.1)
  claim 0 <= inner.0 + low * rest <= window.sum <= inner.0 + high * rest <= 255 * window.area
  claim window.sum <= high * window.area

  unfold sizes.describe(nest, inner, outer, low, high)
  totals.grays_are_possible(nest.inner)

  // The window's scatter is between those of the two squares.
  totals.more_pixels(nest.inner, nest.rest)
  totals.more_pixels(nest.inner + nest.rest, nest.beyond)
  scatter_grows(least, window)
  scatter_grows(window, most)

  totals.sum_is_between(nest.rest, low, high)
  prove nest.rest.size == rest and window.sum == least.sum + Totals.of(nest.rest).sum
  prove high * rest <= 255 * rest and low * rest >= 0
}

proof fn paper_is_above(
  limiter: Limiter,
  window: Totals,
  square: Totals,
  sum: i32,
  outer: (i32, i32),
  high: u8,
) {
  spec (sizes, limit) = (limiter.sizes, limiter.paper_limit(sum, outer, high))
  spec rest = sizes.window_area() - sizes.inner_area

  require window.is_possible(), square.is_possible(), whole_scatter(window) <= whole_scatter(square)
  require window.area == sizes.window_area(),
    are_totals_of(square, sizes.outer_area, outer.0, outer.1)
  require 0 <= sum, window.sum <= sum + high * rest <= 255 * window.area

  claim limit.abs() <= 1000.0 and F64(limit) >= window.threshold(sizes.thresholds.faint) + 1.005

  spec near = scatter(outer, limiter.per_outer)
  spec variance = (near + limiter.outer_area).mul_add(limiter.per_pixel, variance_slack)
  spec mean = limiter.mean_with(sum, high)
  totals.in_floats(window)
  scatter_is_near(square, outer)
  variance_by_scatter(window)
  most_is_above(
    near,
    whole_scatter(square),
    whole_scatter(window),
    square.area,
    window.area,
    window.variance(),
  )
  means_compare(sum, high, rest, window.area, window.sum)
  limit_is_above(mean, variance, sizes.thresholds.faint, window.mean(), window.variance())
}

proof fn strong_is_below(
  limiter: Limiter,
  window: Totals,
  square: Totals,
  inner: (i32, i32),
  low: u8,
) {
  spec (sizes, limit) = (limiter.sizes, limiter.strong_limit(inner, low))
  spec rest = sizes.window_area() - sizes.inner_area

  require window.is_possible(), square.is_possible(), whole_scatter(square) <= whole_scatter(window)
  require window.area == sizes.window_area(),
    are_totals_of(square, sizes.inner_area, inner.0, inner.1)
  require 0 <= inner.0 + low * rest <= window.sum

  claim limit.abs() <= 1000.0 and F64(limit) <= window.threshold(sizes.thresholds.strong) + 0.995

  spec near = scatter(inner, limiter.per_inner)
  spec variance = near.mul_add(limiter.per_pixel, -variance_slack)
  spec mean = limiter.mean_with(inner.0, low)
  totals.in_floats(window)
  scatter_is_near(square, inner)
  variance_by_scatter(window)
  least_is_below(
    near,
    whole_scatter(square),
    whole_scatter(window),
    square.area,
    window.area,
    window.variance(),
  )
  means_compare(inner.0, low, rest, window.area, window.sum)
  limit_is_below(mean, variance, sizes.thresholds.strong, window.mean(), window.variance())
}

proof fn cut_off(limit: F32, gray: u8) {
  require limit.abs() <= 1000.0
  claim if limit.to_int_clamped(0, 255) <= gray < 255 { F64(gray) >= F64(limit) - 1.0001 }
  claim if gray < limit.to_int_clamped(0, 255) { F64(gray) <= F64(limit) - 0.9999 }
}

proof fn paper_is_safe(window: Totals, percent: Int, limit: F32, high: u8, gray: u8) {
  require window.is_possible(), 0 <= percent <= 100, window.sum <= high * window.area
  require limit.abs() <= 1000.0, F64(limit) >= window.threshold(percent) + 1.005
  require gray >= min(limit.to_int_clamped(0, 255), high)
  claim not window.is_ink(gray, percent)

  if gray >= high or window.sum == 0 {
    prove gray * window.area >= window.sum
    totals.light_is_paper(window, gray, percent)
  } else {
    totals.in_floats(window)
    cut_off(limit, gray)
    prove F64(gray) - window.threshold(percent) >= 0.001
    totals.threshold_decides(window, gray, percent)
  }
}

proof fn strong_is_safe(window: Totals, percent: Int, limit: F32, gray: u8) {
  require window.is_possible(), 0 <= percent <= 100
  require limit.abs() <= 1000.0, F64(limit) <= window.threshold(percent) + 0.995
  require gray < limit.to_int_clamped(0, 255)
  claim window.is_ink(gray, percent)

  totals.in_floats(window)
  cut_off(limit, gray)
  prove F64(gray) - window.threshold(percent) <= -0.001
  prove window.mean() > 0.0001
  totals.threshold_decides(window, gray, percent)
}

proof fn limits_are_safe(
  limiter: Limiter,
  nest: Nest,
  inner: (i32, i32),
  outer: (i32, i32),
  low: u8,
  high: u8,
) {
  spec (paper, ink) = (limiter.paper_limit(inner.0, outer, high), limiter.strong_limit(inner, low))
  spec (paper_from, strong_below) =
    (min(u8(paper.to_int_clamped(0, 255)), high), u8(ink.to_int_clamped(0, 255)))
  spec (window, thresholds) = (nest.window(), limiter.sizes.thresholds)

  require limiter.sizes.describe(nest, inner, outer, low, high)

  claim are_safe(window, thresholds, paper_from, strong_below)

  nest_is_possible(limiter.sizes, nest, inner, outer, low, high)
  paper_is_above(limiter, window, nest.outer(), inner.0, outer, high)
  strong_is_below(limiter, window, Totals.of(nest.inner), inner, low)
  prove every gray: u8 {
    if gray >= paper_from { not window.is_ink(gray, thresholds.faint) }
  } by {
    paper_is_safe(window, thresholds.faint, paper, high, gray)
  }

  prove every gray: u8 {
    if gray < strong_below { window.is_ink(gray, thresholds.strong) }
  } by {
    strong_is_safe(window, thresholds.strong, ink, gray)
  }
}
