part of totals

pub spec fn Totals.plus(self, gray: Int) -> Totals {
  Totals { area: @area + 1, sum: @sum + gray, squares: @squares + gray * gray }
}

proof fn square_is_positive(n: Int) { claim n * n >= 0 }

// To add a pixel never lessens the sum of the squared differences from the mean.
proof fn one_more_pixel(before: Totals, gray: Int) {
  spec after = before.plus(gray)
  spec gap = before.area * gray - before.sum
  claim before.area * after.spread() == after.area * before.spread() + gap * gap
  claim before.area * after.spread() >= after.area * before.spread()
}

pub proof fn more_pixels(some_grays: [u8], more: [u8]) {
  spec part = Totals.of(some_grays)
  spec whole = Totals.of(some_grays + more)

  require some_grays.size > 0

  claim part.area * whole.spread() >= whole.area * part.spread()

  decreases more.size

  if more.size > 0 {
    spec rest = more[..more.size - 1]
    spec most = Totals.of(some_grays + rest)
    more_pixels(some_grays, rest)
    one_more_pixel(most, more[more.size - 1])
  }
}

pub proof fn sum_is_between(grays: [u8], low: Int, high: Int) {
  require every gray in grays { low <= gray <= high }
  claim low * grays.size <= Totals.of(grays).sum <= high * grays.size
}

proof fn spread_is_small(window: Totals) {
  require window.area >= 1, window.squares <= 255 * window.sum
  claim window.spread() <= 16_257 * window.area * window.area

  square_is_positive(255 * window.area - 2 * window.sum)
}

pub proof fn grays_are_possible(grays: [u8]) {
  require 1 <= grays.size <= max_area
  claim Totals.of(grays).is_possible()

  spread_is_small(Totals.of(grays))
  more_pixels(grays[..1], grays[1..])
}

pub proof fn light_is_paper(window: Totals, gray: Int, percent: Int) {
  require window.is_possible(), 0 <= percent <= 100, gray * window.area >= window.sum
  claim not window.is_ink(gray, percent)

  spec factor = percent * window.sum
  spec excess = 128 * window.area * (100 * window.area * gray - (100 - percent) * window.sum)
  prove excess >= 128 * window.area * factor >= 0
}

pub proof fn in_floats(window: Totals) {
  spec (mean, variance) = (window.mean(), window.variance())

  require window.is_possible()

  claim 0.0 <= mean <= 255.001 and (window.sum == 0 or mean >= 5e-7)
  claim 0.0 <= variance <= 16_258.0
  claim (variance - (F64(window.squares) / F64(window.area) - mean * mean)).abs() <= 1e-9
}

pub proof fn keeps_sign(n: Int) {
  require -big <= n <= big
  claim if n >= 0 { 0.0 <= F64(n) <= 5e18 }
  claim if n <= 0 { -5e18 <= F64(n) <= 0.0 }
}

// The gap between two large products is `high * big + low`, since only 64 bits turn into a float.
const big = 4_000_000_000_000_000_000

proof fn gap_in_floats(a: Int, b: Int, c: Int, high: Int) {
  spec low = b * b * c - a * a - high * big
  spec (left, right) = (F64(a) * F64(a), F64(b) * F64(b) * F64(c))

  require 1 <= a <= big, 1 <= b <= 30_000_000_000, 1 <= c <= 20_000_000_000_000_000
  require -2 * big <= high <= 2 * big, -big <= low <= big

  claim if high >= 0 and low >= 0 { left < 1.000_000_000_1 * right }
  claim if high <= 0 and low <= 0 { left > 0.999_999_999_9 * right }

  if high >= 0 and low >= 0 { keeps_sign(low) }

  if high <= 0 and low <= 0 { keeps_sign(low) }
}

proof fn products_in_floats(a: Int, b: Int, c: Int) {
  spec (left, right) = (F64(a) * F64(a), F64(b) * F64(b) * F64(c))

  require 1 <= a <= big, 1 <= b <= 30_000_000_000, 1 <= c <= 20_000_000_000_000_000

  claim if a * a <= b * b * c { left < 1.000_000_000_1 * right }
  claim if a * a >= b * b * c { left > 0.999_999_999_9 * right }

  gap_in_floats(a, b, c, (b * b * c - a * a) / big)
}

proof fn root_decides(excess: Int, factor: Int, spread: Int) {
  spec root = F64(factor) * F64(spread).sqrt()

  require -4_000_000_000_000_000_000 <= excess <= 4_000_000_000_000_000_000
  require 0 <= factor <= 30_000_000_000, 0 <= spread <= 20_000_000_000_000_000

  claim if F64(excess) > 1.000_000_001 * root {
    excess >= 0 and excess * excess >= factor * factor * spread
  }

  claim if F64(excess) < 0.999_999_999 * root {
    excess < 0 or excess * excess < factor * factor * spread
  }

  square_is_positive(excess)
  if factor == 0 or spread == 0 {
    prove factor * factor * spread == 0
  } else {
    if excess > 0 { products_in_floats(excess, factor, spread) }
  }
}

proof fn root_in_grays(sum: F64, area: F64, percent: F64, factor: F64, root: F64, deviation: F64) {
  require 1.0 <= sum <= 3e8,
    1.0 <= area <= 1.2e6,
    0.0 <= percent <= 100.0,
    0.0 <= deviation <= 128.0,
    0.0 <= root <= 2e8
  require (root / area - deviation).abs() <= 1e-10,
    (factor - percent * sum).abs() <= 1e-13 * sum,
    0.0 <= factor <= 4e10
  claim (
    factor * root / (12_800.0 * area * area) - sum / area * (percent / 100.0) * deviation / 128.0
  ).abs() <= 1e-9 * (sum / area)

  spec (mean, share) = (sum / area, factor / area)
  prove (share * (root / area) / 12_800.0 - mean * (percent / 100.0) * deviation / 128.0).abs()
    <= 1e-10 * mean
}

proof fn compare_in_grays(
  excess: F64,
  root: F64,
  scale: F64,
  gray: F64,
  mean: F64,
  k: F64,
  deviation: F64,
) {
  spec over = gray - threshold(mean, deviation, k)

  require -5e18 <= excess <= 5e18, 0.0 <= root <= 1e19, 1e4 <= scale <= 2e16
  require 0.0 <= gray <= 255.0, 5e-7 <= mean <= 256.0, 0.0 <= k <= 1.001, 0.0 <= deviation <= 128.0
  require (excess / scale - (gray - mean * (1.0 - k))).abs() <= 1e-13 * (mean + gray)
  require (root / scale - mean * k * deviation / 128.0).abs() <= 1e-9 * mean

  claim if over >= 5e-7 * mean { excess > 1.000_000_001 * root }
  claim if over <= -5e-7 * mean { excess < 0.999_999_999 * root }

  prove if over >= 5e-7 * mean { excess / scale >= 1.000_000_01 * (root / scale) + 1e-14 }
}

pub proof fn threshold_decides(window: Totals, gray: u8, percent: Int) {
  spec over = F64(gray) - window.threshold(percent)

  require window.is_possible(), window.sum > 0, 0 <= percent <= 100

  claim if over >= 5e-7 * window.mean() { not window.is_ink(gray, percent) }
  claim if over <= -5e-7 * window.mean() { window.is_ink(gray, percent) }

  spec excess = 128 * window.area * (100 * window.area * gray - (100 - percent) * window.sum)
  spec factor = percent * window.sum
  spec scale = 12_800.0 * F64(window.area) * F64(window.area)
  spec (mean, k, deviation) = (window.mean(), F64(percent) / 100.0, window.variance().sqrt())
  spec root = F64(window.spread()).sqrt()
  in_floats(window)
  prove 0 <= window.spread() <= 20_000_000_000_000_000
  prove 0 <= factor <= 30_000_000_000
  prove -4_000_000_000_000_000_000 <= excess <= 4_000_000_000_000_000_000
  prove (F64(excess) / scale - (F64(gray) - mean * (1.0 - k))).abs() <= 1e-13 * (mean + F64(gray))
  prove (root / F64(window.area) - deviation).abs() <= 1e-10
  root_in_grays(F64(window.sum), F64(window.area), F64(percent), F64(factor), root, deviation)
  compare_in_grays(F64(excess), F64(factor) * root, scale, F64(gray), mean, k, deviation)
  root_decides(excess, factor, window.spread())
  unfold window.is_ink(gray, percent)
}
