// What Sauvola's rule means, in whole numbers. Only claims use this module, so none of it is built.
//
// Proofs about the code's floats compare them with a window's `mean`, `variance` and `threshold` in
// double precision, and `threshold_decides` ties those back to the rule.
part proofs/totals

// How many pixels a window has, and the totals of their grays and of the squares of those.
pub spec data Totals { area: Int, sum: Int, squares: Int }

pub spec fn Totals.of(grays: [u8]) -> Totals {
  Totals {
    area: grays.size,
    sum: grays.sum(gray => Int(gray)),
    squares: grays.sum(gray => Int(gray) * Int(gray)),
  }
}

// The variance, times the area squared.
pub spec fn Totals.spread(self) -> Int { @area * @squares - @sum * @sum }

// The rule is `gray < mean * (1 - k * (1 - deviation / 128))`. Here it's multiplied through by
// 100 * 128 * area * area, and then squared.
pub spec fn Totals.is_ink(self, gray: Int, percent: Int) -> Bool {
  opaque
  excess = 128 * @area * (100 * @area * gray - (100 - percent) * @sum)
  excess < 0 or excess * excess < (percent * @sum) * (percent * @sum) * @spread()
}

// More than any window has, even when it's filled out to whole cells.
pub const max_area = 1_100_000

// True of the totals of any grays, up to `max_area` of them.
pub spec fn Totals.is_possible(self) -> Bool {
  1 <= @area <= max_area
    and 0 <= @sum <= 255 * @area
    and 0 <= @squares <= 255 * @sum
    and 0 <= @spread() <= 16_257 * @area * @area
}

pub spec fn Totals.mean(self) -> F64 {
  require @is_possible()

  F64(@sum) / F64(@area)
}

pub spec fn Totals.variance(self) -> F64 {
  require @is_possible()

  F64(@spread()) / (F64(@area) * F64(@area))
}

pub spec fn threshold(mean: F64, deviation: F64, k: F64) -> F64 {
  mean * (1.0 - k * (1.0 - deviation / 128.0))
}

pub spec fn Totals.threshold(self, percent: Int) -> F64 {
  require @is_possible(), 0 <= percent <= 100

  threshold(@mean(), @variance().sqrt(), F64(percent) / 100.0)
}
