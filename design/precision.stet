// Judges a set of bands against a target, in exact arithmetic.

import big { Integer }
import ./band { Band, band_variance }
import ./fraction { Fraction, Ratio, ratio_is_at_most, ratio_product, ratio_sum }

// Bands are drawn separately, so their variances add up.
pub spec fn total_variance(bands: [Band], rate: Ratio) -> Ratio {
  last = bands.last() else return Ratio { top: 0, bottom: 1 }
  ratio_sum(
    total_variance(bands[..bands.size - 1], rate),
    band_variance(last.sizes, last.draws, rate),
  )
}

// Says that the standard error is at most cv times the total, with both sides squared.
pub spec fn is_within(variance: Ratio, cv: Ratio, total: Int) -> Bool {
  error = ratio_product(cv, Ratio { top: total, bottom: 1 })
  ratio_is_at_most(variance, ratio_product(error, error))
}

pub fn variance(bands: [Band], rate: Fraction) -> Fraction {
  require rate.top.sign() > 0

  claim result.ratio() == total_variance(bands, rate.ratio())

  var sum = Fraction.whole(Integer.from_int(0))
  for at, next in bands {
    invariant sum.ratio() == total_variance(bands[..at], rate.ratio())

    sum = sum.plus(band.variance(next, next.draws, rate))
  }

  sum
}

pub fn allowed_variance(cv: F64, total: Integer) -> Fraction {
  error = Fraction.as_written(cv).times(Fraction.whole(total))
  error.times(error)
}

pub fn meets(variance: Fraction, cv: F64, total: Integer) -> Bool {
  claim result == is_within(variance.ratio(), Fraction.as_written(cv).ratio(), total.value())

  variance.is_at_most(allowed_variance(cv, total))
}

// Returns the CV that a variance amounts to. It's rounded up to the tightest target that the
// variance meets, so a caller who asks for this very number gets it.
pub fn cv_of(variance: Fraction, total: Integer) -> F64 {
  least_float(0.0, F64.infinity(), cv => meets(variance, cv, total))
}

// Returns the least number from low to high that passes, or high if no earlier one does. Every
// number after one that passes has to pass too.
pub fn least_int(low: Int, high: Int, passes: fn(Int) -> Bool) -> Int {
  require 0 <= low <= high

  claim low <= result <= high

  var from = low, to = high
  while from < to {
    decreases to - from

    middle = from + (to - from) / 2
    if passes(middle) { to = middle } else { from = middle + 1 }
  }

  from
}

// This is least_int for floats that aren't negative, whose bits are in the same order as they are.
pub fn least_float(low: F64, high: F64, passes: fn(F64) -> Bool) -> F64 {
  found = least_int(Int(low.bits()), Int(high.bits()), bits => passes(F64.from_bits(u64(bits))))
  F64.from_bits(u64(found))
}
