// Judges a set of bands against a target, in exact arithmetic.

import big { Integer }
import ./band { Band, band_variance }
import ./fraction { Fraction, Ratio, ratio_is_at_most, ratio_product, ratio_sum, written }

// Bands are drawn separately, so their variances add up.
pub spec fn total_variance(bands: [Band], rate: Ratio, noise: Ratio) -> Ratio {
  last = bands.last() else return Ratio { top: 0, bottom: 1 }
  ratio_sum(
    total_variance(bands[..bands.size - 1], rate, noise),
    band_variance(last.sizes, last.draws, rate, noise),
  )
}

// Says that the standard error is at most cv times the total, with both sides squared.
pub spec fn is_within(variance: Ratio, cv: Ratio, total: Int) -> Bool {
  error = ratio_product(cv, Ratio { top: total, bottom: 1 })
  ratio_is_at_most(variance, ratio_product(error, error))
}

pub fn variance(bands: [Band], rate: Fraction, noise: Fraction) -> Fraction {
  require rate.top.sign() > 0

  claim result.ratio() == total_variance(bands, rate.ratio(), noise.ratio())

  var sum = Fraction.whole(Integer.from_int(0))
  for at, next in bands {
    invariant sum.ratio() == total_variance(bands[..at], rate.ratio(), noise.ratio())

    sum = sum.plus(band.variance(next, rate, noise))
  }

  sum
}

pub fn allowed_variance(cv: F64, total: Integer) -> Fraction {
  error = Fraction.as_written(cv).times(Fraction.whole(total))
  error.times(error)
}

pub fn meets(variance: Fraction, cv: F64, total: Integer) -> Bool {
  claim result == is_within(variance.ratio(), written(cv), total.value())

  variance.is_at_most(allowed_variance(cv, total))
}

// Says that cv is the tightest target that this variance meets. The float before it is too tight.
pub spec fn is_cv_of(variance: Ratio, cv: F64, total: Int) -> Bool {
  cv >= 0.0
    and is_within(variance, written(cv), total)
    and (cv == 0.0 or not is_within(variance, written(float_before(cv)), total))
}

// Returns the CV that a variance amounts to. It's rounded up to the tightest target that the
// variance meets, so a caller who asks for this very number gets it. `known` is a target that it's
// already known to meet.
pub fn cv_of(variance: Fraction, total: Integer, known: F64 = F64.infinity()) -> F64 {
  require known >= 0.0

  claim 0.0 <= result <= known
  claim if result < known or is_within(variance.ratio(), written(known), total.value()) {
    is_cv_of(variance.ratio(), result, total.value())
  }

  least_float(0.0, known, cv => meets(variance, cv, total))
}

// Returns the least number from low to high that passes, or high if no earlier one does. Every
// number after one that passes has to pass too.
pub fn least_int(low: Int, high: Int, passes: fn(Int) -> Bool) -> Int {
  require 0 <= low <= high

  claim low <= result <= high
  claim result == high or is_accepted(result, passes)
  claim result == low or is_refused(result - 1, passes)

  var from = low, to = high
  while from < to {
    invariant to == high or is_accepted(to, passes)

    // The number before `from` has been refused, just as `to` has been accepted.
    invariant from == low or is_refused(from - 1, passes)
    decreases to - from

    middle = from + (to - from) / 2
    if passes(middle) { to = middle } else { from = middle + 1 }
  }

  from
}

// This is least_int for floats that aren't negative, whose bits are in the same order as they are.
pub fn least_float(low: F64, high: F64, passes: fn(F64) -> Bool) -> F64 {
  require 0.0 <= low <= high

  claim low <= result <= high
  claim identical(result, high) or is_accepted(result, passes)
  claim result == low or is_refused(float_before(result), passes)

  // -0.0 is the one float here whose bits are out of order.
  if high == low { return high }
  (first, last) = (Int(low.abs().bits()), Int(high.bits()))
  F64.from_bits(u64(least_int(first, last, bits => passes(F64.from_bits(u64(bits))))))
}

// The greatest float that's below a positive x.
pub spec fn float_before(x: F64) -> F64 { F64.from_bits(x.bits().saturating_sub(1)) }

// These say what `passes` returns. They go through `answer`, as `returns` needs a named function.
spec fn is_accepted<T>(x: T, passes: fn(T) -> Bool) -> Bool {
  answer(x, passes) returns _ and answer(x, passes)
}

spec fn is_refused<T>(x: T, passes: fn(T) -> Bool) -> Bool {
  answer(x, passes) returns _ and not answer(x, passes)
}

fn answer<T>(x: T, passes: fn(T) -> Bool) -> Bool { passes(x) }
