// Why more noise never lowers a plan's CV.

import ./band { Band, band_variance, spread_of }
import ./fraction { Ratio, ratio_is_at_most, ratio_product, ratio_sum, written }
import ./plan { Plan }
import ./precision { float_before, is_cv_of, is_within, total_variance }
import ./sums { scatter_of, squares_of }

// Says that two noises are in order, and that the plan's response rate is at most 1, all as the
// decimals that they print as. Stet's library doesn't claim that those are in the floats' order.
pub spec fn are_in_order(plan: Plan, lower: F64, higher: F64) -> Bool {
  rate = plan.response_rate()
  rate.top <= rate.bottom and is_rise(written(lower), written(higher))
}

// Says that `cv` isn't below `other`, since it's above the float before that, as a decimal.
pub spec fn is_not_below(cv: F64, other: F64) -> Bool {
  other == 0.0 or not ratio_is_at_most(size_of(cv), size_of(float_before(other)))
}

spec fn size_of(x: F64) -> Ratio { Ratio { ..written(x), top: written(x).top.abs() } }

spec fn square(a: Ratio) -> Ratio { ratio_product(a, a) }

spec fn is_rise(lower: Ratio, higher: Ratio) -> Bool {
  lower.top >= 0 and is_at_most(lower, higher)
}

spec fn is_at_most(a: Ratio, b: Ratio) -> Bool {
  a.bottom > 0 and b.bottom > 0 and ratio_is_at_most(a, b)
}

pub proof fn cv_rises(plan: Plan, lower: F64, higher: F64) {
  require are_in_order(plan, lower, higher)

  spec less = total_variance(plan.bands, plan.response_rate(), written(lower))
  spec more = total_variance(plan.bands, plan.response_rate(), written(higher))
  spec total = plan.total_size()

  claim every low: F64 {
    every high: F64 {
      if is_cv_of(less, low, total) and is_cv_of(more, high, total) { is_not_below(high, low) }
    }
  } by {
    total_rises(plan.bands, plan.response_rate(), written(lower), written(higher))
    stays_within(less, more, high, float_before(low), total)
  }
}

// A target that's met is still met by less variance, and so is a looser one.
proof fn stays_within(less: Ratio, more: Ratio, tight: F64, loose: F64, total: Int) {
  require is_at_most(less, more)

  claim if is_within(more, written(tight), total)
      and ratio_is_at_most(size_of(tight), size_of(loose)) {
    is_within(less, written(loose), total)
  } by {
    squares_keep_order(size_of(tight), size_of(loose))
    (a, b) = (square(size_of(tight)), square(size_of(loose)))
    scale = Ratio { top: total * total, bottom: 1 }
    products_keep_order(a, b, scale)

    // These products are the variances that the two targets allow.
    prove ratio_product(a, scale)
      == square(ratio_product(written(tight), Ratio { top: total, bottom: 1 }))
    prove ratio_product(b, scale)
      == square(ratio_product(written(loose), Ratio { top: total, bottom: 1 }))
    order_carries(less, more, ratio_product(a, scale))

    // So `less` is within what the tight target allows, which is no more than the loose one does.
    order_carries(less, ratio_product(a, scale), ratio_product(b, scale))
  }
}

proof fn total_rises(bands: [Band], rate: Ratio, lower: Ratio, higher: Ratio) {
  require 0 < rate.top <= rate.bottom, is_rise(lower, higher)
  decreases bands.size

  claim is_at_most(total_variance(bands, rate, lower), total_variance(bands, rate, higher))

  if bands.last() is some(last) {
    rest = bands[..bands.size - 1]
    total_rises(rest, rate, lower, higher)
    band_rises(last.sizes, last.draws, rate, lower, higher)
    sums_keep_order(
      total_variance(rest, rate, lower),
      total_variance(rest, rate, higher),
      band_variance(last.sizes, last.draws, rate, lower),
      band_variance(last.sizes, last.draws, rate, higher),
    )
  }
}

proof fn band_rises(sizes: [Int], draws: Int, rate: Ratio, lower: Ratio, higher: Ratio) {
  require 0 < rate.top <= rate.bottom, 1 <= draws <= sizes.size, is_rise(lower, higher)

  claim is_at_most(
    band_variance(sizes, draws, rate, lower),
    band_variance(sizes, draws, rate, higher),
  )

  spread_rises(sizes, lower, higher)
  unheard = Ratio { top: sizes.size * rate.bottom - draws * rate.top, bottom: draws * rate.top }
  products_keep_order(spread_of(sizes, lower), spread_of(sizes, higher), unheard)
}

proof fn spread_rises(sizes: [Int], lower: Ratio, higher: Ratio) {
  require is_rise(lower, higher)

  claim is_at_most(spread_of(sizes, lower), spread_of(sizes, higher))

  squares = Ratio { top: squares_of(sizes), bottom: 1 }
  from_sizes = Ratio { top: scatter_of(sizes), bottom: max(sizes.size - 1, 1) }

  // The higher noise has the higher square.
  squares_keep_order(lower, higher)

  // So its term is the higher, and the sizes' own term is the same for both.
  products_keep_order(square(lower), square(higher), squares)
  sums_keep_order(
    from_sizes,
    from_sizes,
    ratio_product(square(lower), squares),
    ratio_product(square(higher), squares),
  )
}

proof fn sums_keep_order(a: Ratio, more_a: Ratio, b: Ratio, more_b: Ratio) {
  require is_at_most(a, more_a), is_at_most(b, more_b)

  claim is_at_most(ratio_sum(a, b), ratio_sum(more_a, more_b))
}

proof fn products_keep_order(a: Ratio, more: Ratio, factor: Ratio) {
  require is_at_most(a, more), factor.top >= 0, factor.bottom > 0

  claim is_at_most(ratio_product(a, factor), ratio_product(more, factor))
}

proof fn squares_keep_order(a: Ratio, more: Ratio) {
  require is_rise(a, more)

  claim is_at_most(square(a), square(more))
}

proof fn order_carries(a: Ratio, b: Ratio, c: Ratio) {
  require is_at_most(a, b), is_at_most(b, c)

  claim is_at_most(a, c)
}
