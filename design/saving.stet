// Compares a plan with a simple random sample of the whole population, at the same response rate.

part saving_lemmas

import ./band { Band, band_variance }
import ./fraction { Fraction, Ratio, written }
import ./goal { Goal, Rules }
import ./precision { is_cv_of, is_within }
import ./sums { scatter_of, squares_of }

pub data Saving {
  // The fewest draws with which a simple random sample meets the target. It's none if nonresponse
  // keeps one from ever meeting it, even by asking every unit.
  simple_draws: Int?,
  // How many fewer than that the plan takes.
  draws_saved: Int?,
  // The CV of a simple random sample with as many draws as the plan.
  simple_cv: F64,
}

pub spec fn simple_variance(sizes: [Int], draws: Int, goal: Goal) -> Ratio {
  band_variance(sizes, draws, written(goal.response_rate), written(goal.noise))
}

// Says that a simple random sample with this many draws meets the target.
pub spec fn simple_meets(sizes: [Int], draws: Int, goal: Goal) -> Bool {
  is_within(simple_variance(sizes, draws, goal), written(goal.cv), sizes.sum())
}

// Says that a simple sample of an allowed size meets the target just if it has `least` draws or
// more.
pub spec fn is_least_simple(least: Int?, sizes: [Int], goal: Goal, rules: Rules) -> Bool {
  (if least is some(n) { rules.allows(n, sizes.size) } else { true })
    and every draws in 1..=sizes.size {
      if rules.allows(draws, sizes.size) {
        simple_meets(sizes, draws, goal) == (least is some(n) and draws >= n)
      }
    }
}

// A simple random sample is a plan with one band, so the rules for a band apply to it too.
pub fn simple_draws(everyone: Band, goal: Goal, rules: Rules) -> Int? {
  claim is_least_simple(result, everyone.sizes, goal, rules)

  units = everyone.units.size
  rate = Fraction.of_rate(goal.response_rate)
  noise = Fraction.as_written(goal.noise)
  total = sums.add_up(everyone.sizes)
  draws = precision.least_int(rules.fewest_draws(units), units + 1, draws => {
    draws >= 1 and precision.meets(band.variance(everyone, draws, rate, noise), goal.cv, total)
  })

  // The bisection ends between a number that misses the target and one that meets it.
  prove draws == rules.fewest_draws(units) or not simple_meets(everyone.sizes, draws - 1, goal)
  prove draws > units or simple_meets(everyone.sizes, draws, goal)
  proof more_draws_never_hurt(everyone.sizes, goal)
  if draws <= units { draws } else { none }
}

pub fn simple_cv(everyone: Band, draws: Int, goal: Goal) -> F64 {
  proved require draws >= 1

  claim not result.is_finite()
    or is_cv_of(simple_variance(everyone.sizes, draws, goal), result, everyone.sizes.sum())

  rate = Fraction.of_rate(goal.response_rate)
  variance = band.variance(everyone, draws, rate, Fraction.as_written(goal.noise))
  precision.cv_of(variance, sums.add_up(everyone.sizes))
}
