// Compares a plan with a simple random sample of the whole population, at the same response rate.

import ./band { Band }
import ./fraction { Fraction }
import ./goal { Goal, Rules }
import ./precision

pub data Saving {
  // The fewest draws with which a simple random sample meets the target. It's none if nonresponse
  // keeps one from ever meeting it, even by asking every unit.
  simple_draws: Int?,
  // How many fewer than that the plan takes.
  draws_saved: Int?,
  // The CV of a simple random sample with as many draws as the plan.
  simple_cv: F64,
}

// A simple random sample is a plan with one band, so the rules for a band apply to it too.
pub fn simple_draws(everyone: Band, goal: Goal, rules: Rules) -> Int? {
  units = everyone.units.size
  rate = Fraction.as_written(goal.response_rate)
  total = band.total(everyone.sizes)
  draws = precision.least_int(rules.fewest_draws(units), units + 1, draws => {
    precision.meets(band.variance(everyone, draws, rate), goal.cv, total)
  })

  if draws <= units { draws } else { none }
}

pub fn simple_cv(everyone: Band, draws: Int, goal: Goal) -> F64 {
  variance = band.variance(everyone, draws, Fraction.as_written(goal.response_rate))
  precision.cv_of(variance, band.total(everyone.sizes))
}
