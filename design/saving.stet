// Compares a plan with a simple random sample of the whole population, at the same response rate.

part saving_lemmas

import ./band { band_variance }
import ./fraction { Fraction, Ratio, written }
import ./goal { Goal, Rules }
import ./precision { is_cv_of, is_within }
import ./sums { scatter_of, squares_of }
import ./survey { Survey }

pub data Saving {
  // The fewest draws with which a simple random sample meets the target. It's none if nonresponse
  // keeps one from ever meeting it, even by asking every unit.
  simple_draws: Int?,
  // How many fewer than that the plan takes.
  draws_saved: Int?,
  // The CV of a simple random sample with as many draws as the plan.
  simple_cv: F64,
}

pub spec fn simple_variance(sizes: [Int], draws: Int, goal: Goal) -> Ratio {
  band_variance(sizes, draws, written(goal.response_rate), written(goal.noise))
}

// Says that a simple random sample with this many draws meets the target.
pub spec fn simple_meets(sizes: [Int], draws: Int, goal: Goal) -> Bool {
  is_within(simple_variance(sizes, draws, goal), written(goal.cv), sizes.sum())
}

// Says that a simple sample of an allowed size meets the target just if it has `least` draws or
// more.
pub spec fn is_least_simple(least: Int?, sizes: [Int], goal: Goal, rules: Rules) -> Bool {
  (if least is some(n) { rules.allows(n, sizes.size) } else { true })
    and every draws in 1..=sizes.size {
      if rules.allows(draws, sizes.size) {
        simple_meets(sizes, draws, goal) == (least is some(n) and draws >= n)
      }
    }
}

// A simple random sample is a plan with one band, so the rules for a band apply to it too.
pub fn simple_draws(survey: Survey) -> Int? {
  spec sizes = survey.sizes
  spec goal = survey.goal

  claim is_least_simple(result, sizes, goal, survey.rules)
  claim if result is some(draws) { 1 <= draws <= sizes.size }

  units = survey.sizes.size
  fewest = survey.rules.min_draws_for(units)
  draws = precision.least_int(fewest, units + 1, draws => {
    draws >= 1 and survey.accepts(variance_with(draws, survey))
  })

  // The bisection ends between a number that misses the target and one that meets it.
  prove draws == fewest or not simple_meets(sizes, draws - 1, goal)
  prove draws > units or simple_meets(sizes, draws, goal)
  proof more_draws_never_hurt(sizes, goal)
  if draws <= units { draws } else { none }
}

// Takes a plan's draws, and what simple_draws returned.
pub fn compare(draws: Int, simple_draws: Int?, survey: Survey) -> Saving {
  proved require draws >= 1 and if simple_draws is some(simple) { simple >= 1 }

  Saving {
    simple_draws,
    draws_saved: simple_draws.map(simple => simple - draws),
    simple_cv: simple_cv(draws, survey),
  }
}

fn simple_cv(draws: Int, survey: Survey) -> F64 {
  proved require draws >= 1

  claim not result.is_finite()
    or is_cv_of(simple_variance(survey.sizes, draws, survey.goal), result, survey.sizes.sum())

  precision.cv_of(variance_with(draws, survey), survey.sums.total)
}

fn variance_with(draws: Int, survey: Survey) -> Fraction {
  require draws >= 1

  claim result.ratio() == simple_variance(survey.sizes, draws, survey.goal)

  band.variance_from(survey.sums, draws, survey.rate, survey.noise)
}
