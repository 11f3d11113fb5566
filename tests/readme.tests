// Surveys that follow README.md's advice. Each piece is quoted, so that the two can't drift apart.

import random
import strata { Goal, Plan, Unreachable }
import ./helpers { closest_plan, survey_errors }
import ./inputs { few_sizes, firms, skewed_sizes, varied_goal }
import ./model

const readme: Str = embed "../README.md"

// Returns the cv to ask for, so that 95% of totals are within this margin.
fn advised_cv(margin: F64) -> F64 {
  expect readme.contains("at 95% confidence, divide your margin by 6.4")
  margin / 6.4
}

// Returns the share of simulated surveys with a total in which it's out by over 4%.
fn share_missed(sizes: [Int], goal: Goal) -> F64 {
  errors = survey_errors(strata.plan(sizes, goal), sizes, goal.response_rate, surveys: 4000)
  F64(errors.count(error => error.abs() > 0.04)) / F64(errors.size)
}

const two_giants: List<Int> = List.filled(100, 1) + [950, 1050]

test "1.96 misses 18% of the time where two giants decide the total, as README.md warns" {
  goal = Goal { cv: 0.04 / 1.96 / 1.28, response_rate: 0.9 }
  plan = strata.plan(two_giants, goal)
  expect plan.total_draws() == 4 and plan.chance_of_no_total.is_near(0.0199, 1e-15)

  // The tolerance is about four standard errors of the simulation.
  expect share_missed(two_giants, goal).is_near(0.18 / 0.99, 0.025)
}

test "the advice for 95% confidence holds where two giants decide the total" {
  goal = Goal { cv: advised_cv(0.04), response_rate: 0.9 }

  // A refusal is safe too, so long as the response rate that it advises is.
  missed = share_missed(two_giants, goal) catch Unreachable(why) {
    share_missed(two_giants, Goal { ..goal, response_rate: why.sufficient_response_rate })
  }

  expect missed <= 0.05
}

// Returns the chance that a survey's total is out by over `margin`, given that it has one. It adds
// up every set of units that could be the ones who are drawn and answer.
fn chance_of_missing(plan: Plan, sizes: [Int], rate: F64, margin: F64) -> F64 {
  var missed = 0.0
  for heard in 0..1 << sizes.size {
    var chance = 1.0, total = 0.0
    for band in plan.bands {
      answers = band.units.filter(unit => ((heard >> unit) & 1) == 1).map(unit => sizes[unit])
      if not (1 <= answers.size <= band.draws) {
        chance = 0.0
        break
      }

      for at in 0..answers.size {
        chance *= rate * F64(band.draws - at) / F64(band.units.size - at)
      }

      chance *= (1.0 - rate).powi(band.draws - answers.size)
      total += F64(answers.sum() * band.units.size) / F64(answers.size)
    }

    if (total / F64(sizes.sum()) - 1.0).abs() > margin { missed += chance }
  }

  missed / (1.0 - plan.chance_of_no_total)
}

test "the advice for 95% confidence holds for any shape of error, at any response rate" (
  seed: u32,
) {
  // The worst is near 97.4%, where just over one survey in 20 hears from only one of two giants.
  response_rate = each(0.2, 0.5, 0.9, 0.974, 1.0)
  sizes = each(skewed_sizes(seed, 2 + seed % 7, 2.0), few_sizes(seed, 8))
  goal = Goal { ..varied_goal(seed, 0.3 / F64(1 + seed % 20)), response_rate }
  plan = closest_plan(sizes, goal)

  // This is the narrowest margin that the advice would let this plan claim.
  margin = plan.cv / advised_cv(1.0)
  expect chance_of_missing(plan, sizes, response_rate, margin) <= 0.05
}

// Returns the size for units that are on record as 0, but are expected to measure this on average.
fn advised_size(mean: Int) -> Int {
  expect readme.contains("Give such units about what you expect them to measure on average")
  mean
}

// Returns a plan's CV at full response, on what the units really measure.
fn real_cv(plan: Plan, measured: [Int]) -> F64 {
  variances = plan.bands.map(band => {
    model.variance(band.units.map(unit => measured[unit]), band.draws, 1.0, 0.0)
  })

  variances.sum().sqrt() / F64(measured.sum())
}

fn noise_between(sizes: [Int], measured: [Int]) -> F64 {
  strata.noise_of(List.filled_by(sizes.size, unit => (sizes[unit], F64(measured[unit]))))
}

// What the firms measure, and 1,000 units that are on record as 0.
fn firms_and_newcomers() -> List<Int> {
  firms() + List.filled_by(1000, k => if k % 10 == 0 { 5000 } else { 0 })
}

test "the advice for units of size 0 meets the target where a tenth of them have grown" {
  sizes = firms() + List.filled(1000, advised_size(500))
  measured = firms_and_newcomers()
  plan = strata.plan(sizes, Goal { cv: 0.02, noise: noise_between(sizes, measured) })
  expect real_cv(plan, measured) <= 0.02 and plan.total_draws() <= 689
}

test "a size of 0 hides those units from the noise, and a token size doesn't help" {
  measured = firms_and_newcomers()
  expect noise_between(firms() + List.filled(1000, 0), measured) == 0.0

  sizes = firms() + List.filled(1000, 1)
  plan = strata.plan(sizes, Goal { cv: 0.02, noise: noise_between(sizes, measured) })
  expect plan.total_draws() == 2905 and real_cv(plan, measured).to_fixed(2) == "0.11"
}

test "the advice for units of size 0 meets the target however many have grown" (seed: u32) {
  var rng = random.stream(seed, 5)
  (one_in, mean) = (rng.between(2, 20), rng.between(1, 500))
  known = skewed_sizes(seed, 60, 1.5)
  newcomers =
    List.filled_by(one_in * rng.between(1, 8), k => if k % one_in == 0 { one_in * mean } else { 0 })
  given = List.filled(newcomers.size, advised_size(mean))

  expect readme.contains("work out the noise from their pairs alone too, and use the higher")
  noise = max(noise_between(known + given, known + newcomers), noise_between(given, newcomers))
  goal = Goal { cv: each(0.02, 0.1), noise }
  expect real_cv(strata.plan(known + given, goal), known + newcomers) <= goal.cv
}
