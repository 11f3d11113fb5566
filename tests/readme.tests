// Surveys that follow README.md's advice. Each piece is quoted, so that the two can't drift apart.

import random
import strata { Goal, Unreachable }

const readme: Str = embed "../README.md"

// Returns the cv to ask for, so that 95% of totals are within this margin.
fn advised_cv(margin: F64) -> F64 {
  expect readme.contains("at 95% confidence, ask for 0.04 / 1.96")
  expect readme.contains("tighter by that factor, such as 0.02 / 1.28")
  margin / 1.96 / 1.28
}

// Returns the share of simulated surveys with a total in which it's out by over 4%.
fn share_missed(sizes: [Int], goal: Goal) -> F64 {
  plan = strata.plan(sizes, goal)
  var rng = random.new(-1), errors = List<F64>()
  for seed in 0..4000 {
    sample = plan.draw(seed)
    answered = sample.picks.filter(_ => rng.chance(goal.response_rate)).map(pick => pick.unit)
    respondents = sample.reweight(answered) catch :silent_band(_) { continue }
    total = respondents.map(pick => pick.weight * F64(sizes[pick.unit])).sum()
    errors.push(total / F64(sizes.sum()) - 1.0)
  }

  F64(errors.count(error => error.abs() > 0.04)) / F64(errors.size)
}

const two_giants: List<Int> = List.filled(100, 1) + [950, 1050]

test "the advice for 95% confidence holds where two giants decide the total" {
  goal = Goal { cv: advised_cv(0.04), response_rate: 0.9 }

  // A refusal is safe too, so long as the response rate that it advises is.
  missed = share_missed(two_giants, goal) catch Unreachable(why) {
    share_missed(two_giants, Goal { ..goal, response_rate: why.sufficient_response_rate })
  }

  expect missed <= 0.05
}
