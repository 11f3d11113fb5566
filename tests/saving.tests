// How a plan compares with a simple random sample.

import strata { Goal, Unreachable }
import ./inputs { skewed_sizes, varied_noise }
import ./model

fn expect_true_saving(sizes: [Int], goal: Goal) {
  if model.best_cv(sizes, goal) > goal.cv {
    expect strata.plan(sizes, goal) fails Unreachable(_)
    return
  }

  plan = strata.plan(sizes, goal)
  cvs = List.filled_by(61, draws => {
    model.variance(sizes, draws, goal.response_rate, goal.noise).sqrt() / F64(sizes.sum())
  })

  var fewest = 2
  while 60.0 / F64(fewest) > F64(goal.max_weight) { fewest += 1 }

  simple = cvs[fewest..].find_where(cv => cv <= goal.cv).map(extra => fewest + extra)
  expect plan.saving.simple_draws == simple
  expect plan.saving.draws_saved == simple.map(draws => draws - plan.total_draws())
  expect (plan.saving.simple_cv - cvs[plan.total_draws()]).abs() <= 1e-12
}

test "the saving is measured against the smallest simple sample that would do" (seed: u32) {
  goal = Goal { cv: each(0.08, 0.2, 0.7), response_rate: each(1.0, 0.9) }
  expect_true_saving(skewed_sizes(seed, 60, 1.0), goal)
}

test "the simple sample has the same noise as the plan" (seed: u32) {
  noise = varied_noise(seed)
  goal = Goal { cv: each(0.08, 0.2, 0.7), response_rate: each(1.0, 0.9), noise }
  expect_true_saving(skewed_sizes(seed, 60, 1.0), goal)
}

test "the simple sample has the same max_weight as the plan" (seed: u32) {
  goal = Goal { cv: each(0.08, 0.7), response_rate: each(1.0, 0.9), max_weight: 1 + seed % 31 }
  expect_true_saving(skewed_sizes(seed, 60, 1.0), goal)
}

test "a rare giant can put even such a loose target out of reach" {
  sizes = skewed_sizes(3518415891, 60, 1.0)
  goal = Goal { cv: 0.08, response_rate: 0.9 }
  expect model.best_cv(sizes, goal) > goal.cv
  expect_true_saving(sizes, goal)
}

test "bands can reach a target that no simple sample can" {
  sizes = [1, 2, 3, 2, 1, 3, 2, 2, 1000, 1001, 1002]
  saving = strata.plan(sizes, Goal { cv: 0.01, response_rate: 0.8 }).saving
  expect saving.simple_draws is none and saving.draws_saved is none and saving.simple_cv > 0.5
}

test "nothing is saved if a simple sample is as small as a plan can be" {
  saving = strata.plan([100, 101, 102, 103], Goal { cv: 0.1 }).saving
  expect saving.simple_draws == 2 and saving.draws_saved == 0
}
