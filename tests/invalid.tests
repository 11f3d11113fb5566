// Sizes and goals that are turned away.

import strata { Goal, InvalidInput }
import ./inputs { three_sizes }

expect strata.plan([], Goal { cv: 0.1 }) fails InvalidInput.no_units

test "a max_bands over 128 is turned away, whatever the sizes need" {
  sizes = [1, 2, 3, 1000, 1000]
  expect strata.plan(sizes, Goal { cv: 0.01, max_bands: 128 }).total_draws() == 4

  max_bands = each(0, 129, Int.max_value())
  expect strata.plan(sizes, Goal { cv: 0.01, max_bands }) fails InvalidInput.max_bands
  expect "{InvalidInput.max_bands}" == "max_bands has to be from 1 to 128"
}

test "a goal's noise has to be from 0 to 100" {
  noise = each(-0.1, 100.5, F64.infinity(), F64.nan())
  expect strata.plan(three_sizes, Goal { cv: 0.05, noise }) fails InvalidInput.noise
  expect "{InvalidInput.noise}" == "noise has to be from 0 to 100"
  expect strata.plan(three_sizes, Goal { cv: 0.05, noise: 100.0 }).total_draws() == 13
  expect strata.plan(three_sizes, Goal { cv: 0.05, noise: -0.0 }).total_draws() == 5
}

test "noise is checked after all the other input" {
  goal = Goal { cv: 0.05, noise: -1.0 }
  expect strata.plan([1], Goal { ..goal, silence_risk: 0.0 }) fails InvalidInput.silence_risk
  expect strata.plan([0], goal) fails InvalidInput.all_sizes_zero
}

test "a noise that's asked of a plan has to be from 0 to 100" {
  plan = strata.plan(List.filled(100, 10), Goal { cv: 0.05 })
  expect plan.cv_at_noise(each(-0.1, 100.5, F64.infinity(), F64.nan())) fails InvalidInput.noise
  expect plan.cv_at_noise(100.0) == 70.0
}

test "max_weight has to be at least 1, and is checked after all the other input" {
  goal = Goal { cv: 0.05, max_weight: each(0, -1, Int.min_value()) }
  expect strata.plan([1], goal) fails InvalidInput.max_weight
  expect "{InvalidInput.max_weight}" == "max_weight has to be at least 1"
  expect strata.plan([1], Goal { ..goal, noise: -1.0 }) fails InvalidInput.noise
  expect strata.plan([0], goal) fails InvalidInput.all_sizes_zero
}
