// Sizes and goals that are turned away.

import strata { Goal, InvalidInput }
import ./inputs { three_sizes }

expect strata.plan([], Goal { cv: 0.1 }) fails InvalidInput.no_units

fn complaint(sizes: [Int], goal: Goal) -> Text {
  _ = strata.plan(sizes, goal) catch InvalidInput(why) { return "{why}" }
  panic("the input should be turned away")
}

test "sizes without a total are told why" {
  expect complaint([], Goal { cv: 0.1 }) == "there are no units to sample"
  expect complaint([0], Goal { cv: 0.1 })
    == "every size is 0, so there's no total to measure precision against"
}

test "the first fault is reported, among the sizes and then among the goal's fields" {
  var goal = Goal { cv: -1.0, response_rate: 0.0, min_draws: 0, silence_risk: 0.0 }
  expect complaint([3, -1, -2], goal) == "unit 1 has a negative size"
  expect complaint([3], goal) == "cv has to be a finite number that's at least 0"

  goal.cv = 0.1
  expect complaint([3], goal) == "response_rate has to be above 0 and at most 1"

  goal.response_rate = 1.0
  expect complaint([3], goal) == "min_draws has to be at least 1"

  goal.min_draws = 1
  expect complaint([3], goal) == "silence_risk has to be above 0 and below 1"
}

test "a max_bands over 128 is turned away, whatever the sizes need" {
  sizes = [1, 2, 3, 1000, 1000]
  expect strata.plan(sizes, Goal { cv: 0.01, max_bands: 128 }).total_draws() == 4

  max_bands = each(0, 129, Int.max_value())
  expect strata.plan(sizes, Goal { cv: 0.01, max_bands }) fails InvalidInput.max_bands
  expect "{InvalidInput.max_bands}" == "max_bands has to be from 1 to 128"
}

test "a goal's noise has to be from 0 to 100" {
  noise = each(-0.1, 100.5, F64.infinity(), F64.nan())
  expect strata.plan(three_sizes, Goal { cv: 0.05, noise }) fails InvalidInput.noise
  expect "{InvalidInput.noise}" == "noise has to be from 0 to 100"
  expect strata.plan(three_sizes, Goal { cv: 0.05, noise: 100.0 }).total_draws() == 13
  expect strata.plan(three_sizes, Goal { cv: 0.05, noise: -0.0 }).total_draws() == 5
}

test "noise is checked after all the other input" {
  goal = Goal { cv: 0.05, noise: -1.0 }
  expect strata.plan([1], Goal { ..goal, silence_risk: 0.0 }) fails InvalidInput.silence_risk
  expect strata.plan([0], goal) fails InvalidInput.all_sizes_zero
}

test "a noise that's asked of a plan has to be from 0 to 100" {
  plan = strata.plan(List.filled(100, 10), Goal { cv: 0.05 })
  expect plan.cv_at_noise(each(-0.1, 100.5, F64.infinity(), F64.nan())) fails InvalidInput.noise
  expect plan.cv_at_noise(100.0) == 70.0
}

test "max_weight has to be at least 1, and is checked after all the other input" {
  goal = Goal { cv: 0.05, max_weight: each(0, -1, Int.min_value()) }
  expect strata.plan([1], goal) fails InvalidInput.max_weight
  expect "{InvalidInput.max_weight}" == "max_weight has to be at least 1"
  expect strata.plan([1], Goal { ..goal, noise: -1.0 }) fails InvalidInput.noise
  expect strata.plan([0], goal) fails InvalidInput.all_sizes_zero
}
