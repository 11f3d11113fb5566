// Plans for an exact total, and for targets that are nearly as tight. The advice when one is
// refused is in refusal.tests.

import random
import strata { Goal, Unreachable }
import ./helpers { draws_and_units, draws_of, outline }
import ./inputs { crowded_sizes, few_sizes }
import ./model

fn zeros_and_squares() -> List<Int> {
  List.filled(6000, 0) + List.filled_by(300, k => (k + 1) * (k + 1))
}

fn zeros_ones_and_thousands() -> List<Int> {
  List.filled(3000, 0) + List.filled(3000, 1) + List.filled_by(1200, k => 1000 * (k + 1))
}

test "an exact total only samples a crowd of zeros, however many other sizes there are" {
  goal = Goal { cv: each(0.0, 1e-9, 1e-8), max_bands: each(6, 128) }
  expect strata.plan(zeros_and_squares(), goal).total_draws() == 302
}

test "an exact total's crowd of zeros keeps to max_weight, at any noise" {
  plan = strata.plan(zeros_and_squares(), Goal { cv: 0.0, noise: 0.2, max_weight: 10 })
  expect draws_and_units(plan) == [(600, 6000), (300, 300)]
}

test "an exact total samples as many crowds as it has bands for" {
  sizes = zeros_ones_and_thousands()
  plan = strata.plan(sizes, Goal { cv: each(0.0, 1e-10), max_bands: each(3, 4) })
  expect draws_and_units(plan) == [(2, 3000), (2, 3000), (1200, 1200)]
  expect strata.plan(sizes, Goal { cv: 0.0, max_bands: 2 }).total_draws() == 4202
  expect strata.plan(sizes, Goal { cv: 0.0, max_bands: 1 }).total_draws() == 7200
}

test "a crowd of equal sizes is found among thousands of others" {
  sizes = List.filled_by(3000, unit => unit) + List.filled(2000, 1234)
  plan = strata.plan(sizes, Goal { cv: 0.0, max_bands: 3 })
  expect outline(plan) == [(0, 1233, 1234, 1234), (1234, 1234, 2001, 2), (1235, 2999, 1765, 1765)]
}

test "a nearly exact target may miss a crowd of close sizes, but does as well as an exact total" {
  sizes = List.filled_by(10_000, unit => unit / 100)
    + [900_000]
    + List.filled_by(300, k => (k + 1) * 1_000_000_000)
  expect strata.plan(sizes, Goal { cv: 0.0 }).total_draws() == 9811
  expect strata.plan(sizes, Goal { cv: 1e-10 }).total_draws() <= 9811
}

test "populations with nothing to cut" {
  goal = Goal { cv: each(0.0, -0.0), response_rate: each(1.0, 0.9) }
  expect outline(strata.plan([7], goal)) == [(7, 7, 1, 1)]
  expect outline(strata.plan([7; 50], goal)) == [(7, 7, 50, 2)]
}

const zeros_and_sevens: List<Int> = [0, 0, 0, 0, 0, 7, 7, 7, 7]

test "with noise, an exact total takes every unit whose size is above 0" {
  expect strata.plan(zeros_and_sevens, Goal { cv: 0.0 }).total_draws() == 4

  noise = each(0.2, 1e-200, 5e-324)
  expect draws_of(strata.plan(zeros_and_sevens, Goal { cv: 0.0, noise })) == [2, 4]
}

test "a band of zeros keeps to max_weight too, and a max_weight of 1 asks everyone" {
  sizes = List.filled(60, 0) + List.filled(4, 7)
  goal = Goal { cv: 0.0, noise: 0.2 }
  expect strata.plan(sizes, goal).total_draws() == 6
  expect draws_and_units(strata.plan(sizes, Goal { ..goal, max_weight: 10 })) == [(6, 60), (4, 4)]
  expect strata.plan(sizes, Goal { ..goal, max_weight: 1 }).total_draws() == 64
}

// Returns a goal for an exact total at full response, with its other fields varied.
fn exact_goal(seed: Int) -> Goal {
  var rng = random.stream(seed, 4)
  Goal {
    cv: 0.0,
    max_bands: rng.between(1, 12),
    min_draws: [1, 2, 2, 5][rng.below(4)],
    noise: [0.0, 0.0, 0.0, 0.0, 5e-324, 0.2][rng.below(6)],
    max_weight: [2, 7, Int.max_value()][rng.below(3)],
  }
}

fn expect_fewest_and_a_ceiling(sizes: [Int], goal: Goal) {
  fewest = model.exact_draws(sizes, goal) else {
    expect strata.plan(sizes, goal) fails Unreachable(_)
    return
  }

  exact = strata.plan(sizes, goal)
  expect exact.total_draws() == fewest and exact.cv == 0.0
  for cv in [5e-324, 1e-12, 1e-8, 1e-7] {
    expect strata.plan(sizes, Goal { ..goal, cv }).total_draws() <= fewest
  }
}

test "the model of an exact total agrees with the one that tries every plan" (seed: u32) {
  sizes = few_sizes(seed, 1 + seed % 14)
  goal = Goal { ..exact_goal(seed), response_rate: each(1.0, 0.9), noise: each(0.0, 0.2) }
  expect model.exact_draws(sizes, goal) == model.least_cvs(sizes, goal).find(0.0)
}

test "an exact total takes the fewest draws of any cuts, and no looser target takes more" (
  seed: u32,
) {
  // The larger count is more sizes than the search's grid holds.
  sizes = crowded_sizes(seed, each(2 + seed % 30, 330))
  expect_fewest_and_a_ceiling(sizes, exact_goal(seed))
}

test "that holds with 128 bands, and more crowds than that" {
  set_time_limit(120s)
  var rng = random.new(each(0..3))
  sizes = List.filled_by(1200, _ => rng.below(330).pow(3))
  expect_fewest_and_a_ceiling(sizes, Goal { cv: 0.0, max_bands: 128 })
}

test "that holds with nonresponse, where each size needs a band of its own" (seed: u32) {
  var rng = random.new(seed)
  sizes = List.filled_by(1 + seed % 80, _ => 1 + rng.below(1 + seed % 9).pow(9))
  response_rate = each(0.6, 0.9, 0.9999999999999999)
  expect_fewest_and_a_ceiling(sizes, Goal { ..exact_goal(seed), response_rate })
}
