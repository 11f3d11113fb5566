// Plans for measurements that only roughly follow size.

import strata { Goal, Unreachable }
import ./helpers { closest_plan, draws_of, modeled_cv }
import ./inputs { few_sizes, firms, skewed_sizes, three_sizes, varied_goal, varied_noise }

test "equal sizes take more draws with noise" {
  sizes = List.filled(100, 10)
  expect strata.plan(sizes, Goal { cv: 0.05 }).total_draws() == 2

  goal = Goal { cv: 0.05, noise: 0.3 }
  plan = strata.plan(sizes, goal)
  expect plan.total_draws() == 27 and plan.cv.to_fixed(6) == "0.049329"
  expect plan.saving.simple_draws == 27
  expect strata.plan(sizes, Goal { ..goal, response_rate: 0.8 }).total_draws() == 34
}

test "a noisy plan that hits the target exactly meets it" {
  sizes = List.filled(100, 10)
  goal = Goal { cv: 0.06, noise: 0.3 }
  plan = strata.plan(sizes, goal)
  expect plan.total_draws() == 20 and plan.cv == 0.06
  expect strata.plan(sizes, Goal { ..goal, cv: (0.06).nextafter(0.0) }).total_draws() == 21
  expect strata.plan(sizes, Goal { ..goal, noise: (0.3).nextafter(1.0) }).total_draws() == 21
}

test "more noise sends draws to the larger units" {
  plan = strata.plan(three_sizes, Goal { cv: 0.05, noise: 0.3 })
  expect plan.bands.map(band => band.units.size) == [8, 4, 1]
  expect draws_of(plan) == [2, 2, 1] and plan.cv.to_fixed(6) == "0.041739"

  noisier = strata.plan(three_sizes, Goal { cv: 0.05, noise: 0.5 })
  expect noisier.bands.map(band => band.units.size) == [8, 4, 1]
  expect draws_of(noisier) == [2, 3, 1] and noisier.cv.to_fixed(6) == "0.042376"
  expect noisier.saving.simple_draws == 13 and noisier.saving.draws_saved == 7
  expect noisier.saving.simple_cv.to_fixed(6) == "0.801201"
}

// Returns the draws that a plan takes, or else the response rate that's advised.
fn outcome(sizes: [Int], goal: Goal) -> F64 {
  plan = strata.plan(sizes, goal) catch Unreachable(why) { return why.sufficient_response_rate }
  F64(plan.total_draws())
}

test "a noise that's too faint for a float to square is planned for like any other" (seed: u32) {
  // At such targets no band may add variance by its sizes, so only cv / noise matters.
  sizes = few_sizes(seed, 40)
  goal = Goal {
    cv: 0.0,
    response_rate: each(1.0, 0.9, 0.5),
    max_bands: 4 + seed % 2,
    silence_risk: 0.3,
  }

  digits = 1 + Int(seed) % 29
  outcomes = [-30, -101, -160, -200, -322].map(exponent => {
    (cv, noise) = (F64.from_decimal(digits, exponent), F64.from_decimal(53, exponent))
    outcome(sizes, Goal { ..goal, cv, noise })
  })

  expect outcomes.all(found => (found / outcomes[0] - 1.0).abs() <= 1e-12)
}

test "a faint noise takes no more draws at an ordinary target" (seed: u32) {
  sizes = skewed_sizes(seed, 30, 1.5)
  goal = varied_goal(seed, 0.0500001)
  faint = Goal { ..goal, noise: each(1e-30, 1e-200, 5e-324) }
  expect outcome(sizes, faint).is_near(outcome(sizes, goal), 1e-12)
}

test "a plan gives its CV at another noise, even where that's over the target" {
  exact = strata.plan(List.filled(100, 10), Goal { cv: 0.05 })
  expect exact.cv == 0.0 and exact.cv_at_noise(0.3) == 0.21

  plan = strata.plan(three_sizes, Goal { cv: 0.05, noise: 0.3 })
  expect plan.cv_at_noise(0.0) == 0.0 and plan.cv_at_noise(0.3) == plan.cv
  expect plan.cv_at_noise(0.5).to_fixed(6) == "0.069565"
}

test "the CV at another noise is that of the plan's own draws and response rate" (seed: u32) {
  sizes = skewed_sizes(seed, 30, 1.5)
  goal = Goal { ..varied_goal(seed, 0.1), noise: each(0.0, 0.2) }
  plan = closest_plan(sizes, goal)
  noise = varied_noise(seed)
  expected = modeled_cv(plan, sizes, goal.response_rate, noise)
  expect (plan.cv_at_noise(noise) / expected - 1.0).abs() <= 1e-12
}

test "the same plan never gives a lower CV at a higher noise, even by one float" (seed: u32) {
  sizes = each(skewed_sizes(seed, 30, 1.5), few_sizes(seed, 30))
  plan = closest_plan(sizes, varied_goal(seed, 0.1))
  noise = min(varied_noise(seed), 99.0)
  noises = [0.0, 5e-324, 1e-200, 1e-8, noise.nextafter(0.0), noise, noise.nextafter(100.0), 100.0]
  expect noises.map(level => plan.cv_at_noise(level)).is_sorted()
}

test "5,000 firms whose figures stray by 30% take few draws" {
  goal = Goal { cv: 0.02, noise: 0.3 }
  expect strata.plan(firms(), goal).total_draws() <= 150
  expect strata.plan(firms(), Goal { ..goal, max_bands: 20 }).total_draws() <= 100
}
