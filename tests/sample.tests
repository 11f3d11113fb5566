// Drawing a plan's sample and weighting it, and how precise the total then is.

import random
import strata { Goal, InvalidResponse, Pick, Plan }
import ./helpers { closest_plan, draws_and_units, error_of, survey_errors }
import ./inputs { firms, hectares, skewed_sizes, varied_goal }
import ./model

fn expect_as_predicted(plan: Plan, sizes: [Int]) {
  errors = List.filled_by(10_000, seed => error_of(plan.draw(seed).picks, sizes))

  // Each tolerance is about four standard errors of the simulation.
  expect (errors.sum() / 10_000.0).abs() < 0.04 * plan.cv
  cv = (errors.map(error => error * error).sum() / 10_000.0).sqrt()
  expect (cv / plan.cv - 1.0).abs() < 0.03
}

test "a sample has each band's draws, no unit twice, and every certain unit" (seed: Int) {
  sizes = skewed_sizes(seed, 50, 1.8)
  plan = strata.plan(sizes, Goal { cv: 0.03, max_bands: 3 })
  picks = plan.draw(seed).picks
  expect Set.of(picks.map(pick => pick.unit)).size == plan.total_draws()
  expect picks.map(pick => (pick.band, pick.unit)).is_sorted()
  for at, band in plan.bands {
    own = picks.filter(pick => pick.band == at)
    expect own.size == band.draws and own.all(pick => band.units.has(pick.unit))
    expect own.map(pick => pick.weight).sum().is_near(F64(band.units.size), 1e-9)
    if band.is_certain() { expect own.map(pick => pick.unit) == band.units }
  }
}

test "the seed decides the sample" {
  plan = strata.plan(skewed_sizes(1, 200, 1.5), Goal { cv: 0.03 })
  expect plan.draw(7).picks == plan.draw(7).picks and plan.draw(7).picks != plan.draw(8).picks

  // Every bit of it counts, so that a fresh seed gives a fresh sample.
  expect plan.draw(7).picks != plan.draw(-7).picks
  for bit in 3..63 { expect plan.draw(7).picks != plan.draw(7 + (1 << bit)).picks }
}

test "a seed that was kept repeats its draw in later versions, however large it is" {
  plan = strata.plan(List.filled(1000, 1), Goal { cv: 0.1, min_draws: 3 })
  drawn = [2027, Int.max_value(), Int.min_value()].map(seed => {
    plan.draw(seed).picks.map(pick => pick.unit)
  })

  expect drawn == [[69, 525, 999], [55, 98, 482], [272, 475, 812]]
}

test "over many draws, the total is unbiased and as precise as predicted" {
  sizes = skewed_sizes(2, 300, 1.6)
  plan = strata.plan(sizes, Goal { cv: 0.04, max_bands: 4 })
  expect_as_predicted(plan, sizes)
}

test "surveys with fresh noisy measurements are unbiased, and as precise as predicted" {
  set_time_limit(120s)
  sizes = firms()
  (max_bands, noise) = each((6, 0.3), (20, 0.3), (20, 0.0))
  plan = strata.plan(sizes, Goal { cv: 0.02, max_bands, noise })
  var rng = random.new(-1), errors = List<F64>()
  for seed in 0..2500 {
    // An even spread has a standard deviation of its width over √12.
    measured = sizes.map(size => F64(size) * (1.0 + 0.3 * (12.0).sqrt() * (rng.float() - 0.5)))
    estimate = plan.draw(seed).picks.map(pick => pick.weight * measured[pick.unit]).sum()
    errors.push((estimate - measured.sum()) / F64(sizes.sum()))
  }

  // Each tolerance is about four standard errors of the simulation.
  predicted = plan.cv_at_noise(0.3)
  expect (errors.sum() / 2500.0).abs() < 0.08 * predicted
  cv = (errors.map(error => error * error).sum() / 2500.0).sqrt()
  expect (cv / predicted - 1.0).abs() < 0.06
}

// The predicted CV adds up the bands' variances, which is only right if they're drawn
// independently.
test "every sample that a plan allows is equally likely, so no band's draw depends on another's" {
  // Two of the bands are alike, since a generator that they shared would pick the same places.
  sizes = [1, 2, 3, 4, 101, 102, 103, 104, 901, 902, 903]
  plan = strata.plan(sizes, Goal { cv: 0.005 })
  expect draws_and_units(plan) == [(2, 4), (2, 4), (2, 3)]

  var times = Map<List<Int>, Int>()
  for seed in 0..10_800 {
    times.increment(plan.draw(seed).picks.map(pick => pick.unit))
  }

  // There are 6 * 6 * 3 samples, each due 100 times. So chi-squared has a mean of 107 and a
  // standard deviation of 15, and it's allowed four of those either way.
  expect times.size == 108
  expect 47 < times.values().sum(count => (count - 100).pow(2)) / 100 < 167
}

test "the prediction holds when the sizes come in order, where any link between bands would show" {
  sizes = List.filled_by(120, unit => unit)
  plan = strata.plan(sizes, Goal { cv: 0.03, max_bands: 4 })
  expect plan.bands.size == 4
  expect_as_predicted(plan, sizes)
}

test "respondents stand for their whole bands" {
  sizes = [1, 2, 3, 2, 1, 3, 2, 2, 1000, 1001, 1002]
  sample = strata.plan(sizes, Goal { cv: 0.01, response_rate: 0.8 }).draw(1)
  small = sample.picks[0].unit
  expect sample.reweight([10, small, 8, 10]) == [
    Pick { unit: small, band: 0, weight: 8.0 },
    Pick { unit: 8, band: 1, weight: 1.5 },
    Pick { unit: 10, band: 1, weight: 1.5 },
  ]

  expect sample.reweight(sample.picks.map(pick => pick.unit)) == sample.picks
  expect sample.reweight([small]) fails :silent_band(1)
  expect sample.reweight([]) fails :silent_band(0)
  expect sample.reweight([small, 8, 11]) fails :not_drawn(11)
  expect "{InvalidResponse.not_drawn(11)}".starts_with("unit 11 answered")
  expect "{InvalidResponse.silent_band(1)}".starts_with("nobody in band 1 answered")
}

test "the first unit that wasn't drawn is named, even if a band is silent too" {
  sample = strata.plan(hectares, Goal { cv: 0.02, response_rate: 0.95 }).draw(2027)
  expect sample.picks.map(pick => (pick.unit, pick.weight))
    == [(3, 8.5), (10, 8.5), (1, 1.0), (9, 1.0), (16, 1.0)]
  expect sample.reweight([1]) fails :silent_band(0)
  expect sample.reweight([1, 99, -1]) fails :not_drawn(99)
  expect sample.reweight([-1, 99]) fails :not_drawn(-1)
}

test "when each unit answers by chance, the total is unbiased and nearly as precise as predicted" {
  sizes = skewed_sizes(2, 600, 1.2)
  plan = strata.plan(sizes, Goal { cv: 0.04, response_rate: 0.8, max_bands: 4 })
  errors = survey_errors(plan, sizes, 0.8, surveys: 10_000)

  // Each of the four bands has at most a 1% chance of silence.
  expect errors.size >= 9_600
  expect (errors.sum() / F64(errors.size)).abs() < 0.04 * plan.cv
  cv = (errors.map(error => error * error).sum() / F64(errors.size)).sqrt()
  expect 0.97 < cv / plan.cv < 1.06
}

test "two giants who each answer by chance are 28% less precise than predicted" {
  sizes = [1, 1, 1, 1, 900, 1100]
  plan = strata.plan(sizes, Goal { cv: 0.035, response_rate: 0.9, min_draws: each(2, 4) })
  sample = plan.draw(1)

  // Both answer 81 times in 100, with no error, and each answers alone 9 times.
  errors = [4, 5].map(giant => error_of(sample.reweight([sample.picks[0].unit, giant]), sizes))

  cv = (errors.map(error => 9.0 * error * error).sum() / 99.0).sqrt()
  expect (cv / plan.cv).to_fixed(2) == "1.28"
  expect (model.variance_by_chance([900, 1100], 2, 0.9, 0.0).sqrt() / 2004.0).is_near(cv, 1e-12)
}

test "answers that vary by chance add no more to the CV than the README says" (seed: u32) {
  (response_rate, most) = each((0.99, 1.41), (0.9, 1.28), (0.8, 1.25), (0.5, 1.19), (0.2, 1.17))
  sizes = skewed_sizes(seed, 60, 1.5)
  goal = Goal { ..varied_goal(seed, 0.05), response_rate, noise: each(0.0, 0.3) }
  plan = closest_plan(sizes, goal)

  variances = plan.bands.map(
    band => model.variance_by_chance(band.sizes, band.draws, response_rate, goal.noise)
  )
  expect variances.sum().sqrt() / F64(sizes.sum()) <= most * plan.cv
}
