import random
import strata { Goal, Pick }
import ./model

fn estimate(picks: [Pick], sizes: [Int]) -> F64 {
  picks.map(pick => pick.weight * F64(sizes[pick.unit])).sum()
}

test "a sample has each band's draws, no unit twice, and every certain unit" (seed: Int) {
  sizes = model.skewed_sizes(seed, 50, 1.8)
  plan = strata.plan(sizes, Goal { cv: 0.03, max_bands: 3 })
  picks = plan.draw(seed).picks
  expect Set.of(picks.map(pick => pick.unit)).size == plan.total_draws()
  expect picks.map(pick => (pick.band, pick.unit)).is_sorted()
  for at, band in plan.bands {
    own = picks.filter(pick => pick.band == at)
    expect own.size == band.draws and own.all(pick => band.units.has(pick.unit))
    expect own.map(pick => pick.weight).sum().is_near(F64(band.units.size), 1e-9)
    if band.is_certain() { expect own.map(pick => pick.unit) == band.units }
  }
}

test "the seed decides the sample" {
  plan = strata.plan(model.skewed_sizes(1, 200, 1.5), Goal { cv: 0.03 })
  expect plan.draw(7).picks == plan.draw(7).picks and plan.draw(7).picks != plan.draw(8).picks
}

test "over many draws, the total is unbiased and as precise as predicted" {
  sizes = model.skewed_sizes(2, 300, 1.6)
  plan = strata.plan(sizes, Goal { cv: 0.04, max_bands: 4 })
  errors = List.filled_by(10_000, seed => {
    estimate(plan.draw(seed).picks, sizes) / F64(sizes.sum()) - 1.0
  })

  // Each tolerance is about four standard errors of the simulation.
  expect (errors.sum() / 10_000.0).abs() < 0.04 * plan.cv
  cv = (errors.map(error => error * error).sum() / 10_000.0).sqrt()
  expect (cv / plan.cv - 1.0).abs() < 0.03
}

test "respondents stand for their whole bands" {
  sizes = [1, 2, 3, 2, 1, 3, 2, 2, 1000, 1001, 1002]
  sample = strata.plan(sizes, Goal { cv: 0.01, response_rate: 0.8 }).draw(1)
  small = sample.picks[0].unit
  expect sample.reweight([10, small, 8, 10]) == [
    Pick { unit: small, band: 0, weight: 8.0 },
    Pick { unit: 8, band: 1, weight: 1.5 },
    Pick { unit: 10, band: 1, weight: 1.5 },
  ]

  expect sample.reweight(sample.picks.map(pick => pick.unit)) == sample.picks
  expect sample.reweight([small]) fails :silent_band(1)
  expect sample.reweight([]) fails :silent_band(0)
  expect sample.reweight([small, 8, 11]) fails :not_drawn(11)
}

test "when each unit answers by chance, the total is unbiased and nearly as precise as predicted" {
  sizes = model.skewed_sizes(2, 600, 1.2)
  plan = strata.plan(sizes, Goal { cv: 0.04, response_rate: 0.8, max_bands: 4 })
  var rng = random.new(-1), errors = List<F64>()
  for seed in 0..10_000 {
    sample = plan.draw(seed)
    answered = sample.picks.filter(_ => rng.chance(0.8)).map(pick => pick.unit)
    respondents = sample.reweight(answered) catch :silent_band(_) { continue }
    errors.push(estimate(respondents, sizes) / F64(sizes.sum()) - 1.0)
  }

  // Each of the four bands has at most a 1% chance of silence.
  expect errors.size >= 9_600
  expect (errors.sum() / F64(errors.size)).abs() < 0.04 * plan.cv
  cv = (errors.map(error => error * error).sum() / F64(errors.size)).sqrt()
  expect 0.97 < cv / plan.cv < 1.06
}
