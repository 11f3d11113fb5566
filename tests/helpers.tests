// What the tests share for asking the package something, and for reading its answer.

import random
import strata { Goal, Pick, Plan, Sample, Unreachable }
import ./model

// Returns none if there's a plan.
pub fn refusal(sizes: [Int], goal: Goal) -> Unreachable? {
  _ = strata.plan(sizes, goal) catch Unreachable(why) { return why }
  none
}

pub fn expect_refusal(sizes: [Int], goal: Goal) -> Unreachable {
  refusal(sizes, goal) else panic("the target should be out of reach")
}

// Returns a plan for this target, or else for the tightest that's within reach.
pub fn closest_plan(sizes: [Int], goal: Goal) -> Plan {
  strata.plan(sizes, goal) catch Unreachable(why) {
    strata.plan(sizes, Goal { ..goal, cv: why.best_cv })
  }
}

// Expects a plan to keep to all that its goal and its sizes call for.
pub fn expect_sound(plan: Plan, sizes: [Int], goal: Goal) {
  expect plan.bands.size <= goal.max_bands and plan.cv <= goal.cv
  expect plan.cv_at_noise(goal.noise) == plan.cv
    and plan.cv <= plan.cv_at_noise(100.0) < F64.infinity()
  expect plan.bands.all(band => 1 <= band.draws <= band.units.size)
  for band in plan.bands {
    expect band.draws >= goal.min_draws or band.is_certain()
    expect band.weight() <= F64(goal.max_weight)

    // Only a whole population can be too small to make an answer likely enough.
    silence = (F64(band.draws) * (-goal.response_rate).log1p()).exp()
    expect silence <= goal.silence_risk * 1.000001 or band.draws == sizes.size
  }

  for unit, size in sizes {
    homes = plan.bands.filter(band => band.smallest() <= size <= band.largest())
    expect homes.size == 1 and homes[0].units.has(unit)
  }

  expect plan.bands.sum(band => band.units.size) == sizes.size
}

pub fn draws_of(plan: Plan) -> List<Int> { plan.bands.map(band => band.draws) }

pub fn draws_and_units(plan: Plan) -> List<(Int, Int)> {
  plan.bands.map(band => (band.draws, band.units.size))
}

// Returns each band's smallest size, largest size, units and draws.
pub fn outline(plan: Plan) -> List<(Int, Int, Int, Int)> {
  plan.bands.map(band => (band.smallest(), band.largest(), band.units.size, band.draws))
}

// Returns the CV that the model gives for a plan's bands and draws.
pub fn modeled_cv(plan: Plan, sizes: [Int], rate: F64, noise: F64) -> F64 {
  variances = plan.bands.map(band => model.variance(band.sizes, band.draws, rate, noise))
  variances.sum().sqrt() / F64(sizes.sum())
}

// Returns how far out the picks' total is, as a share of the true one, if each measures its size.
pub fn error_of(picks: [Pick], sizes: [Int]) -> F64 {
  picks.map(pick => pick.weight * F64(sizes[pick.unit])).sum() / F64(sizes.sum()) - 1.0
}

// Returns the units that answer, if each pick does so by chance.
pub fn answers_by_chance(sample: Sample, rate: F64, edit rng: random.Rng) -> List<Int> {
  sample.picks.filter(_ => rng.chance(rate)).map(pick => pick.unit)
}

// Simulates surveys whose picks answer by chance, and returns the error of each that has a total.
pub fn survey_errors(plan: Plan, sizes: [Int], rate: F64, surveys: Int) -> List<F64> {
  var rng = random.new(-1), errors = List<F64>()
  for seed in 0..surveys {
    sample = plan.draw(seed)
    answered = answers_by_chance(sample, rate, edit rng)
    respondents = sample.reweight(answered) catch :silent_band(_) { continue }
    errors.push(error_of(respondents, sizes))
  }

  errors
}
