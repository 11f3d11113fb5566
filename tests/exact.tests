// Plans for an exact total, and for targets that are nearly as tight.

import strata { Goal, Plan }

fn zeros_and_squares() -> List<Int> {
  List.filled(6000, 0) + List.filled_by(300, k => (k + 1) * (k + 1))
}

fn zeros_ones_and_thousands() -> List<Int> {
  List.filled(3000, 0) + List.filled(3000, 1) + List.filled_by(1200, k => 1000 * (k + 1))
}

// Returns each band's draws and units.
fn outline(plan: Plan) -> List<(Int, Int)> { plan.bands.map(band => (band.draws, band.units.size)) }

test "an exact total only samples a crowd of zeros, however many other sizes there are" {
  goal = Goal { cv: each(0.0, 1e-9, 1e-8), max_bands: each(6, 128) }
  expect strata.plan(zeros_and_squares(), goal).total_draws() == 302
}

test "an exact total's crowd of zeros keeps to max_weight, at any noise" {
  plan = strata.plan(zeros_and_squares(), Goal { cv: 0.0, noise: 0.2, max_weight: 10 })
  expect outline(plan) == [(600, 6000), (300, 300)]
}

test "an exact total samples as many crowds as it has bands for" {
  sizes = zeros_ones_and_thousands()
  plan = strata.plan(sizes, Goal { cv: each(0.0, 1e-10), max_bands: each(3, 4) })
  expect outline(plan) == [(2, 3000), (2, 3000), (1200, 1200)]
  expect strata.plan(sizes, Goal { cv: 0.0, max_bands: 2 }).total_draws() == 4202
  expect strata.plan(sizes, Goal { cv: 0.0, max_bands: 1 }).total_draws() == 7200
}
