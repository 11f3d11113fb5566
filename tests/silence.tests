// The chance that a survey ends with a silent band, and so with no total.

import strata { Goal, Plan }

const hectares: List<Int> = [4, 900, 2, 7, 3, 3, 12, 5, 1, 950, 9, 4, 15, 6, 2, 11, 1020, 8, 5, 7]

fn firms() -> List<Int> { List.filled_by(5000, k => 1_000_000 / (k + 1)) }

fn draws_of(plan: Plan) -> List<Int> { plan.bands.map(band => band.draws) }

test "a plan gives the chance that any of its bands gets no answer" {
  plan = strata.plan(hectares, Goal { cv: 0.02, response_rate: 0.95 })
  expect draws_of(plan) == [2, 3] and plan.chance_of_no_total.to_fixed(10) == "0.0026246875"

  riskier = strata.plan(hectares, Goal { cv: 0.05, response_rate: 0.7, silence_risk: 0.03 })
  expect draws_of(riskier) == [3, 3] and riskier.chance_of_no_total.to_fixed(6) == "0.053271"
}

test "at full response the chance is exactly 0, and doesn't print as -0" {
  plan = strata.plan(hectares, Goal { cv: each(0.0, 0.02, 0.05) })
  expect plan.chance_of_no_total.bits() == 0
}

test "more bands take fewer draws, at a higher chance of no total" {
  (max_bands, draws, chance) = each((20, 270, "0.030681"), (40, 88, "0.311309"))
  plan = strata.plan(firms(), Goal { cv: 0.019, response_rate: 0.9, max_bands })
  expect plan.total_draws() == draws and plan.chance_of_no_total.to_fixed(6) == chance
}

test "a population that's too small for silence_risk shows the risk that it runs" {
  plan = strata.plan([10, 11, 12], Goal { cv: 0.2, response_rate: 0.2 })
  expect draws_of(plan) == [3] and plan.chance_of_no_total.is_near(0.512, 1e-15)
}
