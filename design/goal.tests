fn min_units(response_rate: F64, units: Size = 1000) -> Int {
  Rules.of(List.filled(units, 1), Goal { cv: 0.1, response_rate }).min_units
}

test "a band is large enough that it will very likely get an answer" {
  expect [1.0, 0.99, 0.9, 0.8, 0.5, 0.1].map(rate => min_units(rate)) == [1, 1, 2, 3, 7, 44]
  expect min_units(0.001, units: 10_000) == 4603
}

test "a risk of silence that's barely too high takes another draw" {
  goal = Goal { cv: 0.1, response_rate: 0.9, silence_risk: 0.00999999 }
  expect Rules.of([1; 10], goal).min_units == 3
}

test "a tiny rate of nonresponse keeps its digits" {
  expect Rules.of([1], Goal { cv: 0.1, response_rate: 0.9999999999999999 }).nonresponse_rate
    == 1e-16
}

test "the defaults are those that the README gives" {
  expect Goal { cv: 0.1 } == Goal {
    cv: 0.1,
    response_rate: 1.0,
    max_bands: 6,
    min_draws: 2,
    silence_risk: 0.01,
    noise: 0.0,
    max_weight: Int.max_value(),
  }
}

test "a population that's smaller than that can still be one band" {
  expect min_units(0.5, units: 4) == 4
  expect min_units(5e-324) == 1000
}

test "a band gets two draws, or enough to hear back, or all that it holds" {
  sizes = List.filled(100, 1)
  expect Rules.of(sizes, Goal { cv: 0.1 }).min_draws_for(50) == 2
  expect Rules.of(sizes, Goal { cv: 0.1 }).min_draws_for(1) == 1
  expect Rules.of(sizes, Goal { cv: 0.1, response_rate: 0.5 }).min_draws_for(50) == 7
  expect Rules.of(sizes, Goal { cv: 0.1, response_rate: 0.5, min_draws: 9 }).min_draws_for(50) == 9
}

test "a band also gets enough draws that none stands for more than max_weight" {
  rules = Rules.of([1], Goal { cv: 0.1, min_draws: 3, max_weight: 20 })
  expect [1, 20, 21, 60, 61, 100, 101].map(units => rules.min_draws_for(units))
    == [1, 3, 3, 3, 4, 5, 6]
}

test "sizes without a total are refused" {
  expect Rules.of([], Goal { cv: 0.1 }) fails :no_units
  expect Rules.of([3, -1, 2], Goal { cv: 0.1 }) fails :negative_size(1)
  expect Rules.of([0, 0], Goal { cv: 0.1 }) fails :all_sizes_zero
  expect "{InvalidInput.negative_size(1)}" == "unit 1 has a negative size"
}

test "max_bands is checked after the sizes, cv and response_rate, and before the rest" {
  goal = Goal { cv: 0.1, max_bands: each(0, 129), min_draws: 0, silence_risk: 0.0 }
  expect Rules.of([0], goal) fails :all_sizes_zero
  expect Rules.of([1], Goal { ..goal, cv: -1.0 }) fails :cv
  expect Rules.of([1], Goal { ..goal, response_rate: 0.0 }) fails :response_rate
  expect Rules.of([1], goal) fails :max_bands
}

test "each part of a goal is checked" {
  expect Rules.of([1], Goal { cv: each(-0.1, F64.nan(), F64.infinity()) }) fails :cv
  expect Rules.of([1], Goal { cv: 0.1, max_bands: 0 }) fails :max_bands
  expect Rules.of([1], Goal { cv: 0.1, min_draws: 0 }) fails :min_draws

  response_rate = each(0.0, 80.0, F64.nan())
  expect Rules.of([1], Goal { cv: 0.1, response_rate }) fails :response_rate

  silence_risk = each(0.0, 1.0, F64.nan())
  expect Rules.of([1], Goal { cv: 0.1, silence_risk }) fails :silence_risk
}
