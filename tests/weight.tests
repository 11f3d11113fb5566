// Plans with a max_weight, which is the most units that one pick may stand for.

import strata { Goal }
import ./helpers { draws_and_units }
import ./inputs { firms }

const tens_and_giants: List<Int> = List.filled(100, 10) + [5000, 5000]

test "a max_weight that a plan already keeps to changes nothing" {
  plan = strata.plan(tens_and_giants, Goal { cv: 0.05 })
  expect draws_and_units(plan) == [(2, 100), (2, 2)]

  max_weight = each(50, 1000, Int.max_value())
  expect strata.plan(tens_and_giants, Goal { cv: 0.05, max_weight }) == plan
}

test "a lower max_weight takes more draws, and a weight may equal it" {
  expect strata.plan(tens_and_giants, Goal { cv: 0.05, max_weight: 49 }).total_draws() == 5

  plan = strata.plan(tens_and_giants, Goal { cv: 0.05, max_weight: 20 })
  expect plan.total_draws() == 7
  tens = plan.draw(1).picks.filter(pick => tens_and_giants[pick.unit] == 10)
  expect tens.map(pick => pick.weight) == List.filled(5, 20.0)
}

test "the cuts move where that saves a draw" {
  sizes = List.filled(13, 1) + [3, 3] + List.filled(10, 4) + [100]
  goal = Goal { cv: 0.04, max_bands: 3 }
  expect draws_and_units(strata.plan(sizes, goal)) == [(2, 13), (2, 12), (1, 1)]

  plan = strata.plan(sizes, Goal { ..goal, max_weight: 5 })
  expect draws_and_units(plan) == [(3, 15), (2, 10), (1, 1)] and plan.cv.to_fixed(6) == "0.034284"
}

test "with noise and nonresponse, the CV is that of the draws that max_weight calls for" {
  sizes = List.filled(80, 10) + List.filled(20, 100) + List.filled(3, 1000)
  goal = Goal { cv: 0.06, response_rate: 0.8, noise: 0.2 }
  expect draws_and_units(strata.plan(sizes, goal)) == [(3, 80), (3, 20), (3, 3)]

  (max_weight, draws, cv) = each((16, 5, "0.053071"), (10, 8, "0.052394"))
  plan = strata.plan(sizes, Goal { ..goal, max_weight })
  expect draws_and_units(plan) == [(draws, 80), (3, 20), (3, 3)] and plan.cv.to_fixed(6) == cv
}

test "5,000 firms take few draws under a max_weight" {
  (max_weight, most) = each((100, 155), (50, 180), (25, 256))
  plan = strata.plan(firms(), Goal { cv: 0.02, noise: 0.3, max_weight })
  expect plan.total_draws() <= most and plan.cv <= 0.02
  expect plan.draw(1).picks.all(pick => pick.weight <= F64(max_weight))
}

test "no draw is wasted where each band can hold a multiple of max_weight" {
  // There are too many sizes for the search to weigh every cut.
  sizes = List.filled_by(20_000, unit => unit + 1)
  max_weight = each(400, 800)
  plan = strata.plan(sizes, Goal { cv: 0.02, max_bands: each(6, 20), max_weight })
  expect plan.total_draws() == 20_000 / max_weight
}

test "those who answer still stand for their whole band, even if that's over max_weight" {
  sample = strata.plan(List.filled(100, 10), Goal { cv: 0.05, max_weight: 20 }).draw(1)
  answered = sample.picks[1..].map(pick => pick.unit)
  expect sample.reweight(answered).map(pick => pick.weight) == List.filled(4, 25.0)
}
