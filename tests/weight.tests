// Plans with a limit on how many units one pick stands for.

import strata { Goal, InvalidInput, Unreachable }
import ./helpers { draws_and_units, expect_refusal, refusal }
import ./inputs { few_sizes, firms, skewed_sizes, varied_goal, varied_noise }

const tens_and_giants: List<Int> = List.filled(100, 10) + [5000, 5000]

test "a limit that a plan already keeps to changes nothing" {
  plan = strata.plan(tens_and_giants, Goal { cv: 0.05 })
  expect draws_and_units(plan) == [(2, 100), (2, 2)]

  max_weight = each(50, 1000, Int.max_value())
  expect strata.plan(tens_and_giants, Goal { cv: 0.05, max_weight }) == plan
}

test "a lower limit takes more draws, and a weight may equal it" {
  expect strata.plan(tens_and_giants, Goal { cv: 0.05, max_weight: 49 }).total_draws() == 5

  plan = strata.plan(tens_and_giants, Goal { cv: 0.05, max_weight: 20 })
  expect plan.total_draws() == 7
  tens = plan.draw(1).picks.filter(pick => tens_and_giants[pick.unit] == 10)
  expect tens.map(pick => pick.weight) == List.filled(5, 20.0)
}

test "the cuts move where that saves a draw" {
  sizes = List.filled(13, 1) + [3, 3] + List.filled(10, 4) + [100]
  goal = Goal { cv: 0.04, max_bands: 3 }
  expect draws_and_units(strata.plan(sizes, goal)) == [(2, 13), (2, 12), (1, 1)]

  plan = strata.plan(sizes, Goal { ..goal, max_weight: 5 })
  expect draws_and_units(plan) == [(3, 15), (2, 10), (1, 1)] and plan.cv.to_fixed(6) == "0.034284"
}

test "with noise and nonresponse, the CV is that of the draws that the limit calls for" {
  sizes = List.filled(80, 10) + List.filled(20, 100) + List.filled(3, 1000)
  goal = Goal { cv: 0.06, response_rate: 0.8, noise: 0.2 }
  expect draws_and_units(strata.plan(sizes, goal)) == [(3, 80), (3, 20), (3, 3)]

  (max_weight, draws, cv) = each((16, 5, "0.053071"), (10, 8, "0.052394"))
  plan = strata.plan(sizes, Goal { ..goal, max_weight })
  expect draws_and_units(plan) == [(draws, 80), (3, 20), (3, 3)] and plan.cv.to_fixed(6) == cv
}

test "a band of zeros keeps to the limit too, and a limit of 1 asks everyone" {
  sizes = List.filled(60, 0) + List.filled(4, 7)
  goal = Goal { cv: 0.0, noise: 0.2 }
  expect strata.plan(sizes, goal).total_draws() == 6
  expect draws_and_units(strata.plan(sizes, Goal { ..goal, max_weight: 10 })) == [(6, 60), (4, 4)]
  expect strata.plan(sizes, Goal { ..goal, max_weight: 1 }).total_draws() == 64
}

test "5,000 firms take few draws under a limit" {
  (max_weight, most) = each((100, 155), (50, 180), (25, 256))
  plan = strata.plan(firms(), Goal { cv: 0.02, noise: 0.3, max_weight })
  expect plan.total_draws() <= most and plan.cv <= 0.02
  expect plan.draw(1).picks.all(pick => pick.weight <= F64(max_weight))
}

test "no draw is wasted where each band can hold a multiple of the limit" {
  // There are too many sizes for the search to weigh every cut.
  sizes = List.filled_by(20_000, unit => unit + 1)
  max_weight = each(400, 800)
  plan = strata.plan(sizes, Goal { cv: 0.02, max_bands: each(6, 20), max_weight })
  expect plan.total_draws() == 20_000 / max_weight
}

test "those who answer still stand for their whole band, even if that's over the limit" {
  sample = strata.plan(List.filled(100, 10), Goal { cv: 0.05, max_weight: 20 }).draw(1)
  answered = sample.picks[1..].map(pick => pick.unit)
  expect sample.reweight(answered).map(pick => pick.weight) == List.filled(4, 25.0)
}

test "a target that's out of reach is refused just as it is without a limit" {
  sizes = [1, 2, 3, 900, 1100]
  goal = Goal { cv: 0.05, response_rate: 0.9, max_bands: 2, noise: 0.3 }
  without = expect_refusal(sizes, goal)
  why = expect_refusal(sizes, Goal { ..goal, max_weight: 2 })
  expect why.best_cv.to_fixed(6) == "0.078259"
  expect why.sufficient_response_rate.to_fixed(6) == "0.956612" and "{why}" == "{without}"
}

test "no limit changes whether a target is refused, or the advice" (seed: u32, tight: u8) {
  sizes = each(skewed_sizes(seed, 40, 1.5), few_sizes(seed, 40))
  goal = Goal { ..varied_goal(seed, 0.005 * F64(tight % 40)), noise: each(0.0, varied_noise(seed)) }

  limited = Goal { ..goal, max_weight: 1 + seed % 9 }
  expected = refusal(sizes, goal).map(why => Unreachable { ..why, goal: limited })
  expect refusal(sizes, limited) == expected
}

test "max_weight has to be at least 1, and is checked after all the other input" {
  goal = Goal { cv: 0.05, max_weight: each(0, -1, Int.min_value()) }
  expect strata.plan([1], goal) fails InvalidInput.max_weight
  expect "{InvalidInput.max_weight}" == "max_weight has to be at least 1"
  expect strata.plan([1], Goal { ..goal, noise: -1.0 }) fails InvalidInput.noise
  expect strata.plan([0], goal) fails InvalidInput.all_sizes_zero
}
