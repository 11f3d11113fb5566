// A plan's bands and draws, and whether any others would take fewer.

import strata { Goal }
import ./helpers { draws_of, expect_refusal, expect_sound, modeled_cv, outline, refusal }
import ./inputs { farms, few_sizes, firms, hectares, skewed_sizes, varied_goal, varied_noise }
import ./model

test "the giants are certain, and the rest are sampled" {
  plan = strata.plan(farms, Goal { cv: 0.0115, max_bands: 2 })
  expect outline(plan) == [(1, 15, 14, 2), (900, 2500, 2, 2)]
  expect plan.bands[1].is_certain() and plan.bands[1].units == [1, 9] and plan.total_draws() == 4
}

test "the order of the sizes only changes which units the bands name" {
  goal = Goal { cv: 0.02, response_rate: 0.95 }
  plan = strata.plan(hectares.reversed(), goal)
  expect outline(plan) == outline(strata.plan(hectares, goal)) and draws_of(plan) == [2, 3]
  expect plan.cv.to_fixed(6) == "0.017195"
  expect plan.bands[1].is_certain() and plan.bands[1].units == [3, 10, 18]
}

test "sizes that are scaled up get cuts that are just as good" {
  scale = each(1, 10_000)
  plan = strata.plan(List.filled_by(100, unit => (unit + 1) * scale), Goal { cv: 0.024 })
  expect plan.total_draws() == 15 and plan.bands.size == 6 and plan.cv.to_fixed(6) == "0.023542"
}

test "spare bands are only used where the target calls for them" {
  goal = Goal { cv: 0.05, response_rate: 0.9, max_weight: 1 }
  loose = strata.plan(firms(), goal)
  expect draws_of(loose) == [5000] and loose.cv.to_fixed(6) == "0.046786"

  tight = strata.plan(firms(), Goal { ..goal, cv: 0.0194 })
  expect tight.total_draws() == 5000 and tight.bands.size == 6
  expect tight.cv.to_fixed(6) == "0.019377" and tight.chance_of_no_total.to_fixed(6) == "0.019910"
}

fn expect_fewest_draws(sizes: [Int], goal: Goal) {
  cvs = model.least_cvs(sizes, goal)
  best_cv = cvs.min() else F64.nan()
  expect model.best_cv(sizes, goal).is_near(best_cv, 1e-12)
  if cvs.find_where(cv => cv <= goal.cv) is some(fewest) {
    plan = strata.plan(sizes, goal)
    expect_sound(plan, sizes, goal)
    expect plan.total_draws() == fewest
    expect (plan.cv - modeled_cv(plan, sizes, goal.response_rate, goal.noise)).abs() <= 1e-12
  } else {
    why = expect_refusal(sizes, goal)
    expect (why.best_cv - best_cv).abs() <= 1e-12
  }
}

test "a plan has the fewest draws of any, or else there's no plan at all" (seed: u32, tight: u8) {
  sizes = skewed_sizes(seed, 8 + seed % 9, 1.2)
  rate = each(1.0, 0.9, 0.7)
  goal = Goal { cv: 0.50001 / F64(1 + tight % 40), response_rate: rate, max_bands: 1 + seed % 4 }
  expect_fewest_draws(sizes, goal)
}

test "the draws are still the fewest at any min_draws and silence_risk" (seed: u32, tight: u8) {
  sizes = skewed_sizes(seed, 1 + seed % 15, 1.2)
  expect_fewest_draws(sizes, varied_goal(seed, 0.50001 / F64(1 + tight % 40)))
}

test "the draws are still the fewest at any noise" (seed: u32, tight: u8) {
  sizes = each(skewed_sizes(seed, 1 + seed % 15, 1.2), few_sizes(seed, 14))
  varied = varied_goal(seed, 0.50001 / F64(1 + tight % 40))
  noise = varied_noise(seed)
  expect_fewest_draws(sizes, Goal { ..varied, noise })
  expect_fewest_draws(sizes, Goal { ..varied, response_rate: 1.0, noise })
}

test "the draws are still the fewest at any max_weight" (seed: u32, tight: u8, weight: u8) {
  sizes = each(skewed_sizes(seed, 1 + seed % 15, 1.2), few_sizes(seed, 16))
  goal = Goal {
    ..varied_goal(seed, 0.50001 / F64(1 + tight % 40)),
    noise: each(0.0, varied_noise(seed)),
    max_weight: 1 + weight % 6,
  }

  expect_fewest_draws(sizes, goal)

  // Here nothing but max_weight and the target calls for a second draw in a band.
  expect_fewest_draws(sizes, Goal { ..goal, response_rate: 1.0, min_draws: 1 })
}

test "a target that's hit exactly takes no extra draw, and one just below it does" {
  // S² is 4, so two draws have a variance of 16 * 4 * (1/2 - 1/4) = 16. The total is 40.
  sizes = [9, 9, 9, 13]
  expect strata.plan(sizes, Goal { cv: 0.1, max_bands: 1 }).total_draws() == 2
  expect strata.plan(sizes, Goal { cv: (0.1).nextafter(0.0), max_bands: 1 }).total_draws() == 3
}

test "a target that a plan just misses takes only the draws that it needs" (seed: u32) {
  sizes = skewed_sizes(seed, 14, 1.2)
  goal = Goal { cv: 0.1, max_bands: 3 }
  plan = strata.plan(sizes, goal)
  expect strata.plan(sizes, Goal { ..goal, cv: plan.cv }).total_draws() == plan.total_draws()

  // The search's floats can't tell this target from the last, so it takes the exact check to.
  tighter = strata.plan(sizes, Goal { ..goal, cv: plan.cv.nextafter(0.0) })
  fewest = model.least_cvs(sizes, goal).find_where(cv => cv <= plan.cv * (1.0 - 1e-9))
  expect fewest is some(draws) and plan.total_draws() <= tighter.total_draws() <= draws
}

test "the draws are the fewest even where each changes the CV by under a billionth" {
  // The giants' nonresponse gives nearly all of the variance.
  sizes = List.filled_by(12, unit => unit + 1) + [1_000_000, 5_000_000]
  goal = Goal { cv: 0.0, response_rate: 0.9, max_bands: 2 }
  cvs = model.least_cvs(sizes, goal)
  draws = each(5..10)
  expect_fewest_draws(sizes, Goal { ..goal, cv: (cvs[draws - 1] + cvs[draws]) / 2.0 })
}

// These are too large for the model. Each takes another draw if the search gives up much sooner.
test "a plan takes few draws where many cuts come close to the best" {
  squares = List.filled_by(200, unit => (unit + 1) * (unit + 1))
  expect strata.plan(squares, Goal { cv: 0.05, response_rate: 0.9 }).total_draws() <= 11

  sizes = List.filled_by(80, unit => unit + 1)
  expect strata.plan(sizes, Goal { cv: 0.002, max_bands: 20 }).total_draws() <= 59
}

test "with full response every target can be met" (sizes: List<u32>, max_bands: u8) {
  all = sizes.map(size => Int(size)) + [1]
  goal = Goal { cv: each(0.0, 1e-9, 0.03), max_bands: 1 + Int(max_bands) % 128 }
  expect_sound(strata.plan(all, goal), all, goal)
}

test "any input gets a sound plan or a reason" (sizes: List<Int>, goal: Goal) {
  plan = strata.plan(sizes, goal) catch _ { return }
  expect_sound(plan, sizes, goal)
}

test "extreme sizes and goals get a sound plan or advice that works" {
  set_time_limit(120s)
  top = Int.max_value()
  sizes = [0, 0, 1, 2, 3, 5, 1 << 32, top - 3, top - 2, top - 1, top, top]
  goal = Goal {
    cv: each(0.0, 5e-324, 1e-20, 1e-10, 0.1, 1e300),
    response_rate: each(5e-324, 1e-9, 0.8, 0.9999999999999999, 1.0),
    max_bands: each(1, 3, 128),
    min_draws: each(1, 2, top),
    noise: each(0.0, 5e-324, 1e-9, 100.0),
    max_weight: each(2, top),
  }

  why = refusal(sizes, goal)
  reachable = Goal { ..goal, cv: why?.best_cv else goal.cv }
  expect_sound(strata.plan(sizes, reachable), sizes, reachable)

  raised = Goal { ..goal, response_rate: why?.sufficient_response_rate else goal.response_rate }
  expect_sound(strata.plan(sizes, raised), sizes, raised)
}
