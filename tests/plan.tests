import strata { Goal, InvalidInput, Plan }
import ./helpers { expect_refusal, modeled_cv, outline, refusal }
import ./inputs {
  clumped_sizes, far_apart_sizes, farms, few_sizes, skewed_sizes, varied_goal, varied_noise,
}
import ./model

fn expect_sound(plan: Plan, sizes: [Int], goal: Goal) {
  expect plan.bands.size <= goal.max_bands and plan.cv <= goal.cv
  expect plan.cv_at_noise(goal.noise) == plan.cv
    and plan.cv <= plan.cv_at_noise(100.0) < F64.infinity()
  expect plan.bands.all(band => 1 <= band.draws <= band.units.size)
  for band in plan.bands {
    expect band.draws >= goal.min_draws or band.is_certain()
    expect band.weight() <= F64(goal.max_weight)

    // Only a whole population can be too small to make an answer likely enough.
    silence = (F64(band.draws) * (-goal.response_rate).log1p()).exp()
    expect silence <= goal.silence_risk * 1.000001 or band.draws == sizes.size
  }

  for unit, size in sizes {
    homes = plan.bands.filter(band => band.smallest() <= size <= band.largest())
    expect homes.size == 1 and homes[0].units.has(unit)
  }

  expect plan.bands.sum(band => band.units.size) == sizes.size
}

test "the giants are certain, and the rest are sampled" {
  plan = strata.plan(farms, Goal { cv: 0.0115, max_bands: 2 })
  expect outline(plan) == [(1, 15, 14, 2), (900, 2500, 2, 2)]
  expect plan.bands[1].is_certain() and plan.bands[1].units == [1, 9] and plan.total_draws() == 4
}

fn expect_fewest_draws(sizes: [Int], goal: Goal) {
  cvs = model.least_cvs(sizes, goal)
  best_cv = cvs.min() else F64.nan()
  expect model.best_cv(sizes, goal).is_near(best_cv, 1e-12)
  if cvs.find_where(cv => cv <= goal.cv) is some(fewest) {
    plan = strata.plan(sizes, goal)
    expect_sound(plan, sizes, goal)
    expect plan.total_draws() == fewest
    expect (plan.cv - modeled_cv(plan, sizes, goal.response_rate, goal.noise)).abs() <= 1e-12
  } else {
    why = expect_refusal(sizes, goal)
    expect (why.best_cv - best_cv).abs() <= 1e-12
  }
}

// Expects a plan for a target that's barely within reach, and a refusal for one that's barely not.
fn expect_true_refusal(sizes: [Int], goal: Goal) {
  best_cv = model.best_cv(sizes, goal)
  reachable = Goal { ..goal, cv: best_cv * (1.0 + 1e-10) }
  expect_sound(strata.plan(sizes, reachable), sizes, reachable)
  if best_cv == 0.0 { return }

  why = expect_refusal(sizes, Goal { ..goal, cv: best_cv * (1.0 - 1e-10) })
  expect (why.best_cv / best_cv - 1.0).abs() <= 1e-12
}

test "a plan has the fewest draws of any, or else there's no plan at all" (seed: u32, tight: u8) {
  sizes = skewed_sizes(seed, 8 + seed % 9, 1.2)
  rate = each(1.0, 0.9, 0.7)
  goal = Goal { cv: 0.50001 / F64(1 + tight % 40), response_rate: rate, max_bands: 1 + seed % 4 }
  expect_fewest_draws(sizes, goal)
}

test "the draws are still the fewest at any min_draws and silence_risk" (seed: u32, tight: u8) {
  sizes = skewed_sizes(seed, 1 + seed % 15, 1.2)
  expect_fewest_draws(sizes, varied_goal(seed, 0.50001 / F64(1 + tight % 40)))
}

test "the draws are still the fewest at any noise" (seed: u32, tight: u8) {
  sizes = each(skewed_sizes(seed, 1 + seed % 15, 1.2), few_sizes(seed, 14))
  varied = varied_goal(seed, 0.50001 / F64(1 + tight % 40))
  noise = varied_noise(seed)
  expect_fewest_draws(sizes, Goal { ..varied, noise })
  expect_fewest_draws(sizes, Goal { ..varied, response_rate: 1.0, noise })
}

test "the draws are still the fewest at any max_weight" (seed: u32, tight: u8, weight: u8) {
  sizes = each(skewed_sizes(seed, 1 + seed % 15, 1.2), few_sizes(seed, 16))
  goal = Goal {
    ..varied_goal(seed, 0.50001 / F64(1 + tight % 40)),
    noise: each(0.0, varied_noise(seed)),
    max_weight: 1 + weight % 6,
  }

  expect_fewest_draws(sizes, goal)

  // Here nothing but the limit and the target calls for a second draw in a band.
  expect_fewest_draws(sizes, Goal { ..goal, response_rate: 1.0, min_draws: 1 })
}

test "a target is refused just when it's out of reach, whatever the rest of the goal" (seed: u32) {
  count = 17 + seed % 50
  sizes = each(skewed_sizes(seed, count, 1.8), clumped_sizes(seed, count))
  noise = each(0.0, varied_noise(seed))
  expect_true_refusal(sizes, Goal { ..varied_goal(seed, 0.0), noise })
}

test "a refusal is true when there are more sizes than the search's grid holds" {
  set_time_limit(120s)
  seed = each(0..6)

  // The grid is good at giants, so it takes smoothly spread sizes to make it miss the best cuts.
  smooth = List.filled_by(900, unit => unit * unit)
  sizes = each(skewed_sizes(seed, 900, 2.5), clumped_sizes(seed, 900), smooth)
  expect Set.of(sizes).size > 256
  noise = each(0.0, varied_noise(seed))
  expect_true_refusal(sizes, Goal { ..varied_goal(seed, 0.0), max_bands: 2 + seed, noise })
}

test "a refusal is true however far the giants are from the rest" (seed: u32) {
  sizes = far_apart_sizes(seed, each(20, 40, 52, 56, 57, 58))
  noise = each(0.0, varied_noise(seed))
  expect_true_refusal(sizes, Goal { ..varied_goal(seed, 0.0), max_bands: 3 + seed % 4, noise })
}

test "huge giants don't hide the best cuts among the small units" {
  // Each run of seven is best cut into three and four, for a CV of √(2 (3 + 20/3) / 4) / total.
  sizes = List.filled_by(7, unit => 1 + unit) + List.filled_by(7, unit => (10).pow(17) + unit)
  plan = strata.plan(sizes, Goal { cv: 3.2e-18, response_rate: 0.8 })
  expect plan.bands.size == 4
}

test "the advice that comes with a refusal works" (seed: u32) {
  sizes = skewed_sizes(seed, 40, 1.5)
  goal = Goal { cv: 0.001, response_rate: 0.75, max_bands: 4, noise: each(0.0, 0.3) }
  why = expect_refusal(sizes, goal)
  expect strata.plan(sizes, Goal { ..goal, cv: why.best_cv }).cv == why.best_cv
  expect refusal(sizes, Goal { ..goal, cv: why.best_cv.nextafter(0.0) }) is not none
  expect refusal(sizes, Goal { ..goal, response_rate: why.sufficient_response_rate }) is none
}

test "a refusal says what's wrong and what to do" {
  why = expect_refusal(farms, Goal { cv: 0.05, response_rate: 0.8 })
  expect "{why}"
    == "nonresponse makes a CV of 0.05 unreachable: at a response rate of 0.8, even "
      + "asking every unit gives 0.3131. Accept that CV, or raise the response rate to 0.9883"

  narrow = expect_refusal(farms, Goal { ..why.goal, max_bands: 1 })
  expect "{narrow}".ends_with(
    ". A higher max_bands may help too, but may raise the chance of getting no total"
  )
}

test "a target that's hit exactly takes no extra draw, and one just below it does" {
  // S² is 4, so two draws have a variance of 16 * 4 * (1/2 - 1/4) = 16. The total is 40.
  sizes = [9, 9, 9, 13]
  expect strata.plan(sizes, Goal { cv: 0.1, max_bands: 1 }).total_draws() == 2
  expect strata.plan(sizes, Goal { cv: (0.1).nextafter(0.0), max_bands: 1 }).total_draws() == 3
}

test "a target that a plan just misses takes only the draws that it needs" (seed: u32) {
  sizes = skewed_sizes(seed, 14, 1.2)
  goal = Goal { cv: 0.1, max_bands: 3 }
  plan = strata.plan(sizes, goal)
  expect strata.plan(sizes, Goal { ..goal, cv: plan.cv }).total_draws() == plan.total_draws()

  // The search's floats can't tell this target from the last, so it takes the exact check to.
  tighter = strata.plan(sizes, Goal { ..goal, cv: plan.cv.nextafter(0.0) })
  fewest = model.least_cvs(sizes, goal).find_where(cv => cv <= plan.cv * (1.0 - 1e-9))
  expect fewest is some(draws) and plan.total_draws() <= tighter.total_draws() <= draws
}

test "the draws are the fewest even where each changes the CV by under a billionth" {
  // The giants' nonresponse gives nearly all of the variance.
  sizes = List.filled_by(12, unit => unit + 1) + [1_000_000, 5_000_000]
  goal = Goal { cv: 0.0, response_rate: 0.9, max_bands: 2 }
  cvs = model.least_cvs(sizes, goal)
  draws = each(5..10)
  expect_fewest_draws(sizes, Goal { ..goal, cv: (cvs[draws - 1] + cvs[draws]) / 2.0 })
}

// These are too large for the model. Each takes another draw if the search gives up much sooner.
test "a plan takes few draws where many cuts come close to the best" {
  squares = List.filled_by(200, unit => (unit + 1) * (unit + 1))
  expect strata.plan(squares, Goal { cv: 0.05, response_rate: 0.9 }).total_draws() <= 11

  sizes = List.filled_by(80, unit => unit + 1)
  expect strata.plan(sizes, Goal { cv: 0.002, max_bands: 20 }).total_draws() <= 59
}

test "a max_bands over 128 is turned away, whatever the sizes need" {
  sizes = [1, 2, 3, 1000, 1000]
  expect strata.plan(sizes, Goal { cv: 0.01, max_bands: 128 }).total_draws() == 4

  max_bands = each(0, 129, Int.max_value())
  expect strata.plan(sizes, Goal { cv: 0.01, max_bands }) fails InvalidInput.max_bands
  expect "{InvalidInput.max_bands}" == "max_bands has to be from 1 to 128"
}

test "populations with nothing to cut" {
  goal = Goal { cv: each(0.0, -0.0), response_rate: each(1.0, 0.9) }
  expect outline(strata.plan([7], goal)) == [(7, 7, 1, 1)]
  expect outline(strata.plan([7; 50], goal)) == [(7, 7, 50, 2)]
}

test "with full response every target can be met" (sizes: List<u32>, max_bands: u8) {
  all = sizes.map(size => Int(size)) + [1]
  goal = Goal { cv: each(0.0, 1e-9, 0.03), max_bands: 1 + Int(max_bands) % 128 }
  expect_sound(strata.plan(all, goal), all, goal)
}

test "any input gets a sound plan or a reason" (sizes: List<Int>, goal: Goal) {
  plan = strata.plan(sizes, goal) catch _ { return }
  expect_sound(plan, sizes, goal)
}

test "extreme sizes and goals get a sound plan or advice that works" {
  set_time_limit(120s)
  top = Int.max_value()
  sizes = [0, 0, 1, 2, 3, 5, 1 << 32, top - 3, top - 2, top - 1, top, top]
  goal = Goal {
    cv: each(0.0, 5e-324, 1e-20, 1e-10, 0.1, 1e300),
    response_rate: each(5e-324, 1e-9, 0.8, 0.9999999999999999, 1.0),
    max_bands: each(1, 3, 128),
    min_draws: each(1, 2, top),
    noise: each(0.0, 5e-324, 1e-9, 100.0),
    max_weight: each(2, top),
  }

  why = refusal(sizes, goal)
  reachable = Goal { ..goal, cv: why?.best_cv else goal.cv }
  expect_sound(strata.plan(sizes, reachable), sizes, reachable)

  raised = Goal { ..goal, response_rate: why?.sufficient_response_rate else goal.response_rate }
  expect_sound(strata.plan(sizes, raised), sizes, raised)
}

expect strata.plan([], Goal { cv: 0.1 }) fails InvalidInput.no_units

test "a crowd of equal sizes is found among thousands of others" {
  sizes = List.filled_by(3000, unit => unit) + List.filled(2000, 1234)
  plan = strata.plan(sizes, Goal { cv: 0.0, max_bands: 3 })
  expect outline(plan) == [(0, 1233, 1234, 1234), (1234, 1234, 2001, 2), (1235, 2999, 1765, 1765)]
}
