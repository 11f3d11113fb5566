// When a target is refused, and what the refusal tells its reader to do.

import random
import strata { Goal, InvalidInput, Unreachable }
import ./helpers { expect_refusal, expect_sound, refusal }
import ./inputs {
  clumped_sizes, far_apart_sizes, farms, few_sizes, firms, hectares, skewed_sizes, varied_goal,
  varied_noise,
}
import ./model

// Expects a plan for a target that's barely within reach, and a refusal for one that's barely not.
fn expect_true_refusal(sizes: [Int], goal: Goal) {
  best_cv = model.best_cv(sizes, goal)
  reachable = Goal { ..goal, cv: best_cv * (1.0 + 1e-10) }
  expect_sound(strata.plan(sizes, reachable), sizes, reachable)
  if best_cv == 0.0 { return }

  why = expect_refusal(sizes, Goal { ..goal, cv: best_cv * (1.0 - 1e-10) })
  expect (why.best_cv / best_cv - 1.0).abs() <= 1e-12
}

test "a target is refused just when it's out of reach, whatever the rest of the goal" (seed: u32) {
  count = 17 + seed % 50
  sizes = each(skewed_sizes(seed, count, 1.8), clumped_sizes(seed, count))
  noise = each(0.0, varied_noise(seed))
  expect_true_refusal(sizes, Goal { ..varied_goal(seed, 0.0), noise })
}

test "a refusal is true when there are more sizes than the search's grid holds" {
  set_time_limit(120s)
  seed = each(0..6)

  // The grid is good at giants, so it takes smoothly spread sizes to make it miss the best cuts.
  smooth = List.filled_by(900, unit => unit * unit)
  sizes = each(skewed_sizes(seed, 900, 2.5), clumped_sizes(seed, 900), smooth)
  expect Set.of(sizes).size > 256
  noise = each(0.0, varied_noise(seed))
  expect_true_refusal(sizes, Goal { ..varied_goal(seed, 0.0), max_bands: 2 + seed, noise })
}

test "a refusal is true however far the giants are from the rest" (seed: u32) {
  sizes = far_apart_sizes(seed, each(20, 40, 52, 56, 57, 58))
  noise = each(0.0, varied_noise(seed))
  expect_true_refusal(sizes, Goal { ..varied_goal(seed, 0.0), max_bands: 3 + seed % 4, noise })
}

test "huge giants don't hide the best cuts among the small units" {
  // Each run of seven is best cut into three and four, for a CV of √(2 (3 + 20/3) / 4) / total.
  sizes = List.filled_by(7, unit => 1 + unit) + List.filled_by(7, unit => (10).pow(17) + unit)
  plan = strata.plan(sizes, Goal { cv: 3.2e-18, response_rate: 0.8 })
  expect plan.bands.size == 4
}

test "a lone giant's noise can put a target out of reach" {
  sizes = [1, 2, 3, 4, 5, 6, 1000]
  goal = Goal { cv: 0.04, response_rate: 0.99, noise: 0.5 }
  expect strata.plan(sizes, Goal { ..goal, noise: 0.0 }).total_draws() == 3

  why = expect_refusal(sizes, goal)
  expect why.best_cv.to_fixed(6) == "0.049221"
  expect why.sufficient_response_rate.to_fixed(6) == "0.993373"
  expect strata.plan(sizes, Goal { ..goal, cv: 0.05 }).total_draws() == 4
}

test "a refusal says what's wrong and what to do" {
  why = expect_refusal(farms, Goal { cv: 0.05, response_rate: 0.8 })
  expect "{why}"
    == "nonresponse makes a CV of 0.05 unreachable: at a response rate of 0.8, even "
      + "asking every unit gives 0.3131. Accept that CV, or raise the response rate to 0.9883"

  narrow = expect_refusal(farms, Goal { ..why.goal, max_bands: 1 })
  expect "{narrow}".ends_with(
    ". A higher max_bands may help too, but may raise the chance of getting no total"
  )
}

test "a higher silence_risk may lift a refusal" {
  goal = Goal { cv: 0.05, response_rate: 0.7 }
  expect "{expect_refusal(hectares, goal)}"
    == "nonresponse makes a CV of 0.05 unreachable: at a response rate of 0.7, even "
      + "asking every unit gives 0.2085. Accept that CV, or raise the response rate to 0.7846"

  plan = strata.plan(hectares, Goal { ..goal, silence_risk: 0.03 })
  expect plan.total_draws() == 6 and plan.cv.to_fixed(6) == "0.027097"
}

test "the advice that comes with a refusal works" (seed: u32) {
  sizes = skewed_sizes(seed, 40, 1.5)
  goal = Goal { cv: 0.001, response_rate: 0.75, max_bands: 4, noise: each(0.0, 0.3) }
  why = expect_refusal(sizes, goal)
  expect strata.plan(sizes, Goal { ..goal, cv: why.best_cv }).cv == why.best_cv
  expect refusal(sizes, Goal { ..goal, cv: why.best_cv.nextafter(0.0) }) is not none
  expect refusal(sizes, Goal { ..goal, response_rate: why.sufficient_response_rate }) is none
}

// Returns a goal that asks too much of these skewed sizes, at a response rate near this one.
fn demanding_goal(sizes: [Int], seed: Int, rate: F64) -> Goal {
  var rng = random.new(seed)
  goal = Goal {
    cv: 0.0001 + 0.003 * rng.float(),
    response_rate: rate + 0.05 * rng.float(),
    max_bands: rng.between(1, 5),
    min_draws: rng.between(1, 9),
    silence_risk: (0.1).pow(0.3 + 3.0 * rng.float()),
  }

  Goal { ..goal, cv: min(goal.cv, 0.99 * model.best_cv(sizes, goal)) }
}

fn number_after(text: Str, words: Str) -> F64 {
  rest = text.cut_text(words).1 else panic("a refusal has these words")
  rest.cut(' ').0.trim_suffix(".").to_float() else panic("a number follows them")
}

test "a reader who types in either printed number gets a plan" (seed: u32) {
  sizes = skewed_sizes(seed, 30, 1.5)
  goal = Goal {
    ..demanding_goal(sizes, seed, each(0.3, 0.8)),
    noise: each(0.0, varied_noise(seed)),
  }

  why = expect_refusal(sizes, goal)

  cv = number_after("{why}", "every unit gives ")
  expect refusal(sizes, Goal { ..goal, cv }) is none
  expect why.best_cv <= cv <= why.best_cv * 1.001

  response_rate = number_after("{why}", "response rate to ")
  expect refusal(sizes, Goal { ..goal, response_rate }) is none
  expect why.sufficient_response_rate <= response_rate <= why.sufficient_response_rate * 1.001
}

// Expects a refusal, whose advice gives a plan and is the least that does. Returns that advice.
fn expect_least_advice(sizes: [Int], goal: Goal) -> F64 {
  why = expect_refusal(sizes, goal)
  advised = why.sufficient_response_rate
  expect refusal(sizes, Goal { ..goal, response_rate: advised }) is none
  expect refusal(sizes, Goal { ..goal, response_rate: advised * (1.0 - 1e-6) }) is not none

  printed = number_after("{why}", "response rate to ")
  expect refusal(sizes, Goal { ..goal, response_rate: printed }) is none
  advised
}

// Expects the model to agree with the advice, for a target that's from 1 to 1,000 times too tight.
fn expect_model_advice(sizes: [Int], seed: Int, loose: Goal) {
  var rng = random.stream(seed, 2)
  goal = Goal { ..loose, cv: model.best_cv(sizes, loose) * (0.001).pow(0.001 + rng.float()) }
  if goal.cv == 0.0 { return }

  advised = expect_least_advice(sizes, goal)
  above = min(advised * (1.0 + 1e-8), 1.0)
  expect model.best_cv(sizes, Goal { ..goal, response_rate: above }) <= goal.cv
  expect model.best_cv(sizes, Goal { ..goal, response_rate: advised * (1.0 - 1e-8) }) > goal.cv
}

test "the advised response rate gives a plan, and a millionth less doesn't" (seed: u32) {
  sizes = skewed_sizes(seed, 30, 1.5)
  _ = expect_least_advice(sizes, demanding_goal(sizes, seed, each(0.01, 0.3, 0.6, 0.9)))
}

test "the advice is the least where a lone giant brings a very tight target within reach" {
  seed = 451895247
  sizes = skewed_sizes(seed, 30, 1.5)
  goal = demanding_goal(sizes, seed, 0.9)
  expect refusal(sizes, Goal { ..goal, cv: 0.003 }) is none
  _ = expect_least_advice(sizes, goal)
}

test "no bands could meet the target at a lower response rate than is advised" (seed: u32) {
  count = 2 + seed % 60
  sizes = each(
    skewed_sizes(seed, count, 1.8),
    clumped_sizes(seed, count),
    far_apart_sizes(seed, 20 + seed % 39),
  )

  noise = each(0.0, varied_noise(seed))
  expect_model_advice(sizes, seed, Goal { ..varied_goal(seed, 0.0), noise })
}

test "the advice is the least when there are more sizes than the search's grid holds" {
  set_time_limit(120s)
  seed = each(0..8)
  smooth = List.filled_by(700, unit => unit * unit)
  sizes = each(skewed_sizes(seed, 900, 2.5), clumped_sizes(seed, 700), smooth)
  expect Set.of(sizes).size > 256
  goal = Goal { cv: 0.0, response_rate: each(0.01, 0.3), max_bands: 2 + seed }
  expect_model_advice(sizes, seed, Goal { ..goal, noise: each(0.0, varied_noise(seed)) })
}

test "the advice works where floats can't tell which of two cuts is better" {
  // The cuts on either side of the middle unit differ only by these few added to each size.
  (extras, cv) = each(
    ([0, 2, 14, 8, 8, 0, 5, 4, 6], 0.138),
    ([0, 0, 12, 3, 7, 12, 0, 0, 0], 0.162),
    ([14, 0, 0, 3, 8, 0, 0, 7, 4], 0.18),
  )

  sizes = List.filled_by(9, unit => unit * (10).pow(16) + extras[unit])
  _ = expect_least_advice(sizes, Goal { cv, response_rate: 0.3, max_bands: 2, silence_risk: 0.25 })
}

test "a low response rate that's nearly enough is only raised a little" {
  // S² is 4 and the total is 40, so a census has a CV of √((1 - r) / r) / 10.
  sizes = [9, 9, 9, 13]
  goal = Goal { cv: 0.2, response_rate: 0.1 }
  why = expect_refusal(sizes, goal)
  expect why
    == Unreachable { goal, best_cv: 0.3, best_band_count: 1, sufficient_response_rate: 0.2 }
  expect "{why}".ends_with("gives 0.3. Accept that CV, or raise the response rate to 0.2")
}

fn expect_advice(sizes: [Int], goal: Goal, rate: F64, printed: F64) {
  why = expect_refusal(sizes, goal)
  expect (why.sufficient_response_rate - rate).abs() <= 1e-6
  expect number_after("{why}", "response rate to ") == printed
  expect refusal(sizes, Goal { ..goal, response_rate: why.sufficient_response_rate }) is none
  expect refusal(sizes, Goal { ..goal, response_rate: printed }) is none
}

test "the advised response rate counts on the smaller bands that it allows" {
  // At 90%, the two giants may have a band to themselves.
  sizes = [1, 2, 3, 1000, 1000]
  goal = Goal { cv: 0.01, response_rate: 0.8 }
  why = expect_refusal(sizes, goal)
  expect why.best_band_count == 1
  expect "{why}".ends_with(
    "even asking every unit gives 0.3047. Accept that CV, or raise the response rate to 0.9"
  )

  expect_advice(sizes, goal, 0.9, printed: 0.9)
  expect_advice(sizes, Goal { ..goal, silence_risk: 0.001 }, 0.968377, printed: 0.9684)
  expect_advice(sizes, Goal { ..goal, max_bands: 1 }, 0.999731, printed: 0.9998)
}

test "smaller bands may need a higher response rate than the one that allows them" {
  sizes = [1, 2, 3, 900, 1100]
  goal = Goal { cv: 0.03, response_rate: 0.8 }
  expect_advice(sizes, goal, 0.916982, printed: 0.917)
  expect refusal(sizes, Goal { ..goal, response_rate: 0.9169 }) is not none
}

test "a lone giant is advised the response rate at which it may stand alone" {
  expect_advice([1, 2, 3, 4, 5, 6, 1000], Goal { cv: 0.01, response_rate: 0.989 }, 0.99, 0.99)
}

test "an exact total takes a full response, unless each size may have its own band" {
  goal = Goal { cv: 0.0, response_rate: each(0.1, 0.9) }
  expect_advice([9, 9, 9, 13], goal, 0.99, printed: 0.99)
  expect refusal([9, 9, 9, 13], Goal { ..goal, max_bands: 1 })?.sufficient_response_rate == 1.0
}

test "more bands are only suggested if the closest census used all that it could" {
  sizes = [1, 2, 3, 101, 102, 103, 901, 902, 903]
  max_bands = each(1..6)
  goal = Goal { cv: 0.0, response_rate: 0.8, max_bands, min_draws: 5, silence_risk: 0.02 }
  why = expect_refusal(sizes, goal)
  expect why.goal == goal and why.best_band_count == min(max_bands, 3)
  expect "{why}".contains("max_bands") == (max_bands <= 3)
}

test "a refusal that suggests more bands says what they may cost" {
  why = expect_refusal(firms(), Goal { cv: 0.019, response_rate: 0.9 })
  expect "{why}"
    == "nonresponse makes a CV of 0.019 unreachable: at a response rate of 0.9, even asking every "
      + "unit gives 0.01938. Accept that CV, or raise the response rate to 0.9035. A higher "
      + "max_bands may help too, but may raise the chance of getting no total"
}

test "more bands aren't suggested once there are 128" {
  sizes = List.filled_by(300, unit => unit + 1)
  goal = Goal { cv: 0.0, response_rate: 0.9, max_bands: 127 }
  below = expect_refusal(sizes, goal)
  expect below.sufficient_response_rate == 1.0
  expect "{below}".ends_with(
    "A higher max_bands may help too, but may raise the chance of getting no total"
  )

  most = expect_refusal(sizes, Goal { ..goal, max_bands: 128 })
  expect most.sufficient_response_rate == 1.0 and most.best_band_count == 128
  expect "{most}".ends_with("raise the response rate to 1")
}

test "nothing that a refusal suggests is invalid input" {
  sizes = List.filled_by(260, unit => unit + 1)
  goal = Goal {
    cv: 0.0,
    response_rate: each(5e-324, 0.9, 0.9999999999999999),
    max_bands: each(1, 2, 126, 127, 128, 129),
    noise: each(0.0, 100.0),
  }

  why = expect_refusal(sizes, goal) catch InvalidInput(_) { return }
  suggestions = [
    Goal { ..goal, cv: why.best_cv },
    Goal { ..goal, cv: number_after("{why}", "every unit gives ") },
    Goal { ..goal, response_rate: why.sufficient_response_rate },
    Goal { ..goal, response_rate: number_after("{why}", "response rate to ") },
    Goal { ..goal, max_bands: goal.max_bands + Int("{why}".contains("higher max_bands")) },
  ]

  // Whether a goal is valid doesn't depend on the sizes, and one unit is quick to plan for. Only
  // noise could put its target out of reach, and no suggestion changes that.
  for suggested in suggestions {
    expect suggested.max_bands <= 128
    expect strata.plan([1], Goal { ..suggested, noise: 0.0 }).total_draws() == 1
  }
}

test "a refusal names its noise, and only suggests more bands if noise leaves them a chance" {
  sizes = [1, 2, 3, 900, 1100]
  goal = Goal { cv: 0.05, response_rate: 0.9, max_bands: 2, noise: 0.3 }
  why = expect_refusal(sizes, goal)
  expect "{why}"
    == "nonresponse makes a CV of 0.05 unreachable: at a response rate of 0.9 and a noise of 0.3, "
      + "even asking every unit gives 0.07826. Accept that CV, or raise the response rate to 0.9567"
  expect why.sufficient_response_rate.to_fixed(6) == "0.956612"

  looser = expect_refusal(sizes, Goal { ..goal, cv: 0.075 })
  expect "{looser}".ends_with(
    "raise the response rate to 0.9074. "
      + "A higher max_bands may help too, but may raise the chance of getting no total"
  )
}

test "more bands are still suggested where noise alone hits the target exactly" {
  // Noise leaves 0.28² * 0.25 * 25, whose root is a tenth of the total. Two bands leave no more.
  goal = Goal { cv: 0.1, response_rate: 0.8, max_bands: 1, silence_risk: 0.5, noise: 0.28 }
  why = expect_refusal([3, 4], goal)
  expect not why.is_noise_too_high and "{why}".contains("max_bands")
  expect strata.plan([3, 4], Goal { ..goal, max_bands: 2 }).cv == 0.1

  tighter = expect_refusal([3, 4], Goal { ..goal, cv: (0.1).nextafter(0.0) })
  expect tighter.is_noise_too_high and not "{tighter}".contains("max_bands")
}

test "noise is blamed just when a band for each unit wouldn't be enough" (seed: u32) {
  sizes = skewed_sizes(seed, 30, 1.5)
  goal = Goal { ..demanding_goal(sizes, seed, 0.8), noise: each(0.0, 0.003, 0.01, 0.03) }
  why = expect_refusal(sizes, goal)
  alone = sizes.map(size => model.variance([size], 1, goal.response_rate, goal.noise)).sum()
  expect why.is_noise_too_high == (alone.sqrt() / F64(sizes.sum()) > goal.cv)
}

test "with noise, an exact total takes a full response even if each size has its own band" {
  goal = Goal { cv: 0.0, response_rate: 0.9, noise: 0.2 }
  expect refusal([0, 0, 0, 0, 0, 7, 7, 7, 7], goal)?.sufficient_response_rate == 1.0
}

test "a target that's out of reach is refused just as it is without a max_weight" {
  sizes = [1, 2, 3, 900, 1100]
  goal = Goal { cv: 0.05, response_rate: 0.9, max_bands: 2, noise: 0.3 }
  without = expect_refusal(sizes, goal)
  why = expect_refusal(sizes, Goal { ..goal, max_weight: 2 })
  expect why.best_cv.to_fixed(6) == "0.078259"
  expect why.sufficient_response_rate.to_fixed(6) == "0.956612" and "{why}" == "{without}"
}

test "no max_weight changes whether a target is refused, or the advice" (seed: u32, tight: u8) {
  sizes = each(skewed_sizes(seed, 40, 1.5), few_sizes(seed, 40))
  goal = Goal { ..varied_goal(seed, 0.005 * F64(tight % 40)), noise: each(0.0, varied_noise(seed)) }

  capped = Goal { ..goal, max_weight: 1 + seed % 9 }
  expected = refusal(sizes, goal).map(why => Unreachable { ..why, goal: capped })
  expect refusal(sizes, capped) == expected
}
