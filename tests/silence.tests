// The chance that a survey ends with a silent band, and so with no total.

import big { Integer }
import random
import strata { Goal, Sample }
import ./helpers { answers_by_chance, closest_plan, draws_of }
import ./inputs { few_sizes, firms, hectares, skewed_sizes, varied_goal }

test "a plan gives the chance that any of its bands gets no answer" {
  plan = strata.plan(hectares, Goal { cv: 0.02, response_rate: 0.95 })
  expect draws_of(plan) == [2, 3] and plan.chance_of_no_total.to_fixed(10) == "0.0026246875"

  riskier = strata.plan(hectares, Goal { cv: 0.05, response_rate: 0.7, silence_risk: 0.03 })
  expect draws_of(riskier) == [3, 3] and riskier.chance_of_no_total.to_fixed(6) == "0.053271"
}

test "at full response the chance is exactly 0, and doesn't print as -0" {
  plan = strata.plan(hectares, Goal { cv: each(0.0, 0.02, 0.05) })
  expect plan.chance_of_no_total.bits() == 0
}

test "more bands take fewer draws, at a higher chance of no total" {
  (max_bands, draws, chance) = each((20, 270, "0.030681"), (40, 88, "0.311309"))
  plan = strata.plan(firms(), Goal { cv: 0.019, response_rate: 0.9, max_bands })
  expect plan.total_draws() == draws and plan.chance_of_no_total.to_fixed(6) == chance
}

test "a population that's too small for silence_risk shows the risk that it runs" {
  plan = strata.plan([10, 11, 12], Goal { cv: 0.2, response_rate: 0.2 })
  expect draws_of(plan) == [3] and plan.chance_of_no_total.is_near(0.512, 1e-15)
}

fn has_no_total(sample: Sample, answered: [Int]) -> Bool {
  _ = sample.reweight(answered) catch :silent_band(_) { return true }
  false
}

test "the chance adds up every way of answering that leaves a sample with no total" (seed: u32) {
  sizes = each(skewed_sizes(seed, 1 + seed % 10, 1.5), few_sizes(seed, 10))
  varied = varied_goal(seed, each(0.02, 0.3))
  goal = Goal { ..varied, noise: 0.1 * F64(seed % 3), max_weight: 1 + seed % 7 }
  plan = closest_plan(sizes, goal)
  sample = plan.draw(seed)

  var chance = 0.0
  for pattern in 0..1 << sample.picks.size {
    var answered = List<Int>(), likelihood = 1.0
    for at, pick in sample.picks {
      does_answer = ((pattern >> at) & 1) == 1
      if does_answer { answered.push(pick.unit) }
      likelihood *= if does_answer { goal.response_rate } else { 1.0 - goal.response_rate }
    }

    if has_no_total(sample, answered) { chance += likelihood }
  }

  expect (plan.chance_of_no_total - chance).abs() <= 1e-12 * chance
}

test "simulated surveys end with no total as often as their plan says" {
  goal = Goal { cv: 0.019, response_rate: 0.9, max_bands: each(20, 40) }
  plan = strata.plan(firms(), goal)
  sample = plan.draw(1)
  var rng = random.new(1), lost = 0
  for _ in 0..4000 {
    if has_no_total(sample, answers_by_chance(sample, 0.9, edit rng)) { lost += 1 }
  }

  // The tolerance is about four standard errors of the simulation.
  expected = 4000.0 * plan.chance_of_no_total
  expect (F64(lost) - expected).abs() < 4.0 * expected.sqrt()
}

test "the chance keeps its digits however near it is to 0 or 1" (seed: u32) {
  // The rate is answers / 10^places, and each band's chance of an answer is an exact fraction.
  (answers, places) = each((1, 20), (1, 3), (5, 1), (999, 3), (9_999_999_999_999_999, 16))
  response_rate = F64.from_decimal(answers, -places)
  goal = Goal { cv: 0.1, response_rate, min_draws: 1 + seed % 12, silence_risk: 0.999 }
  plan = closest_plan(skewed_sizes(seed, 15, 1.5), goal)

  whole = Integer.from_int(10).pow(places)
  var heard = Integer.from_int(1)
  for draws in draws_of(plan) {
    heard = heard.mul(whole.pow(draws).sub(whole.sub_int(answers).pow(draws)))
  }

  all = whole.pow(plan.total_draws())
  chance = all.sub(heard).divide_to_float(all) else panic("a chance fits in a float")
  expect (plan.chance_of_no_total - chance).abs() <= 1e-13 * chance
  expect plan.chance_of_no_total <= 1.0
}

test "a higher min_draws lowers the chance, as README.md says" {
  plan = strata.plan(firms(), Goal { cv: 0.019, response_rate: 0.9, max_bands: 40, min_draws: 3 })
  expect plan.total_draws() == 106 and plan.chance_of_no_total.to_fixed(2) == "0.10"
}

test "the chance is at most max_bands times silence_risk, given enough units" (seed: u32) {
  goal = varied_goal(seed, 0.05)
  plan = closest_plan(skewed_sizes(seed, 60, 1.5), goal)
  expect plan.chance_of_no_total <= F64(goal.max_bands) * goal.silence_risk * 1.000001
}
