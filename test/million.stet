// Runs a million units, nearly all of different sizes, through planning, drawing and reweighting.

import random
import strata { Goal }

fn main() {
  var rng = random.new(1)
  sizes = List.filled_by(1_000_000, _ => (1e7 * (2.0 * rng.normal()).exp()).to_int_clamped())
  plan = strata.plan(sizes, Goal { cv: 0.01, response_rate: 0.9 })
  sample = plan.draw(1)
  answered = sample.picks.filter(_ => rng.chance(0.9)).map(pick => pick.unit)
  estimate = sample.reweight(answered).map(pick => pick.weight * F64(sizes[pick.unit])).sum()
  if plan.total_draws() > 5_000 { panic("the plan takes {plan.total_draws()} draws") }
  if (estimate / F64(sizes.sum()) - 1.0).abs() > 0.04 { panic("the estimate is 4 CVs out") }

  // A refusal is the slow case, since it has to rule out every cut.
  Console.print("{refusal(sizes, Goal { cv: 0.0001, response_rate: 0.9 })}")

  // At 1% response a band needs 459 units, so the advice has that many smallest bands to choose
  // from.
  why = refusal(sizes, Goal { cv: 0.01, response_rate: 0.01 })
  Console.print("{why}")
  _ = strata.plan(sizes, Goal { ..why.goal, response_rate: why.sufficient_response_rate })
  _ = refusal(sizes, Goal { ..why.goal, response_rate: why.sufficient_response_rate * 0.999999 })

  with_noise(sizes, edit rng)
  with_max_weight(sizes)
  exact_totals()
}

// Goes from a million past figures to a plan, and to a refusal.
fn with_noise(sizes: [Int], edit rng: random.Rng) {
  past = sizes.map(size => (size, F64(size) * (0.5 + rng.float())))
  noise = strata.noise_of(past)
  if not noise.is_near((1.0 / 12.0).sqrt(), 0.001) { panic("the noise came to {noise}") }

  plan = strata.plan(sizes, Goal { cv: 0.01, response_rate: 0.9, noise })
  if plan.total_draws() > 5_000 { panic("the noisy plan takes {plan.total_draws()} draws") }
  if plan.cv_at_noise(noise) != plan.cv { panic("the plan has two CVs at its own noise") }

  why = refusal(sizes, Goal { cv: 0.0001, response_rate: 0.9, noise })
  Console.print("{why}")
  _ = strata.plan(sizes, Goal { ..why.goal, response_rate: why.sufficient_response_rate })
}

// Plans with a max_weight that holds back one band, most bands or every unit.
fn with_max_weight(sizes: [Int]) {
  for (max_weight, most) in [(1000, 3_500), (100, 11_000), (1, 1_000_000)] {
    plan = strata.plan(sizes, Goal { cv: 0.01, response_rate: 0.9, noise: 0.3, max_weight })
    if plan.total_draws() > most { panic("a max_weight of {max_weight} takes too many draws") }
    if plan.draw(1).picks.any(pick => pick.weight > F64(max_weight)) {
      panic("a pick stands for more than {max_weight} units")
    }
  }
}

// Plans an exact total among 250,000 crowds of three, with a lone size after each. A crowd saves
// one draw and takes two bands.
fn exact_totals() {
  sizes = List.filled_by(1_000_000, unit => unit / 4 * 2 + Int(unit % 4 == 3))
  for max_bands in [6, 128] {
    draws = strata.plan(sizes, Goal { cv: 0.0, max_bands }).total_draws()
    if draws != 1_000_000 - max_bands / 2 { panic("an exact total takes {draws} draws") }
  }
}

fn refusal(sizes: [Int], goal: Goal) -> strata.Unreachable {
  _ = strata.plan(sizes, goal) catch strata.Unreachable(why) { return why }
  panic("that target should be out of reach")
}
