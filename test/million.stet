// Runs a million units, nearly all of different sizes, through planning, drawing and reweighting.

import random
import strata { Goal }

fn main() {
  var rng = random.new(1)
  sizes = List.filled_by(1_000_000, _ => (1e7 * (2.0 * rng.normal()).exp()).to_int_clamped())
  plan = strata.plan(sizes, Goal { cv: 0.01, response_rate: 0.9 })
  sample = plan.draw(1)
  answered = sample.picks.filter(_ => rng.chance(0.9)).map(pick => pick.unit)
  estimate = sample.reweight(answered).map(pick => pick.weight * F64(sizes[pick.unit])).sum()
  if plan.total_draws() > 5_000 { panic("the plan takes {plan.total_draws()} draws") }
  if (estimate / F64(sizes.sum()) - 1.0).abs() > 0.04 { panic("the estimate is 4 CVs out") }

  // A refusal is the slow case, since it has to rule out every cut.
  _ = strata.plan(sizes, Goal { cv: 0.0001, response_rate: 0.9 }) catch strata.Unreachable(why) {
    Console.print("{why}")
    return
  }

  panic("that target should be out of reach")
}
