// Plans a survey of 5,000 made-up firms by last year's turnover, and estimates this year's.

import random
import strata { Goal, Plan }

fn main() {
  var rng = random.new(2027)
  last_year = List.filled_by(5_000, _ => (200.0 * (1.5 * rng.normal()).exp()).to_int_clamped(1))
  this_year = last_year.map(size => F64(size) * (1.04 + 0.02 * rng.normal()))

  plan = strata.plan(last_year, Goal { cv: 0.01, response_rate: 0.95, max_bands: 8 })
  show(plan)

  sample = plan.draw(1)
  answered = sample.picks.filter(_ => rng.chance(0.95)).map(pick => pick.unit)
  estimate = sample.reweight(answered).map(pick => pick.weight * this_year[pick.unit]).sum()
  Console.print("{answered.size} answered, giving a total of {estimate.to_fixed(0)}.")
  Console.print("The true total is {this_year.sum().to_fixed(0)}.\n")

  // With fewer answers, a tighter target is out of reach.
  demanding = Goal { cv: 0.005, response_rate: 0.6 }
  show(strata.plan(last_year, demanding)) catch strata.Unreachable(why) { Console.print("{why}.") }
}

fn show(plan: Plan) {
  Console.print(row(["from", "to", "units", "draws", "weight"]))
  for band in plan.bands {
    counts = [band.smallest(), band.largest(), band.units.size, band.draws]
    weight = if band.is_certain() { "certain" } else { band.weight().to_fixed(1) }
    Console.print(row(counts.map(count => count.with_commas()) + [weight]))
  }

  Console.print("\n{plan.total_draws()} draws give a CV of {(100.0 * plan.cv).to_fixed(2)}%.")
  Console.print(match plan.saving.simple_draws {
    some(draws) => "A simple random sample would take {draws}."
    none => "No simple random sample could meet the target."
  })
}

fn row(cells: [Text]) -> Text { cells.map(cell => cell.pad_start(9)).join("") }
