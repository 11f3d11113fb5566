// Chooses size bands and sample counts for a skewed population.

pub module

// A panic here would end the caller's program, so every index, sum and contract has to be proved.
must only panic explicitly

import ./design/band
import ./design/fraction { written }
import ./design/goal { Rules, is_valid_input }
import ./design/noise_lemmas
import ./design/pilot
import ./design/plan as planning
import ./design/planner
import ./design/promises
import ./design/proposal
import ./design/sample
import ./design/saving
import ./design/unreachable

pub type Goal = goal.Goal
pub type Plan = planning.Plan
pub type Band = band.Band
pub type Saving = saving.Saving
pub type Sample = sample.Sample
pub type Pick = sample.Pick
pub type InvalidInput = goal.InvalidInput
pub type InvalidPilot = pilot.InvalidPilot
pub type InvalidResponse = sample.InvalidResponse
pub type Unreachable = unreachable.Unreachable

// Returns a plan that meets the goal with few draws. Each unit is known by its index in `sizes`.
pub fn plan(sizes: [Int], goal: Goal) -> Plan fails InvalidInput | Unreachable {
  // Every unit is in exactly one band, and equal sizes share a band.
  claim if succeeds { promises.divides(result.bands, sizes) }

  // No band is asked for more units than it holds, and the plan keeps to max_bands, min_draws and
  // max_weight.
  claim if succeeds { promises.has_allowed_counts(result.bands, goal) }

  // The plan meets the target, and its `cv` is the tightest one that it meets.
  claim if succeeds { promises.meets_target(result.bands, sizes, goal) }
  claim if succeeds { promises.reports_its_cv(result, sizes, goal) }
  claim if succeeds { promises.remembers_its_goal(result, sizes, goal) }
  claim if succeeds {
    promises.reports_its_saving(result, sizes, goal, Rules.of(sizes, goal))
  }

  // If a simple random sample under the same rules would do, there's a plan, and it takes no more
  // draws than that.
  claim if Rules.of(sizes, goal) returns rules {
    every draws in 1..=sizes.size {
      if rules.allows(draws, sizes.size) and saving.simple_meets(sizes, draws, goal) {
        succeeds and result.bands.sum(band => band.draws) <= draws
      }
    }
  }

  // Only bad input is called invalid, and it takes nonresponse to put a target out of reach.
  claim (fails InvalidInput) == not is_valid_input(sizes, goal)
  claim if fails Unreachable(_) {
    written(goal.response_rate).top != written(goal.response_rate).bottom
  }

  // A refusal says whether noise alone is to blame.
  claim if fails Unreachable(why) {
    why.is_noise_too_high == unreachable.noise_alone_misses(sizes, goal)
  }

  // These two give advice_gives_a_plan, below.
  claim if proposal.census_meets(sizes, goal) { succeeds }
  claim if fails Unreachable(why) {
    unreachable.is_sufficient(why.sufficient_response_rate, sizes, goal)
  }

  proof saving.full_response_is_exact(sizes, goal)
  planner.make(sizes, goal)
}

// The response rate that a refusal advises is valid input, and gives a plan. If it's 1.0, that
// follows from plan's claim about full response.
pub proof fn advice_gives_a_plan(sizes: [Int], goal: Goal) {
  claim if plan(sizes, goal) fails Unreachable(why) {
    advised = Goal { ..goal, response_rate: why.sufficient_response_rate }
    is_valid_input(sizes, advised)
      and if plan(sizes, advised) fails _ { advised.response_rate == 1.0 }
  }
}

// Whatever the seed, each pick's weight is a quotient that's at most max_weight.
pub proof fn no_pick_stands_for_too_many(sizes: [Int], goal: Goal, seed: Int) {
  claim if plan(sizes, goal) returns made and made.draw(seed) returns drawn {
    every pick in drawn.picks {
      units = made.bands[pick.band].units.size
      picks = sample.picks_in(pick.band, drawn.picks)
      identical(pick.weight, F64(units) / F64(picks)) and units <= picks * goal.max_weight
    }
  }
}

// The same plan never gives a lower CV at a higher noise.
pub proof fn more_noise_never_lowers_the_cv(same: Plan, lower: F64, higher: F64) {
  require noise_lemmas.are_in_order(same, lower, higher)

  claim if same.cv_at_noise(lower) returns low and same.cv_at_noise(higher) returns high {
    if low.is_finite() and high.is_finite() { noise_lemmas.is_not_below(high, low) }
  }

  noise_lemmas.cv_rises(same, lower, higher)
}

// Returns the noise for a goal, from pairs of a size and what was measured in a pilot or a past
// survey. It's the standard deviation of measurement / size over its mean, leaving out sizes of 0.
pub fn noise_of(pairs: [(Int, F64)]) -> F64 fails InvalidPilot {
  // A goal or a plan always accepts the noise.
  claim if succeeds { pilot.are_usable(pairs) and goal.is_valid_noise(result) }

  // A failure is the first that applies.
  claim if fails InvalidPilot(fault) { pilot.is_first_fault(fault, pairs) }

  // Measurements that are in proportion to their sizes, as they print, have no noise at all.
  claim if pilot.are_usable(pairs) and pilot.are_in_proportion(pairs) { succeeds and result == 0.0 }

  pilot.noise_of(pairs)
}
