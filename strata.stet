// Chooses size bands and sample counts for a skewed population.

pub module

import ./design/band
import ./design/goal
import ./design/plan as planning
import ./design/sample
import ./design/saving
import ./design/unreachable

pub type Goal = goal.Goal
pub type Plan = planning.Plan
pub type Band = band.Band
pub type Saving = saving.Saving
pub type Sample = sample.Sample
pub type Pick = sample.Pick
pub type InvalidInput = goal.InvalidInput
pub type InvalidResponse = sample.InvalidResponse
pub type Unreachable = unreachable.Unreachable

// Returns a plan that meets the goal with few draws. Each unit is known by its index in `sizes`.
pub fn plan(sizes: [Int], goal: Goal) -> Plan fails InvalidInput | Unreachable {
  // Every unit is in exactly one band, and equal sizes share a band.
  claim if succeeds { planning.divides(result.bands, sizes) }

  // No band is asked for more units than it holds, and the plan keeps to max_bands and min_draws.
  claim if succeeds { planning.keeps_to_limits(result.bands, goal) }

  // The plan meets the target, and its `cv` is the tightest one that it meets.
  claim if succeeds { planning.meets_target(result.bands, sizes, goal) }
  claim if succeeds { planning.reports_its_cv(result, sizes, goal) }
  claim if succeeds { planning.reports_its_saving(result) }

  planning.make(sizes, goal)
}
