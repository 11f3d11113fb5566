// Puts a goal's noise and target in floats, for the search.
//
// A float can't hold the square of a very faint noise, and the search would then take it for none.
// So such a noise is raised to `faintest`, in a way that leaves the same plans within the target.
// Above a CV of `tightest`, neither noise adds as much as a rounding error. Below that, no band may
// add any variance by its sizes, so only cv / noise matters, and the CV is raised in proportion.

import big { Integer }
import ./fraction { Fraction }
import ./goal { Goal }
import ./precision

const faintest = 1e-100
const tightest = 1e-50

fn is_faint(goal: Goal) -> Bool { 0.0 < goal.noise < faintest }

pub fn noise(goal: Goal) -> F64 {
  if is_faint(goal) { faintest } else { goal.noise }
}

// Returns the most variance that a design may have at that noise.
pub fn limit(goal: Goal, total: Integer) -> F64 {
  precision.allowed_variance(cv(goal), total).to_float()
}

fn cv(goal: Goal) -> F64 {
  if not is_faint(goal) { return goal.cv }

  // The very smallest floats are far from the decimals that they print as, so this divides those.
  proportion = Fraction.as_written(goal.cv).divide_to_float(Fraction.as_written(goal.noise))
  max(goal.cv, min(proportion * faintest, tightest))
}
