// What the claims on strata.plan mean. None of this runs.

import ./band { Band }
import ./fraction { Ratio, written }
import ./goal { Goal, Rules }
import ./partition { is_set_of_units }
import ./plan { Plan }
import ./precision { is_cv_of, is_within, total_variance }
import ./saving { Saving, is_least_simple, simple_variance }

// Says that the bands hold just these units with their sizes, that each unit is in exactly one, and
// that all of a band's sizes are below all of the next one's. So equal sizes share a band.
pub spec fn divides(bands: [Band], sizes: [Int]) -> Bool {
  (every band in bands { is_set_of_units(band.units, sizes) })
    and (every band in bands {
      every at, unit in band.units { band.sizes[at] == sizes[unit] }
    })
    and (every unit in 0..sizes.size {
      any band in bands { band.units.has(unit) }
    })
    and (every upper in 0..bands.size {
      every lower in 0..upper {
        every a in bands[lower].units {
          every b in bands[upper].units { sizes[a] < sizes[b] }
        }
      }
    })
}

// Says that no band is asked for more units than it holds, or for none, and that the bands keep to
// the goal's max_bands, min_draws and max_weight.
pub spec fn has_allowed_counts(bands: [Band], goal: Goal) -> Bool {
  bands.size <= goal.max_bands and every band in bands {
    1 <= band.draws <= band.units.size
      and band.draws >= min(goal.min_draws, band.units.size)
      and band.units.size <= band.draws * goal.max_weight
  }
}

// The bands' variance at the goal's response rate and noise.
pub spec fn variance_for(bands: [Band], goal: Goal) -> Ratio {
  total_variance(bands, written(goal.response_rate), written(goal.noise))
}

// Says that the bands' exact CV, by the textbook formula, is at most the goal's.
pub spec fn meets_target(bands: [Band], sizes: [Int], goal: Goal) -> Bool {
  is_within(variance_for(bands, goal), written(goal.cv), sizes.sum())
}

// Says that plan.cv is the tightest target that the plan meets, and is no more than the goal's.
pub spec fn reports_its_cv(plan: Plan, sizes: [Int], goal: Goal) -> Bool {
  plan.cv <= goal.cv and is_cv_of(variance_for(plan.bands, goal), plan.cv, sizes.sum())
}

// Says that plan.cv_at_noise works from the goal's response rate and the total of these sizes.
pub spec fn remembers_its_goal(plan: Plan, sizes: [Int], goal: Goal) -> Bool {
  plan.response_rate() == written(goal.response_rate) and plan.total_size() == sizes.sum()
}

// Says that each part of plan.saving is what its comment says.
pub spec fn reports_its_saving(plan: Plan, sizes: [Int], goal: Goal, rules: Rules) -> Bool {
  Saving { simple_draws, draws_saved, simple_cv } = plan.saving
  draws = plan.bands.sum(band => band.draws)
  is_least_simple(simple_draws, sizes, goal, rules)
    and (not simple_cv.is_finite()
      or is_cv_of(simple_variance(sizes, draws, goal), simple_cv, sizes.sum()))
    and match simple_draws {
      some(simple) => draws_saved is some(saved) and saved >= 0 and saved == simple - draws
      none => draws_saved is none
    }
}
