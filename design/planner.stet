// Goes from the sizes and a goal to a plan, or to the reason that there's none.

import ./banding { simple_bands }
import ./goal { Goal, InvalidInput, Rules, is_valid_input }
import ./plan { Plan, draws_in }
import ./promises { divides, has_allowed_counts, meets_target, reports_its_cv, reports_its_saving }
import ./proposal { census_meets, search_for_bands }
import ./saving { simple_meets }
import ./survey { Survey }
import ./unreachable { Unreachable, is_sufficient, noise_alone_misses }

pub fn make(sizes: [Int], goal: Goal) -> Plan fails InvalidInput | Unreachable {
  claim if succeeds { divides(result.bands, sizes) }
  claim if succeeds { has_allowed_counts(result.bands, goal) }
  claim if succeeds { meets_target(result.bands, sizes, goal) }
  claim if succeeds { reports_its_cv(result, sizes, goal) }
  claim if succeeds { promises.remembers_its_goal(result, sizes, goal) }
  claim if succeeds {
    reports_its_saving(result, sizes, goal, Rules.of(sizes, goal))
  }

  claim (fails InvalidInput) == not is_valid_input(sizes, goal)
  claim if Rules.of(sizes, goal) returns rules {
    every draws in 1..=sizes.size {
      if rules.allows(draws, sizes.size) and simple_meets(sizes, draws, goal) {
        succeeds and result.bands.sum(band => band.draws) <= draws
      }
    }
  }

  claim if census_meets(sizes, goal) { succeeds }
  claim if fails Unreachable(why) { is_sufficient(why.sufficient_response_rate, sizes, goal) }
  claim if fails Unreachable(why) { why.is_noise_too_high == noise_alone_misses(sizes, goal) }

  survey = Survey.of(sizes, goal)
  found = search_for_bands(survey)
  simple_draws = saving.simple_draws(survey)

  // The search weighs a single band too, but rounding could have made it pass that over.
  if simple_draws is some(simple) and (not found.is_met or simple < draws_in(found.bands)) {
    // simple_draws has judged this many draws exactly, so their band needn't be judged again.
    prove simple_meets(sizes, simple, goal)
    return Plan(simple_bands(simple, survey), simple_draws, survey)
  }

  if not found.is_met { fail unreachable.explain(found.bands, survey) }
  Plan(found.bands, simple_draws, survey)
}
