// Asks the search for bands. It works in floats, so what it proposes is judged here, exactly.

import ../search/allocate { Design }
import ../search/frame { Frame }
import ../search/search
import ./band { Band }
import ./banding { bands_for }
import ./goal { Goal, is_valid_input }
import ./promises { divides, has_allowed_counts, meets_target }
import ./survey { Survey }

// The search's variances are floats, and are well within this share of the exact ones.
const rounding = 1e-12

// If no bands were found that meet the target, they're those of the census that comes closest.
pub data Proposal { bands: List<Band>, is_met: Bool }

pub fn search_for_bands(survey: Survey) -> Proposal {
  claim divides(result.bands, survey.sizes) and has_allowed_counts(result.bands, survey.goal)
  claim result.bands.sum(band => band.draws) <= survey.sizes.size
  claim result.is_met == meets_target(result.bands, survey.sizes, survey.goal)
  claim if is_met_by_census(survey) { result.is_met }

  limit = survey.limit()
  frame = Frame.of_sizes(survey.sizes)
  census = starting_census(frame, survey)

  // The generous limit admits a design that hits the target exactly. If it admits one that just
  // misses, the strict limit is safe. If nothing meets that, only the census is left.
  for margin in [rounding, -rounding] {
    design = search.best_design(frame, census, limit * (1.0 + margin), survey.rules) else break
    proposal = judged(design, survey)
    if proposal.is_met { return proposal }
  }

  judged(census, survey)
}

fn judged(design: Design, survey: Survey) -> Proposal {
  proved require design.fits(survey.sizes, survey.rules)

  bands = bands_for(design, survey)
  is_met = survey.is_met_by(bands)
  Proposal { bands, is_met }
}

// Returns the bands of the census that the search starts from. It falls back on them, so if they
// meet the target, there's a plan.
pub fn census_bands(survey: Survey) -> List<Band> {
  bands_for(starting_census(Frame.of_sizes(survey.sizes), survey), survey)
}

pub spec fn census_meets(sizes: [Int], goal: Goal) -> Bool {
  opaque

  claim if result { is_valid_input(sizes, goal) }

  Survey.of(sizes, goal) returns survey and is_met_by_census(survey)
}

pub spec fn is_met_by_census(survey: Survey) -> Bool {
  census_bands(survey) returns _ and meets_target(census_bands(survey), survey.sizes, survey.goal)
}

fn starting_census(frame: Frame, survey: Survey) -> Design {
  proved require frame.sizes == survey.sizes

  search.starting_census(frame, survey.limit() * (1.0 - rounding), survey.rules)
}
