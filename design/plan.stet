// Makes a plan. The search only proposes cuts and draws. They're applied and judged here.

import big { Integer }
import ../search/allocate { Design }
import ../search/frame { Frame, cuts_match, max_units, units_add_up }
import ../search/search
import ./band { Band }
import ./fraction { Fraction, Rate, Ratio, written }
import ./goal { Goal, InvalidInput, Rules, check_noise, is_valid_input, is_valid_noise }
import ./partition { partition, units_in_band }
import ./precision { is_cv_of, total_variance }
import ./promises { divides, keeps_to_limits, meets_target, reports_its_cv, reports_its_saving }
import ./sample { Sample, are_disjoint, follows, has_no_unit_twice, is_weighted }
import ./saving { Saving, simple_meets }
import ./search_scale
import ./survey { Survey }
import ./unreachable { Unreachable, is_sufficient, noise_alone_misses }

// The search's variances are floats, and are well within this share of the exact ones.
const rounding = 1e-12

pub type Plan {
  // These go from the smallest sizes to the largest.
  pub readonly bands: List<Band>,
  // The predicted CV of the estimated total, which is at most the target.
  pub readonly cv: F64,
  // The chance that some band gets no answer, if each pick answers independently at the goal's
  // response rate. Such a survey has no total.
  pub readonly chance_of_no_total: F64,
  pub readonly saving: Saving,
  rate: Rate,
  total: Integer,
}
  claim are_disjoint(@bands) and @bands.sum(band => band.draws) <= max_units

// The response rate that the plan was made for, and the total of its sizes.
internal spec fn Plan.response_rate(self) -> Ratio { @rate.ratio() }

internal spec fn Plan.total_size(self) -> Int { @total.value() }

// Returns the CV that the plan's bands, draws and response rate would give at this noise. It's
// rounded up as `cv` is, and may exceed the target.
pub fn Plan.cv_at_noise(self, noise: F64) -> F64 fails InvalidInput {
  spec exact = total_variance(@bands, @response_rate(), written(noise))

  claim succeeds == is_valid_noise(noise)
  claim if succeeds {
    not result.is_finite() or is_cv_of(exact, result, @total_size())
  }

  check_noise(noise)
  precision.cv_of(precision.variance(@bands, @rate, Fraction.as_written(noise)), @total)
}

// Returns how many units the plan asks, including those that are certain.
pub fn Plan.total_draws(self) -> Int {
  claim result == @bands.sum(band => band.draws)

  draws_in(@bands)
}

fn draws_in(bands: [Band]) -> Int {
  proved require bands.sum(band => band.draws) <= max_units

  claim result == bands.sum(band => band.draws)

  prove every at in 0..=bands.size { 0 <= bands[..at].sum(band => band.draws) <= max_units } by {
    prove bands[at..].sum(band => band.draws) >= 0
  }

  bands.sum(band => band.draws)
}

// Draws a simple random sample from each band. The same plan and seed give the same sample.
pub fn Plan.draw(self, seed: Int) -> Sample {
  spec band_sizes = @bands.map(band => band.units.size)

  claim follows(result.picks, @bands) and has_no_unit_twice(result.picks)
  claim is_weighted(result.picks, band_sizes) and result.band_sizes() == band_sizes

  // Every certain unit is in the sample.
  claim every band in @bands {
    if band.draws == band.units.size {
      every unit in band.units {
        any pick in result.picks { pick.unit == unit }
      }
    }
  }

  drawn = sample.draw(@bands, seed)
  proof sample.certain_units_are_drawn(drawn.picks, @bands)
  drawn
}

pub fn make(sizes: [Int], goal: Goal) -> Plan fails InvalidInput | Unreachable {
  claim if succeeds { divides(result.bands, sizes) }
  claim if succeeds { keeps_to_limits(result.bands, goal) }
  claim if succeeds { meets_target(result.bands, sizes, goal) }
  claim if succeeds { reports_its_cv(result, sizes, goal) }
  claim if succeeds { promises.remembers_its_goal(result, sizes, goal) }
  claim if succeeds {
    reports_its_saving(result, sizes, goal, Rules.of(sizes, goal))
  }

  claim (fails InvalidInput) == not is_valid_input(sizes, goal)
  claim if Rules.of(sizes, goal) returns rules {
    every draws in 1..=sizes.size {
      if rules.allows(draws, sizes.size) and simple_meets(sizes, draws, goal) {
        succeeds and result.bands.sum(band => band.draws) <= draws
      }
    }
  }

  claim if census_meets(sizes, goal) { succeeds }
  claim if fails Unreachable(why) { is_sufficient(why.sufficient_response_rate, sizes, goal) }
  claim if fails Unreachable(why) { why.is_noise_too_high == noise_alone_misses(sizes, goal) }

  survey = Survey.of(sizes, goal)
  var bands = search_for_bands(survey)
  is_met = survey.is_met_by(bands)

  // The search weighs a single band too, but rounding could have made it pass that over.
  simple_draws = saving.simple_draws(survey)
  if simple_draws is some(simple) and (not is_met or simple < draws_in(bands)) {
    bands = simple_bands(sizes, simple)
    prove meets_target(bands, sizes, goal)
  }

  variance = survey.variance(bands)
  if not survey.accepts(variance) { fail unreachable.explain(bands, survey) }

  draws = draws_in(bands)
  Plan {
    bands,
    cv: precision.cv_of(variance, survey.sums.total, known: goal.cv),
    chance_of_no_total: chance_of_silence(bands, survey.rules),
    saving: Saving {
      simple_draws,
      draws_saved: simple_draws.map(simple => simple - draws),
      simple_cv: saving.simple_cv(draws, survey),
    },
    rate: survey.rate,
    total: survey.sums.total,
  }
}

// Returns the chance that at least one band gets no answer. It adds up each band's chance of being
// the first, since 1 less the chance that they all answer would round a small risk away.
fn chance_of_silence(bands: [Band], rules: Rules) -> F64 {
  var chance = 0.0
  for band in bands {
    chance += (1.0 - chance) * rules.nonresponse_rate.pow(F64(band.draws))
  }

  chance
}

// Returns bands that meet the target, or else those of the census that comes closest.
fn search_for_bands(survey: Survey) -> List<Band> {
  claim divides(result, survey.sizes) and keeps_to_limits(result, survey.goal)
  claim result.sum(band => band.draws) <= survey.sizes.size
  claim if census_meets(survey.sizes, survey.goal) {
    meets_target(result, survey.sizes, survey.goal)
  }

  limit = search_scale.limit(survey.goal, survey.sums.total)
  frame = Frame.of_sizes(survey.sizes)
  census = starting_census(frame, survey)

  // The generous limit admits a design that hits the target exactly. If it admits one that just
  // misses, the strict limit is safe. If nothing meets that, only the census is left.
  for margin in [rounding, -rounding] {
    design = search.fewest_draws(frame, census, limit * (1.0 + margin), survey.rules) else break
    bands = bands_for(design, survey)
    if survey.is_met_by(bands) { return bands }
  }

  bands_for(census, survey)
}

// Returns the bands of the census that the search starts from. It falls back on them, so if they
// meet the target, there's a plan.
pub fn census_bands(survey: Survey) -> List<Band> {
  bands_for(starting_census(Frame.of_sizes(survey.sizes), survey), survey)
}

pub spec fn census_meets(sizes: [Int], goal: Goal) -> Bool {
  opaque

  claim if result { is_valid_input(sizes, goal) }

  Survey.of(sizes, goal) returns survey
    and census_bands(survey) returns _
    and meets_target(census_bands(survey), sizes, goal)
}

fn starting_census(frame: Frame, survey: Survey) -> Design {
  proved require frame.sizes == survey.sizes

  limit = search_scale.limit(survey.goal, survey.sums.total)
  search.starting_census(frame, limit * (1.0 - rounding), survey.rules)
}

fn simple_bands(sizes: [Int], draws: Int) -> List<Band> {
  proved require 1 <= draws <= sizes.size

  claim divides(result, sizes) and result.size == 1
  claim result[0].sizes == sizes and result[0].draws == draws

  [band.of_everyone(sizes, draws)]
}

pub fn bands_for(design: Design, survey: Survey) -> List<Band> {
  proved require design.fits(survey.sizes, survey.rules)

  spec sizes = survey.sizes

  claim divides(result, sizes) and result.size == design.bands.size
  claim result.sum(band => band.draws) <= sizes.size
  claim every at, band in result {
    band.draws == design.draws[at] and band.units.size == design.bands[at].units
  }

  cuts = design.cuts()
  proof cuts_match(design.bands, sizes, cuts)
  proof units_add_up(design.bands, sizes, 0, design.bands.size)
  bands_of(cuts, design.draws, survey.sizes)
}

fn bands_of(cuts: [Int], draws: [Int], sizes: [Int]) -> List<Band> {
  require draws.size == cuts.size + 1
  proved require every at, count in draws { 1 <= count <= units_in_band(at, sizes, cuts) }

  claim divides(result, sizes)
  claim result.map(band => band.draws) == draws
  claim every at, band in result { band.units.size == units_in_band(at, sizes, cuts) }

  members = partition(sizes, cuts)
  bands = List.filled_by(members.size, at => band.new(sizes, members[at], draws[at]))
  prove every unit, size in sizes { bands[cuts.count(cut => cut <= size)].units.has(unit) }
  bands
}
