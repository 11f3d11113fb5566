// A plan, and what its user can do with it.

import big { Integer }
import ../search/frame { max_units }
import ./band { Band }
import ./fraction { Fraction, Rate, Ratio, written }
import ./goal { InvalidInput, Rules, check_noise, is_valid_noise }
import ./precision { is_cv_of, is_within, total_variance }
import ./sample { Sample, are_disjoint, follows, has_no_unit_twice, is_weighted }
import ./saving { Saving }
import ./survey { Survey }

pub type Plan {
  // These go from the smallest sizes to the largest.
  pub readonly bands: List<Band>,
  // The predicted CV of the estimated total, which is at most the target.
  pub readonly cv: F64,
  // The chance that some band gets no answer, if each pick answers independently at the goal's
  // response rate. Such a survey has no total.
  pub readonly chance_of_no_total: F64,
  pub readonly saving: Saving,
  rate: Rate,
  total: Integer,
}
  claim are_disjoint(@bands) and @bands.sum(band => band.draws) <= max_units

// The response rate that the plan was made for, and the total of its sizes.
internal spec fn Plan.response_rate(self) -> Ratio { @rate.ratio() }

internal spec fn Plan.total_size(self) -> Int { @total.value() }

// Returns the CV that the plan's bands, draws and response rate would give at this noise. It's
// rounded up as `cv` is, and may exceed the target.
pub fn Plan.cv_at_noise(self, noise: F64) -> F64 fails InvalidInput {
  spec exact = total_variance(@bands, @response_rate(), written(noise))

  claim succeeds == is_valid_noise(noise)
  claim if succeeds {
    not result.is_finite() or is_cv_of(exact, result, @total_size())
  }

  check_noise(noise)
  precision.cv_of(precision.variance(@bands, @rate, Fraction.as_written(noise)), @total)
}

// Returns how many units the plan asks, including those that are certain.
pub fn Plan.total_draws(self) -> Int {
  claim result == @bands.sum(band => band.draws)

  draws_in(@bands)
}

internal fn draws_in(bands: [Band]) -> Int {
  proved require bands.sum(band => band.draws) <= max_units

  claim result == bands.sum(band => band.draws)

  prove every at in 0..=bands.size { 0 <= bands[..at].sum(band => band.draws) <= max_units } by {
    prove bands[at..].sum(band => band.draws) >= 0
  }

  bands.sum(band => band.draws)
}

// Draws a simple random sample from each band. The same plan and seed give the same sample.
pub fn Plan.draw(self, seed: Int) -> Sample {
  spec band_sizes = @bands.map(band => band.units.size)

  claim follows(result.picks, @bands) and has_no_unit_twice(result.picks)
  claim is_weighted(result.picks, band_sizes) and result.band_sizes() == band_sizes

  // Every certain unit is in the sample.
  claim every band in @bands {
    if band.draws == band.units.size {
      every unit in band.units {
        any pick in result.picks { pick.unit == unit }
      }
    }
  }

  drawn = sample.draw(@bands, seed)
  proof sample.certain_units_are_drawn(drawn.picks, @bands)
  drawn
}

// Returns the plan for bands that meet the survey's target.
internal fn Plan.new(take bands: List<Band>, simple_draws: Int?, survey: Survey) -> Plan {
  proved require are_disjoint(bands) and 1 <= bands.sum(band => band.draws) <= max_units
  proved require if simple_draws is some(simple) { simple >= 1 }

  spec variance = total_variance(old bands, survey.rate.ratio(), survey.noise.ratio())

  claim identical(result.bands, old bands) and result.cv <= survey.goal.cv
  claim if is_within(variance, written(survey.goal.cv), survey.sizes.sum()) {
    is_cv_of(variance, result.cv, survey.sizes.sum())
  }

  cv = precision.cv_of(survey.variance(bands), survey.sums.total, known: survey.goal.cv)
  chance = chance_of_no_total(bands, survey.rules)
  compared = saving.compare(draws_in(bands), simple_draws, survey)
  Plan {
    bands,
    cv,
    chance_of_no_total: chance,
    saving: compared,
    rate: survey.rate,
    total: survey.sums.total,
  }
}

// Returns the chance that at least one band gets no answer. It adds up each band's chance of being
// the first, since 1 less the chance that they all answer would round a small risk away.
fn chance_of_no_total(bands: [Band], rules: Rules) -> F64 {
  var chance = 0.0
  for band in bands {
    chance += (1.0 - chance) * rules.nonresponse_rate.pow(F64(band.draws))
  }

  chance
}
