// Explains why nonresponse puts a target out of reach, and what would bring it back.

import ../search/frame { Frame }
import ../search/least_rate
import ./band { Band, noise_floor_of }
import ./banding { bands_for }
import ./fraction { Fraction, written }
import ./goal { Goal, highest_max_bands, is_valid_input }
import ./precision { is_within }
import ./proposal { census_bands, census_meets }
import ./survey { Survey }

pub data Unreachable {
  goal: Goal,
  // The tightest target that can be met, with the rest of the goal as it is.
  best_cv: F64,
  // How many bands that takes. If it's the goal's max_bands, then allowing more may do better.
  best_band_count: Int,
  // The least response rate that gives a plan, with the rest of the goal as it is. That plan may
  // have other bands, since a higher rate allows smaller ones.
  sufficient_response_rate: F64,
  // Whether noise alone puts the target out of reach at this response rate, whatever the bands.
  is_noise_too_high: Bool = false,
}

pub Unreachable is Shown {
  fn text(self) -> Text {
    noise = if @goal.noise > 0.0 { " and a noise of {@goal.noise}" } else { "" }
    hint = if @may_need_more_bands() {
      ". A higher max_bands may help too, but may raise the chance of getting no total"
    } else {
      ""
    }

    "nonresponse makes a CV of {@goal.cv} unreachable: at a response rate of {@goal.response_rate}"
      + "{noise}, even asking every unit gives {rounded_up(@best_cv)}. Accept that CV, or raise "
      + "the response rate to {rounded_up(@sufficient_response_rate)}{hint}"
  }
}

fn Unreachable.may_need_more_bands(self) -> Bool {
  @best_band_count == @goal.max_bands
    and @goal.max_bands < highest_max_bands
    and not @is_noise_too_high
}

// Says that a rate is valid, and is either full response or one at which a census meets the target.
pub spec fn is_sufficient(response_rate: F64, sizes: [Int], goal: Goal) -> Bool {
  advised = Goal { ..goal, response_rate }
  is_valid_input(sizes, advised) and (response_rate == 1.0 or census_meets(sizes, advised))
}

// Says that the variance that noise leaves when everyone is asked is more than the target allows.
pub spec fn noise_alone_misses(sizes: [Int], goal: Goal) -> Bool {
  floor = noise_floor_of(sizes, written(goal.response_rate), written(goal.noise))
  not is_within(floor, written(goal.cv), sizes.sum())
}

// Takes the bands of the census that came closest.
pub fn explain(closest: [Band], survey: Survey) -> Unreachable {
  claim is_sufficient(result.sufficient_response_rate, survey.sizes, survey.goal)
  claim result.is_noise_too_high == noise_alone_misses(survey.sizes, survey.goal)

  Unreachable {
    goal: survey.goal,
    best_cv: precision.cv_of(survey.variance(closest), survey.sums.total),
    best_band_count: closest.size,
    sufficient_response_rate: sufficient_rate(survey),
    is_noise_too_high: not survey.accepts(band.noise_floor(survey.sums, survey.rate, survey.noise)),
  }
}

fn sufficient_rate(survey: Survey) -> F64 {
  claim is_sufficient(result, survey.sizes, survey.goal)

  frame = Frame.of_sizes(survey.sizes)
  best = least_rate.find(frame, survey.limit(), survey.rules)
  allowed = least_rate.rate_for_bands(best, survey.rules)
  var rate = rate_to_meet(bands_for(best, survey), allowed, survey)

  // Those bands would do, but where others tie with them in floats, a call at that rate may find
  // the others and just miss. So this tries what that call would start from. Each miss raises the
  // rate, and it's rare to have even one.
  while rate < 1.0 {
    advised = survey.at_rate(rate)
    bands = census_bands(advised)
    if advised.is_met_by(bands) { break }
    rate = rate_to_meet(bands, rate, survey)
  }

  rate
}

// Returns the least rate, from `lowest` up, at which these bands meet the target.
fn rate_to_meet(bands: [Band], lowest: F64, survey: Survey) -> F64 {
  proved require 0.0 < lowest <= 1.0

  precision.least_float(lowest, 1.0, rate => {
    survey.accepts(precision.variance(bands, Fraction.of_rate(rate), survey.noise))
  })
}

// Keeps four digits, and rounds up so that a reader who follows the advice gets a plan.
fn rounded_up(x: F64) -> F64 {
  (digits, exponent) = x.decimal_digits() else return x
  dropped = max("{digits}".size - 4, 0)
  F64.from_decimal(digits.ceil_div((10).pow(dropped)), exponent + dropped)
}
