// What the caller asks for, and the rules that this sets for every band.

import ./fraction { Fraction }
import ./search_scale

// A refusal's time and memory grow with the number of bands, and the search for few draws grows
// with its cube.
pub const highest_max_bands = 128

pub const highest_noise = 100.0

pub data Goal {
  // The most that the total's standard error may be, as a share of the total. 0.02 is 2%.
  cv: F64,
  // The share of the units drawn that are expected to answer.
  response_rate: F64 = 1.0,
  // This counts the bands that are taken whole, too. It can be from 1 to 128.
  max_bands: Int = 6,
  // The fewest draws in a band that isn't taken whole. It takes two to estimate a variance.
  min_draws: Int = 2,
  // The greatest chance that a band may have of getting no answer at all.
  silence_risk: F64 = 0.01,
  // How far what's measured strays from being proportional to size: its standard deviation, as a
  // share of what's expected for that unit. It can be from 0 to 100, and 0.3 is 30%.
  noise: F64 = 0.0,
  // The most units that one pick may stand for, if every pick answers. The default allows any.
  max_weight: Int = Int.max_value(),
}

pub type InvalidInput =
  | no_units
  | negative_size(Int)  // This holds the unit's index.
  | all_sizes_zero
  | cv
  | response_rate
  | max_bands
  | min_draws
  | silence_risk
  | noise
  | max_weight

pub InvalidInput is Shown {
  fn text(self) -> Text {
    match self {
      :no_units => "there are no units to sample"
      :negative_size(unit) => "unit {unit} has a negative size"
      :all_sizes_zero => "every size is 0, so there's no total to measure precision against"
      :cv => "cv has to be a finite number that's at least 0"
      :response_rate => "response_rate has to be above 0 and at most 1"
      :max_bands => "max_bands has to be from 1 to {highest_max_bands}"
      :min_draws => "min_draws has to be at least 1"
      :silence_risk => "silence_risk has to be above 0 and below 1"
      :noise => "noise has to be from 0 to {highest_noise}"
      :max_weight => "max_weight has to be at least 1"
    }
  }
}

pub spec fn is_valid_input(sizes: [Int], goal: Goal) -> Bool {
  (every size in sizes { size >= 0 }) and (any size in sizes { size > 0 }) and is_valid_goal(goal)
}

pub spec fn is_valid_goal(goal: Goal) -> Bool {
  0.0 <= goal.cv < F64.infinity()
    and 0.0 < goal.response_rate <= 1.0
    and 1 <= goal.max_bands <= 128
    and goal.min_draws >= 1
    and 0.0 < goal.silence_risk < 1.0
    and is_valid_noise(goal.noise)
    and goal.max_weight >= 1
}

pub spec fn is_valid_noise(noise: F64) -> Bool { 0.0 <= noise <= 100.0 }

pub fn check_noise(noise: F64) fails InvalidInput {
  claim succeeds == is_valid_noise(noise)

  if not (0.0 <= noise <= highest_noise) { fail :noise }
}

// A goal as it applies to one population.
pub data Rules {
  response_rate: F64,
  // This is 1 - response_rate, without the digits that a float's subtraction would lose.
  nonresponse_rate: F64,
  // This is the noise that the search works with, to go with search_scale.limit.
  noise: F64,
  max_bands: Int,
  silence_risk: F64,
  // The fewest units that a band may hold. The whole population is always enough.
  min_units: Int,
  // The fewest draws in a band, unless it holds fewer units than this.
  min_draws: Int,
  max_weight: Int,
} where max_bands >= 1 and 1 <= min_units <= min_draws and max_weight >= 1

pub fn Rules.of(sizes: [Int], goal: Goal) -> Rules fails InvalidInput {
  claim succeeds == is_valid_input(sizes, goal)
  claim if succeeds { result.min_draws == max(goal.min_draws, result.min_units) }
  claim if succeeds { result.max_weight == goal.max_weight }

  if sizes.is_empty() { fail :no_units }
  if sizes.find_where(size => size < 0) is some(unit) { fail :negative_size(unit) }
  if sizes.all(size => size == 0) { fail :all_sizes_zero }
  if not (goal.cv.is_finite() and goal.cv >= 0.0) { fail :cv }
  if not (0.0 < goal.response_rate <= 1.0) { fail :response_rate }
  if not (1 <= goal.max_bands <= highest_max_bands) { fail :max_bands }
  if goal.min_draws < 1 { fail :min_draws }
  if not (0.0 < goal.silence_risk < 1.0) { fail :silence_risk }
  check_noise(goal.noise)
  if goal.max_weight < 1 { fail :max_weight }
  Rules(sizes.size, goal)
}

pub fn Rules.new(population: Int, goal: Goal) -> Rules {
  proved require population >= 1 and is_valid_goal(goal)

  nonresponse = Fraction.as_written(1.0).plus(Fraction.as_written(-goal.response_rate))
  min_units = draws_to_hear_back(goal.response_rate, goal.silence_risk, population)
  Rules {
    response_rate: goal.response_rate,
    nonresponse_rate: nonresponse.to_float(),
    noise: search_scale.noise(goal),
    max_bands: goal.max_bands,
    silence_risk: goal.silence_risk,
    min_units,
    min_draws: max(goal.min_draws, min_units),
    max_weight: goal.max_weight,
  }
}

// Returns the least n for which (1 - response_rate)^n is at most silence_risk, or else `most`.
pub fn draws_to_hear_back(response_rate: F64, silence_risk: F64, most: Int) -> Int {
  require most >= 1

  // Rounding mustn't add a draw where the two are equal, as 0.1^2 and 0.01 are.
  (silence_risk.ln() / (-response_rate).log1p() - 1e-9).ceil().to_int_clamped(1, most)
}

// Says that a band of this many units may have this many draws.
pub spec fn Rules.allows(self, draws: Int, units: Int) -> Bool {
  min(@min_draws, units) <= draws <= units and units <= draws * @max_weight
}

// Returns the fewest draws that a band of this many units may have.
pub fn Rules.min_draws_for(self, units: Int) -> Int {
  proved require units >= 1

  claim 1 <= result <= units
  claim every draws: Int { @allows(draws, units) == (result <= draws <= units) }

  fewest = min(@min_draws, units)

  // The search spends its time here, and needn't divide for a band that's within max_weight.
  if units <= @max_weight { fewest } else { max(fewest, units.ceil_div(@max_weight)) }
}
