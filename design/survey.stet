// A valid goal for one population, and all that follows from the two. Each step of planning takes
// the same Survey, so they can't disagree about the goal.

import ./band { Band }
import ./fraction { Fraction, Rate, written }
import ./goal { Goal, InvalidInput, Rules, is_valid_input }
import ./precision
import ./search_scale
import ./sums { Sums }

pub type Survey {
  pub readonly sizes: [Int],
  pub readonly goal: Goal,
  pub readonly rules: Rules,
  pub readonly sums: Sums,
  // The goal's response rate and noise, as the decimals that they print as.
  pub readonly rate: Rate,
  pub readonly noise: Fraction,
}
  claim is_valid_input(@sizes, @goal) and @sums.are_of(@sizes)
  claim @rate.ratio() == written(@goal.response_rate) and @noise.ratio() == written(@goal.noise)
  claim @rules.response_rate == @goal.response_rate and @rules.max_bands == @goal.max_bands
  claim @rules.min_draws >= @goal.min_draws and @rules.max_weight == @goal.max_weight
  claim @rules.min_units <= @sizes.size
  // These two let at_rate keep the sums and the noise, and still give just what Survey.of would.
  claim Sums(@sizes) returns _ and identical(@sums, Sums(@sizes))
  claim Fraction.as_written(@goal.noise) returns _
    and identical(@noise, Fraction.as_written(@goal.noise))

pub fn Survey.of(sizes: [Int], goal: Goal) -> Survey fails InvalidInput {
  claim succeeds == is_valid_input(sizes, goal)

  rules = Rules.of(sizes, goal)
  Survey {
    sizes,
    goal,
    rules,
    sums: Sums(sizes),
    rate: Fraction.of_rate(goal.response_rate),
    noise: Fraction.as_written(goal.noise),
  }
}

// Returns the survey that the same call would make at another response rate.
pub fn Survey.at_rate(self, response_rate: F64) -> Survey {
  proved require 0.0 < response_rate <= 1.0

  claim Survey.of(@sizes, Goal { ..@goal, response_rate }) returns usual
    and identical(result, usual)

  goal = Goal { ..@goal, response_rate }
  Survey { ..self, goal, rules: Rules(@sizes.size, goal), rate: Fraction.of_rate(response_rate) }
}

// Returns the most variance that the search may allow, in floats.
pub fn Survey.limit(self) -> F64 { search_scale.limit(@goal, @sums.total) }

pub fn Survey.variance(self, bands: [Band]) -> Fraction { precision.variance(bands, @rate, @noise) }

// Says whether this much variance is within the target.
pub fn Survey.accepts(self, variance: Fraction) -> Bool {
  precision.meets(variance, @goal.cv, @sums.total)
}

pub fn Survey.is_met_by(self, bands: [Band]) -> Bool { @accepts(@variance(bands)) }
