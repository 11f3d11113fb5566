// Explains why nonresponse puts a target out of reach, and what would bring it back.

import big { Integer }
import ./band { Band }
import ./fraction { Fraction }
import ./goal { Goal, band_limit, is_valid_goal }
import ./precision

pub data Unreachable {
  goal: Goal,
  // The tightest target that can be met, with the rest of the goal as it is.
  best_cv: F64,
  // How many bands that takes. If it's the goal's max_bands, then allowing more may do better.
  best_band_count: Int,
  // The least response rate at which those same bands meet the target. A lower one may do with
  // others, since a higher rate than the goal's also allows smaller bands.
  sufficient_response_rate: F64,
}

pub Unreachable is Shown {
  fn text(self) -> Text {
    hint = if @best_band_count == @goal.max_bands and @goal.max_bands < band_limit {
      ". A higher max_bands may help too"
    } else {
      ""
    }

    "nonresponse makes a CV of {@goal.cv} unreachable: at a response rate of {@goal.response_rate}, "
      + "even asking every unit gives {rounded_up(@best_cv)}. Accept that CV, or raise the "
      + "response rate to {rounded_up(@sufficient_response_rate)}{hint}"
  }
}

// Takes the bands of the census that came closest.
pub fn explain(bands: [Band], total: Integer, goal: Goal) -> Unreachable {
  proved require is_valid_goal(goal)

  variance = precision.variance(bands, Fraction.of_rate(goal.response_rate))
  sufficient_response_rate = precision.least_float(goal.response_rate, 1.0, rate => {
    precision.meets(precision.variance(bands, Fraction.of_rate(rate)), goal.cv, total)
  })

  Unreachable {
    goal,
    best_cv: precision.cv_of(variance, total),
    best_band_count: bands.size,
    sufficient_response_rate,
  }
}

// Keeps four digits, and rounds up so that a reader who follows the advice gets a plan.
fn rounded_up(x: F64) -> F64 {
  (digits, exponent) = x.decimal_digits() else return x
  dropped = max("{digits}".size - 4, 0)
  F64.from_decimal(digits.ceil_div((10).pow(dropped)), exponent + dropped)
}
