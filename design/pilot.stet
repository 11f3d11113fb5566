// Works out the noise from a pilot or a past survey, given pairs of a size and a measurement.

import ./fraction { Fraction, written }
import ./goal { is_valid_noise, highest_noise }
import ./sums { Sums }

pub type InvalidPilot =
  | bad_pair(Int)  // This holds the pair's index.
  | too_few_pairs
  | all_measurements_zero
  | too_noisy(F64)  // This holds what the noise would be.

pub InvalidPilot is Shown {
  fn text(self) -> Text {
    match self {
      :bad_pair(at) =>
        "pair {at} has a negative size, or a measurement that's negative or not finite"
      :too_few_pairs => "it takes at least two pairs whose sizes are above 0 to work out a noise"
      :all_measurements_zero => "every pair whose size is above 0 has a measurement of 0"
      :too_noisy(noise) => "the noise would be {noise}, which is over {highest_noise}"
    }
  }
}

spec fn is_sound(pair: (Int, F64)) -> Bool { pair.0 >= 0 and 0.0 <= pair.1 < F64.infinity() }

// Says that this failure applies to the pairs, and that no earlier one does. Whether they're too
// noisy is left to floats.
pub spec fn is_first_fault(fault: InvalidPilot, pairs: [(Int, F64)]) -> Bool {
  are_sound = every pair in pairs { is_sound(pair) }
  are_enough = pairs.count(pair => pair.0 > 0) >= 2
  match fault {
    :bad_pair(at) => pairs.find_where(pair => not is_sound(pair)) == at
    :too_few_pairs => are_sound and not are_enough
    :all_measurements_zero => are_sound and are_enough and not are_usable(pairs)
    :too_noisy(noise) => are_usable(pairs) and not is_valid_noise(noise)
  }
}

// Says that the pairs have a noise, though it may be too high.
pub spec fn are_usable(pairs: [(Int, F64)]) -> Bool {
  (every pair in pairs { is_sound(pair) })
    and pairs.count(pair => pair.0 > 0) >= 2
    and (any pair in pairs { pair.0 > 0 and pair.1 > 0.0 })
}

// Says that wherever the size is above 0, measurement / size is the same, if each measurement is
// the decimal that it prints as.
pub spec fn are_in_proportion(pairs: [(Int, F64)]) -> Bool {
  every a in pairs {
    every b in pairs {
      (x, y) = (written(a.1), written(b.1))
      if a.0 > 0 and b.0 > 0 { x.top * y.bottom * b.0 == y.top * x.bottom * a.0 }
    }
  }
}

pub fn noise_of(pairs: [(Int, F64)]) -> F64 fails InvalidPilot {
  claim if succeeds { are_usable(pairs) and is_valid_noise(result) }
  claim if fails InvalidPilot(fault) { is_first_fault(fault, pairs) }
  claim if are_usable(pairs) and are_in_proportion(pairs) { succeeds and result == 0.0 }

  first_bad = pairs.find_where(((size, measured)) => {
    size < 0 or not (measured.is_finite() and measured >= 0.0)
  })

  if first_bad is some(at) { fail :bad_pair(at) }
  kept = pairs.filter(((size, _)) => size > 0)
  if kept.size < 2 { fail :too_few_pairs }
  if kept.all(((_, measured)) => measured == 0.0) { fail :all_measurements_zero }

  // Any noise at all makes an exact total ask every unit, so figures that are in proportion have to
  // give exactly 0. They may be so as decimals but not as floats, like 1.1 and 3.3 for the sizes 10
  // and 30, which only this test sees. Or they may be so as floats but not as decimals, like 1 / 3
  // and 4 / 3 for the sizes 1 and 4, whose equal ratios give a deviation of 0 below.
  if print_in_proportion(kept) { return 0.0 }

  noise = deviation_over_mean(whole_ratios(kept))
  if not (0.0 <= noise <= highest_noise) { fail :too_noisy(noise) }
  noise
}

fn print_in_proportion(pairs: [(Int, F64)]) -> Bool {
  proved require pairs.size >= 1 and every pair in pairs { pair.0 > 0 }

  claim if are_in_proportion(pairs) { result }

  (first_size, first) = (pairs[0].0, Fraction.as_written(pairs[0].1))
  pairs.all(((size, measured)) => {
    other = Fraction.as_written(measured)
    cross = first.top.mul(other.bottom).mul_int(size)
    cross.compare(other.top.mul(first.bottom).mul_int(first_size)) == 0
  })
}

// Returns whole numbers that are in proportion to each measurement over its size. The measurements
// are scaled first, so that their unit can't make a ratio too small for a float.
fn whole_ratios(pairs: [(Int, F64)]) -> List<Int> {
  measurements = scaled_to_62_bits(pairs.map(((_, measured)) => measured))
  ratios = List.filled_by(pairs.size, at => measurements[at] / F64(pairs[at].0))
  scaled_to_62_bits(ratios).map(ratio => ratio.to_int() else panic("62 bits fit in an Int"))
}

// Multiplies them all by a power of two, which keeps their digits, to put the largest just under
// 2^62.
fn scaled_to_62_bits(numbers: [F64]) -> List<F64> {
  claim result.size == numbers.size

  largest = numbers.max() else return []
  (_, bits) = largest.frexp()
  numbers.map(number => number.ldexp(62 - bits))
}

// The sums are exact, so equal numbers give just 0, and rounding can't push a noise past 100.
fn deviation_over_mean(numbers: [Int]) -> F64 {
  Sums { count, total, scatter, .. } = Sums(numbers)
  squared = scatter.mul_int(count).divide_to_float(total.mul(total).mul_int(count - 1))
  (squared else F64.infinity()).sqrt()
}
