// Working out the noise from past figures.

import random
import strata { Goal, InvalidPilot }
import ./inputs { few_sizes, skewed_sizes }
import ./model

// Returns pairs of size 1, of which just one measures above 0. Their noise is the root of `count`.
fn one_among(count: Size, measured: F64) -> List<(Int, F64)> {
  List.filled_by(count, at => (1, if at == count / 3 { measured } else { 0.0 }))
}

test "the noise is the ratios' standard deviation over their mean, in any unit" {
  unit = each(1.0, 1e300, 1e-300, 5e-324, 8e305)
  pairs = [(10, 20.0 * unit), (20, 60.0 * unit), (0, 5.0 * unit), (50, 200.0 * unit)]
  expect strata.noise_of(pairs).is_near(1.0 / 3.0, 1e-15)
  expect strata.noise_of([(1, 0.0), (2, 0.0), (3, 0.0), (4, 9.0 * unit)]) == 2.0
}

test "huge sizes and tiny measurements don't round the ratios away" {
  huge = 1 << 62
  pairs = [(huge, 1e-323), (huge, 1.5e-323), (0, F64.max_value()), (huge, 2e-323)]
  expect strata.noise_of(pairs).is_near(1.0 / 3.0, 1e-15)
}

// Any noise at all would make a plan for an exact total ask every unit.
test "figures that are in proportion have a noise of exactly 0" (times: List<u16>, size: u16) {
  expect strata.noise_of([(2, 1.0), (8, 4.0)]) == 0.0

  factors = times.map(factor => Int(factor) + 1) + [1, 3]
  expect strata.noise_of(factors.map(by => (by * (Int(size) + 1), F64(by * 7)))) == 0.0
}

test "decimals that are in proportion have no noise, so an exact total stays cheap" {
  noise = strata.noise_of([(10, 1.1), (20, 2.2), (30, 3.3)])
  expect noise == 0.0
  expect strata.plan(List.filled(100, 10) + [5000, 5000], Goal { cv: 0.0, noise }).total_draws()
    == 4
  expect strata.noise_of([(3, 0.21), (7, 0.49), (0, 5.0), (1100, 77.0)]) == 0.0
}

test "decimals in proportion have no noise in any unit, but one that's a digit out does" (
  seed: u32,
) {
  // Each has at most 15 digits, so it prints as it's written here.
  var rng = random.new(seed)
  (digits, exponent) = (rng.between(1, 9999), rng.between(-300, 280))
  factors = List.filled_by(2 + seed % 9, _ => 1 + rng.below(1 << rng.below(33)))
  step = 1 + rng.below(1 << rng.below(21))
  pairs = factors.map(factor => (factor * step, F64.from_decimal(factor * digits, exponent)))
  expect strata.noise_of([(0, 0.7)] + pairs) == 0.0

  var slipped = copy pairs
  at = rng.below(pairs.size)
  slipped[at].1 = F64.from_decimal(factors[at] * digits + 1, exponent)
  expect strata.noise_of(slipped) > 0.0
}

test "floats that are in proportion have no noise, even if their decimals aren't" {
  expect strata.noise_of([(1, 1.0 / 3.0), (2, 2.0 / 3.0), (4, 4.0 / 3.0)]) == 0.0
  expect strata.noise_of([(1, 5e-324), (9, 4.4e-323)]) == 0.0
}

test "decimals that are nearly in proportion keep their noise" {
  expect strata.noise_of([(10, 1.1), (20, 2.2), (30, 3.3000000003)]).is_near(5.249e-11, 5e-15)
}

test "the noise agrees with a plain calculation" (seed: u32) {
  var rng = random.new(seed)
  sizes = few_sizes(seed, seed % 40) + skewed_sizes(seed, 2 + seed % 9, 2.0)
  pairs = sizes.map(size => (size, F64(size + 1) * rng.normal().exp()))
  expect strata.noise_of(pairs).is_near(model.noise_of(pairs), 1e-12)
}

test "the first bad pair is named, even if its size is 0 or too few would be left" {
  expect strata.noise_of([(10, 20.0), (0, -1.0), (-5, 3.0)]) fails InvalidPilot.bad_pair(1)
  expect strata.noise_of([(-5, 3.0)]) fails InvalidPilot.bad_pair(0)

  bad = (each(0, 4), each(-5e-324, F64.infinity(), F64.nan()))
  expect strata.noise_of([(0, 1.0), (1, -0.0), bad, bad]) fails InvalidPilot.bad_pair(2)
}

test "it takes two pairs whose sizes are above 0, and a measurement above 0 among them" {
  expect strata.noise_of([]) fails InvalidPilot.too_few_pairs
  expect strata.noise_of([(10, each(20.0, 0.0)), (0, 5.0)]) fails InvalidPilot.too_few_pairs
  expect strata.noise_of([(1, 0.0), (2, 0.0), (0, 5.0)]) fails InvalidPilot.all_measurements_zero
}

test "a noise of just 100 is given, and any more fails" {
  measured = each(1.0, 0.1, 7e-200, 123.456)
  expect strata.noise_of(one_among(10_000, measured)) == 100.0
  expect strata.noise_of(one_among(10_001, measured)) fails InvalidPilot.too_noisy(_)

  outcome = strata.noise_of(one_among(20_000, measured)).to_fixed(0) catch why { "{why}" }
  expect outcome.starts_with("the noise would be 141.42")
}

test "each failure says why" {
  expect "{InvalidPilot.bad_pair(1)}".starts_with("pair 1 has a negative size, or a measurement")
  expect "{InvalidPilot.too_few_pairs}".starts_with("it takes at least two pairs")
  expect "{InvalidPilot.all_measurements_zero}".ends_with("has a measurement of 0")
  expect "{InvalidPilot.too_noisy(141.5)}" == "the noise would be 141.5, which is over 100"
}

test "a noise that's worked out is accepted by a goal and by a plan" (raw: List<(Size, F64)>) {
  finite = raw.filter(((_, measured)) => measured.is_finite())
  pairs = finite.map(((size, measured)) => (Int(size), measured.abs())) + [(1, 0.0), (9, 5e-324)]
  noise = strata.noise_of(pairs)
  plan = strata.plan([1, 2, 30], Goal { cv: 0.1, noise })
  expect plan.cv_at_noise(noise) == plan.cv
}
