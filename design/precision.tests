import ./sums { Sums }

// The total is 100. The variances are 3² * 1 * (1/1 - 1/3) = 6 and 2² * 50 * (1/1 - 1/2) = 100.
const sizes: List<Int> = [1, 2, 3, 42, 52]

fn two_bands(upper_draws: Int) -> List<Band> {
  [band.new(sizes, [0, 1, 2], 1), band.new(sizes, [3, 4], upper_draws)]
}

fn variance_of(bands: [Band], rate: F64, noise: F64 = 0.0) -> F64 {
  variance(bands, Fraction.as_written(rate), Fraction.as_written(noise)).to_float()
}

test "the bands' variances add up" {
  expect variance_of(two_bands(1), 1.0) == 106.0
  expect variance_of(two_bands(2), 1.0) == 6.0
  expect variance_of(two_bands(2), 0.5) == 115.0

  // The squared sizes come to 14 and 4468, so noise adds (14 * 2 + 4468) / 4.
  expect variance_of(two_bands(1), 1.0, noise: 0.5) == 106.0 + 1124.0
}

test "a target that's hit exactly is met, and the next float below it isn't" {
  nine = Fraction.as_written(9.0)
  expect meets(nine, 0.03, Sums(sizes).total)
  expect not meets(nine, (0.03).nextafter(0.0), Sums(sizes).total)
  expect cv_of(nine, Sums(sizes).total) == 0.03
  expect cv_of(Fraction.as_written(0.0), Sums(sizes).total) == 0.0
}

test "a reported CV is the root of the variance, and can be met" (squared: u32) {
  exact = Fraction.whole(Integer.from_int(squared))
  cv = cv_of(exact, Sums(sizes).total)
  expect (cv - F64(squared).sqrt() / 100.0).abs() <= cv * 1e-15
  expect meets(exact, cv, Sums(sizes).total)
}

test "bisection finds the first number that passes" {
  first = each(0..12)
  expect least_int(2, 9, n => n >= first) == first.clamp(2, 9)
}
