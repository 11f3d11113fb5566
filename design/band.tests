fn variance_of(sizes: [Int], draws: Int, rate: F64, noise: F64 = 0.0) -> F64 {
  band = new(sizes, List.filled_by(sizes.size, unit => unit), draws)
  variance(band, Fraction.as_written(rate), Fraction.as_written(noise)).to_float()
}

test "a band describes the units that it was given" {
  band = new([9, 100, 4, 7], [0, 2, 3], 2)
  expect band.sizes == [9, 4, 7] and band.smallest() == 4 and band.largest() == 9
  expect band.weight() == 1.5 and not band.is_certain()
  expect new([9, 100], [1], 1).is_certain()
}

test "the variance is that of the estimates from every possible pair of answers" {
  sizes = [1, 4, 6, 30, 59]
  var squared_errors = List<F64>()
  for j in 0..5 {
    for i in 0..j {
      squared_errors.push((2.5 * F64(sizes[i] + sizes[j]) - 100.0).powi(2))
    }
  }

  expected = squared_errors.sum() / 10.0
  expect variance_of(sizes, 2, 1.0) == expected
  expect variance_of(sizes, 4, 0.5) == expected
  expect variance_of(sizes, 5, 0.4) == expected
}

test "with noise, it's their average over every way that the measurements may fall" {
  // Each unit measures half or one and a half times its size, which is a noise of 0.5.
  sizes = [0, 4, 6, 30, 59]
  var squared_errors = List<F64>()
  for ways in 0..32 {
    measured = List.filled_by(5, unit => F64(sizes[unit]) * (0.5 + F64((ways >> unit) & 1)))
    for j in 0..5 {
      for i in 0..j {
        squared_errors.push((2.5 * (measured[i] + measured[j]) - measured.sum()).powi(2))
      }
    }
  }

  expected = squared_errors.sum() / 320.0
  expect variance_of(sizes, 2, 1.0, noise: 0.5) == expected
  expect variance_of(sizes, 4, 0.5, noise: 0.5) == expected
}

test "a lone unit has only its noise, and only if it may not answer" {
  expect variance_of([10], 1, 0.8, noise: 0.3) == 2.25
  expect variance_of([10], 1, 1.0, noise: 0.3) == 0.0
}

test "there's no variance if everyone answers or all are alike" {
  expect variance_of([1, 50, 900], 3, 1.0) == 0.0
  expect variance_of([7, 7, 7], 1, 0.5) == 0.0
  expect variance_of([7], 1, 1.0) == 0.0
}

test "small differences between huge sizes aren't lost" {
  top = Int.max_value()
  expect variance_of([top - 2, top - 1, top], 1, 1.0) == variance_of([0, 1, 2], 1, 1.0)
}
