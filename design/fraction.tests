fn is_same(a: Fraction, b: Fraction) -> Bool { a.is_at_most(b) and b.is_at_most(a) }

test "decimals add and multiply as they do on paper" {
  tenth = Fraction.as_written(0.1)
  expect is_same(tenth.plus(Fraction.as_written(0.2)), Fraction.as_written(0.3))
  expect is_same(tenth.times(Fraction.as_written(3000.0)), Fraction.whole(Integer.from_int(300)))
  expect not Fraction.as_written(0.30000000000000004).is_at_most(Fraction.as_written(0.3))
}

test "a float comes back as it went in" (x: F64) {
  if x.is_finite() { expect Fraction.as_written(x).to_float() == x }
}

test "the next float is written as a higher decimal" (x: F64) {
  next = x.nextafter(F64.infinity())
  if x.is_finite() and next.is_finite() {
    expect not Fraction.as_written(next).is_at_most(Fraction.as_written(x))
  }
}

test "a fraction that's too large for a float becomes infinity" {
  huge = Fraction.as_written(1e200)
  expect huge.times(huge).to_float() == F64.infinity()
}
