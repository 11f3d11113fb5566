test "advice keeps four digits, and is rounded up" {
  expect rounded_up(0.31301) == 0.3131 and rounded_up(0.999901) == 1.0
  expect rounded_up(0.3131) == 0.3131 and rounded_up(0.2) == 0.2
  expect rounded_up(123401.0) == 123500.0 and rounded_up(1.23401e-20) == 1.235e-20
  expect rounded_up((1.0).nextafter(2.0)) == 1.001
}

test "advice is never rounded down, nor up by more than its fourth digit" (x: F64) {
  if 0.0 <= x <= 1e300 { expect x <= rounded_up(x) <= x * 1.0011 }
}
