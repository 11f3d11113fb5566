test "the sums are exact, even past the largest Int" {
  sums = Sums([1, 2, 6])
  expect sums.count == 3 and sums.total.to_int() == 9
  expect sums.squares.to_int() == 41 and sums.scatter.to_int() == 42

  top = Int.max_value()
  expect Sums([top - 5, top - 4, top]).scatter == sums.scatter
}
