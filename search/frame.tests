test "equal sizes share a group" {
  frame = Frame.of_sizes([9, 2, 9, 5, 2, 9])
  expect frame.size == 3 and frame.at(2) == Group { lowest: 9, units: 3 }
  expect frame.position_of(5) == 1
  expect frame.split_at([0, 2]).map(group => (group.lowest, group.units)) == [(2, 3), (9, 3)]
}

test "every span agrees with a plain calculation" (first: u8, rest: List<u8>) {
  sizes = rest.map(size => Int(size)) + [Int(first)]
  frame = Frame.of_sizes(sizes)
  for to in 1..=frame.size {
    for from in 0..to {
      inside = sizes.filter(size => frame.at(from).lowest <= size <= frame.at(to - 1).lowest)
      mean = F64(inside.sum()) / F64(inside.size)
      squared_deviations = inside.map(size => (F64(size) - mean).powi(2)).sum()
      group = frame.span(from, to)
      expect group.units == inside.size and group.lowest == inside.min()
      expect (group.squared_deviations - squared_deviations).abs() <= squared_deviations * 1e-12

      noisy = group.spread() + 0.25 * F64(inside.sum(size => size * size))
      expect (group.noisy_spread(0.5) - noisy).abs() <= noisy * 1e-12
    }
  }
}

test "small differences between huge sizes aren't lost" {
  top = Int.max_value()
  frame = Frame.of_sizes([0, top - 2, top - 1, top])
  expect frame.span(1, 4).squared_deviations == 2.0 and frame.span(1, 4).spread() == 3.0
}

test "a coarse frame keeps every unit, and keeps giants apart" {
  sizes = List.filled_by(500, unit => unit) + [1_000_000, 9_000_000]
  coarse = Frame.of_sizes(sizes).coarsened(10)
  expect coarse.size == 10 and coarse.span(0, 10).units == 502
  expect coarse.at(8) == Group { lowest: 1_000_000, units: 1 }
}
