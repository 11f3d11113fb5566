import ../design/goal { Goal }

const sizes: List<Int> = [1, 1, 2, 2, 3, 4, 4, 5, 7, 9, 12, 20, 21, 35, 80, 400, 950]

fn cost_of(design: Design, price: F64) -> F64 {
  F64(design.total_draws()) + price * design.variance
}

test "no two cuts are cheaper than those that are found" {
  frame = Frame.of_sizes(sizes)
  rules = Rules.of(sizes, Goal { cv: 0.1, response_rate: each(1.0, 0.8), max_bands: 3 })
  price = each(1e-6, 1e-3, 0.1, 10.0)
  found = Costs(frame, price, rules).cheapest(frame, rules)
  expect found.bands.size <= 3 and found.bands.all(band => band.units >= rules.min_units)
  for upper in 0..frame.size {
    for lower in 0..=upper {
      bands = frame.split_at(Set.of([0, lower, upper]).keys())
      if bands.any(band => band.units < rules.min_units) { continue }
      expect cost_of(found, price) <= cost_of(Design.at_price(bands, price, rules), price) + 1e-9
    }
  }
}

test "the balance closes in on the limit from both sides" {
  frame = Frame.of_sizes(sizes)
  rules = Rules.of(sizes, Goal { cv: 0.1, max_bands: 3 })
  whole = frame.split_at([0])
  found =
    balance(frame, Design.at_price(whole, 0.0, rules), Design.fullest(whole, rules), 400.0, rules)
  expect found.within.variance <= 400.0 < found.over.variance
  expect found.within.total_draws() == found.over.total_draws() + 1
  expect cost_of(found.within, found.costs.price).is_near(found.costs.of_rest(0, 3), 1e-9)
}
