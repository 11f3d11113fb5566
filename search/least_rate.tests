import random
import ../design/goal { Goal }

// Returns more sizes than a small frame has, with a clump of giants far above the rest.
fn large_population(seed: Int, giants: Int) -> List<Int> {
  var rng = random.new(seed)
  List.filled_by(5000, _ => (1e6 * rng.normal().exp()).to_int_clamped(1))
    + List.filled_by(giants, _ => 1_000_000_000 + rng.below(1_000_000))
}

test "no min_units does with a lower rate than the one that's found" {
  set_time_limit(120s)
  sizes = large_population(1, giants: each(0, 3, 25))
  goal = Goal { cv: 0.0, response_rate: 0.1, max_bands: 3, noise: each(0.0, 0.3) }
  rules = Rules.of(sizes, goal)
  frame = Frame.of_sizes(sizes)
  expect frame.size > large_frame

  censuses = List.filled_by(rules.min_units, at => {
    census.find(frame, 0.0, Rules { ..rules, min_units: at + 1 })
  })

  for share in [0.9, 0.5, 0.1, 0.01, 1e-4, 1e-8] {
    limit = share * censuses[rules.min_units - 1].variance
    least = censuses.map(design => rate_for(design, limit, rules)).min() else never
    expect rate_for(find(frame, limit, rules), limit, rules).is_near(least, 1e-12)
  }
}

// Each min_units that the guess is out by can cost a census of the whole frame.
test "the first guess at a large frame has the right min_units" {
  set_time_limit(120s)
  sizes = large_population(2, giants: each(0, 3, 200))
  goal = Goal { cv: 0.0, response_rate: 0.01 }
  rules = Rules.of(sizes, goal)
  frame = Frame.of_sizes(sizes)
  limit = each(0.8, 0.1, 0.001) * census.find(frame, 0.0, rules).variance
  guessed = rate_for(first_guess(frame, limit, rules), limit, rules)
  least = rate_for(find(frame, limit, rules), limit, rules)
  expect min_units_at(guessed, rules) == min_units_at(least, rules)
}
