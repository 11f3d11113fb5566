import random
import ../design/goal { Goal }

// Tries every start for every end.
fn plain_least_spread(frame: Frame, rules: Rules) -> F64 {
  var least = List.filled_by(frame.size + 1, end => if end == 0 { 0.0 } else { F64.infinity() })
  for _ in 0..rules.max_bands {
    for end in reverse 1..=frame.size {
      for start in 0..end {
        band = frame.span(start, end)
        if band.units < rules.min_units { continue }
        least[end] = min(least[end], least[start] + band.spread())
      }
    }
  }

  least[frame.size]
}

fn expect_least_spread(sizes: [Int], goal: Goal) {
  frame = Frame.of_sizes(sizes)
  rules = Rules.of(sizes, goal)
  bands = find(frame, 0.0, rules).bands
  expect bands.size <= goal.max_bands and bands.all(band => band.units >= rules.min_units)
  expect bands.sum(band => band.units) == sizes.size

  least = plain_least_spread(frame, rules)
  expect (bands.map(band => band.spread()).sum() - least).abs() <= least * 1e-12
}

test "no cuts leave less variance, however skewed the sizes" (seed: u32) {
  var rng = random.new(seed), sizes = List<Int>()
  skew = 3.0 * rng.float()
  for _ in 0..rng.between(1, 50) {
    sizes.push((20.0 * (skew * rng.normal()).exp()).to_int_clamped(1))
  }

  response_rate = each(0.995, 0.9, 0.6)
  expect_least_spread(sizes, Goal { cv: 0.0, response_rate, max_bands: rng.between(1, 7) })
}

test "a giant that can't stand alone gets the best company" {
  sizes = List.filled_by(30, unit => unit + 1) + [1_000_000]
  expect_least_spread(sizes, Goal { cv: 0.0, response_rate: 0.8, max_bands: each(1..6) })
}

test "it stops adding bands once the limit is met" {
  sizes = [1, 2, 3, 101, 102, 103, 901, 902, 903]
  rules = Rules.of(sizes, Goal { cv: 0.0, response_rate: 0.9, max_bands: 128 })
  frame = Frame.of_sizes(sizes)
  expect find(frame, 1e9, rules).bands.size == 1

  // Two bands leave (15004 * 6/5 + 2 * 3/2) / 9, which is 2000.9.
  expect find(frame, 2001.0, rules).bands.map(band => band.lowest) == [1, 901]
  expect find(frame, 0.0, rules).bands.map(band => band.lowest) == [1, 101, 901]
}
