import random
import ../design/goal { Goal }

fn skewed_sizes(edit rng: random.Rng, count: Size, skew: F64) -> List<Int> {
  List.filled_by(count, _ => (1000.0 * (skew * rng.normal()).exp()).to_int_clamped(1))
}

fn searched(frame: Frame, limit: F64, rules: Rules) -> Int? {
  start = starting_census(frame, limit, rules)
  best_design(frame, start, limit, rules).map(design => design.total_draws())
}

// Allocates for every way to cut the frame into at most three bands.
fn by_every_cut(frame: Frame, limit: F64, rules: Rules) -> Int? {
  var counts = List<Int>()
  for upper in 0..frame.size {
    for lower in 0..max(upper, 1) {
      bands = frame.split_at(Set.of([0, lower, upper]).keys())
      if bands.any(band => band.units < rules.min_units) { continue }
      if allocate(bands, limit, rules) is some(design) { counts.push(design.total_draws()) }
    }
  }

  counts.min()
}

test "no cuts take fewer draws than those that are found" (seed: u32) {
  var rng = random.new(seed)
  sizes = skewed_sizes(edit rng, 24, 1.5)
  rules = Rules.of(sizes, Goal { cv: 0.0, response_rate: each(1.0, 0.9), max_bands: 3 })
  limit = (0.2 * rng.float() * F64(sizes.sum())).powi(2)
  frame = Frame.of_sizes(sizes)
  expect searched(frame, limit, rules) == by_every_cut(frame, limit, rules)
}

test "a target that only the finest cuts can reach is still reached" {
  var rng = random.new(3)
  sizes = skewed_sizes(edit rng, 1500, 0.5)
  rules = Rules.of(sizes, Goal { cv: 0.0, response_rate: 0.8, max_bands: 4 })
  frame = Frame.of_sizes(sizes)
  limit = census.find(frame, 0.0, rules).variance
  expect census.find(frame.coarsened(grid_size), limit, rules).variance > limit
  expect searched(frame, limit, rules) == 1500
}

test "zooming in does as well as weighing every cut at once" {
  set_time_limit(120s)
  var rng = random.new(each(1..4))
  sizes = skewed_sizes(edit rng, 600, 1.0)
  (noise, cv) = each((0.0, 0.006), (0.3, 0.01))
  rules = Rules.of(sizes, Goal { cv, response_rate: each(1.0, 0.95), max_bands: 4, noise })
  limit = (cv * F64(sizes.sum())).powi(2)
  frame = Frame.of_sizes(sizes)
  var best = starting_census(frame, limit, rules)
  improve(edit best, frame, limit, rules)
  expect frame.size > 2 * grid_size
  expect searched(frame, limit, rules) == best.total_draws()
}

test "zooming in saves draws where the coarse grid misses the best cuts" {
  var rng = random.new(1)
  sizes = skewed_sizes(edit rng, 20_000, 1.0)
  rules = Rules.of(sizes, Goal { cv: 0.0, max_bands: 8 })
  limit = (0.0005 * F64(sizes.sum())).powi(2)
  frame = Frame.of_sizes(sizes)
  var coarse = starting_census(frame, limit, rules)
  improve(edit coarse, frame.coarsened(grid_size), limit, rules)
  expect searched(frame, limit, rules) is some(draws) and draws < coarse.total_draws()
}

test "all 128 bands are used where each saves draws" {
  set_time_limit(120s)
  sizes = List.filled_by(600, unit => unit / 4)
  frame = Frame.of_sizes(sizes)
  rules = Rules.of(sizes, Goal { cv: 0.0, max_bands: 128 })
  design = best_design(frame, starting_census(frame, 0.0, rules), 0.0, rules)
  expect design?.bands.size == 128 and design?.variance == 0.0
}
