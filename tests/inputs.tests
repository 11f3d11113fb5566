// The populations and goals that the tests share.

import random
import strata { Goal }

// The sizes in README.md's first example.
pub const hectares: List<Int> = [
  4, 900, 2, 7, 3, 3, 12, 5, 1, 950, 9, 4, 15, 6, 2, 11, 1020, 8, 5, 7,
]

pub const farms: List<Int> = [4, 900, 2, 7, 3, 3, 12, 5, 1, 2500, 9, 4, 15, 6, 2, 11]
pub const three_sizes: List<Int> = List.filled(8, 10) + List.filled(4, 100) + [1000]

// The 5,000 sizes in README.md's later examples.
pub fn firms() -> List<Int> { List.filled_by(5000, k => 1_000_000 / (k + 1)) }

// Returns sizes that are log-normal, with ties among the small ones.
pub fn skewed_sizes(seed: Int, count: Size, skew: F64) -> List<Int> {
  var rng = random.new(seed)
  List.filled_by(count, _ => (30.0 * (skew * rng.normal()).exp()).to_int_clamped(1))
}

// Returns sizes in a few clumps. Some are a single size, and some are spread far and wide.
pub fn clumped_sizes(seed: Int, count: Size) -> List<Int> {
  var rng = random.new(seed)
  clumps = List.filled_by(8, _ => (1 + rng.below(1 << rng.between(4, 20)), 1 << rng.below(18)))
  List.filled_by(count, _ => {
    (lowest, width) = clumps[min(rng.below(8), rng.below(8))]
    lowest + rng.below(width)
  })
}

// Returns sizes with many ties and some zeros, which only noise can make worth drawing.
pub fn few_sizes(seed: Int, count: Size) -> List<Int> {
  var rng = random.new(seed)
  List.filled_by(count, unit => if unit == 0 { 7 } else { [0, 7, 8, 50, 300][rng.below(5)] })
}

// Returns a run of small sizes and a run of giants. From a scale of about 50 bits, a float that
// holds a giant's square can't tell the small sizes apart. Past 58, this model's sums overflow.
pub fn far_apart_sizes(seed: Int, bits: Int) -> List<Int> {
  var rng = random.new(seed)
  giant = (1 << bits) - rng.below(1 << (bits - 1))
  count = rng.between(6, 24)
  List.filled_by(count, unit => 1 + unit)
    + List.filled_by(count + rng.between(-2, 2), unit => giant + unit)
}

// Returns `count` different sizes, with crowds of equal sizes at some of them. Crowds are often
// next to each other or at either end, and the gaps between sizes may be small or wide.
pub fn crowded_sizes(seed: Int, count: Size) -> List<Int> {
  var rng = random.new(seed), sizes = List<Int>(), is_crowd = false
  var size = rng.below(2)
  most = [3, 8, 60][rng.below(3)]
  for at in 0..count {
    is_crowd = rng.chance(if is_crowd or at == 0 or at == count - 1 { 0.6 } else { 0.03 })
    sizes.grow_by(if is_crowd { rng.between(2, most) } else { 1 }, size)
    size += if is_crowd and rng.chance(0.7) { 1 } else { 1 + rng.below(1000) }
  }

  sizes
}

// Returns a goal with this target, some nonresponse, and none of the defaults taken for granted.
pub fn varied_goal(seed: Int, cv: F64) -> Goal {
  var rng = random.stream(seed, 1)
  Goal {
    cv,
    response_rate: [0.2, 0.5, 0.8, 0.9, 0.99][rng.below(5)],
    max_bands: rng.between(1, 5),
    min_draws: [1, 2, 3, 5, 12, 40][rng.below(6)],
    silence_risk: [0.0001, 0.01, 0.04, 0.25, 0.9][rng.below(5)],
  }
}

// Returns a noise from one that hardly matters to the most that's allowed.
pub fn varied_noise(seed: Int) -> F64 {
  var rng = random.stream(seed, 3)
  [0.001, 0.03, 0.1, 0.3, 1.0, 100.0][rng.below(6)]
}
