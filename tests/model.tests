// A slow, plain model of the spec, in floats. It calls nothing of the package's.

import random

// Returns sizes that are log-normal, with ties among the small ones.
pub fn skewed_sizes(seed: Int, count: Size, skew: F64) -> List<Int> {
  var rng = random.new(seed)
  List.filled_by(count, _ => (30.0 * (skew * rng.normal()).exp()).to_int_clamped(1))
}

// Returns N² S² (1 / (n r) - 1 / N).
pub fn variance(sizes: [Int], draws: Int, rate: F64) -> F64 {
  if sizes.size == 1 { return 0.0 }
  units = F64(sizes.size)
  mean = F64(sizes.sum()) / units
  squares = sizes.map(size => (F64(size) - mean).powi(2)).sum()
  units * units * squares / (units - 1.0) * (1.0 / (F64(draws) * rate) - 1.0 / units)
}

// Returns the least variance for each total number of draws, over all bands and all allocations.
// The sizes have to be in order.
pub fn least_variances(sizes: [Int], max_bands: Int, rate: F64) -> List<F64> {
  var least = List.filled(sizes.size + 1, F64.infinity())
  if sizes.is_empty() { return [0.0] }
  if max_bands == 0 { return least }

  var min_units = 1
  while (1.0 - rate).powi(min_units) > 0.0100001 { min_units += 1 }
  for end in min_units..=sizes.size {
    if sizes.get(end) == sizes[end - 1] { continue }
    rest = least_variances(sizes[end..], max_bands - 1, rate)
    for draws in min(max(min_units, 2), end)..=end {
      first = variance(sizes[..end], draws, rate)
      for more, others in rest {
        least[draws + more] = min(least[draws + more], first + others)
      }
    }
  }

  least
}
