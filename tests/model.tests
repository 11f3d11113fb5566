// A slow, plain model of the spec, in floats. It calls nothing of the package's.

import strata { Goal }

// Returns N² (S² + noise² M) (1 / (n r) - 1 / N).
pub fn variance(sizes: [Int], draws: Int, rate: F64, noise: F64) -> F64 {
  units = F64(sizes.size)
  mean = F64(sizes.sum()) / units
  squared_deviations = sizes.map(size => (F64(size) - mean).powi(2)).sum()
  s_squared = if sizes.size == 1 { 0.0 } else { squared_deviations / (units - 1.0) }
  m = sizes.map(size => F64(size).powi(2)).sum() / units
  units * units * (s_squared + noise * noise * m) * (1.0 / (F64(draws) * rate) - 1.0 / units)
}

// Returns a band's variance if each draw answers by chance, given that at least one does.
pub fn variance_by_chance(sizes: [Int], draws: Int, rate: F64, noise: F64) -> F64 {
  silence = (1.0 - rate).powi(draws)
  var chance = silence, sum = 0.0
  for answers in 1..=draws {
    chance *= F64(draws - answers + 1) / F64(answers) * rate / (1.0 - rate)
    sum += chance * variance(sizes, answers, 1.0, noise)
  }

  sum / (1.0 - silence)
}

// Returns the fewest draws that make an answer likely enough, or else the whole population.
pub fn draws_to_hear_back(population: Int, goal: Goal) -> Int {
  var draws = 1
  while draws < population
      and (1.0 - goal.response_rate).powi(draws) > goal.silence_risk * 1.000000001 {
    draws += 1
  }

  draws
}

// Returns the least CV for each total number of draws, over all bands and all allocations.
pub fn least_cvs(sizes: [Int], goal: Goal) -> List<F64> {
  least_variances(sizes.sorted(), draws_to_hear_back(sizes.size, goal), goal)
    .map(least => least.sqrt() / F64(sizes.sum()))
}

fn least_variances(sizes: [Int], min_units: Int, goal: Goal) -> List<F64> {
  var least = List.filled(sizes.size + 1, F64.infinity())
  if sizes.is_empty() { return [0.0] }
  if goal.max_bands == 0 { return least }

  for end in min_units..=sizes.size {
    if sizes.get(end) == sizes[end - 1] { continue }
    rest = least_variances(sizes[end..], min_units, Goal { ..goal, max_bands: goal.max_bands - 1 })
    for draws in min(max(min_units, goal.min_draws), end)..=end {
      if F64(end) / F64(draws) > F64(goal.max_weight) { continue }
      first = variance(sizes[..end], draws, goal.response_rate, goal.noise)
      for more, others in rest {
        least[draws + more] = min(least[draws + more], first + others)
      }
    }
  }

  least
}

// Returns the least CV of any plan, on populations that are too large for least_cvs. More draws
// never hurt, so it takes every band whole, and tries every start for every end.
pub fn best_cv(sizes: [Int], goal: Goal) -> F64 {
  ordered = sizes.sorted()
  min_units = draws_to_hear_back(sizes.size, goal)

  // least[end][k] is the least variance of the first `end` units, in at most k bands.
  var least = List.filled(sizes.size + 1, List.filled(goal.max_bands + 1, F64.infinity()))
  least[0].fill(0.0)
  for end in 1..=sizes.size {
    if ordered.get(end) == ordered[end - 1] { continue }
    var sum: i128 = 0, squares: i128 = 0
    for start in reverse 0..end {
      units = end - start
      sum += ordered[start]
      squares += i128(ordered[start]) * ordered[start]
      if units < min_units { continue }

      spread = F64(units * squares - sum * sum) / F64(max(units - 1, 1))
      last = (spread + goal.noise * goal.noise * F64(squares)) * (1.0 / goal.response_rate - 1.0)
      for k in 1..=goal.max_bands {
        least[end][k] = min(least[end][k], least[start][k - 1] + last)
      }
    }
  }

  least[sizes.size][goal.max_bands].sqrt() / F64(sizes.sum())
}

// Returns the fewest draws that give an exact total, or none if no cuts can. It tries every start
// for every end.
pub fn exact_draws(sizes: [Int], goal: Goal) -> Int? {
  ordered = sizes.sorted()
  min_units = draws_to_hear_back(sizes.size, goal)
  edges =
    List.filled_by(sizes.size + 1, at => at).filter(at => ordered.get(at - 1) != ordered.get(at))

  // least[end][k] is the fewest draws for the units before edges[end], in at most k bands.
  var least = List.filled(edges.size, List.filled(goal.max_bands + 1, sizes.size + 1))
  least[0].fill(0)
  for end in 1..edges.size {
    for start in 0..end {
      last = exact_band_draws(ordered[edges[start]..edges[end]], min_units, goal) else continue
      for k in 1..=goal.max_bands {
        least[end][k] = min(least[end][k], least[start][k - 1] + last)
      }
    }
  }

  fewest = least[edges.size - 1][goal.max_bands]
  if fewest <= sizes.size { fewest } else { none }
}

// A band's variance is 0 if S² + noise² M is, or if all of its units are asked and answer.
fn exact_band_draws(ordered: [Int], min_units: Int, goal: Goal) -> Int? {
  units = ordered.size
  if units < min_units { return none }
  if ordered.first() == ordered.last() and (goal.noise == 0.0 or ordered[0] == 0) {
    var draws = min(max(min_units, goal.min_draws), units)
    while F64(units) / F64(draws) > F64(goal.max_weight) { draws += 1 }
    return draws
  }

  if goal.response_rate == 1.0 { units } else { none }
}

// Returns the standard deviation of measurement / size over its mean, leaving out sizes of 0.
pub fn noise_of(pairs: [(Int, F64)]) -> F64 {
  ratios = pairs.filter(pair => pair.0 != 0).map(pair => pair.1 / F64(pair.0))
  mean = ratios.sum() / F64(ratios.size)
  (ratios.map(ratio => (ratio - mean).powi(2)).sum() / F64(ratios.size - 1)).sqrt() / mean
}
