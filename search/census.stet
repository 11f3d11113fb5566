// Finds the cuts that leave the least variance when every unit is asked. If that's still too much,
// no plan can meet the target, so this search has to be exhaustive.
//
// Such a census has a variance of (1 - r) / r times the sum of its bands' spreads. The least sum is
// found by dynamic programming, with a layer for each band that's allowed. Noise adds the same to
// every census, so it has no say in the cuts.

import ../design/goal { Rules }
import ./allocate { Design }
import ./frame { Frame, are_starts }

// Rounding moves a band's spread by well under this share of it.
const rounding = 1e-12

// For each position, the least spread of all that's before it, and where its last band then starts.
// A start that equals the position means that the layer before did as well.
type Layer { spreads: List<F64>, starts: List<Int> }

spec fn leads_back(starts: [Int], size: Int) -> Bool {
  starts.size == size + 1 and every end, start in starts { 0 <= start <= end }
}

// Positions from first to last, including both.
type Range { first: Int, last: Int }

// Returns a census whose variance is at most limit, or if there's none, the one that comes closest.
pub fn find(frame: Frame, limit: F64, rules: Rules) -> Design {
  proved require rules.min_units <= frame.sizes.size

  claim result.fits(frame.sizes, rules)

  var spreads = List.filled(frame.size + 1, F64.infinity()), history = List<List<Int>>()
  spreads[0] = 0.0
  var best = Design.fullest(frame.split_at([0]), rules)
  if best.variance <= limit { return best }

  var first_end = 1
  while frame.span(0, first_end).units < rules.min_units {
    decreases frame.size - first_end

    first_end += 1
  }

  for bands in 1..=rules.max_bands {
    // Nothing follows the last band, so it can only end in one place.
    ends = Range {
      first: if bands == rules.max_bands { frame.size } else { first_end },
      last: frame.size,
    }

    var layer = Layer { spreads, starts: List.filled_by(frame.size + 1, position => position) }
    layer.fill(ends, Range { first: 0, last: frame.size - 1 }, spreads, frame, rules.min_units)
    if layer.spreads == spreads { break }

    spreads = take layer.spreads
    history.push(take layer.starts)
    best = Design.fullest(frame.split_at(trace_back(history, frame.size)), rules)
    if best.variance <= limit { break }
  }

  best
}

fn trace_back(history: [List<Int>], size: Int) -> List<Int> {
  proved require size >= 1
    and history.size >= 1
    and every layer in history { leads_back(layer, size) }

  claim are_starts(result, size) and result.size <= history.size

  var starts = List<Int>(), end = size

  // The first layer has nothing to choose, since the first band starts at 0.
  for layer in reverse history[1..] {
    invariant every start in starts { 0 < start < size and end <= start }
    invariant every i in 1..starts.size { starts[i] < starts[i - 1] }

    if 0 < layer[end] < end { starts.push(layer[end]) }
    end = layer[end]
  }

  [0] + starts.reversed()
}

// Finds the best last band for each of `ends`, given that it begins at one of `starts`.
//
// The best start never moves back as the end moves on, so the middle end's start bounds those on
// either side. That's because spread obeys the quadrangle inequality. Take m units, one more that's
// u below their mean, and one that's v above it. Adding both raises the spread by at least
// 2 u v / (m + 1) more than the two raise it separately.
//
// If the middle band ends in a lone giant, rounding can hide which start is best, and the bands
// that end before the giant would notice. So they keep every start that might be. A band that ends
// later holds the giant too, or starts after all of those.
fn Layer.fill(edit self, ends: Range, starts: Range, before: [F64], frame: Frame, min_units: Int) {
  proved require leads_back(@starts, frame.size) and @spreads.size == before.size == frame.size + 1
  proved require 0 <= starts.first <= starts.last
    and starts.first < ends.first
    and ends.last <= frame.size
  decreases ends.last - ends.first + 1

  claim leads_back(@starts, frame.size) and @spreads.size == before.size

  if ends.first > ends.last { return }
  end = (ends.first + ends.last) / 2
  last = min(starts.last, end - 1)
  var band = frame.span(last, end), least = F64.infinity()
  var best = starts.first, last_contender = starts.first
  for start in reverse starts.first..last + 1 {
    invariant band.units == frame.units_between(min(start, last), end)

    if start < last { band = frame.at(start).join(band) }
    spread = before[start] + band.spread()
    if band.units >= min_units and spread < least {
      if spread + rounding * band.spread() < least { last_contender = start }
      (least, best) = (spread, start)
    }
  }

  if least < @spreads[end] {
    @spreads[end] = least
    @starts[end] = best
  }

  earlier_starts = Range { ..starts, last: last_contender }
  @fill(Range { ..ends, last: end - 1 }, earlier_starts, before, frame, min_units)
  @fill(Range { ..ends, first: end + 1 }, Range { ..starts, first: best }, before, frame, min_units)
}
