// Finds the cuts that leave the least variance when every unit is asked. If that's still too much,
// no plan can meet the target, so this search has to be exhaustive.
//
// Such a census has a variance of (1 - r) / r times the sum of its bands' spreads. The least sum is
// found by dynamic programming, with a layer for each band that's allowed.

import ../design/goal { Rules }
import ./allocate { Design }
import ./frame { Frame, Group, spread_factor }

// For each position, the least spread of all that's before it, and where its last band then starts.
// A start that equals the position means that the layer before did as well.
type Layer { spreads: List<F64>, starts: List<Int> }

// Positions from first to last, including both.
type Range { first: Int, last: Int }

// Returns a census whose variance is at most limit, or if there's none, the one that comes closest.
pub fn find(frame: Frame, limit: F64, rules: Rules) -> Design {
  var spreads = List.filled(frame.size + 1, F64.infinity()), history = List<List<Int>>()
  spreads[0] = 0.0
  var best = Design.fullest(frame.split_at([0]), rules)
  if best.variance <= limit { return best }

  var first_end = 1
  while frame.span(0, first_end).units < rules.min_units {
    decreases frame.size - first_end

    first_end += 1
  }

  for bands in 1..=rules.max_bands {
    // Nothing follows the last band, so it can only end in one place.
    ends = Range {
      first: if bands == rules.max_bands { frame.size } else { first_end },
      last: frame.size,
    }

    var layer = Layer { spreads, starts: List.filled_by(frame.size + 1, position => position) }
    layer.fill(ends, Range { first: 0, last: frame.size - 1 }, spreads, frame, rules.min_units)
    if layer.spreads == spreads { break }

    spreads = take layer.spreads
    history.push(take layer.starts)
    best = Design.fullest(frame.split_at(trace_back(history, frame.size)), rules)
    if best.variance <= limit { break }
  }

  best
}

fn trace_back(history: [List<Int>], size: Int) -> List<Int> {
  var starts = List<Int>(), end = size
  for layer in reverse history {
    if layer[end] < end { starts.push(layer[end]) }
    end = layer[end]
  }

  starts.reversed()
}

// Finds the best last band for each of `ends`, given that it begins at one of `starts`. It solves
// the middle end, and uses the answer to narrow the starts for the ends on either side.
fn Layer.fill(edit self, ends: Range, starts: Range, before: [F64], frame: Frame, min_units: Int) {
  decreases ends.last - ends.first + 1

  if ends.first > ends.last { return }
  end = (ends.first + ends.last) / 2
  (best, next) = solve(end, ends, starts, before, frame, min_units)
  if best.spread() < @spreads[end] {
    @spreads[end] = best.spread()
    @starts[end] = best.start
  }

  @fill(
    Range { ..ends, last: end - 1 },
    Range { ..starts, last: next.last },
    before,
    frame,
    min_units,
  )
  @fill(
    Range { ..ends, first: end + 1 },
    Range { ..starts, first: next.first },
    before,
    frame,
    min_units,
  )
}

// Returns the best last band for one of `ends`, with the first start that later ends need to try
// and the last that earlier ones do. It's apart from `fill` so that its list is freed before that
// recurses.
fn solve(
  end: Int,
  ends: Range,
  starts: Range,
  before: [F64],
  frame: Frame,
  min_units: Int,
) -> (Option, Range) {
  options = options_for(end, starts, before, frame, min_units)
  best = options.min_by(option => option.spread())
    else panic("a start is only dropped for one that's as good")
  longest = frame.span(best.start, ends.last)
  fewest = best.band.units - if ends.first < end { frame.span(ends.first, end).units } else { 0 }
  first = options.last_where(option => option.may_win_later(best, longest))?.start else best.start
  last = options.first_where(option => option.may_win_sooner(best, fewest))?.start else best.start
  (best, Range { first, last })
}

// A last band, and the least spread of all that's before it.
type Option { start: Int, band: Group, before: F64 }

fn Option.spread(self) -> F64 { @before + @band.spread() }

// Returns the bands that could finish at `end`, shortest first.
fn options_for(
  end: Int,
  starts: Range,
  before: [F64],
  frame: Frame,
  min_units: Int,
) -> List<Option> {
  last = min(starts.last, end - 1)
  var options = List<Option>(), band = frame.span(last, end)
  for start in reverse starts.first..=last {
    if start < last { band = frame.at(start).join(band) }
    if band.units >= min_units { options.push(Option { start, band, before: before[start] }) }
  }

  options
}

// If spread were just the sum of squares, the best start would never move back as the end moved on,
// since a longer band's lead in squares only grows. The factor N / (N - 1) can undo that near a
// giant, so the next two functions allow for the most that it could do.

// Says whether a later start could beat the best at an earlier end, where the best's band would
// still have at least `fewest` units.
fn Option.may_win_sooner(self, best: Option, fewest: Int) -> Bool {
  saved = (best.band.squares - @band.squares) * spread_factor(max(fewest, 2))
  @start > best.start and @before - best.before < saved
}

// Says whether an earlier start could beat the best at a later end, where the best's band would
// have grown to at most `longest`.
fn Option.may_win_later(self, best: Option, longest: Group) -> Bool {
  most_units = longest.units + @band.units - best.band.units
  added = (@band.squares - best.band.squares) * spread_factor(most_units)
  saved = longest.squares * (spread_factor(best.band.units) - spread_factor(@band.units))
  @start < best.start and @before - best.before + added < saved
}
