// Searches for the census that meets a limit at the least response rate.
//
// A census needs a rate that's high enough for its variance, and high enough that its smallest band
// is allowed. A higher min_units raises the first and lowers the second, so the best one is where
// they cross, and it's found by bisection.

import ../design/goal { Rules, draws_to_hear_back }
import ../design/precision { least_float }
import ./allocate { Design }
import ./census
import ./frame { Frame }
import ./grids { grid_size }

// On fewer sizes than this, a census of the whole frame takes no longer than those of the grids.
const large_frame = 16 * grid_size

// Returns the census that needs the least rate, if that's above the goal's.
pub fn find(frame: Frame, limit: F64, rules: Rules) -> Design {
  proved require rules.min_units <= frame.sizes.size

  claim result.fits(frame.sizes, rules)

  var best = first_guess(frame, limit, rules)
  improve(edit best, frame, limit, rules)
  best
}

// Gets close on small grids, so that a large frame seldom takes more than one census of its own.
fn first_guess(frame: Frame, limit: F64, rules: Rules) -> Design {
  proved require rules.min_units <= frame.sizes.size

  claim result.fits(frame.sizes, rules)

  var best = Design.fullest(frame.split_at([0]), rules)
  if frame.size <= large_frame { return best }

  improve(edit best, frame.coarsened(grid_size), limit, rules)
  for zoom in grids.zooms(frame) {
    improve(edit best, grids.around(best, frame, zoom), limit, rules)
  }

  best
}

// Replaces `best` if the cuts that a grid offers need a lower rate.
fn improve(edit best: Design, grid: Frame, limit: F64, rules: Rules) {
  proved require best.fits(grid.sizes, rules) and rules.min_units <= grid.sizes.size

  claim best.fits(grid.sizes, rules)

  // Only a min_units in this range could do better. If `best` is close, the first one settles it.
  var least = rate_for(best, limit, rules)
  var from = min_units_at(least.nextafter(0.0), rules), to = rules.min_units
  var min_units = from
  while from <= to {
    // Each pass tries a min_units that's in the range, so the range shrinks.
    invariant from > to or from <= min_units <= to
    decreases to - from

    found = census.find(grid, 0.0, Rules { ..rules, min_units })
    rate = rate_for(found, limit, rules)
    if rate <= least { (least, best) = (rate, found) }

    // No bands this large can do with a lower rate than this census's variance needs. If that rate
    // allows smaller bands, only they can do better. Otherwise only larger ones can.
    allowed = min_units_at(rate_for_variance(found, limit, rules), rules)
    if allowed < min_units {
      to = min_units - 1
    } else {
      (from, to) = (min_units + 1, min(to, allowed))
    }

    from = max(from, min_units_at(least.nextafter(0.0), rules))
    min_units = from + (to - from) / 2
  }
}

fn rate_for(design: Design, limit: F64, rules: Rules) -> F64 {
  max(rate_for_bands(design, rules), rate_for_variance(design, limit, rules))
}

// Returns the least rate that allows a design's smallest band, or the goal's if that's higher.
pub fn rate_for_bands(design: Design, rules: Rules) -> F64 {
  smallest = design.bands.map(band => band.units).min() else never
  least = least_float(0.0, 1.0, rate => min_units_at(rate, rules) <= smallest)
  max(least, rules.response_rate)
}

// Returns the rate r at which a census's variance, (1 - r) / r times its spreads, is the limit.
fn rate_for_variance(design: Design, limit: F64, rules: Rules) -> F64 {
  spread = design.bands.map(band => band.noisy_spread(rules.noise)).sum()
  if spread == 0.0 { 0.0 } else { spread / (spread + limit) }
}

// A rate that's below the goal's is of no use, so it counts as the goal's.
fn min_units_at(response_rate: F64, rules: Rules) -> Int {
  draws_to_hear_back(max(response_rate, rules.response_rate), rules.silence_risk, rules.min_units)
}
