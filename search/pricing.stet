// Chooses cuts and draws together, by putting a price on variance.
//
// At a given price a band has a cost of its own, its draws plus the price of its variance. So the
// cheapest row of bands is a shortest path, and it's found exactly. What's left is to find the
// price.

import ../design/goal { Rules }
import ./allocate { Design, draws_at, summary, variance }
import ./frame { Frame, are_starts }

// A balance takes a dozen steps or so. This only stops one that rounding keeps from settling.
const max_steps = 100

// What it costs to cover a frame with bands, at one price.
pub type Costs {
  pub readonly price: F64,
  // bands[from][k] is for the band from that position that holds k + 1 groups.
  bands: List<List<F64>>,
  // rests[k][from] is the least for everything from that position on, in at most k bands. Layers
  // that would be the same as the last are left out.
  rests: List<List<F64>>,
}
  claim every from, costs in @bands { costs.size == @bands.size - from }
  claim @rests.size >= 1 and every rest in @rests { rest.size == @bands.size + 1 }

// The size of the frame that they're for.
pub spec fn Costs.frame_size(self) -> Int { @bands.size }

// The most bands that the cheapest cover can have.
pub spec fn Costs.max_bands(self) -> Int { @rests.size - 1 }

pub fn Costs.new(frame: Frame, price: F64, rules: Rules) -> Costs {
  claim result.frame_size() == frame.size and result.max_bands() <= rules.max_bands

  bands = List.filled_by(frame.size, from => band_costs(frame, from, price, rules))
  var rest = List.filled(frame.size, F64.infinity()) + [0.0]
  var rests: List<List<F64>> = [rest]
  for _ in 0..rules.max_bands {
    next = List.filled_by(frame.size, from => least_sum(bands[from], rest[from + 1..])) + [0.0]
    if next == rest { break }
    rests.push(next)
    rest = next
  }

  Costs { price, bands, rests }
}

fn band_costs(frame: Frame, from: Int, price: F64, rules: Rules) -> List<F64> {
  proved require 0 <= from < frame.size

  claim result.size == frame.size - from

  var costs = List<F64>(), band = frame.at(from)
  for last in from..frame.size {
    invariant band.units == frame.units_between(from, max(last, from + 1))

    if last > from { band = band.join(frame.at(last)) }
    summed = summary(band, rules)
    draws = draws_at(price, summed, rules)
    cost = F64(draws) + price * variance(summed, draws, rules)
    costs.push(if band.units >= rules.min_units { cost } else { F64.infinity() })
  }

  costs
}

fn least_sum(a: [F64], b: [F64]) -> F64 {
  require a.size == b.size

  var least = F64.infinity()
  for at, x in a {
    if x + b[at] < least { least = x + b[at] }
  }

  least
}

pub fn Costs.of_band(self, from: Int, to: Int) -> F64 {
  proved require 0 <= from < to <= @frame_size()

  @bands[from][to - from - 1]
}

pub fn Costs.of_rest(self, from: Int, max_bands: Int) -> F64 {
  proved require 0 <= from <= @frame_size() and max_bands >= 0

  @rests[min(max_bands, @rests.size - 1)][from]
}

fn Costs.cheapest(self, frame: Frame, rules: Rules) -> Design {
  proved require @frame_size() == frame.size and @max_bands() <= rules.max_bands

  claim result.fits(frame.sizes, rules)

  var starts: List<Int> = [0], from = 0

  // The last band that's allowed takes whatever is left.
  for bands_left in reverse 1..@rests.size - 1 {
    invariant are_starts(starts, frame.size) and starts.last() == from
    invariant starts.size <= max(@max_bands() - bands_left + 1, 1)

    ends = List.filled_by(frame.size - from, step => from + step + 1)
    from = ends.min_by(to => @of_band(from, to) + @of_rest(to, bands_left)) else never
    if from == frame.size { break }
    starts.push(from)
  }

  Design.at_price(frame.split_at(starts), @price, rules)
}

// Two designs on either side of the limit, and the costs at the price where they tie for cheapest.
pub data Balance { over: Design, within: Design, costs: Costs }

// Takes a design whose variance is over the limit, and one with more draws that's within it. While
// another is cheaper at the price where those two tie, it replaces the one on its side.
pub fn balance(
  frame: Frame,
  take over: Design,
  take within: Design,
  limit: F64,
  rules: Rules,
) -> Balance {
  require over.total_draws() < within.total_draws()
  proved require over.fits(frame.sizes, rules) and within.fits(frame.sizes, rules)

  claim result.over.fits(frame.sizes, rules) and result.within.fits(frame.sizes, rules)
  claim result.costs.frame_size() == frame.size

  var steps = 0
  loop {
    decreases max_steps - steps

    price = F64(within.total_draws() - over.total_draws()) / (over.variance - within.variance)
    costs = Costs(frame, price, rules)
    found = costs.cheapest(frame, rules)
    gain =
      F64(within.total_draws() - found.total_draws()) + price * (within.variance - found.variance)
    if found.variance <= limit { within = found } else { over = found }

    steps += 1
    if gain < 1e-6 or within.total_draws() <= over.total_draws() or steps >= max_steps {
      return Balance { over, within, costs }
    }
  }
}
