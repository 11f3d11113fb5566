// Shares whole numbers of draws among bands whose cuts are already chosen.
//
// It works by putting a price on variance, counted in draws. Each band then takes the draws that
// cost it least, by itself, and the price is raised until the variance is low enough.

import ../design/goal { Rules }
import ../design/precision { least_float }
import ./frame { Group, counts_are_at_most_units, covers, max_units, units_in }

// A candidate for a plan. Its variance is in floats, so it still has to be checked exactly.
pub type Design {
  pub readonly bands: List<Group>,
  pub readonly draws: List<Int>,
  pub readonly variance: F64,
} where draws.size == bands.size
  claim can_be_drawn(@bands, @draws)

// Says that there's a band, and that no total of their draws can overflow.
spec fn are_usable(bands: [Group]) -> Bool { bands.size >= 1 and units_in(bands) <= max_units }

spec fn can_be_drawn(bands: [Group], draws: [Int]) -> Bool {
  are_usable(bands)
    and draws.size == bands.size
    and every at, band in bands { 1 <= draws[at] <= band.units }
}

// Says that each band has at least the fewest draws that it may, and no more than it has units.
pub spec fn Design.has_allowed_draws(self, rules: Rules) -> Bool {
  every at, band in @bands { rules.allows(@draws[at], band.units) }
}

// Says that a plan can be made from this design, though it may not meet the target.
pub spec fn Design.fits(self, sizes: [Int], rules: Rules) -> Bool {
  covers(@bands, sizes) and @bands.size <= rules.max_bands and @has_allowed_draws(rules)
}

pub fn Design.new(bands: [Group], take draws: List<Int>, rules: Rules) -> Design {
  proved require can_be_drawn(bands, draws)

  claim identical(result.bands, bands) and result.draws == draws

  var sum = 0.0
  for at, band in bands { sum += variance(summary(band, rules), draws[at], rules) }
  Design { bands, draws, variance: sum }
}

pub fn Design.at_price(bands: [Group], price: F64, rules: Rules) -> Design {
  proved require are_usable(bands)

  claim identical(result.bands, bands) and result.has_allowed_draws(rules)

  Design(bands, bands.map(band => draws_at(price, summary(band, rules), rules)), rules)
}

// Returns the least variance that these bands allow. Each is taken whole, unless its units are
// sure to measure alike.
pub fn Design.fullest(bands: [Group], rules: Rules) -> Design {
  proved require are_usable(bands)

  Design.at_price(bands, F64.max_value(), rules)
}

// Returns the size at which each band but the first starts.
pub fn Design.cuts(self) -> List<Int> { @bands[1..].map(band => band.lowest) }

pub fn Design.total_draws(self) -> Int {
  claim result == @draws.sum() and 0 <= result <= units_in(@bands)

  proof counts_are_at_most_units(@bands, @draws)
  @draws.sum()
}

pub fn Design.is_better_than(self, other: Design) -> Bool {
  (@total_draws(), @variance) < (other.total_draws(), other.variance)
}

// All that a band's variance needs to know of its sizes and their noise. It's worked out once for
// a band that's tried at many prices.
pub data Summary { units: Int, spread: F64 } where units >= 1

pub fn summary(band: Group, rules: Rules) -> Summary {
  Summary { units: band.units, spread: band.noisy_spread(rules.noise) }
}

// This is band_variance in floats, arranged so that no two floats are subtracted.
pub fn variance(band: Summary, draws: Int, rules: Rules) -> F64 {
  require 1 <= draws <= band.units

  unheard = F64(band.units - draws) + F64(draws) * rules.nonresponse_rate
  band.spread * unheard / (F64(draws) * rules.response_rate)
}

// Returns the allowed number of draws for which draws + price * variance is least.
pub fn draws_at(price: F64, band: Summary, rules: Rules) -> Int {
  claim rules.allows(result, band.units)

  // One more draw than n removes worth / (n (n + 1)) of cost, and adds 1.
  worth = price * band.spread * F64(band.units) / rules.response_rate
  ((worth + 0.25).sqrt() - 0.5).ceil().to_int_clamped(rules.min_draws_for(band.units), band.units)
}

// Returns the variance that Design.at_price would have, without making the design.
fn variance_at(price: F64, bands: [Summary], rules: Rules) -> F64 {
  var sum = 0.0
  for band in bands { sum += variance(band, draws_at(price, band, rules), rules) }
  sum
}

// Returns the design of these bands that has the fewest draws and a variance of at most limit, or
// none if even taking them whole isn't enough.
pub fn allocate(bands: [Group], limit: F64, rules: Rules) -> Design? {
  proved require are_usable(bands)

  claim if result is some(design) {
    identical(design.bands, bands) and design.has_allowed_draws(rules)
  }

  if Design.fullest(bands, rules).variance > limit { return none }
  summaries = bands.map(band => summary(band, rules))
  price = least_float(0.0, F64.max_value(), price => variance_at(price, summaries, rules) <= limit)

  // Several bands may gain a draw at that same price, and the limit may not need them all.
  enough = Design.at_price(bands, price, rules)
  var design = Design.at_price(bands, price.nextafter(0.0), rules)
  for at, draws in enough.draws {
    if design.variance <= limit { break }
    var raised = design.draws
    raised[at] = draws
    design = Design(bands, raised, rules)
  }

  design
}
