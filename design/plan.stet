// Makes a plan. The search only proposes cuts and draws. They're applied and judged here.

import ../search/allocate { Design }
import ../search/frame { Frame }
import ../search/search
import ./band { Band }
import ./fraction { Fraction }
import ./goal { Goal, InvalidInput, Rules }
import ./partition { is_set_of_units, partition }
import ./precision { is_within, total_variance }
import ./unreachable { Unreachable }

// The search's variances are floats, and are well within this share of the exact ones.
const rounding = 1e-12

pub type Plan {
  // These go from the smallest sizes to the largest.
  pub readonly bands: List<Band>,
  // The predicted CV of the estimated total, which is at most the target.
  pub readonly cv: F64,
}

// Returns how many units the plan asks, including those that are certain.
pub fn Plan.draws(self) -> Int { @bands.sum(band => band.draws) }

// Says that the bands hold just these units with their sizes, that each unit is in exactly one, and
// that all of a band's sizes are below all of the next one's. So equal sizes share a band.
pub spec fn divides(bands: [Band], sizes: [Int]) -> Bool {
  (every band in bands { is_set_of_units(band.units, sizes) })
    and (every band in bands {
      every at, unit in band.units { band.sizes[at] == sizes[unit] }
    })
    and (every unit in 0..sizes.size {
      any band in bands { band.units.has(unit) }
    })
    and (every upper in 0..bands.size {
      every lower in 0..upper {
        every a in bands[lower].units {
          every b in bands[upper].units { sizes[a] < sizes[b] }
        }
      }
    })
}

pub fn make(sizes: [Int], goal: Goal) -> Plan fails InvalidInput | Unreachable {
  claim if succeeds { divides(result.bands, sizes) }
  claim if succeeds {
    variance = total_variance(result.bands, Fraction.as_written(goal.response_rate).ratio())
    is_within(variance, Fraction.as_written(goal.cv).ratio(), sizes.sum())
  }

  rules = Rules.of(sizes, goal)
  total = band.total(sizes)
  rate = Fraction.as_written(goal.response_rate)
  limit = precision.allowed_variance(goal.cv, total).to_float()
  frame = Frame.of_sizes(sizes)
  census = search.starting_census(frame, limit * (1.0 - rounding), rules)

  // The generous limit admits a design that hits the target exactly. If it admits one that just
  // misses, the strict limit is safe. If nothing meets that, only the census is left.
  for margin in [rounding, -rounding] {
    design = search.fewest_draws(frame, census, limit * (1.0 + margin), rules) else break
    bands = bands_of(design, sizes)
    variance = precision.variance(bands, rate)
    if precision.meets(variance, goal.cv, total) {
      return Plan { bands, cv: precision.cv_of(variance, total) }
    }
  }

  bands = bands_of(census, sizes)
  variance = precision.variance(bands, rate)
  if not precision.meets(variance, goal.cv, total) { fail unreachable.explain(bands, total, goal) }
  Plan { bands, cv: precision.cv_of(variance, total) }
}

fn bands_of(design: Design, sizes: [Int]) -> List<Band> {
  claim divides(result, sizes)

  cuts = design.bands[1..].map(group => group.lowest)
  members = partition(sizes, cuts)
  bands = List.filled_by(members.size, at => band.new(sizes, members[at], design.draws[at]))
  prove every unit, size in sizes { bands[cuts.count(cut => cut <= size)].units.has(unit) }
  bands
}
