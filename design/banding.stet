// Turns the search's designs, which only count units, into bands that hold them.

import ../search/allocate { Design }
import ../search/frame { cuts_match, units_add_up }
import ./band { Band }
import ./partition { partition, units_in_band }
import ./promises { divides, variance_for }
import ./saving { simple_variance }
import ./survey { Survey }

pub fn bands_for(design: Design, survey: Survey) -> List<Band> {
  proved require design.fits(survey.sizes, survey.rules)

  spec sizes = survey.sizes

  claim divides(result, sizes) and result.size == design.bands.size
  claim result.sum(band => band.draws) <= sizes.size
  claim every at, band in result {
    band.draws == design.draws[at] and band.units.size == design.bands[at].units
  }

  cuts = design.cuts()
  proof cuts_match(design.bands, sizes, cuts)
  proof units_add_up(design.bands, sizes, 0, design.bands.size)
  bands_of(cuts, design.draws, survey.sizes)
}

fn bands_of(cuts: [Int], draws: [Int], sizes: [Int]) -> List<Band> {
  require draws.size == cuts.size + 1
  proved require every at, count in draws { 1 <= count <= units_in_band(at, sizes, cuts) }

  claim divides(result, sizes)
  claim result.map(band => band.draws) == draws
  claim every at, band in result { band.units.size == units_in_band(at, sizes, cuts) }

  members = partition(sizes, cuts)
  bands = List.filled_by(members.size, at => band.new(sizes, members[at], draws[at]))
  prove every unit, size in sizes { bands[cuts.count(cut => cut <= size)].units.has(unit) }
  bands
}

// Returns the one band of a simple random sample.
pub fn simple_bands(draws: Int, survey: Survey) -> List<Band> {
  proved require 1 <= draws <= survey.sizes.size

  claim divides(result, survey.sizes) and result.size == 1
  claim result[0].sizes == survey.sizes and result[0].draws == draws
  claim variance_for(result, survey.goal) == simple_variance(survey.sizes, draws, survey.goal)

  [band.of_everyone(survey.sizes, draws)]
}
