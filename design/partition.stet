// Sorts units into bands by their sizes. A unit is its index in the list of sizes.

// Each cut is the size at which a new band starts, so there's one more band than there are cuts.
fn band_of(size: Int, cuts: [Int]) -> Int { cuts.count(cut => cut <= size) }

// Returns the units of each band, from the band of the smallest to that of the largest.
pub fn partition(sizes: [Int], cuts: [Int]) -> List<List<Int>> {
  claim result.size == cuts.size + 1
  claim every units in result { is_set_of_units(units, sizes) }
  claim every band, units in result {
    every unit, size in sizes { units.has(unit) == (band == cuts.count(cut => cut <= size)) }
  }

  claim every band, units in result { units.size == units_in_band(band, sizes, cuts) }

  var bands = List.filled(cuts.size + 1, List<Int>())
  for next, size in sizes {
    invariant every units in bands { is_set_of_units(units, sizes[..next]) }
    invariant every band, units in bands {
      every unit in 0..next { units.has(unit) == (band == band_of(sizes[unit], cuts)) }
    }

    bands[band_of(size, cuts)].push(next)
  }

  bands
}

pub spec fn units_in_band(band: Int, sizes: [Int], cuts: [Int]) -> Int {
  sizes.count(size => cuts.count(cut => cut <= size) == band)
}

// Says that these units exist, and are in order with no repeats.
pub spec fn is_set_of_units(units: [Int], sizes: [Int]) -> Bool {
  (every unit in units { 0 <= unit < sizes.size })
    and (every j in 0..units.size {
      every i in 0..j { units[i] < units[j] }
    })
}
