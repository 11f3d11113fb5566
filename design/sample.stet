// Draws the sample that a plan describes, and weights it.

import random
import ./band { Band }

pub data Pick {
  unit: Int,
  // An index into the plan's bands.
  band: Int,
  // How many of the band's units this one stands for.
  weight: F64,
}

pub type Sample {
  // These are in order of band, and then of unit. Their weights suppose that every one answers, so
  // use `reweight` if some don't.
  pub readonly picks: List<Pick>,
  units_in_band: List<Int>,
}
  claim has_no_unit_twice(@picks) and is_weighted(@picks, @units_in_band)

// How many units each band of the plan holds.
pub spec fn Sample.band_sizes(self) -> [Int] { @units_in_band }

pub spec fn has_no_unit_twice(picks: [Pick]) -> Bool {
  every j in 0..picks.size {
    every i in 0..j { picks[i].unit != picks[j].unit }
  }
}

pub spec fn picks_in(band: Int, picks: [Pick]) -> Int { picks.count(pick => pick.band == band) }

// Says that every band has picks, and that they share its units equally among their weights.
pub spec fn is_weighted(picks: [Pick], units_in_band: [Int]) -> Bool {
  (every band in 0..units_in_band.size { picks_in(band, picks) >= 1 })
    and (every pick in picks {
      0 <= pick.band < units_in_band.size
        and identical(pick.weight, F64(units_in_band[pick.band]) / F64(picks_in(pick.band, picks)))
    })
}

// So the weights don't tilt a total. A band's come to the units that it holds, but for rounding.
pub proof fn weights_add_up(picks: [Pick], units_in_band: [Size]) {
  require is_weighted(picks, units_in_band)

  claim every pick in picks {
    units = F64(units_in_band[pick.band])
    (pick.weight * F64(picks_in(pick.band, picks)) - units).abs() <= 1e-15 * (units + 1.0)
  }
}

// The first case holds a unit, and the second an index into the plan's bands.
pub type InvalidResponse = not_drawn(Int) | silent_band(Int)

pub InvalidResponse is Shown {
  fn text(self) -> Text {
    match self {
      :not_drawn(unit) => "unit {unit} answered, but it isn't in the sample"
      :silent_band(band) => "nobody in band {band} answered, so its total can't be estimated"
    }
  }
}

// Returns the picks that answered, with weights that make them stand for their whole bands. The
// units may come in any order, and one that's listed twice counts once.
pub fn Sample.reweight(self, answered: [Int]) -> List<Pick> fails InvalidResponse {
  spec kept = @picks.filter(pick => answered.has(pick.unit))
  spec is_all_drawn = every unit in answered {
    any pick in @picks { pick.unit == unit }
  }

  // It only refuses a unit that wasn't drawn, or a band with no answer, and it says which.
  claim succeeds
    == (is_all_drawn and every band in 0..@band_sizes().size { picks_in(band, kept) >= 1 })
  claim if fails :not_drawn(unit) {
    answered.has(unit) and every pick in @picks { pick.unit != unit }
  }

  claim if fails :silent_band(band) { 0 <= band < @band_sizes().size and picks_in(band, kept) == 0 }

  // Just the picks that answered come back, each once, and together they stand for every unit.
  claim if succeeds {
    result.size == kept.size
      and every at, pick in result { pick.unit == kept[at].unit and pick.band == kept[at].band }
  }

  claim if succeeds {
    has_no_unit_twice(result) and is_weighted(result, @band_sizes())
  }

  drawn = Set.of(@picks.map(pick => pick.unit))
  if answered.first_where(unit => not drawn.has(unit)) is some(unit) { fail :not_drawn(unit) }

  heard = Set.of(answered)
  respondents = @picks.filter(pick => heard.has(pick.unit))
  var answers = List.filled(@units_in_band.size, 0)
  for at, pick in respondents {
    invariant every band, count in answers { count == picks_in(band, respondents[..at]) }

    answers[pick.band] += 1
  }

  // Carrying on would leave that band's units out of the total, with nothing to show it.
  if answers.find(0) is some(band) { fail :silent_band(band) }
  respondents.map(pick => {
    Pick { ..pick, weight: F64(@units_in_band[pick.band]) / F64(answers[pick.band]) }
  })
}

pub spec fn has_no_repeats(units: [Int]) -> Bool {
  every j in 0..units.size {
    every i in 0..j { units[i] != units[j] }
  }
}

// Says that no unit is in two bands, or twice in one.
pub spec fn are_disjoint(bands: [Band]) -> Bool {
  (every band in bands { has_no_repeats(band.units) })
    and (every upper in 0..bands.size {
      every lower in 0..upper {
        every unit in bands[lower].units { not bands[upper].units.has(unit) }
      }
    })
}

// Says that the picks are just what the bands ask for.
pub spec fn follows(picks: [Pick], bands: [Band]) -> Bool {
  (every pick in picks {
    0 <= pick.band < bands.size and bands[pick.band].units.has(pick.unit)
  }) and (every at, band in bands { picks_in(at, picks) == band.draws })
}

pub proof fn certain_units_are_drawn(picks: [Pick], bands: [Band]) {
  require follows(picks, bands), has_no_unit_twice(picks)

  claim every at, band in bands {
    if band.draws == band.units.size {
      every unit in band.units {
        any pick in picks { pick.unit == unit }
      }
    }
  } by {
    pigeonhole(picks.filter(pick => pick.band == at), pick => pick.unit, band.units)
  }
}

pub fn draw(bands: [Band], seed: Int) -> Sample {
  proved require are_disjoint(bands)

  claim follows(result.picks, bands)
  claim result.band_sizes() == bands.map(band => band.units.size)

  var rng = random.new(seed), picks = List<Pick>()
  for at, band in bands {
    invariant has_no_unit_twice(picks) and follows(picks, bands[..at])
    invariant every pick in picks { identical(pick.weight, bands[pick.band].weight()) }

    weight = band.weight()
    picks.append(draw_units(band, edit rng).map(unit => Pick { unit, band: at, weight }))
  }

  Sample { picks, units_in_band: bands.map(band => band.units.size) }
}

fn draw_units(band: Band, edit rng: random.Rng) -> List<Int> {
  proved require has_no_repeats(band.units)

  claim result.size == band.draws and has_no_repeats(result)
  claim every unit in result { band.units.has(unit) }

  rng.sample(band.units, band.draws).sorted()
}
