// Draws the sample that a plan describes, and weights it.

import random
import ./band { Band }

pub data Pick {
  unit: Int,
  // An index into the plan's bands.
  band: Int,
  // How many of the band's units this one stands for.
  weight: F64,
}

pub type Sample {
  // These are in order of band, and then of unit. Their weights suppose that every one answers, so
  // use `reweight` if some don't.
  pub readonly picks: List<Pick>,
  units_in_band: List<Int>,
}

// The first case holds a unit, and the second an index into the plan's bands.
pub type InvalidResponse = not_drawn(Int) | silent_band(Int)

pub InvalidResponse is Shown {
  fn text(self) -> Text {
    match self {
      :not_drawn(unit) => "unit {unit} answered, but it isn't in the sample"
      :silent_band(band) => "nobody in band {band} answered, so its total can't be estimated"
    }
  }
}

// Returns the picks that answered, with weights that make them stand for their whole bands. The
// units may come in any order, and one that's listed twice counts once.
pub fn Sample.reweight(self, answered: [Int]) -> List<Pick> fails InvalidResponse {
  drawn = Set.of(@picks.map(pick => pick.unit))
  if answered.first_where(unit => not drawn.has(unit)) is some(unit) { fail :not_drawn(unit) }

  heard = Set.of(answered)
  respondents = @picks.filter(pick => heard.has(pick.unit))
  var answers = List.filled(@units_in_band.size, 0)
  for pick in respondents { answers[pick.band] += 1 }

  // Carrying on would leave that band's units out of the total, with nothing to show it.
  if answers.find(0) is some(band) { fail :silent_band(band) }
  respondents.map(pick => {
    Pick { ..pick, weight: F64(@units_in_band[pick.band]) / F64(answers[pick.band]) }
  })
}

pub spec fn has_no_repeats(units: [Int]) -> Bool {
  every j in 0..units.size {
    every i in 0..j { units[i] != units[j] }
  }
}

// Says that the picks are just what the bands ask for, and that no band has given a unit twice.
pub spec fn follows(picks: [Pick], bands: [Band]) -> Bool {
  (every pick in picks {
    0 <= pick.band < bands.size and bands[pick.band].units.has(pick.unit)
  })
    and (every at, band in bands { picks.count(pick => pick.band == at) == band.draws })
    and (every j in 0..picks.size {
      every i in 0..j {
        picks[i].band != picks[j].band or picks[i].unit != picks[j].unit
      }
    })
}

pub fn draw(bands: [Band], seed: Int) -> Sample {
  proved require every band in bands { has_no_repeats(band.units) }

  claim follows(result.picks, bands)

  var rng = random.new(seed), picks = List<Pick>()
  for at, band in bands {
    weight = band.weight()
    picks.append(draw_units(band, edit rng).map(unit => Pick { unit, band: at, weight }))
  }

  Sample { picks, units_in_band: bands.map(band => band.units.size) }
}

fn draw_units(band: Band, edit rng: random.Rng) -> List<Int> {
  proved require has_no_repeats(band.units)

  claim result.size == band.draws and has_no_repeats(result)
  claim every unit in result { band.units.has(unit) }

  rng.sample(band.units, band.draws).sorted()
}
