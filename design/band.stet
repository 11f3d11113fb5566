// A band of units that's sampled by itself, and the exact variance that it adds to the total.

import big { Integer }
import ./fraction { Fraction, Ratio, ratio_product, ratio_sum }
import ./sums { Sums, scatter_of, squares_of }

pub type Band {
  // Indexes into the list of sizes that the plan was made for, in order.
  pub readonly units: List<Int>,
  // The size of each of those units.
  pub readonly sizes: List<Int>,
  // How many of them are drawn.
  pub readonly draws: Int,
  sums: Sums,
} where sizes.size == units.size
  claim 1 <= @draws <= @units.size
  claim @sums.are_of(@sizes)

// This is N (S² + noise² M).
pub spec fn spread_of(sizes: [Int], noise: Ratio) -> Ratio {
  ratio_sum(
    Ratio { top: scatter_of(sizes), bottom: max(sizes.size - 1, 1) },
    ratio_product(ratio_product(noise, noise), Ratio { top: squares_of(sizes), bottom: 1 }),
  )
}

// This is N² (S² + noise² M) (1 / (n r) - 1 / N), for n draws from N units at response rate r.
pub spec fn band_variance(sizes: [Int], draws: Int, rate: Ratio, noise: Ratio) -> Ratio {
  ratio_product(spread_of(sizes, noise), Ratio {
    top: sizes.size * rate.bottom - draws * rate.top,
    bottom: draws * rate.top,
  })
}

// This is noise² (1 / r - 1) times the sum of the squared sizes.
pub spec fn noise_floor_of(sizes: [Int], rate: Ratio, noise: Ratio) -> Ratio {
  ratio_product(ratio_product(noise, noise), Ratio {
    top: squares_of(sizes) * (rate.bottom - rate.top),
    bottom: rate.top,
  })
}

pub fn new(all_sizes: [Int], units: [Int], draws: Int) -> Band {
  proved require 1 <= draws <= units.size and every unit in units { 0 <= unit < all_sizes.size }

  claim result.units == units and result.draws == draws
  claim every at, unit in units { result.sizes[at] == all_sizes[unit] }

  sizes = units.map(unit => all_sizes[unit])
  sums = Sums(sizes)
  Band { units, sizes, draws, sums }
}

// Returns a band of the whole population, which is how a simple random sample sees it.
pub fn of_everyone(sizes: [Int], draws: Int) -> Band {
  proved require 1 <= draws <= sizes.size

  claim result.sizes == sizes
    and result.draws == draws
    and result.units == range_list(0, sizes.size)

  new(sizes, List.filled_by(sizes.size, unit => unit), draws)
}

pub fn Band.smallest(self) -> Int { @sizes.min() else never }

pub fn Band.largest(self) -> Int { @sizes.max() else never }

// Says whether the band is taken whole, so that each of its units is certain to be in the sample.
pub fn Band.is_certain(self) -> Bool { @draws == @units.size }

// Returns how many of the band's units each draw stands for, if all of them answer.
pub fn Band.weight(self) -> F64 { F64(@units.size) / F64(@draws) }

// Returns the variance of the band's estimated total.
pub fn variance(band: Band, rate: Fraction, noise: Fraction) -> Fraction {
  require rate.top.sign() > 0

  claim result.ratio() == band_variance(band.sizes, band.draws, rate.ratio(), noise.ratio())

  variance_from(band.sums, band.draws, rate, noise)
}

// Returns the variance that a band would have, if its sizes had these sums.
pub fn variance_from(sums: Sums, draws: Int, rate: Fraction, noise: Fraction) -> Fraction {
  require draws >= 1, rate.top.sign() > 0

  claim every sizes: [Int] {
    if sums.are_of(sizes) {
      result.ratio() == band_variance(sizes, draws, rate.ratio(), noise.ratio())
    }
  }

  answers = rate.top.mul_int(draws)
  unheard = rate.bottom.mul_int(sums.count).sub(answers)

  // This gives the same fraction, and small plans spend much of their time here.
  if noise.is_whole_zero() {
    return Fraction(sums.scatter.mul(unheard), answers.mul_int(max(sums.count - 1, 1)))
  }

  spread(sums, noise).times(Fraction(unheard, answers))
}

fn spread(sums: Sums, noise: Fraction) -> Fraction {
  claim every sizes: [Int] {
    if sums.are_of(sizes) { result.ratio() == spread_of(sizes, noise.ratio()) }
  }

  from_sizes = Fraction(sums.scatter, Integer.from_int(max(sums.count - 1, 1)))
  from_sizes.plus(noise.times(noise).times(Fraction.whole(sums.squares)))
}

// Returns the variance that noise leaves when every unit is asked, however they're cut into bands.
pub fn noise_floor(sums: Sums, rate: Fraction, noise: Fraction) -> Fraction {
  require rate.top.sign() > 0

  claim every sizes: [Int] {
    if sums.are_of(sizes) {
      result.ratio() == noise_floor_of(sizes, rate.ratio(), noise.ratio())
    }
  }

  noise.times(noise).times(Fraction(sums.squares.mul(rate.bottom.sub(rate.top)), rate.top))
}
