// Exact fractions, so that rounding never decides whether a plan meets its target.

import big { Integer }

pub type Fraction { pub readonly top: Integer, pub readonly bottom: Integer }
  claim @bottom.value() > 0

// What a Fraction is in a claim. Neither is ever reduced to its lowest terms.
pub spec data Ratio { top: Int, bottom: Int }

pub spec fn Fraction.ratio(self) -> Ratio {
  claim result.bottom > 0

  Ratio { top: @top.value(), bottom: @bottom.value() }
}

pub spec fn ratio_sum(a: Ratio, b: Ratio) -> Ratio {
  Ratio { top: a.top * b.bottom + b.top * a.bottom, bottom: a.bottom * b.bottom }
}

pub spec fn ratio_product(a: Ratio, b: Ratio) -> Ratio {
  Ratio { top: a.top * b.top, bottom: a.bottom * b.bottom }
}

pub spec fn ratio_is_at_most(a: Ratio, b: Ratio) -> Bool { a.top * b.bottom <= b.top * a.bottom }

// The decimal that a finite x prints as.
pub spec fn written(x: F64) -> Ratio {
  claim result.bottom > 0

  (digits, exponent) = x.decimal_digits() else return Ratio { top: 0, bottom: 1 }
  Ratio { top: digits * big.power(10, exponent), bottom: big.power(10, -exponent) }
}

pub fn Fraction.new(take top: Integer, take bottom: Integer) -> Fraction {
  require bottom.sign() > 0

  claim result.ratio() == Ratio { top: (old top).value(), bottom: (old bottom).value() }

  Fraction { top, bottom }
}

pub fn Fraction.whole(take n: Integer) -> Fraction {
  claim result.ratio() == Ratio { top: (old n).value(), bottom: 1 }

  Fraction(n, Integer.from_int(1))
}

// Returns the decimal that x prints as. So 0.1 is a tenth, and not the float that's nearest to one.
pub fn Fraction.as_written(x: F64) -> Fraction {
  claim result.ratio() == written(x)

  (digits, exponent) = x.decimal_digits() else panic("only a finite number has digits")
  ten = Integer.from_int(10)
  Fraction(ten.pow(max(exponent, 0)).mul_int(digits), ten.pow(max(-exponent, 0)))
}

// A response rate, which a variance is divided by.
pub type Rate = Fraction where it.top.sign() > 0

pub fn Fraction.of_rate(rate: F64) -> Rate {
  claim result.ratio() == written(rate)

  fraction = Fraction.as_written(rate)
  if fraction.top.sign() <= 0 { panic("a response rate is above 0") }
  fraction
}

pub fn Fraction.plus(self, other: Fraction) -> Fraction {
  claim result.ratio() == ratio_sum(@ratio(), other.ratio())

  Fraction(@top.mul(other.bottom).add(other.top.mul(@bottom)), @bottom.mul(other.bottom))
}

pub fn Fraction.times(self, other: Fraction) -> Fraction {
  claim result.ratio() == ratio_product(@ratio(), other.ratio())

  Fraction(@top.mul(other.top), @bottom.mul(other.bottom))
}

// Says whether this is 0 / 1, which is how 0.0 is written.
pub fn Fraction.is_whole_zero(self) -> Bool {
  claim result == (@ratio() == Ratio { top: 0, bottom: 1 })

  @top.is_zero() and @bottom.to_int() == 1
}

pub fn Fraction.is_at_most(self, other: Fraction) -> Bool {
  claim result == ratio_is_at_most(@ratio(), other.ratio())

  @top.mul(other.bottom).compare(other.top.mul(@bottom)) <= 0
}

// Returns the nearest float, which is infinity if the fraction is too large for one.
pub fn Fraction.to_float(self) -> F64 { @top.divide_to_float(@bottom) else F64.infinity() }

// Returns the float that's nearest to this over a divisor above 0, or infinity as to_float does.
pub fn Fraction.divide_to_float(self, divisor: Fraction) -> F64 {
  @top.mul(divisor.bottom).divide_to_float(@bottom.mul(divisor.top)) else F64.infinity()
}
