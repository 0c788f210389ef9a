// The exponent y of x^y, in the two forms that core/careful.stet works with. A plain `exponent`,
// here and elsewhere, is a float's power of two.

import ../proofs/divisors
import ../true_power { Ratio, gcd, lowest_terms, ratio_of }
import ./binary32 { Unpacked }

pub type ExponentY = float(FloatY) | fraction(Fraction)

pub spec fn ExponentY.ratio(self) -> Ratio {
  claim result.top != 0 and result.units().abs() <= 1 << (225 + huge_y_exponent)

  match self {
    :float(float) => {
      proof float_is_bounded(float)
      float.ratio()
    }
    :fraction(fraction) => {
      proof fraction_is_bounded(fraction.ratio())
      fraction.ratio()
    }
  }
}

pub inline fn ExponentY.is_negative(self) -> Bool {
  claim result == (@ratio().top < 0)

  match self {
    :float(float) => float.is_negative
    :fraction(fraction) => fraction.numerator < 0
  }
}

// A float y that's nearer to zero than 2^32. With any larger one, the power of every x but ±1 is
// far outside the range of floats.
pub data FloatY { size: Unpacked, is_negative: Bool } where size.exponent < huge_y_exponent

pub const huge_y_exponent = 32

pub spec fn FloatY.units(self) -> Int {
  if @is_negative { -@size.units() } else { @size.units() }
}

pub spec fn FloatY.ratio(self) -> Ratio { ratio_of(@units()) }

pub inline fn FloatY.signed_significand(self) -> Int {
  // An `if` would be a branch, and often a hard one to predict.
  @size.significand * (1 - 2 * Int(@is_negative))
}

// A fraction of two i32s that isn't zero. Moving its sign up can make either part 2^31.
pub type Fraction {
  pub readonly numerator: Int where -(1 << 31) <= it <= 1 << 31,
  pub readonly denominator: Int where 1 <= it <= 1 << 31,
}
  // It's in lowest terms, which the test for exactness relies on.
  claim @numerator != 0 and gcd(@numerator.abs(), @denominator) == 1

pub spec fn Fraction.ratio(self) -> Ratio { Ratio { top: @numerator, bottom: @denominator } }

pub fn Fraction.new(numerator: i32, denominator: i32) -> Fraction {
  require numerator != 0, denominator != 0
  claim never panics
  claim result.ratio() == lowest_terms(numerator, denominator)

  (top, bottom) = (Int(numerator) * Int(denominator).sign(), Int(denominator).abs())
  common = top.abs().gcd(bottom)
  proof divisors.gcd_is_greatest(top.abs(), bottom, common)
  prove common == gcd(top.abs(), bottom)
  proof divisors.gcd_leaves_nothing(top.abs(), bottom)
  prove (top / common).abs() == top.abs() / common
  Fraction { numerator: top / common, denominator: bottom / common }
}

proof fn float_is_bounded(y: FloatY) {
  claim y.ratio().units().abs() <= 1 << (225 + huge_y_exponent)

  shift_of_sum(202 + y.size.exponent, 31 - y.size.exponent)
  mul_monotonic(1, 1 << (31 - y.size.exponent), 1 << (202 + y.size.exponent))
}

proof fn fraction_is_bounded(y: Ratio) {
  require y.top.abs() <= 1 << 31
  claim y.units().abs() <= 1 << (225 + huge_y_exponent)
}
