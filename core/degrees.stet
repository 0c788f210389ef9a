// The y of x^y, in the two forms that core/careful.stet works with.

import ../proofs/divisors { gcd, lowest_terms }
import ../proofs/true_power { Ratio }
import ./binary32 { FloatDegree, degree_bits }

pub type Degree = float(FloatDegree) | fraction(Fraction)

pub spec fn Degree.ratio(self) -> Ratio {
  claim result.top != 0 and result.units().abs() <= 1 << (225 + degree_bits)

  match self {
    :float(float) => {
      proof binary32.degree_is_bounded(float)
      float.ratio()
    }
    :fraction(fraction) => {
      proof fraction_is_bounded(fraction.ratio())
      fraction.ratio()
    }
  }
}

pub inline fn Degree.is_negative(self) -> Bool {
  claim result == (@ratio().top < 0)

  match self {
    :float(float) => float.is_negative
    :fraction(fraction) => fraction.numerator < 0
  }
}

// A fraction of two i32s that isn't zero. Moving its sign up can make either part 2^31.
pub type Fraction {
  pub readonly numerator: Int where -(1 << 31) <= it <= 1 << 31,
  pub readonly denominator: Int where 1 <= it <= 1 << 31,
}
  // It's in lowest terms, which the test for exactness relies on.
  claim @numerator != 0 and gcd(@numerator.abs(), @denominator) == 1

pub spec fn Fraction.ratio(self) -> Ratio { Ratio { top: @numerator, bottom: @denominator } }

pub fn Fraction.new(numerator: i32, denominator: i32) -> Fraction {
  require numerator != 0, denominator != 0
  claim never panics
  claim result.ratio() == lowest_terms(numerator, denominator)

  (top, bottom) = (Int(numerator) * Int(denominator).sign(), Int(denominator).abs())
  common = top.abs().gcd(bottom)
  proof divisors.gcd_is_greatest(top.abs(), bottom, common)
  prove common == gcd(top.abs(), bottom)
  proof divisors.gcd_leaves_nothing(top.abs(), bottom)
  prove (top / common).abs() == top.abs() / common
  Fraction { numerator: top / common, denominator: bottom / common }
}

proof fn fraction_is_bounded(y: Ratio) {
  require y.top.abs() <= 1 << 31
  claim y.units().abs() <= 1 << (225 + degree_bits)
}
