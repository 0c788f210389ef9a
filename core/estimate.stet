// The one test that every estimate of a power has to pass, whether it's quick or refined.

import ../true_power { Ratio, compare_power, orders_agree }
import ./binary32 { Unpacked }
import ./rounding { Truncated }

// The binary places of an estimate's ends.
pub const places = 61

// A number that lies strictly between low * 2^(exponent - 61) and high * 2^(exponent - 61).
// Its maker picks the exponent that puts the ends at about 2^61 to 2^62.
pub data Estimate { low: Int, high: Int, exponent: Int where -200 <= it <= 200 } where low < high

// That number is x^y, where x counts units of 2^-225.
pub spec fn Estimate.encloses_power(self, x: Int, y: Ratio) -> Bool {
  twos = 225 - places + @exponent
  twos >= 0
    and @low >= 0
    and compare_power(x, y, @low << twos) > 0
    and compare_power(x, y, @high << twos) < 0
}

// Returns the number's first 25 bits, if the whole range agrees on them. It's none if the range has
// a boundary in it, or lies outside 2^61 to 2^62.
pub inline fn Estimate.settle(self) -> Truncated? {
  spec gap = 1 << 37

  claim if result is some(number) {
    number.significand * gap <= @low
      and @high <= (number.significand + 1) * gap
      and number.exponent == @exponent
      and not number.is_boundary
  }

  claim if result is none {
    not (1 << 61 <= @low < 1 << 62) or (@low / gap + 1) * gap < @high
  }

  significand = @low >> (places - 24)
  if significand != (@high - 1) >> (places - 24) or not (1 << 24 <= significand < 1 << 25) {
    return none
  }

  Truncated { significand, exponent: @exponent, is_boundary: false }
}

pub proof fn settles_to_power(range: Estimate, x: Unpacked, y: Ratio) {
  require range.encloses_power(x.units(), y)
  claim if range.settle() is some(power) { power.is_of_power(x.units(), y) }

  if range.settle() is some(power) {
    twos = 225 - places + range.exponent
    (below, above) = (power.significand << 37, (power.significand + 1) << 37)
    shift_of_sum(37, twos)
    orders_agree(x.units(), y, below << twos, range.low << twos)
    orders_agree(x.units(), y, range.high << twos, above << twos)
  }
}
