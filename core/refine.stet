// The slow path, for a power that's very near a boundary and isn't on it.

import ./binary32 { Degree, Unpacked, fraction_bits }
import ./estimate { Estimate }
import ./rounding { Truncated }
import ./series

// Estimates x^y with twice as many 64-bit words each time, until an estimate settles.
// The power has to be between 2^-199 and 2^200, and not a boundary. Then it's some way from the
// nearest one, and the range shrinks toward nothing, so the loop ends.
pub fn truncated_power(x: Unpacked, y: Degree, first_words: Int = 2) -> Truncated {
  require first_words >= 1

  var words = first_words
  loop {
    if estimate_power(x, y, words).settle() is some(power) { return power }
    words *= 2
  }
}

// Estimates x^y as 2^whole * e^(fraction * ln 2), where whole + fraction = y log2 x.
pub fn estimate_power(x: Unpacked, y: Degree, words: Int) -> Estimate {
  require words >= 1

  places = 64 * words
  ln_2 = series.ln_2(places)
  log2_x = series.ln_ratio(x.significand, 1 << fraction_bits, places).div(ln_2).add_int(x.exponent)
  log2_power = log2_x.mul_int(y.signed_significand()).scale(y.size.exponent - fraction_bits)
  whole = log2_power.low.shr(places).to_int() else panic("y log2 x is under 2^40")
  power = series.exp(log2_power.add_int(-whole).mul(ln_2))

  // Every boundary is a whole number of an Estimate's units, so rounding the ends outward to those
  // units brings none inside. The ±1 is because an Estimate's range leaves out its ends.
  spare = places - estimate.places
  Estimate {
    low: power.low.sub_int(1).shr(spare).to_int() else panic("the power is scaled to about 1..2"),
    high: power.high.shr(spare).add_int(1).to_int() else panic("the power is scaled to about 1..2"),
    exponent: whole,
  }
}
