// The last and slowest estimate, for a power that's very near a boundary and isn't on it.

part refine_steps

import big
import ../proofs/arithmetic { product_is_bounded }
import ../proofs/logarithm { ln, ln_grows, ln_of_ratio, ln_slope }
import ../true_power { Ratio, compare_power, is_moderate, is_within, ln_of_units }
import ./binary32 { Unpacked, fraction_bits }
import ./estimate { Estimate }
import ./exact
import ./exponent_y { ExponentY }
import ./interval { Interval, is_ceiling, is_floor, is_offset, is_product, is_quotient }
import ./rounding { Truncated }
import ./series { grain, last_place, ln_of, nearly_holds, slack }

// With more, an interval's places wouldn't fit in a Size.
type Words = Int where 1 <= it <= 1 << 50

// Some number of 25 significant bits differs from x^y by at most 2^-bits of itself.
spec fn is_near_boundary(x: Unpacked, y: ExponentY, bits: Int) -> Bool {
  any number: Truncated { is_near(x, y, number, bits) }
}

spec fn is_near(x: Unpacked, y: ExponentY, number: Truncated, bits: Int) -> Bool {
  boundary = number.significand << (225 - 24 + number.exponent)
  is_within(x.units(), y.ratio(), boundary, big.power(2, bits))
}

// Estimates x^y with twice as many 64-bit words each time, until an estimate settles.
// The power can't be a boundary. Then it's some way from the nearest one, and the range shrinks
// toward nothing, so the loop ends.
pub fn truncated_power(x: Unpacked, y: ExponentY, first_words: Words = 2) -> Truncated {
  proved require is_moderate(x.units(), y.ratio())
  proved require exact.is_no_boundary(x.units(), y.ratio())
  claim never panics except [out_of_words, "deep recursion"]
  claim result.is_of_power(x.units(), y.ratio())

  var words = first_words
  loop {
    decreases (1 << 50) - words

    range = estimate_power(x, y, words)
    proof estimate.settles_to_power(range, x, y.ratio())
    if range.settle() is some(power) { return power }
    words = Words.of(2 * words) else out_of_words(x, y, words)
  }
}

// No machine has the memory to get this far. Every `never panics` above lets this function off, so
// each call of it has to prove that the power deserves it.
pub fn out_of_words(x: Unpacked, y: ExponentY, words: Int) -> never {
  proved require exact.is_no_boundary(x.units(), y.ratio())
  proved require words > 1 << 49 and is_near_boundary(x, y, 32 * words)

  panic("the power is too near a boundary to tell its side")
}

// Estimates x^y as 2^whole * e^(fraction * ln 2), where whole + fraction = y log2 x.
pub fn estimate_power(x: Unpacked, y: ExponentY, words: Words) -> Estimate {
  proved require is_moderate(x.units(), y.ratio())
  claim never panics except ["deep recursion"]
  claim result.encloses_power(x.units(), y.ratio())

  // At least half of its bits are good, so enough words settle any power that isn't a boundary.
  claim if words >= 2 and result.settle() is none { is_near_boundary(x, y, 32 * words) }

  places = 64 * words
  ln_2 = series.ln_2(places)
  ln_significand = series.ln_ratio(x.significand, 1 << fraction_bits, places)
  spec logs = nearest_logs(x, ln_significand, ln_2)
  proof ln_2_is_bounded(ln_2)
  quotient = ln_significand.div(ln_2)
  log2_x = quotient.add_int(x.exponent)
  proof log2_x_holds(x, ln_significand, ln_2, quotient, log2_x)

  log2_power = times_y(log2_x, y)
  proof log2_power_holds(y, logs, log2_x, log2_power)

  floor = log2_power.low.shr(places)
  proof whole_is_moderate(x, y, logs, log2_power, floor.value())
  whole = floor.to_int() else panic("the power is moderate")
  fraction = log2_power.add_int(-whole)
  proof offset_holds(
    fraction,
    log2_power,
    -whole,
    y.ratio().top * logs.x,
    y.ratio().bottom * logs.two,
  )
  u = fraction.mul(ln_2)
  proof u_holds(y.ratio(), logs, whole, fraction, ln_2, u)
  proof big.bit_size_at_most(u.most(), places)
  power = series.exp(u)

  // Every boundary is a whole number of an Estimate's units, so rounding the ends outward to those
  // units brings none inside. The ±1 is because an Estimate's range leaves out its ends.
  spare = places - estimate.places
  low = power.low.sub_int(1).shr(spare)
  high = power.high.shr(spare).add_int(1)
  proof ends_are_outside(x, y, logs, u, power, whole, low.value(), high.value())
  proof if words >= 2 {
    power_is_narrow(fraction, ln_2, u, power, words)
    power_starts_by_two(fraction, ln_2, u, power)
    unsettled_is_near(x, y, logs, u, power, whole, low.value(), high.value())
  }

  Estimate {
    low: low.to_int() else panic("the power is scaled to about 1..2"),
    high: high.to_int() else panic("the power is scaled to about 1..2"),
    exponent: whole,
  }
}

fn times_y(range: Interval, y: ExponentY) -> Interval {
  claim is_times_y(result, range, y)

  match y {
    :float(float) =>
      range.mul_int(float.signed_significand()).scale(float.size.exponent - fraction_bits)
    :fraction(fraction) => range.mul_int(fraction.numerator).div_int(fraction.denominator)
  }
}
