// Checks the quick logarithm's error bound for every float from 1/2 to 2. Any
// other float has the same error as one of these, in a larger logarithm.

import parallel
import /core/binary32 { Unpacked }
import /core/interval { Interval }
import /core/quick
import /core/series

const ln_2: Interval = series.ln_2(128)

// The worse relative error of the two floats that have this significand.
fn relative_error(significand: Int) -> F64 {
  precise = series.ln_ratio(significand, 1 << 23, 128).div(ln_2)
  fraction = precise.low.shr(128 - 94).to_i128() else panic("it's less than 1")
  var worst = 0.0
  for exponent in -1..=0 {
    truth = fraction + i128(exponent) * (1 << 94)
    error = quick.log2(Unpacked { significand, exponent }) - truth
    if error != 0 { worst = max(worst, (F64(error) / F64(truth)).abs()) }
  }

  worst
}

fn main() -> u8 {
  errors = parallel.filled_by(1 << 23, fraction => relative_error((1 << 23) + fraction))
  share = (errors.max() else panic("the list isn't empty")).ldexp(58) / 3.0
  Console.print("The worst error is {share.to_fixed(3)} of the bound.")
  if share < 1.0 { 0 } else { 1 }
}
