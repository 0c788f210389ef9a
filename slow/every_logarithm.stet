// Checks the error bound of each of the three logarithms, for every float from 1/2 to 2. Any other
// float has the same error as one of these, in a larger logarithm.

import parallel
import /core/binary32 { Unpacked }
import /core/interval { Interval }
import /core/quick
import /core/rough
import /core/series

const ln_2: Interval = series.ln_2(128)

const names: List<Text> = ["quick.log2", "rough.log2", "rough.fine_log2"]

// The share of its bound that each logarithm's error takes, for the worse of the two floats that
// have this significand.
fn shares(significand: Int) -> [F64; 3] {
  precise = series.ln_ratio(significand, 1 << 23, 128).div(ln_2)
  fraction = precise.low.shr(128 - 94).to_i128() else panic("it's less than 1")
  var worst = [0.0; 3]
  for exponent in -1..=0 {
    bits = u32(((126 + exponent) << 23) + significand)
    truth = fraction + i128(exponent) * (1 << 94)
    error = quick.log2(Unpacked { significand, exponent }) - truth
    if error != 0 {
      worst[0] = max(worst[0], (F64(error) / F64(truth)).abs().ldexp(58) / 3.0)
    }

    worst[1] = max(worst[1], absolute_error(rough.log2(bits), 55, truth).ldexp(42))
    worst[2] = max(worst[2], absolute_error(rough.fine_log2(bits), 61, truth).ldexp(55))
  }

  worst
}

// The truth has 94 places.
fn absolute_error(estimate: Int, places: Int, truth: i128) -> F64 {
  F64((i128(estimate) << (94 - places)) - truth).abs().ldexp(-94)
}

fn main() -> u8 {
  all_shares = parallel.filled_by(1 << 23, fraction => shares((1 << 23) + fraction))
  var status: u8 = 0
  for i, name in names {
    share = all_shares.map(three => three[i]).max() else panic("the list isn't empty")
    Console.print("The worst error of {name} is {share.to_fixed(3)} of its bound.")
    if share >= 1.0 { status = 1 }
  }

  status
}
