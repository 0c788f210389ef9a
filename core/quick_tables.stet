// The quick estimate's constants, each rounded to the nearest unit. The compiler works them out
// with core/series.stet. "Qn" means an integer that counts units of 2^-n.

import ./interval { Interval }
import ./series

// Each table divides its range into 2^8 steps.
pub const step_bits = 8
pub const steps = 1 << step_bits

// About 1 / (1 + i/256), in Q31. The first is exactly 1, and the last is exactly 1/2.
pub const reciprocals: [u32; steps + 1] = tabulate(i => u32(reciprocal(i)))

// -log2(reciprocals[i]), in Q94. The first is exactly 0, and the last is exactly 1.
pub const logarithms: [i128; steps + 1] = tabulate(i => logarithm(i))

// 2^((i + 1/2) / 256), in Q61.
pub const powers: [Int; steps] = tabulate(i => power(i))

// Taylor's series for -log2(1 - z) / z, in Q62.
pub const log2_terms: [Int; 6] = tabulate(i => log2_term(i + 1))

// Taylor's series for (2^r - 1) / r, in Q62.
pub const exp2_terms: [Int; 4] = tabulate(i => exp2_term(i + 1))

const working_places = 128
const ln_2: Interval = series.ln_2(working_places)

fn tabulate<T: Plain, n>(entry: fn(Int) -> T) -> [T; n] {
  var entries = [entry(0); n]
  for i in 1..n { entries[i] = entry(i) }
  entries
}

fn reciprocal(i: Int) -> Int { ((steps << 32) / (steps + i) + 1) / 2 }

fn logarithm(i: Int) -> i128 {
  nearest(series.ln_ratio(1 << 31, reciprocal(i), working_places).div(ln_2), 94)
}

fn power(i: Int) -> Int {
  Int(nearest(series.exp(ln_2.mul_int(2 * i + 1).div_int(2 * steps)), 61))
}

fn log2_term(n: Int) -> Int {
  Int(nearest(interval.whole(1, working_places).div(ln_2).div_int(n), 62))
}

fn exp2_term(n: Int) -> Int {
  var term = ln_2
  for k in 2..=n { term = term.mul(ln_2).div_int(k) }
  Int(nearest(term, 62))
}

fn nearest(value: Interval, places: Int) -> i128 {
  halves = value.low.shr(working_places - places - 1).to_i128() else panic("no constant is over 2")
  (halves + 1) / 2
}
