// Cuts log2 and exp2 into pieces, and fits a short polynomial to each. It runs at build time.
//
// A piece is a polynomial in w, which goes from 0 to 1 across it. Its terms start with the constant
// one, and count units of 2^-100.

import ./interval { Interval }
import ./series

pub const places = 100

const ln_2: i128 = low_end(series.ln_2(places))
const log2_e: i128 = low_end(interval.whole(1, places).div(series.ln_2(places)))

// With 256 pieces or more, the terms of Taylor's series after this one are under 2^-82.
const taylor_degree = 9

// Returns the series of log2(1 + (i + w) / count), for each i below `count`.
pub fn of_log2(count: Int) -> List<List<i128>> {
  chain(count, 0, (i, n, before) => {
    if n == 1 { log2_e / (count + i) } else { -before * (n - 1) / (n * (count + i)) }
  })
}

// Returns the series of 2^((i + w) / count), for each i below `count`.
pub fn of_exp2(count: Int) -> List<List<i128>> {
  // Each factor keeps 62 places, so that the product fits.
  chain(count, 1 << places, (_, n, before) => (((before >> 38) * (ln_2 >> 38)) >> 24) / (n * count))
}

// Each piece starts where the last one ended. `term` gives a piece's nth term from the one before.
fn chain(count: Int, first: i128, term: fn(Int, Int, i128) -> i128) -> List<List<i128>> {
  require count >= 256

  var pieces = List<List<i128>>(), start = first
  for i in 0..count {
    var terms: List<i128> = [start]
    for n in 1..=taylor_degree { terms.push(term(i, n, terms[n - 1])) }
    start = terms.sum()
    pieces.push(terms)
  }

  pieces
}

// Shortens a piece to one term for each item of `term_places`, which is how many binary places that
// term keeps.
//
// This is Chebyshev's economization. Whatever is dropped or rounded off the term in w^n goes as a
// multiple of the nth Chebyshev polynomial, so the lower terms make up for all but 2 / 4^n of it.
pub fn fit(take terms: List<i128>, term_places: [Int]) -> List<Int> {
  var kept = List.filled(term_places.size, 0)
  for n in reverse 0..terms.size {
    var dropped = terms[n]
    if n < kept.size {
      spare = places - term_places[n]
      kept[n] = Int(((dropped >> (spare - 1)) + 1) >> 1)
      dropped -= i128(kept[n]) << spare
    }

    // This is the ratio of each of that polynomial's terms to the one above it.
    for k in reverse 0..n {
      dropped = -dropped * (k + 1) * (2 * k + 1) / (2 * (n + k) * (n - k))
      terms[k] -= dropped
    }
  }

  kept
}

fn low_end(value: Interval) -> i128 { value.low.to_i128() else panic("no constant is over 2") }
