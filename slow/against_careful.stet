// Compares billions of whole calls with core/careful.stet, which takes none of the fast paths:
// random pairs, and then every float to each of several powers and fractions. The directions take
// turns.

import crpow { Rounding }
import parallel
import random
import /core/careful
import /tests/operands { random_pair }

const exponents: List<F32> = [
  1.0, 2.0, 3.0, 4.0, -1.0, 7.0, 0.5, 1.5, 0.2857, -5.255, 63.9, 500_000.0,
]

const fractions: List<(i32, i32)> = [(1, 3), (2, 7), (-5, 3), (8191, 128)]

const batches = 512
const batch_size = 1 << 23

// Describes the first of a batch of pairs on which the two differ.
fn first_failure(batch: Int, pair: fn(Int) -> (u32, u32)) -> Text? {
  for i in 0..batch_size {
    (x, y) = pair(i)
    direction = Rounding.all[(batch + i) % 5]
    if crpow.pow_bits(x, y, direction) != careful.power(x, y, direction) {
      return "Wrong for the bits {x.hex(8)} and {y.hex(8)}, rounded {direction}."
    }
  }

  none
}

fn random_failure(batch: Int) -> Text? {
  var rng = random.new(batch)
  first_failure(batch, _ => {
    (x, y) = random_pair(edit rng)
    (x.bits(), y.bits())
  })
}

fn fraction_failure(batch: Int, p: i32, q: i32) -> Text? {
  for i in 0..batch_size {
    (x, direction) = (u32(batch * batch_size + i), Rounding.all[(batch + i) % 5])
    if crpow.pow_fraction_bits(x, p, q, direction) != careful.fraction_power(x, p, q, direction) {
      return "Wrong for the bits {x.hex(8)} and {p}/{q}, rounded {direction}."
    }
  }

  none
}

fn main() -> u8 {
  var outcomes = parallel.filled_by(batches, random_failure)
  for y in exponents {
    outcomes += parallel.filled_by(batches, batch => {
      first_failure(batch, i => (u32(batch * batch_size + i), y.bits()))
    })
  }

  for (p, q) in fractions {
    outcomes += parallel.filled_by(batches, batch => fraction_failure(batch, p, q))
  }

  failures = outcomes.filter_map(failure => failure)
  for failure in failures { Console.print(failure) }
  if not failures.is_empty() { return 1 }
  Console.print("Every power agrees.")
  0
}
