// Times pow_fraction over grids of a million floats, beside pow with the float nearest each
// fraction.

import crpow { Rounding }
import random { Rng }
import /tests/hard_cases

const cells = 1_000_000
const rounds = 20

fn grid(cell: fn(edit Rng) -> F64) -> List<F32> {
  var rng = random.new(1), values = List<F32>.filled(cells, 0.0)
  for edit value in values { value = F32(cell(edit rng)) }
  values
}

// The least time that a call took in any sweep, in nanoseconds.
fn best_time(xs: [F32], power: fn(F32) -> F32) -> F64 {
  var results = List<F32>.filled(xs.size, 0.0), best = F64.infinity()
  for _ in 0..rounds {
    start = Clock.monotonic()
    for i, x in xs { results[i] = power(x) }
    best = min(best, (Clock.monotonic() - start).float_seconds())

    // This keeps the results from being optimized away.
    if results.any(value => value > 1.0e30) { panic("no power here is that large") }
  }

  1.0e9 * best / F64(xs.size)
}

fn compare(
  name: Str,
  xs: [F32],
  numerator: i32,
  denominator: i32,
  direction: Rounding = :nearest_even,
) {
  y = F32(F64(numerator) / F64(denominator))
  exact = best_time(xs, x => crpow.pow_fraction(x, numerator, denominator, direction).value())
  float = best_time(xs, x => crpow.pow(x, y, direction).value())
  label = "{name} {numerator}/{denominator}"
  Console.print(
    "{label.pad_end(36)} pow_fraction {exact.to_fixed(1).pad_start(7)} ns    pow {float.to_fixed(1).pad_start(5)} ns"
  )
}

fn main() {
  positives = grid((edit rng) => (36.541 * rng.float() - 19.931).exp2())
  signed = grid((edit rng) => 200.0 * rng.float() - 100.0)
  fractions: List<(i32, i32)> = [
    (1, 3),
    (2, 7),
    (-5, 3),
    (3, 2),
    (1, 1),
    (28_571, 100_000),
    (2_147_483_647, 2_147_483_646),
  ]
  for (numerator, denominator) in fractions {
    compare("positive", positives, numerator, denominator)
  }

  compare("either sign", signed, 1, 3)
  compare("either sign, upward", signed, -5, 3, :upward)
  compare("cubes", grid((edit rng) => F64(rng.between(2, 255).pow(3))), 1, 3)

  (x, numerator, denominator) = hard_cases.fractions[0]
  compare("refined", List.filled(100, F32.from_bits(x)), numerator, denominator)
}
