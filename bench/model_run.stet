// The load of a long model run: 200 time steps over a grid of a million floats. It prints a digest
// of the results and a count of each flag, and logs the time that each kind of sweep took.
//
// Its arguments, if it has any, are the fractional powers to use.

import crpow { Rounding }
import random { Rng }

const cells = 1_000_000
const time_steps = 200

type Sweep = fractional | varied | everyday | compound

table sweep_at(step_of_ten: Int) -> Sweep {
  0 or 3 or 5 or 8 => :fractional
  1 or 4 or 9      => :varied
  2 or 7           => :everyday
  else             => :compound
}

const usual_fractions: List<F32> = [0.2857, 2.2, 0.6666667, -5.255]
const everyday_powers: List<F32> = [2.0, 3.0, 4.0, -1.0, 0.5, 1.5]
const other_directions: List<Rounding> = [:nearest_away, :toward_zero, :upward, :downward]

data Flags { inexact: Int = 0, overflow: Int = 0, underflow: Int = 0 }

fn raise_all(xs: [F32], y: F32, direction: Rounding, edit results: [F32], edit flags: Flags) {
  for i, x in xs {
    power = crpow.pow(x, y, direction)
    results[i] = power.value()
    if power.inexact { flags.inexact += 1 }
    if power.overflow { flags.overflow += 1 }
    if power.underflow { flags.underflow += 1 }
  }
}

fn raise_each(xs: [F32], ys: [F32], direction: Rounding, edit results: [F32], edit flags: Flags) {
  for i, x in xs {
    power = crpow.pow(x, ys[i], direction)
    results[i] = power.value()
    if power.inexact { flags.inexact += 1 }
    if power.overflow { flags.overflow += 1 }
    if power.underflow { flags.underflow += 1 }
  }
}

fn grid(seed: Int, cell: fn(edit Rng) -> F64) -> List<F32> {
  var rng = random.new(seed), values = List<F32>.filled(cells, 0.0)
  for edit value in values { value = F32(cell(edit rng)) }
  values
}

fn everyday_cell(edit rng: Rng) -> F64 {
  if not rng.chance(0.1) { return 100.0 * rng.float() }
  F64(if rng.chance(0.5) { rng.below(2) } else { rng.between(2, 20) })
}

// One step in each ten uses another direction, and each kind of sweep gets its share of those.
fn direction_at(step: Int) -> Rounding {
  decade = step / 10
  if step % 10 == decade % 10 { other_directions[decade % 4] } else { :nearest_even }
}

fn main() {
  given = Env.args().map(arg => arg.to_f32() else panic("each argument is a power"))
  fractions = if given.is_empty() { usual_fractions } else { given }

  positives = grid(1, (edit rng) => (36.541 * rng.float() - 19.931).exp2())
  bases = grid(2, (edit rng) => 100.0 * rng.float())
  exponents = grid(3, (edit rng) => 20.0 * rng.float() - 10.0)
  sizes = grid(4, everyday_cell)
  signed = grid(5, (edit rng) => everyday_cell(edit rng) * F64(2 * rng.below(2) - 1))
  factors = grid(6, (edit rng) => 0.999 + 0.002 * rng.float())
  periods = grid(7, (edit rng) => F64(rng.between(1, 100_000)))

  var results = List<F32>.filled(cells, 0.0), flags = Flags {}, digest: u32 = 0
  var counts = [0; 4], times = [0s; 4]
  for step in 0..time_steps {
    (sweep, direction) = (sweep_at(step % 10), direction_at(step))
    turn = counts[Int(sweep)]
    start = Clock.monotonic()
    match sweep {
      :fractional =>
        raise_all(positives, fractions[turn % fractions.size], direction, edit results, edit flags)
      :varied => raise_each(bases, exponents, direction, edit results, edit flags)
      :everyday => {
        y = everyday_powers[turn % everyday_powers.size]
        xs = if y == y.floor() { signed[..] } else { sizes[..] }
        raise_all(xs, y, direction, edit results, edit flags)
      }
      :compound => raise_each(factors, periods, direction, edit results, edit flags)
    }

    times[Int(sweep)] += Clock.monotonic() - start
    counts[Int(sweep)] += 1
    digest = digest *% 31 +% sum_of_bits(results)
  }

  Console.print("digest {digest.hex(8)}, {flags}")
  for sweep in Sweep.all {
    each_call = 1.0e9 * times[Int(sweep)].float_seconds() / F64(counts[Int(sweep)] * cells)
    Log.line("{sweep}: {each_call.to_fixed(2)} ns a call")
  }
}

fn sum_of_bits(values: [F32]) -> u32 {
  var sum: u32 = 0
  for value in values { sum = sum +% value.bits() }
  sum
}
