import random
import /tests/operands { base, float_y, random_pair }
import ./quick
import ./refine
import ./series

const gap = unit / 2

fn roughly(x: F32, y: F32) -> u32? { power(x.bits(), y.bits(), :nearest_even) }

test "both logarithms keep their error bounds all along every row" {
  for step in 0..1 << 14 {
    for x in [binary32.one + u32(step << 9), binary32.one + u32(step << 9) + 511] {
      truth = quick.log2(binary32.unpack(x))
      expect (log2(x) - Int(truth >> (94 - 55))).abs() < 1 << (55 - 42)
      expect (fine_log2(x) - Int(truth >> (94 - 61))).abs() < 1 << (61 - 55)
    }
  }
}

test "log2 adds the exponent exactly" {
  exponent = each(-126..=127)
  expect log2(F32(1.7).ldexp(exponent).bits()) == log2(F32(1.7).bits()) + (exponent << 55)
}

test "fine_log2 adds the exponent exactly" {
  exponent = each(-2..=1)
  expect fine_log2(F32(1.7).ldexp(exponent).bits()) == fine_log2(F32(1.7).bits()) + (exponent << 61)
}

// A fitted quadratic is at its worst at the ends of its row, and a quarter of the way in from each.
test "the excess keeps its error bound at the worst points of every row" {
  ln_2 = series.ln_2(64)
  for row in 0..rows {
    for r in [0, 1 << 30, 3 << 30, (1 << 32) - 1] {
      t = (row << 32) + r
      precise = series.exp(ln_2.mul_int(t).scale(-41)).low.shr(64 - 41)
      truth = (precise.to_int() else panic("it's under 2")) - (1 << 41) - t
      expect (excess(t) - truth).abs() < 60
    }
  }
}

test "the true power is inside the estimate's range" {
  var rng = random.new(4), checked = 0
  for _ in 0..5000 {
    (x, y) = random_pair(edit rng)
    if roughly(x, y) is none { continue }

    t = log2_power(x.bits(), y.bits()) else panic("it was settled")
    fine = refine.estimate_power(base(x), float_y(y), 2)
    truth = (fine.low >> (61 - 41)) + ((fine.exponent - 1) << 41)
    expect (t + excess(t) - truth).abs() < error
    checked += 1
  }

  expect checked > 2000
}

test "a range may reach a boundary, but not hold it" {
  direction = each(Rounding.all)
  boundary = each(-gap, 0, gap, unit)
  expect settle(boundary, each(-error, 0, error - 1), direction) is none
  expect settle(boundary, each(-error - 1, error), direction) is not none
}

// For nearest_even, nearest_away, toward_zero, upward and downward.
fn steps_from_one(t: Int) -> List<u32> {
  Rounding.all.map(way => (settle(t, 0, way) else panic("not settled")) - binary32.one)
}

test "each direction picks its own neighbor" {
  expect steps_from_one(gap / 2) == [0, 0, 0, 1, 0]
  expect steps_from_one(gap + gap / 2) == [1, 1, 0, 1, 0]
}

test "an exact or halfway power is never settled" {
  for n in 1..=5792 {
    expect roughly(F32(n), 2.0) is none
    if n <= 4096 { expect roughly(F32(n * n), 0.5) is none }
  }
}

test "nearly every ordinary power is settled" {
  var rng = random.new(5), missed = 0
  for _ in 0..20_000 {
    if roughly(F32(100.0 * rng.float()), F32(20.0 * rng.float() - 10.0)) is none { missed += 1 }
  }

  // About 40 are expected.
  expect missed < 80
}

test "so is nearly every compounded factor" {
  var rng = random.new(8), missed = 0
  for _ in 0..20_000 {
    factor = F32(0.9999 + 0.0002 * rng.float())
    if roughly(factor, F32(rng.between(-500_000, 500_000))) is none { missed += 1 }
  }

  // About 50 are expected, since a few of the factors are 1.
  expect missed < 100
}

test "so is nearly every power of a short fraction" {
  var rng = random.new(16), missed = 0
  for _ in 0..20_000 {
    x = F32(100.0 * rng.float()).bits()
    (numerator, denominator) = (i32(rng.between(1, 8191)), i32(1009 * (2 * rng.below(2) - 1)))
    if fraction_power(x, numerator, denominator, :nearest_even) is none { missed += 1 }
  }

  // About 60 are expected, since a few of the fractions are 1.
  expect missed < 120
}
