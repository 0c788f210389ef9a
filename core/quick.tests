import random
import /tests/hard_cases
import /tests/operands { base, float_y, fraction, random_fraction, random_pair }
import ./refine
import ./series

fn quickly(x: F32, y: F32) -> Truncated? { truncated_power(base(x), float_y(y)) }

fn expect_accurate_log2(x: Unpacked) {
  precise = series.ln_ratio(x.significand, 1 << 23, 128).div(series.ln_2(128)).add_int(x.exponent)
  truth = precise.low.shr(128 - 94).to_i128() else panic("too large")
  expect (log2(x) - truth).abs() < (3 * truth.abs()) >> 58
}

// The series is at its worst at the ends of a row, and the logarithm is smallest from 1/2 to 2.
test "log2 keeps its error bound at both ends of every row" {
  for edge in 0x3f00_4000..0x4000_0000 by 0x8000 {
    expect_accurate_log2(binary32.unpack(u32(edge - 1)))
    expect_accurate_log2(binary32.unpack(u32(edge)))
  }
}

test "log2 keeps its error bound next to 1, and at the ends of the floats" {
  expect_accurate_log2(
    binary32.unpack(each(binary32.one - 1, binary32.one + 1, 1, binary32.largest))
  )
}

fn expect_inside_range(x: Unpacked, y: ExponentY) {
  rough = exp2(log2_power(x, y))
  fine = refine.estimate_power(x, y, 2)

  // Next to a power of two, the exponents can differ by one.
  scale = i128(1) << (fine.exponent - rough.exponent + 1)
  expect i128(rough.low) * 2 <= scale * fine.low and scale * fine.high <= i128(rough.high) * 2
}

test "the true power is inside the quick estimate's range" {
  var rng = random.new(1)
  for _ in 0..3000 {
    (x, y) = random_pair(edit rng)
    expect_inside_range(base(x), float_y(y))
  }
}

test "so is the true power of a fraction" {
  var rng = random.new(12)
  for _ in 0..3000 {
    (x, numerator, denominator) = random_fraction(edit rng)
    expect_inside_range(base(x), fraction(numerator, denominator))
  }
}

test "the largest and smallest fractions need no refining" {
  (most, least) = (i32.max_value(), i32.min_value())
  expect truncated_power(base(F32.from_bits(1)), fraction(least, 1)) == huge
  expect truncated_power(base(F32.from_bits(1)), fraction(least, -1)) == tiny
  expect truncated_power(base(1.0000001), fraction(1, most)) == just_over_one
  expect truncated_power(base(1.0000001), fraction(1, least)) == just_under_one
}

test "an exact or halfway power is never settled by the estimate" {
  expect quickly(2.0, F32(each(-150, -1, 1, 128))) is none
  for n in 2..=5792 {
    expect quickly(F32(n), 2.0) is none
    expect quickly(F32(n).ldexp(-70), 2.0) is none
    if n <= 4096 { expect quickly(F32(n * n), 0.5) is none }
  }
}

test "powers that are out of range or next to 1 need no refining" {
  expect quickly(10.0, 1.0e9) == huge and quickly(0.1, -50.0) == huge
  expect quickly(10.0, -1.0e9) == tiny and quickly(0.1, 50.0) == tiny
  expect quickly(1.0000001, F32.from_bits(1)) == just_over_one
  expect quickly(0.99999994, F32.from_bits(1)) == just_under_one
  expect quickly(each(0.99999994, 1.0000001), each(0.5, 2.0, -1.0)) is not none
}

test "a power that's very near a boundary is left to be refined" {
  for (x, y) in hard_cases.pairs { expect quickly(F32.from_bits(x), F32.from_bits(y)) is none }
  for (x, numerator, denominator) in hard_cases.fractions {
    expect truncated_power(binary32.unpack(x), fraction(numerator, denominator)) is none
  }
}
