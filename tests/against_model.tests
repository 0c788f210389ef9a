import crpow { Rounding }
import random
import ./hard_cases
import ./model
import ./operands { random_base, random_fraction, random_pair, special_sizes }

fn expect_as_model(x: F32, y: F32) {
  for direction in Rounding.all {
    // The operands are repeated on both sides so that a failure shows them.
    expect (x, y, direction, crpow.pow(x, y, direction))
      == (x, y, direction, model.pow(x, y, direction))
  }
}

type Magnitude = u32 where 0 < it < 0x7f80_0000

test "any two finite floats" (x: Magnitude, y: Magnitude, is_inverse: Bool) {
  size = F32.from_bits(y)
  expect_as_model(F32.from_bits(x), if is_inverse { -size } else { size })
}

test "powers all through the range of floats" {
  var rng = random.new(2)
  for _ in 0..1000 {
    (x, y) = random_pair(edit rng)
    expect_as_model(x, y)
    if y.round() != 0.0 { expect_as_model(-x, y.round()) }
  }
}

test "a y of every size" {
  var rng = random.new(3)
  for twos in -149..=127 {
    y = F32.from_bits(u32(0x3f80_0000 + rng.below(1 << 23))).ldexp(twos)
    for x in [random_base(edit rng), 0.99999994, F32.from_bits(1)] {
      expect_as_model(x, if rng.chance(0.5) { y } else { -y })
    }
  }
}

test "short operands, whose powers are often exact or halfway" {
  x = F32(each(1, 3, 9, 25, 81, 625, 6561, 66_049)).ldexp(each(-104, -17, -16, 0, 64))
  for eighths in [-16, -8, -4, -1, 1, 2, 3, 4, 8, 10, 12, 15, 16, 44, 120, 128] {
    expect_as_model(x, F32(eighths) / 8.0)
  }
}

test "exact and halfway powers among the subnormals" {
  x = F32(each(1, 3, 5, 255, 4095, 4097))
  expect_as_model(x.ldexp(each(-76..=-74)), 2.0)
  expect_as_model(-x.ldexp(-50), 3.0)
}

test "powers next to each end of the floats" {
  edge = each(-150.0, -149.0, -126.0, 128.0)
  y = each(1.0078125, 1.5, -2.0, 3.0)
  middle = F32((edge / y).exp2()).bits()
  for bits in max(middle, 4) - 3..=middle + 3 { expect_as_model(F32.from_bits(bits), F32(y)) }
}

test "powers that have to be refined" {
  for (x, y) in hard_cases.pairs { expect_as_model(F32.from_bits(x), F32.from_bits(y)) }
}

fn expect_fraction_as_model(x: u32, numerator: i32, denominator: i32) {
  for direction in Rounding.all {
    found = crpow.pow_fraction_bits(x, numerator, denominator, direction)
    expected = model.pow_fraction(x, numerator, denominator, direction)
    expect (x, numerator, denominator, direction, found)
      == (x, numerator, denominator, direction, expected)
  }
}

test "any bits and any fraction" (x: u32, numerator: i32, denominator: i32) {
  expect_fraction_as_model(x, numerator, denominator)
}

test "fractions of every size, whose powers are all through the range of floats" {
  var rng = random.new(13)
  for _ in 0..300 {
    (x, numerator, denominator) = random_fraction(edit rng)
    expect_fraction_as_model((if rng.chance(0.5) { x } else { -x }).bits(), numerator, denominator)
  }
}

test "zeros, ones, infinities and NaNs, with fractions of each sign and parity" {
  x: u32 = each(special_sizes) | each(0, 0x8000_0000)
  parts: List<i32> = [i32.min_value(), -6, -3, -1, 0, 1, 2, 4, i32.max_value()]
  for numerator in parts {
    for denominator in parts { expect_fraction_as_model(x, numerator, denominator) }
  }
}

test "whole powers, whose roots are often exact or halfway" {
  (root, q) = each((3, 15), (5, 3), (-7, 5), (-65, 3), (255, 3), (9, 6), (1, 49))
  x = F32(Int(root).pow(q)).ldexp(q * each(-149 / q, 0, 1)).bits()
  for p in [-3, -1, 1, 2, 3, 4, 14, 16] { expect_fraction_as_model(x, i32(p), i32(q)) }
}

test "powers of a fraction next to each end of the floats" {
  edge = each(-150.0, -149.0, -126.0, 128.0)
  (p, q) = each((4, 3), (-5, 3), (129, 127))
  middle = F32((edge * F64(q) / F64(p)).exp2()).bits()
  for bits in max(middle, 4) - 3..=middle + 3 { expect_fraction_as_model(bits, i32(p), i32(q)) }
}

test "powers of a fraction that have to be refined" {
  for (x, numerator, denominator) in hard_cases.fractions {
    expect_fraction_as_model(x, numerator, denominator)
  }
}
