import random
import ./careful

const exponents: List<u32> = [one, two, three, four, minus_one]

fn expect_as_careful(x: u32, y: u32) {
  for direction in Rounding.all {
    if power(x, y, direction) is some(rounded) {
      // The operands are repeated on both sides so that a failure shows them.
      expect (x, y, direction, rounded) == (x, y, direction, careful.power(x, y, direction))
    }
  }
}

test "every sign and exponent of x, with the least, the most and any significand" {
  y = each(exponents)
  var rng = random.new(10)
  for top in 0..512 {
    for fraction in [0, 1, (1 << 23) - 1, rng.below(1 << 23), rng.below(1 << 23)] {
      expect_as_careful(u32((top << 23) + fraction), y)
    }
  }
}

// These give every exact and halfway power, and those that are only just inexact.
test "every significand of up to 14 bits" {
  y = each(exponents)
  for n in 1..1 << 14 {
    expect_as_careful(F32(if n % 3 == 0 { -n } else { n }).bits(), y)
  }
}

test "an x of moderate size is always answered" {
  x: F32 = each(1.0e-9, 0.3, 1.0, 7.0, 1.0e9) * each(1.0, -1.0)
  expect power(x.bits(), each(exponents), :upward) is not none
}

test "no other y is answered" {
  for top in 0..1024 {
    y = u32(top << 22)
    expect (power(three, y, :nearest_even) is not none) == exponents.has(y)
    expect power(three, y + 1, :nearest_even) is none
  }
}

test "a negative tie goes each direction's own way" {
  // (-257)^3 is -16974593, which is halfway between two floats.
  sizes = Rounding.all.map(way => {
    rounded = power(F32(-257).bits(), three, way) else panic("not answered")
    -F64(rounded.value())
  })

  expect sizes == [16974592.0, 16974594.0, 16974592.0, 16974592.0, 16974594.0]
}
