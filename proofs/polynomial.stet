// Bounds a polynomial from w = 0 to 1 by its terms alone, which a proof can check for each row of a
// table. A fitted polynomial's error has large terms that nearly cancel, so the bound rewrites it
// as a sum of Chebyshev polynomials, none of which is over 1 in size.

import ./arithmetic { product_is_bounded, square_times }

pub spec data Polynomial {
  c0: Int,
  c1: Int,
  c2: Int,
  c3: Int = 0,
  c4: Int = 0,
  c5: Int = 0,
  c6: Int = 0,
}

// The value times 2^192, for a w that counts units of 2^-32.
pub spec fn Polynomial.at(self, w: Int) -> Int {
  cube = w * w * w
  (@c0 << 192)
    + ((@c1 * w) << 160)
    + ((@c2 * w * w) << 128)
    + ((@c3 * cube) << 96)
    + ((@c4 * cube * w) << 64)
    + ((@c5 * cube * w * w) << 32)
    + @c6 * cube * cube
}

// This one times a number, less the other.
pub spec fn Polynomial.times_less(self, scale: Int, other: Polynomial) -> Polynomial {
  Polynomial {
    c0: @c0 * scale - other.c0,
    c1: @c1 * scale - other.c1,
    c2: @c2 * scale - other.c2,
    c3: @c3 * scale - other.c3,
    c4: @c4 * scale - other.c4,
    c5: @c5 * scale - other.c5,
    c6: @c6 * scale - other.c6,
  }
}

pub proof fn values_subtract(p: Polynomial, scale: Int, other: Polynomial, w: Int) {
  claim p.times_less(scale, other).at(w) == p.at(w) * scale - other.at(w)
}

// The multiples of the first seven Chebyshev polynomials, all times 2048.
spec fn Polynomial.weights(self) -> Polynomial {
  Polynomial {
    c0: 2048 * @c0 + 1024 * @c1 + 768 * @c2 + 640 * @c3 + 560 * @c4 + 504 * @c5 + 462 * @c6,
    c1: 1024 * @c1 + 1024 * @c2 + 960 * @c3 + 896 * @c4 + 840 * @c5 + 792 * @c6,
    c2: 256 * @c2 + 384 * @c3 + 448 * @c4 + 480 * @c5 + 495 * @c6,
    c3: 64 * @c3 + 128 * @c4 + 180 * @c5 + 220 * @c6,
    c4: 16 * @c4 + 40 * @c5 + 66 * @c6,
    c5: 4 * @c5 + 12 * @c6,
    c6: @c6,
  }
}

spec fn Polynomial.total_size(self) -> Int {
  @c0.abs() + @c1.abs() + @c2.abs() + @c3.abs() + @c4.abs() + @c5.abs() + @c6.abs()
}

pub spec fn Polynomial.is_within(self, bound: Int) -> Bool {
  @weights().total_size() <= 2048 * bound
}

// Multiplies each term by the one beside it, and adds them up.
spec fn Polynomial.dot(self, other: Polynomial) -> Int {
  @c0 * other.c0
    + @c1 * other.c1
    + @c2 * other.c2
    + @c3 * other.c3
    + @c4 * other.c4
    + @c5 * other.c5
    + @c6 * other.c6
}

pub proof fn stays_within(p: Polynomial, bound: Int, w: Int) {
  require p.is_within(bound), 0 <= w <= 1 << 32
  claim p.at(w).abs() <= bound << 192

  t = 2 * w - (1 << 32)
  chebyshev_is_bounded(t)
  values = Polynomial {
    c0: 1 << 192,
    c1: t << 160,
    c2: second(t) << 128,
    c3: third(t) << 96,
    c4: fourth(t) << 64,
    c5: fifth(t) << 32,
    c6: sixth(t),
  }

  // The weights give the same sum as the terms do, from values that are at most 1 in size.
  prove 2048 * p.at(w) == p.weights().dot(values)
  dot_is_bounded(p.weights(), values)
}

proof fn dot_is_bounded(weights: Polynomial, values: Polynomial) {
  spec one = 1 << 192

  require values.c0.abs() <= one, values.c1.abs() <= one, values.c2.abs() <= one
  require values.c3.abs() <= one, values.c4.abs() <= one, values.c5.abs() <= one
  require values.c6.abs() <= one

  claim weights.dot(values).abs() <= weights.total_size() << 192

  weigh(weights.c0, values.c0)
  weigh(weights.c1, values.c1)
  weigh(weights.c2, values.c2)
  weigh(weights.c3, values.c3)
  weigh(weights.c4, values.c4)
  weigh(weights.c5, values.c5)
  weigh(weights.c6, values.c6)
}

proof fn weigh(weight: Int, value: Int) {
  require value.abs() <= 1 << 192
  claim -(weight.abs() << 192) <= weight * value <= weight.abs() << 192

  product_is_bounded(weight, value, weight.abs(), 1 << 192)
}

// The Chebyshev polynomials. t goes from -1 to 1 in units of 2^-32, and the nth counts 2^-32n.
spec fn second(t: Int) -> Int { 2 * t * t - (1 << 64) }
spec fn third(t: Int) -> Int { 2 * t * second(t) - (t << 64) }
spec fn fourth(t: Int) -> Int { 2 * t * third(t) - (second(t) << 64) }
spec fn fifth(t: Int) -> Int { 2 * t * fourth(t) - (third(t) << 64) }
spec fn sixth(t: Int) -> Int { 2 * t * fifth(t) - (fourth(t) << 64) }

// Each one's distance from 1 or -1 is a square, times a factor that isn't negative.
proof fn chebyshev_is_bounded(t: Int) {
  require t.abs() <= 1 << 32
  claim second(t).abs() <= 1 << 64 and third(t).abs() <= 1 << 96
  claim fourth(t).abs() <= 1 << 128 and fifth(t).abs() <= 1 << 160
  claim sixth(t).abs() <= 1 << 192

  one = 1 << 32
  square_times(2 * t + one, one - t)
  square_times(2 * t - one, one + t)
  square_times(t, one * one - t * t)
  square_times(4 * t * t + 2 * t * one - one * one, one - t)
  square_times(4 * t * t - 2 * t * one - one * one, one + t)
  square_times(third(t), 1)
  square_times(4 * t * t - one * one, one * one - t * t)
}
