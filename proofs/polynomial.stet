// Bounds a polynomial from w = 0 to 1 by its terms alone, which a proof can check for each row of a
// table. A fitted polynomial's error has large terms that nearly cancel, so the bound rewrites it
// as a sum of Chebyshev polynomials, none of which is over 1 in size.

import ./base_two { powers_are_bounded }
import ./true_power { product_is_bounded }

pub spec data Polynomial {
  c0: Int,
  c1: Int,
  c2: Int,
  c3: Int = 0,
  c4: Int = 0,
  c5: Int = 0,
  c6: Int = 0,
  c7: Int = 0,
}

// The value times 2^224, for a w that counts units of 2^-32.
pub spec fn Polynomial.at(self, w: Int) -> Int {
  cube = w * w * w
  (@c0 << 224)
    + ((@c1 * w) << 192)
    + ((@c2 * w * w) << 160)
    + ((@c3 * cube) << 128)
    + ((@c4 * cube * w) << 96)
    + ((@c5 * cube * w * w) << 64)
    + ((@c6 * cube * cube) << 32)
    + @c7 * cube * cube * w
}

// This one times a number, less the other.
pub spec fn Polynomial.times_less(self, scale: Int, other: Polynomial) -> Polynomial {
  Polynomial {
    c0: @c0 * scale - other.c0,
    c1: @c1 * scale - other.c1,
    c2: @c2 * scale - other.c2,
    c3: @c3 * scale - other.c3,
    c4: @c4 * scale - other.c4,
    c5: @c5 * scale - other.c5,
    c6: @c6 * scale - other.c6,
    c7: @c7 * scale - other.c7,
  }
}

// The multiples of the first six Chebyshev polynomials, and the last two terms, all times 512.
spec fn Polynomial.weights(self) -> Polynomial {
  Polynomial {
    c0: 512 * @c0 + 256 * @c1 + 192 * @c2 + 160 * @c3 + 140 * @c4 + 126 * @c5,
    c1: 256 * @c1 + 256 * @c2 + 240 * @c3 + 224 * @c4 + 210 * @c5,
    c2: 64 * @c2 + 96 * @c3 + 112 * @c4 + 120 * @c5,
    c3: 16 * @c3 + 32 * @c4 + 45 * @c5,
    c4: 4 * @c4 + 10 * @c5,
    c5: @c5,
    c6: 512 * @c6,
    c7: 512 * @c7,
  }
}

pub spec fn Polynomial.is_within(self, bound: Int) -> Bool {
  k = @weights()
  k.c0.abs()
      + k.c1.abs()
      + k.c2.abs()
      + k.c3.abs()
      + k.c4.abs()
      + k.c5.abs()
      + k.c6.abs()
      + k.c7.abs()
    <= 512 * bound
}

pub proof fn stays_within(p: Polynomial, bound: Int, w: Int) {
  require p.is_within(bound), 0 <= w <= 1 << 32
  claim p.at(w).abs() <= bound << 224

  t = 2 * w - (1 << 32)
  chebyshev_is_bounded(t)
  weights_add_up(
    p,
    bound,
    w,
    t << 192,
    second(t) << 160,
    third(t) << 128,
    fourth(t) << 96,
    fifth(t) << 64,
  )
}

// t1 to t5 are the Chebyshev polynomials' values, times 2^224.
proof fn weights_add_up(
  p: Polynomial,
  bound: Int,
  w: Int,
  t1: Int,
  t2: Int,
  t3: Int,
  t4: Int,
  t5: Int,
) {
  spec (one, cube) = (1 << 224, w * w * w)

  require p.is_within(bound), 0 <= w <= 1 << 32
  require t1.abs() <= one, t2.abs() <= one, t3.abs() <= one, t4.abs() <= one, t5.abs() <= one
  require (2 * w) << 192 == one + t1
  require (8 * w * w) << 160 == 3 * one + 4 * t1 + t2
  require (32 * cube) << 128 == 10 * one + 15 * t1 + 6 * t2 + t3
  require (128 * cube * w) << 96 == 35 * one + 56 * t1 + 28 * t2 + 8 * t3 + t4
  require (512 * cube * w * w) << 64 == 126 * one + 210 * t1 + 120 * t2 + 45 * t3 + 10 * t4 + t5

  claim p.at(w).abs() <= bound << 224

  k = p.weights()
  times_both((2 * w) << 192, one + t1, p.c1)
  times_both((8 * w * w) << 160, 3 * one + 4 * t1 + t2, p.c2)
  times_both((32 * cube) << 128, 10 * one + 15 * t1 + 6 * t2 + t3, p.c3)
  times_both((128 * cube * w) << 96, 35 * one + 56 * t1 + 28 * t2 + 8 * t3 + t4, p.c4)
  times_both(
    (512 * cube * w * w) << 64,
    126 * one + 210 * t1 + 120 * t2 + 45 * t3 + 10 * t4 + t5,
    p.c5,
  )
  powers_are_bounded(w, 1 << 32)
  weigh(k.c1, t1)
  weigh(k.c2, t2)
  weigh(k.c3, t3)
  weigh(k.c4, t4)
  weigh(k.c5, t5)
  weigh(k.c6, (cube * cube) << 32)
  weigh(k.c7, cube * cube * w)
  low = (k.c0 << 224) + k.c1 * t1 + k.c2 * t2 + k.c3 * t3 + k.c4 * t4 + k.c5 * t5
  prove 512 * p.at(w) == low + k.c6 * ((cube * cube) << 32) + k.c7 * (cube * cube * w)
}

pub proof fn times_both(a: Int, b: Int, factor: Int) {
  require a == b
  claim a * factor == b * factor
}

proof fn weigh(weight: Int, value: Int) {
  require value.abs() <= 1 << 224
  claim -(weight.abs() << 224) <= weight * value <= weight.abs() << 224

  product_is_bounded(weight, value, weight.abs(), 1 << 224)
}

// The Chebyshev polynomials. t goes from -1 to 1 in units of 2^-32, and the nth counts 2^-32n.
spec fn second(t: Int) -> Int { 2 * t * t - (1 << 64) }
spec fn third(t: Int) -> Int { 2 * t * second(t) - (t << 64) }
spec fn fourth(t: Int) -> Int { 2 * t * third(t) - (second(t) << 64) }
spec fn fifth(t: Int) -> Int { 2 * t * fourth(t) - (third(t) << 64) }

// Each one's distance from 1 or -1 is a square, times a factor that isn't negative.
proof fn chebyshev_is_bounded(t: Int) {
  require t.abs() <= 1 << 32
  claim second(t).abs() <= 1 << 64 and third(t).abs() <= 1 << 96
  claim fourth(t).abs() <= 1 << 128 and fifth(t).abs() <= 1 << 160

  one = 1 << 32
  product_grows(t.abs(), t.abs(), one, one)
  square_times(2 * t + one, one - t)
  square_times(2 * t - one, one + t)
  square_times(second(t), 1)
  square_times(t, one * one - t * t)
  square_times(4 * t * t + 2 * t * one - one * one, one - t)
  square_times(4 * t * t - 2 * t * one - one * one, one + t)
}

proof fn square_times(n: Int, factor: Int) {
  require factor >= 0
  claim n * n * factor >= 0

  mul_nonnegative(n.abs(), n.abs())
  mul_nonnegative(n * n, factor)
}
