// General facts about products, shifts and whole powers of integers. It imports nothing, so any
// proof can use it.

pub proof fn times_both(a: Int, b: Int, factor: Int) {
  require a == b
  claim a * factor == b * factor
}

pub proof fn square_times(n: Int, factor: Int) {
  require factor >= 0
  claim n * n * factor >= 0
}

pub proof fn product_is_bounded(a: Int, b: Int, most_a: Int, most_b: Int) {
  require a.abs() <= most_a, b.abs() <= most_b
  claim (a * b).abs() <= most_a * most_b
}

pub proof fn powers_are_bounded(z: Int, most: Int) {
  require z.abs() <= most

  spec (square, cube) = (z * z, z * z * z)

  claim square.abs() <= z.abs() * most
    and cube.abs() <= z.abs() * most * most
    and (cube * z).abs() <= z.abs() * most * most * most
    and (cube * square).abs() <= z.abs() * most * most * most * most
    and (cube * cube).abs() <= z.abs() * most * most * most * most * most
    and (cube * cube * z).abs() <= z.abs() * most * most * most * most * most * most

  product_is_bounded(cube, z, z.abs() * most * most, most)
  product_is_bounded(cube * z, z, z.abs() * most * most * most, most)
  product_is_bounded(cube * square, z, z.abs() * most * most * most * most, most)
  product_is_bounded(cube * cube, z, z.abs() * most * most * most * most * most, most)
}

// Returns -1, 0 or 1, as a is less than, equal to or more than b.
pub spec fn order(a: Int, b: Int) -> Int {
  if a < b { -1 } else if a == b { 0 } else { 1 }
}

// a / b and c / d are on the same side of right / left.
pub proof fn equal_shares_agree(a: Int, b: Int, c: Int, d: Int, left: Int, right: Int) {
  require b >= 1, d >= 1, a * d == c * b
  claim order(a * left, right * b) == order(c * left, right * d)
}

// Taking the same twos from both sides keeps their order.
pub proof fn shifts_cancel(a: Int, a_twos: Int, b: Int, b_twos: Int, common: Int) {
  require 0 <= common <= a_twos, common <= b_twos
  claim order(a << a_twos, b << b_twos) == order(a << (a_twos - common), b << (b_twos - common))

  shift_of_sum(a_twos - common, common)
  shift_of_sum(b_twos - common, common)
  scaling_keeps_order(a << (a_twos - common), b << (b_twos - common), 1 << common)
}

pub proof fn power_of_one(n: Int) {
  decreases n
  claim Int(1).power(n) == 1

  if n > 0 { power_of_one(n - 1) }
}

pub proof fn powers_keep_order(low: Int, high: Int, n: Int) {
  require 0 <= low < high, n >= 1
  claim 0 <= low.power(n) < high.power(n)
}

pub proof fn power_of_shift(base: Int, twos: Int, n: Int) {
  require twos >= 0, n >= 0
  claim twos * n >= 0 and (base << twos).power(n) == base.power(n) << (twos * n)

  power_of_product(base, 1 << twos, n)
  shift_is_power(twos)
  power_of_power(2, twos, n)
}

pub proof fn power_slope(base: Int, n: Int) {
  require base >= 0, n >= 1
  decreases n

  spec step = (base + 1).power(n) - base.power(n)

  claim n * base.power(n - 1) <= step <= n * (base + 1).power(n - 1)

  if n > 1 { power_slope(base, n - 1) }
}
