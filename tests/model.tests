// A slow and plain pow that shares nothing with the package, not even its method. It has no
// logarithms: it takes square roots and multiplies, and then searches the floats for the answer.

import big { Nat }
import crpow { Rounded, Rounding }

// The positive number digits * 2^twos, or zero.
type Real { digits: Nat, twos: Int }

// The power is worked out twice, with every step rounded to one side.
type Side = below | above

// The longest number that has to be exact is 3^(14 * 15), which takes 333 bits.
const precision = 400
const infinity = 0x7f80_0000

// x and y are finite and aren't zero, and y is whole if x is negative.
pub fn pow(x: F32, y: F32, direction: Rounding) -> Rounded {
  is_negative = x < 0.0 and y.floor_mod(2.0) == 1.0
  (low, high) = (bound(x.abs(), y, :below), bound(x.abs(), y, :above))
  answer = round(number => number.compare(low), is_negative, direction)
  expect answer == round(number => number.compare(high), is_negative, direction)
  answer
}

// This takes any operands. It compares a number with x^(p / q) by comparing its qth power with x^p.
pub fn pow_fraction(x: u32, numerator: Int, denominator: Int, direction: Rounding) -> Rounded {
  (size, has_minus) = (Int(x) % 0x8000_0000, x >= 0x8000_0000)
  invalid = Rounded { bits: if size > infinity { x } else { 0x7fc0_0000 }, invalid: true }
  if denominator == 0 or infinity < size < 0x7fc0_0000 { return invalid }
  if numerator == 0 { return Rounded { bits: 0x3f80_0000 } }
  if size > infinity { return Rounded { bits: x } }

  common = numerator.gcd(denominator) * denominator.sign()
  (p, q) = (numerator / common, denominator / common)
  is_negative = has_minus and p % 2 != 0 and q % 2 != 0
  zero = Rounded { bits: if is_negative { 0x8000_0000 } else { 0 } }
  infinite = Rounded { bits: zero.bits + infinity }
  if size == 0 {
    return if p > 0 { zero } else { Rounded { ..infinite, divide_by_zero: true } }
  }

  if size == infinity {
    return if p > 0 { infinite } else { zero }
  }

  if has_minus and q % 2 == 0 { return invalid }

  (low, high) = (value_of(size).pow(p, :below), value_of(size).pow(p, :above))
  answer = round(number => number.pow(q, :above).compare(low), is_negative, direction)
  expect answer == round(number => number.pow(q, :below).compare(high), is_negative, direction)
  answer
}

fn bound(x: F32, y: F32, side: Side) -> Real {
  if y < 0.0 {
    return bound(x, -y, if side is :below { :above } else { :below }).reciprocal(side)
  }

  var base = value_of(x.bits()), count = F64(y)
  while count != count.floor() { (base, count) = (base.sqrt(side), count * 2.0) }

  var power = Real { digits: Nat.from_u64(1), twos: 0 }
  while count > 0.0 {
    // This is so far past the floats that more factors would change nothing.
    if base.width().abs() > 1000 { return base }
    if count.floor_mod(2.0) == 1.0 { power = power.mul(base, side) }
    (base, count) = (base.mul(base, side), (count / 2.0).floor())
  }

  power
}

// `order` says whether a number is less than the power, equal to it or more, as -1, 0 or 1.
fn round(order: fn(Real) -> Int, is_negative: Bool, direction: Rounding) -> Rounded {
  var inner = 0, outer = infinity
  while outer - inner > 1 {
    middle = (inner + outer) / 2
    if order(value_of(middle)) <= 0 { inner = middle } else { outer = middle }
  }

  near = value_of(inner)
  inexact = inner == 0 or order(near) != 0
  halfway = Real { digits: near.digits.shl(1).add(Nat.from_u64(1)), twos: near.twos - 1 }
  goes_out = inexact and match direction {
    :nearest_even => order(halfway) < 0 or (order(halfway) == 0 and inner % 2 == 1)
    :nearest_away => order(halfway) <= 0
    :toward_zero => false
    :upward => not is_negative
    :downward => is_negative
  }

  size = if goes_out { outer } else { inner }
  Rounded {
    bits: u32(if is_negative { size + 0x8000_0000 } else { size }),
    inexact,
    overflow: size == infinity or order(value_of(infinity)) <= 0,
    underflow: inexact and inner < 0x80_0000,
  }
}

// The float with these bits, where infinity counts as 2^128.
fn value_of(bits: Int) -> Real {
  (field, fraction) = (bits / 0x80_0000, bits % 0x80_0000)
  if field == 0 {
    return Real { digits: Nat.from_u64(u64(fraction)), twos: -149 }
  }

  Real { digits: Nat.from_u64(u64(fraction + 0x80_0000)), twos: field - 150 }
}

fn Real.width(self) -> Int { @digits.bit_length() + @twos }

// Neither number may be zero.
fn Real.compare(self, other: Real) -> Int {
  if @width() != other.width() { return (@width() - other.width()).sign() }
  twos = min(@twos, other.twos)
  @digits.shl(@twos - twos).compare(other.digits.shl(other.twos - twos))
}

fn Real.mul(self, other: Real, side: Side) -> Real {
  product = @digits.mul(other.digits)
  spare = max(product.bit_length() - precision, 0)
  to_side(product.shr(spare), @twos + other.twos + spare, product.low_bits(spare).is_zero(), side)
}

fn Real.pow(self, count: Int, side: Side) -> Real {
  if count < 0 {
    return @pow(-count, if side is :below { :above } else { :below }).reciprocal(side)
  }

  if count == 1 { return self }
  half = @pow(count / 2, side)
  square = half.mul(half, side)
  if count % 2 == 0 { square } else { square.mul(self, side) }
}

fn Real.sqrt(self, side: Side) -> Real {
  extra = 2 * precision + @twos.floor_mod(2)
  square = @digits.shl(extra)
  root = square.sqrt()
  to_side(root, (@twos - extra) / 2, root.mul(root) == square, side)
}

fn Real.reciprocal(self, side: Side) -> Real {
  extra = precision + @digits.bit_length()
  division = Nat.from_u64(1).shl(extra).div_rem(@digits) else panic("no power is zero")
  to_side(division.quotient, -@twos - extra, division.remainder.is_zero(), side)
}

fn to_side(floor: Nat, twos: Int, is_exact: Bool, side: Side) -> Real {
  Real { digits: if is_exact or side is :below { floor } else { floor.add(Nat.from_u64(1)) }, twos }
}
