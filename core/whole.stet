// The fast path for the powers 1, 2, 3, 4 and -1, which take a product or a quotient of integers
// and no estimate. Their results are often exact and their x often negative, so neither of those
// takes a branch. "Qn" means an integer that counts units of 2^-n.
//
// A number's "position" is the bits that it would have as a float, with 32 more on the end. Where
// those aren't enough, any even number between the same two boundaries will do.

import ./binary32 { fraction_bits, max_exponent, min_exponent, one, sign_bit }
import ./rounding { Rounded, Rounding }

const two: u32 = 0x4000_0000
const three: u32 = 0x4040_0000
const four: u32 = 0x4080_0000
const minus_one: u32 = sign_bit | one

const spare_bits = 32
const unit = 1 << spare_bits
const position_places = fraction_bits + spare_bits

pub type Significand = Int where 1 << fraction_bits <= it < 2 << fraction_bits

// A power of a significand, from 1 up to 16, in Q51. If bits were cut off it and they weren't all
// zeros, one of its last 11 is set.
const product_places = 51
pub type Product = Int where 1 << product_places <= it < 16 << product_places

pub type Position = Int where 0 <= it <= Int(binary32.largest) << spare_bits

// Returns x^y if y is one of these powers, unless x or the result is near the ends of the normal
// floats or past them.
pub inline fn power(x: u32, y: u32, direction: Rounding) -> Rounded? {
  claim never allocates
  claim never panics
  claim if result is not none {
    binary32.smallest_normal <= (x & ~sign_bit) < binary32.infinity
      and (y == one or y == two or y == three or y == four or y == minus_one)
  }

  // Nearly every other y leaves here.
  if y & 0x3f_ffff != 0 { return none }

  m = Int(x & 0x7f_ffff) | (1 << fraction_bits)
  exponent = (Int(x >> fraction_bits) & 0xff) - 127
  sign = x & sign_bit
  if y == two {
    return round(try scale((m * m) << 5, 2 * exponent), 0, direction)
  }

  if y == three {
    return round(try scale(cube(m), 3 * exponent), sign, direction)
  }

  if y == four {
    return round(try scale(fourth_power(m), 4 * exponent), 0, direction)
  }

  if y == minus_one { return round(try reciprocal(m, exponent), sign, direction) }
  if y == one { return round(try scale(m << 28, exponent), sign, direction) }
  none
}

// The 18 bits that are cut off are all zeros just when the last 6 of m are.
pub inline fn cube(m: Significand) -> Product {
  Int(u64((m * m) << 6).mul_high(u64(m) << 40)) | (m & 0x3f)
}

// The 41 bits that are cut off are all zeros just when the last 11 of m are.
pub inline fn fourth_power(m: Significand) -> Product {
  Int(u64((m * m) << 11).mul_high(u64((m * m) << 12))) | (m & 0x7ff)
}

// Returns the position of product * 2^twos.
pub inline fn scale(product: Product, twos: Int) -> Position? {
  if not (min_exponent <= twos <= max_exponent - 4) { return none }

  // The leading bit adds 1 to the exponent's field.
  whole_part = product >> product_places
  product * shifts.factors[whole_part] + (shifts.fields[whole_part] + (twos << position_places))
}

// For each whole part that a product can have, what brings its leading bit to 2^55, and the
// exponent's field that makes up for that, less 1.
data Shifts { factors: [Factor; 16] = [0; 16], fields: [Field; 16] = [0; 16] }
type Factor = Int where 0 <= it <= 16
type Field = Int where 0 <= it <= 129 << position_places

const shifts = shifts_by_whole_part()

fn shifts_by_whole_part() -> Shifts {
  var found = Shifts {}
  for whole_part in 1..16 {
    twos = whole_part.bit_width() - 1
    found.factors[whole_part] = 1 << (position_places - product_places - twos)
    found.fields[whole_part] = (126 + twos) << position_places
  }

  found
}

// Returns the position of 1 / x. Only a power of two has a reciprocal that ends in binary.
pub inline fn reciprocal(m: Significand, exponent: Int) -> Position? {
  if not (min_exponent <= exponent < -min_exponent) { return none }

  quotient = (((1 << 54) / m) << 25) + 2 * Int(m != 1 << fraction_bits)
  quotient + ((125 - exponent) << position_places)
}

pub inline fn round(position: Position, sign: u32, direction: Rounding) -> Rounded {
  // A position is even, so adding this only matters where it breaks a tie.
  last_bit = (position >> spare_bits) & 1
  rounded = (position + biases[Int(direction)][Int(sign >> 31)] + last_bit) >> spare_bits
  Rounded { bits: sign | u32(rounded), inexact: position & (unit - 1) != 0 }
}

// What to add to a position so that cutting off bits rounds it, for each direction and sign.
const biases: [[u32; 2]; 5] = [
  [unit / 2 - 1, unit / 2 - 1],
  [unit / 2, unit / 2],
  [0, 0],
  [unit - 2, 0],
  [0, unit - 2],
]
