// What every example of a power is written with. Each one is tried in all five directions.
//
//     expect_pow(9.0, 0.5, exact(3.0))
//     expect_pow_fraction(10.0, 2, 7, inexact(0x3ff7_211a).except([:upward], inexact(0x3ff7_211b)))

import crpow { Rounded, Rounding }

pub const inf: F32 = F32.infinity()

// The NaN that has no mark.
pub const plain_nan: u32 = 0x7fc0_0000

// What a call should return in each direction.
pub type Answers { by_direction: [Rounded; 5] }

fn always(answer: Rounded) -> Answers { Answers { by_direction: [answer; 5] } }

fn Answers.at(self, direction: Rounding) -> Rounded { @by_direction[Int(direction)] }

// The same answers, except that these directions have the other ones.
pub fn Answers.except(self, directions: [Rounding], other: Answers) -> Answers {
  var answers = self
  for direction in directions { answers.by_direction[Int(direction)] = other.at(direction) }
  answers
}

pub fn exact(value: F32) -> Answers { unflagged(value.bits()) }

pub fn unflagged(bits: u32) -> Answers { always(Rounded { bits }) }

pub fn inexact(bits: u32) -> Answers { always(Rounded { bits, inexact: true }) }

pub fn overflow(bits: u32) -> Answers { always(Rounded { bits, inexact: true, overflow: true }) }

pub fn underflow(bits: u32) -> Answers { always(Rounded { bits, inexact: true, underflow: true }) }

pub fn invalid(bits: u32) -> Answers { always(Rounded { bits, invalid: true }) }

pub fn divide_by_zero(value: F32) -> Answers {
  always(Rounded { bits: value.bits(), divide_by_zero: true })
}

// Tries both `pow` and `pow_bits`.
pub fn expect_pow(x: F32, y: F32, answers: Answers) {
  expect_answers(answers, direction => crpow.pow(x, y, direction))
  expect_pow_bits(x.bits(), y.bits(), answers)
}

// Tries both `pow_fraction` and `pow_fraction_bits`.
pub fn expect_pow_fraction(x: F32, numerator: i32, denominator: i32, answers: Answers) {
  expect_answers(answers, direction => crpow.pow_fraction(x, numerator, denominator, direction))
  expect_pow_fraction_bits(x.bits(), numerator, denominator, answers)
}

// These two are for marks and signaling NaNs, which an F32 can't hold.
pub fn expect_pow_bits(x: u32, y: u32, answers: Answers) {
  expect_answers(answers, direction => crpow.pow_bits(x, y, direction))
}

pub fn expect_pow_fraction_bits(x: u32, numerator: i32, denominator: i32, answers: Answers) {
  expect_answers(answers, direction => {
    crpow.pow_fraction_bits(x, numerator, denominator, direction)
  })
}

fn expect_answers(answers: Answers, power: fn(Rounding) -> Rounded) {
  for direction in Rounding.all {
    (found, expected) = (power(direction), answers.at(direction))

    // The direction is repeated on both sides so that a failure shows it.
    expect (direction, found) == (direction, expected)
    expect found.value().bits() == F32.from_bits(expected.bits).bits()
  }
}
