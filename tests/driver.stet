// Lets test/against_mpfr.py call the package. A line of input has the bits of x, and then those of
// y or else a numerator and a denominator. A line of output has the bits and flags of x^y in each
// direction.

import crpow { Rounding }
import io

fn main() {
  io.each_stdin_line(line => {
    numbers = line.words().filter_map(word => word.to_int())
    answers = Rounding.all.map(direction => {
      power = match numbers {
        [x, y] => crpow.pow_bits(u32(x), u32(y), direction)
        [x, p, q] => crpow.pow_fraction_bits(u32(x), i32(p), i32(q), direction)
        else => panic("expected two or three numbers")
      }

      flags = [power.inexact, power.overflow, power.underflow, power.invalid, power.divide_by_zero]
      digits = flags.map(flag => "{Int(flag)}").join("")
      "{power.bits.hex(8)}:{digits}"
    })

    Console.print(answers.join(" "))
  })
}
