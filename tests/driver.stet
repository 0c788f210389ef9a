// Lets test/against_mpfr.py call the package. A line of input has the bits of x and y. A line of
// output has the bits and flags of x^y in each direction.

import crpow { Rounding }
import io

fn main() {
  io.each_stdin_line(line => {
    [x, y] = line.words().filter_map(word => word.to_int()) else panic("expected two numbers")
    answers = Rounding.all.map(direction => {
      power = crpow.pow_bits(u32(x), u32(y), direction)
      flags = [power.inexact, power.overflow, power.underflow, power.invalid, power.divide_by_zero]
      digits = flags.map(flag => "{Int(flag)}").join("")
      "{power.bits.hex(8)}:{digits}"
    })

    Console.print(answers.join(" "))
  })
}
