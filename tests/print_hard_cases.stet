// Lets test/support/hard_cases.py read the hard cases. Each is a line of numbers, in the form that
// tests/driver.stet takes.

import ./hard_cases

fn main() {
  for (x, y) in hard_cases.pairs { Console.print("{x} {y}") }
  for (x, numerator, denominator) in hard_cases.fractions {
    Console.print("{x} {numerator} {denominator}")
  }
}
