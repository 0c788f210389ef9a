// Checks x^0.5, x^2 and x^-1 for every positive float. The processor rounds those
// correctly itself, and an F64 holds any product of two F32s exactly, which gives the flags.

import crpow { Rounded }
import parallel

fn expected(value: F32, is_exact: Bool, is_tiny: Bool) -> Rounded {
  Rounded {
    bits: value.bits(),
    inexact: not is_exact,
    overflow: not value.is_finite(),
    underflow: is_tiny and not is_exact,
  }
}

fn agrees(x: F32) -> Bool {
  (root, square, reciprocal) = (x.sqrt(), x * x, 1.0 / x)
  (wide, normal) = (F64(x), F64(F32.smallest_normal()))
  crpow.pow(x, 0.5) == expected(root, F64(root) * F64(root) == wide, false)
    and crpow.pow(x, 2.0) == expected(square, wide * wide == F64(square), wide * wide < normal)
    and crpow.pow(x, -1.0)
      == expected(reciprocal, F64(reciprocal) * wide == 1.0, wide * normal > 1.0)
}

fn first_failure(exponent_field: Int) -> Int? {
  for bits in max(exponent_field << 23, 1)..(exponent_field + 1) << 23 {
    if not agrees(F32.from_bits(u32(bits))) { return bits }
  }

  none
}

fn main() -> u8 {
  failures = parallel.filled_by(255, first_failure).filter_map(failure => failure)
  for bits in failures {
    Console.print("Wrong for the x whose bits are {bits.hex(8)}.")
  }

  if not failures.is_empty() { return 1 }
  Console.print("Every root, square and reciprocal agrees.")
  0
}
