#!/bin/sh
# Adds the package to a new program, as README.md says, and releases and runs that. Some mistakes
# only show there, such as an import from the project's top, or a proof that needs its file in
# proofs/found/, which `stet add` doesn't copy.
set -eu

. test/support/scratch_user.sh

new_user tool empty
cat > src/main.stet <<'END'
import local/crpow

fn main() {
  three = crpow.pow(9.0, 0.5)
  Console.print("{three.value()} {three.inexact} {crpow.pow(2.0, 0.5, :upward).bits.hex(8)}")
  Console.print("{crpow.pow_fraction(-8.0, 1, 3).value()}")

  // These NaNs are made at run time, so the processor's own floats have their marks and signs.
  for arg in Env.args() {
    mark = u32(arg.to_int() else panic("expected a float's bits"))
    x = F32.from_bits(mark)
    powers = [crpow.pow_bits(mark, 0x4000_0000), crpow.pow(x, 2.0), crpow.pow_fraction(x, 1, 3)]
    Console.print(powers.map(power => power.bits.hex(8)).join(" "))
  }
}
END

stet release
test "$(out/main $((0xffc007a2)))" = "3 false 3fb504f4
-2
ffc007a2 7fc00000 7fc00000"
