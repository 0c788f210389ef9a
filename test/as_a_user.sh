#!/bin/sh
# Adds the package to a new program, as README.md says, and releases and runs that. Some mistakes
# only show there, such as an import from the project's top, or a proof that needs its file in
# proofs/found/, which `stet add` doesn't copy.
set -eu

package=$PWD
folder=$(mktemp -d)
trap 'rm -rf "$folder"' EXIT
cd "$folder"

stet new . tool empty > /dev/null
stet add "$package" local/crpow
cat > src/main.stet <<'END'
import local/crpow

fn main() {
  three = crpow.pow(9.0, 0.5)
  Console.print("{three.value()} {three.inexact} {crpow.pow(2.0, 0.5, :upward).bits.hex(8)}")
  Console.print("{crpow.pow_fraction(-8.0, 1, 3).value()}")
}
END

stet release
test "$(out/main)" = "3 false 3fb504f4
-2"
