#!/bin/sh
# Times the first release of new programs that use the package, with no cache. It fails if one takes
# over twice as long as proving all of the package's own claims. Run it from the project's top, on
# an idle machine, after any change to a proof.
#
# A user's program proves the package's lemmas again, and may need minutes for one that takes the
# package a second. The first program here relies on all four calls, so it meets every such lemma.
set -eu

. test/support/scratch_user.sh

# Takes a title and a command, and sets `seconds` to the command's time.
timed() {
  title=$1
  shift
  start=$(date +%s)
  if ! "$@" > "$scratch/report" 2>&1; then
    tail "$scratch/report" >&2
    echo "$title: failed after $(($(date +%s) - start)) s" >&2
    exit 1
  fi

  seconds=$(($(date +%s) - start))
  echo "$title: $seconds s"
}

# Takes a title, and the program on standard input.
release() {
  new_user tool empty
  cat > src/main.stet
  timed "$1" timeout "$limit" stet release --fresh
}

new_user tool empty
timed "The package's own claims" stet prove deps --fresh
limit=$((2 * seconds))

release "Claims on all four calls" <<'END'
import local/crpow { Rounded, Rounding }

fn powers(x: u32, y: u32, p: i32, q: i32, direction: Rounding) -> [Rounded; 4] {
  claim every power in result { not (power.invalid and power.inexact) }
  claim terminates

  [
    crpow.pow(F32.from_bits(x), F32.from_bits(y), direction),
    crpow.pow_bits(x, y, direction),
    crpow.pow_fraction(F32.from_bits(x), p, q, direction),
    crpow.pow_fraction_bits(x, p, q, direction),
  ]
}

fn main() {
  n = Env.args().size
  Console.print("{powers(u32(n), u32(n), i32(n), i32(n), Rounding.all[n])}")
}
END
rm -rf proofs/found
timed "The same, only proved" timeout "$limit" stet prove --fresh

gamma='import local/crpow

fn gamma(xs: [F32]) -> List<F32> {
  claim result.size == xs.size

  xs.map(x => crpow.pow(x, 2.2).value())
}

fn main() { Console.print("{gamma([F32(Env.args().size)])}") }'

echo "$gamma" | release "A claim on a list's size"
echo "$gamma" | grep -v claim | release "No claim"

# Takes a title, a call that uses the u32 `x`, and a claim about its result.
release_call() {
  release "$1" <<END
import local/crpow

fn power(x: u32) -> crpow.Rounded {
  claim $3

  $2
}

fn main() { Console.print(power(u32(Env.args().size)).bits.hex(8)) }
END
}

keeps_mark='if x == 0x7fc0_0001 { result.bits == x }'
release_call "A claim on pow" 'crpow.pow(F32.from_bits(x), 0.5)' \
  'if F32.from_bits(x).is_nan() { not result.invalid }'
release_call "A claim on pow_bits" 'crpow.pow_bits(x, 0x4000_0000)' "$keeps_mark"
release_call "A claim on pow_fraction" 'crpow.pow_fraction(F32.from_bits(x), 1, 3)' \
  'if result.value().is_nan() { result.bits == 0x7fc0_0000 }'
release_call "A claim on pow_fraction_bits" 'crpow.pow_fraction_bits(x, 1, 3)' "$keeps_mark"
