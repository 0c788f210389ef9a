#!/bin/sh
# Follows README.md's "Your first power" to the letter: its commands, its program and its output.
set -eu

. test/support/scratch_user.sh

# Prints that section's nth block of code.
block() {
  sed -n '/^## Your first power/,/^## /p' "$package/README.md" |
    awk -v n="$1" '/^```/ { fences++; next } fences == 2 * n - 1'
}

# This doesn't call `new_user`, since README.md's own commands are what's being tested.
cd "$scratch"
eval "$(block 1 | sed 's|PATH/TO/crpow|"$package"|')"
block 2 > src/main.stet
eval "$(block 3)" > printed
test -s printed
block 4 | diff - printed
