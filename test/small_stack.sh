#!/bin/sh
# Calls the package from C with every power in tests/hard_cases.stet, which all have to be refined.
# The thread has just half of the stack that README.md asks for, so that size has room to spare.
set -eu

. test/support/scratch_user.sh

kilobytes=$(sed -n 's/.*a stack of at least \([0-9]*\) KB.*/\1/p' README.md)
if [ -z "$kilobytes" ]; then
  echo "README.md doesn't say what stack a thread needs." >&2
  exit 1
fi

new_user package empty --name hard
cp "$package/tests/hard_cases.stet" .
cat > hard.stet <<'END'
import local/crpow { Rounding }
import ./hard_cases { fractions, pairs }

export fn all_are_inexact() -> Bool {
  Rounding.all.all(direction => {
    pairs.all(((x, y)) => crpow.pow_bits(x, y, direction).inexact)
      and fractions.all(((x, p, q)) => crpow.pow_fraction_bits(x, p, q, direction).inexact)
  })
}
END

cat > host.c <<'END'
#include "hard.h"
#include <pthread.h>
#include <stdlib.h>

static void *run(void *passed) {
  *(bool *)passed = hard_all_are_inexact();
  return NULL;
}

int main(int count, char **arguments) {
  pthread_attr_t attributes;
  pthread_t thread;
  bool passed = false;
  return count != 2
    || pthread_attr_init(&attributes)
    || pthread_attr_setstacksize(&attributes, 1024 * atoi(arguments[1]))
    || pthread_create(&thread, &attributes, run, &passed)
    || pthread_join(thread, NULL)
    || !passed;
}
END

stet build hard.stet --lib c -o out
cc -O2 -iquote out host.c out/hard_rt.c out/libhard.a -pthread -o host
./host $((kilobytes / 2))
