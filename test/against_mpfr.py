#!/usr/bin/env python3
"""Compares an optimized build's bits and flags with GNU MPFR's.

Usage, from the project's top: test/against_mpfr.py [ROUNDS [SEED]]
"""

import ctypes
import ctypes.util
import itertools
import math
import os
import random
import subprocess
import sys
import tempfile
from fractions import Fraction

from support.floats import NAN, bits_of, value_of
from support.hard_cases import read_hard_cases

SIGN, ONE, INFINITY = 0x80000000, 0x3F800000, 0x7F800000
SMALLEST_NORMAL, QUIET = 0x00800000, 0x00400000
DIRECTIONS = NEAREST, TOWARD_ZERO, UPWARD, DOWNWARD, OUTWARD = range(5)
MIN_EXPONENT = -148


def first_nan(*operands):
    return next((bits for bits in operands if bits & ~SIGN > INFINITY), None)


def invalid_line(nan):
    return " ".join([f"{nan:08x}:00010"] * 5)


class Mpfr:
    """MPFR, set to the precision and range of a 32-bit float."""

    def __init__(self, library):
        self.lib = ctypes.CDLL(library)
        self.lib.mpfr_get_d.restype = ctypes.c_double
        self.lib.mpfr_set_emin(ctypes.c_long(MIN_EXPONENT))
        self.lib.mpfr_set_emax(ctypes.c_long(128))
        # An mpfr_t takes at most four words.
        self.x, self.y, self.power, self.boundary = [(ctypes.c_uint64 * 4)() for _ in range(4)]
        for number in self.x, self.power:
            self.lib.mpfr_init2(number, ctypes.c_long(24))
        # That's so near any fraction that only an exact or halfway power could tell them apart.
        self.lib.mpfr_init2(self.y, ctypes.c_long(256))
        self.lib.mpfr_init2(self.boundary, ctypes.c_long(25))

    def rounded(self, direction):
        self.lib.mpfr_clear_flags()
        side = self.lib.mpfr_pow(self.power, self.x, self.y, direction)
        side = self.lib.mpfr_subnormalize(self.power, side, direction)
        bits = bits_of(self.lib.mpfr_get_d(self.power, NEAREST))
        flags = self.lib.mpfr_overflow_p(), self.lib.mpfr_nanflag_p(), self.lib.mpfr_divby0_p()
        return bits, side != 0, *map(bool, flags)

    def is_tie(self, inner, outer):
        """Whether the power is exactly halfway between these two floats."""
        # The least tie is half the least float, so it needs one more exponent.
        self.lib.mpfr_set_emin(ctypes.c_long(MIN_EXPONENT - 1))
        is_exact = self.lib.mpfr_pow(self.boundary, self.x, self.y, NEAREST) == 0
        power = self.lib.mpfr_get_d(self.boundary, NEAREST)
        self.lib.mpfr_set_emin(ctypes.c_long(MIN_EXPONENT))
        return is_exact and 2 * power == value_of(inner) + value_of(outer)

    def line(self, x, y):
        # MPFR has no signaling NaNs, so this is the package's own rule.
        if any(bits & ~SIGN > INFINITY and not bits & QUIET for bits in (x, y)):
            return invalid_line(first_nan(x, y))

        self.lib.mpfr_set_d(self.x, ctypes.c_double(value_of(x)), NEAREST)
        self.lib.mpfr_set_d(self.y, ctypes.c_double(value_of(y)), NEAREST)
        return self.answers(nan_operand=first_nan(x, y))

    def fraction_line(self, x, numerator, denominator):
        if denominator == 0:
            return invalid_line(first_nan(x, NAN))

        y = Fraction(numerator, denominator)
        p, q = y.numerator, y.denominator
        if p == 0 or not 0 < x & ~SIGN < INFINITY or (x & SIGN and q % 2 == 0):
            # A special case is the same as for a float of that sign and parity.
            like = 0.5 if q % 2 == 0 else 1 if p % 2 else 2
            return self.line(x, bits_of(math.copysign(like, p) if p else 0))

        size = ctypes.c_double(value_of(x & ~SIGN))
        self.lib.mpfr_set_d(self.y, size, NEAREST)
        if self.lib.mpfr_rootn_ui(self.x, self.y, ctypes.c_ulong(q), NEAREST) == 0:
            q = 1
        else:
            self.lib.mpfr_set_d(self.x, size, NEAREST)
        self.lib.mpfr_set_d(self.y, ctypes.c_double(p), NEAREST)
        self.lib.mpfr_div_d(self.y, self.y, ctypes.c_double(q), NEAREST)
        return self.answers(sign=x & SIGN if p % 2 else 0)

    def answers(self, nan_operand=None, sign=0):
        """The line for the power of the operands that are set, or for its negative."""
        even, inner, upward, downward, outer = map(self.rounded, DIRECTIONS)
        if sign:
            upward, downward = downward, upward

        # mpfr_pow has no nearest_away, which differs from nearest_even only for a tie.
        away = outer if self.is_tie(inner[0], outer[0]) else even
        is_tiny = inner[0] & ~SIGN < SMALLEST_NORMAL

        # MPFR flags every NaN, even one that it only passes on. Its NaNs have no bits, so which
        # one comes back is the package's own rule.
        nan = nan_operand or NAN
        return " ".join(
            f"{nan if gives_nan else bits | sign:08x}:{inexact:d}{overflow:d}"
            f"{inexact and is_tiny:d}{gives_nan and not nan_operand:d}{by_zero:d}"
            for bits, inexact, overflow, gives_nan, by_zero in (even, away, inner, upward, downward)
        )


def edge_pairs():
    landmarks = [0, 2**-126, 2**-33, 0.5, 1, 2, 3, 128, 149, 150, 2**23, 2**24, 2**31, 2**32, math.inf]
    # The limits of the fast paths.
    landmarks += [2**-27, 0.25, 4, 64, 2**19]
    sizes = {max(bits_of(value) + step, 0) for value in landmarks for step in (-1, 0, 1)}
    sizes |= {NAN - 1, NAN, SIGN - 1}
    return itertools.product([size | sign for size in sorted(sizes) for sign in (0, SIGN)], repeat=2)


def limit_pairs(rng):
    """Pairs at a limit of the fast paths, whose power is in range or just past it."""
    step, sign = rng.randint(-1, 1), rng.choice((0, SIGN))
    y = bits_of(rng.choice((2**-27, 4, 64, 2**19))) + step
    reach = min(130 / value_of(y), 127)
    x = bits_of(2 ** rng.uniform(-reach, reach))
    yield x, y | sign
    yield x | SIGN, y | sign
    yield bits_of(rng.choice((0.25, 4))) + step, bits_of(rng.uniform(60, 66)) | sign


def random_pairs(rng):
    yield rng.getrandbits(32), rng.getrandbits(32)

    # Powers that are in range, or very near 1.
    near_one = ONE + rng.choice((-1, 1)) * rng.randint(1, 2 << rng.randrange(24))
    for x in rng.randrange(1, ONE), rng.randrange(ONE + 1, INFINITY), near_one:
        for log2_power in rng.uniform(-165, 165), rng.uniform(-1, 1) / 2 ** rng.randrange(32):
            yield x, bits_of(log2_power / math.log2(value_of(x)))

    # Powers that are often exact or halfway.
    roots = 2 ** rng.randrange(4)
    root = rng.randint(1, 2 ** (24 // roots)) * 2.0 ** rng.randint(-149 // roots, 100 // roots)
    yield bits_of(root**roots), bits_of(rng.randint(-2, 9) / roots)
    yield bits_of(-rng.randint(1, 2 << rng.randrange(13)) / 16), bits_of(rng.randint(-3, 12))

    yield from limit_pairs(rng)


def edge_fractions():
    sizes = [0, 1, SMALLEST_NORMAL, ONE - 1, ONE, ONE + 1, bits_of(8), INFINITY - 1, INFINITY, NAN - 1, NAN]
    sizes += [NAN + 1, SIGN - 1]
    parts = [0, 1, 2, 3, 6, 64, 149, 8191, 8192, 2**24 + 1, 2**31 - 1]
    parts += [-part for part in parts[1:]] + [-(2**31)]
    return itertools.product([size | sign for size in sizes for sign in (0, SIGN)], parts, parts)


def random_fractions(rng):
    def part(bits):
        return rng.choice((-1, 1)) * rng.randint(1, 2**bits - 1)

    near_one = ONE + part(rng.randint(1, 24)) | rng.choice((0, SIGN))
    for x in rng.getrandbits(32), near_one:
        yield x, part(4), part(4)
        yield x, part(rng.randint(1, 31)), part(rng.randint(1, 31))

    # Powers that are often exact or halfway.
    q, factor = rng.randint(1, 15), part(rng.randint(1, 26))
    root = rng.randint(1, int(2 ** (24 / q))) * 2.0 ** rng.randint(-(149 // q), 100 // q)
    yield bits_of(root**q) | rng.choice((0, SIGN)), rng.randint(-2, q + 2) * factor, q * factor


def run_package(cases):
    with tempfile.TemporaryDirectory() as folder:
        driver = os.path.join(folder, "driver")
        subprocess.run(["stet", "build", "tests/driver.stet", "-o", driver], check=True)
        questions = "".join(" ".join(map(str, case)) + "\n" for case in cases)
        return subprocess.check_output([driver], input=questions, text=True).splitlines()


def main(rounds=10_000, seed=1):
    library = ctypes.util.find_library("mpfr")
    if library is None:
        with open(os.environ.get("SKIP_FILE", "/dev/stderr"), "w") as reason:
            print("MPFR isn't installed", file=reason)
        return

    rng = random.Random(seed)
    hard_pairs, hard_fractions = read_hard_cases()
    pairs = list(edge_pairs()) + hard_pairs
    pairs += [pair for _ in range(rounds) for pair in random_pairs(rng)]
    fractions = list(edge_fractions()) + hard_fractions
    fractions += [case for _ in range(rounds) for case in random_fractions(rng)]
    mpfr = Mpfr(library)
    for (x, *y), found in zip(pairs + fractions, run_package(pairs + fractions), strict=True):
        expected = mpfr.line(x, *y) if len(y) == 1 else mpfr.fraction_line(x, *y)
        if found != expected:
            exponent = f"{y[0]:08x}" if len(y) == 1 else f"{y[0]}/{y[1]}"
            sys.exit(f"x = {x:08x}, y = {exponent}\n  crpow: {found}\n  MPFR:  {expected}")
    print(f"{len(pairs)} pairs and {len(fractions)} powers of a fraction agree with MPFR")


if __name__ == "__main__":
    main(*map(int, sys.argv[1:]))
