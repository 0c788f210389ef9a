#!/usr/bin/env python3
"""Fails unless README.md says how near a boundary the nearest powers in tests/hard_cases.stet are."""

import sys
from decimal import Decimal, getcontext

from support.floats import value_of
from support.hard_cases import read_hard_cases

getcontext().prec = 100


def log2(number):
    return number.ln() / Decimal(2).ln()


def log2_distance(x, y):
    """How far x^y is from the nearest boundary, as a share of that boundary."""
    power = Decimal(value_of(x)) ** y
    exponent = max(int(log2(power).to_integral_value("ROUND_FLOOR")), -126)
    half_steps = power / Decimal(2) ** (exponent - 24)
    return log2(abs(half_steps / round(half_steps) - 1))


def main():
    pairs, fractions = read_hard_cases()
    for_float = min(log2_distance(x, Decimal(value_of(y))) for x, y in pairs)
    for_fraction = min(log2_distance(x, Decimal(p) / q) for x, p, q in fractions)
    words = f"2^{for_float:.1f} away for a float y and 2^{for_fraction:.1f} for a fraction"
    with open("README.md") as readme:
        if words not in readme.read():
            sys.exit(f'README.md should say "{words}"')


if __name__ == "__main__":
    main()
