"""Gives the scripts in test/ the powers in tests/hard_cases.stet, which have to be refined."""

import subprocess


def read_hard_cases():
    """Returns a list of (x, y) and a list of (x, numerator, denominator), with floats as bits."""
    lines = subprocess.check_output(["stet", "run", "tests/print_hard_cases.stet"], text=True)
    cases = [tuple(map(int, line.split())) for line in lines.splitlines()]
    pairs = [case for case in cases if len(case) == 2]
    fractions = [case for case in cases if len(case) == 3]
    assert pairs and fractions
    return pairs, fractions
