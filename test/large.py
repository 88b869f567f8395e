#!/usr/bin/env python3
"""Runs the built program on large orders, and checks what it prints against SPEC.md's rules."""
import math
import os
import random
import subprocess
from fractions import Fraction


def run(quantities, ratios):
    lines = ["kind,name,amount"]
    lines += [f"color,c{color},{quantity}" for color, quantity in enumerate(quantities)]
    lines += [f"size,s{size},{ratio}" for size, ratio in enumerate(ratios)]
    output = subprocess.check_output([os.environ["PROGRAM"]], input="\n".join(lines), text=True)
    return [section.splitlines() for section in output.split("\n\n")]


def rows_of(section):
    """Returns a section's rows, without its title, its header or its totals."""
    return [line.split() for line in section[2:-1]]


def cells_of(section):
    return [[int(cell) for cell in row[1:-1]] for row in rows_of(section)]


def is_rounded(count, share):
    return count in (math.floor(share), math.ceil(share))


def cut(pieces):
    return math.ceil(pieces * Fraction(103, 100))


def check(quantities, ratios):
    new, new_cut, old_cut, differences, _ = run(quantities, ratios)
    new, new_cut, old_cut = cells_of(new), cells_of(new_cut), cells_of(old_cut)
    fractions = [Fraction(ratio, sum(ratios)) for ratio in ratios]

    assert [sum(row) for row in new] == quantities
    for size, fraction in enumerate(fractions):
        assert is_rounded(sum(row[size] for row in new), sum(quantities) * fraction)

    expected = []
    for color, quantity in enumerate(quantities):
        for size, fraction in enumerate(fractions):
            share = quantity * fraction
            assert is_rounded(new[color][size], share)
            before, after = cut(math.floor(share + Fraction(1, 2))), cut(new[color][size])
            assert (old_cut[color][size], new_cut[color][size]) == (before, after)
            if before != after:
                expected.append(f"c{color} s{size} {before} {after} {abs(before - after)}".split())
    assert rows_of(differences) == expected


rng = random.Random(1)
check([rng.randrange(100_000) for _ in range(1000)], [rng.randrange(1, 100) for _ in range(50)])

# Every share ends in a half, so half of the old table's cells have to change.
check([25] * 200, [1] * 50)
