#!/usr/bin/env python3
"""Runs the built program on large orders, and checks what it prints against SPEC.md's rules."""
import math
import os
import random
import re
import subprocess
from collections import defaultdict
from fractions import Fraction


def run(quantities, ratios, *options):
    lines = ["kind,name,amount"]
    lines += [f"color,c{color},{quantity}" for color, quantity in enumerate(quantities)]
    lines += [f"size,s{size},{ratio}" for size, ratio in enumerate(ratios)]
    command = [os.environ["PROGRAM"], *options]
    output = subprocess.check_output(command, input="\n".join(lines), text=True)
    return [section.splitlines() for section in output.split("\n\n")]


def cells_of(section):
    """Returns a grid's cells, once it has checked the totals beside and below them."""
    *rows, totals = [[int(cell) for cell in line.split()[1:]] for line in section[2:]]
    assert totals == [sum(column) for column in zip(*rows)]
    assert all(row[-1] == sum(row[:-1]) for row in rows)
    return [row[:-1] for row in rows]


def amounts_of(section):
    """Returns each row's words, and then what it has under Surplus and under Shortage."""
    header, *lines = section[1:]
    ends = [heading.end() for heading in re.finditer(r"\S+", header)]
    start, middle = ends[-3], ends[-2]
    return [
        (line[:start].split(), line[start:middle].strip(), line[middle:].strip()) for line in lines
    ]


def amount_row(labels, surplus):
    columns = (str(surplus), "") if surplus > 0 else ("", str(-surplus))
    return (labels.split(), *columns)


def is_rounded(count, share):
    return count in (math.floor(share), math.ceil(share))


def cut(pieces):
    return math.ceil(pieces * Fraction(103, 100))


def check_balance(quantities, fractions, new):
    assert [sum(row) for row in new] == quantities
    for size, fraction in enumerate(fractions):
        assert is_rounded(sum(row[size] for row in new), sum(quantities) * fraction)
        for color, quantity in enumerate(quantities):
            assert is_rounded(new[color][size], quantity * fraction)


def check_fewest_changes(quantities, fractions, old, new, every_size):
    """Checks that no round of changes would keep the balance and leave fewer cells changed.

    This is model_can_improve from src/balance.tests, with a cost of 1 for each changed cell. With
    every_size, a gap costs more than changing all of the cells.
    """
    gap_cost = len(quantities) * len(fractions) + 1 if every_size else 0
    changes = []
    for size, fraction in enumerate(fractions):
        share, total = sum(quantities) * fraction, sum(row[size] for row in new)
        if total != share:
            changes.append((f"s{size}", "spare", 0) if total < share else ("spare", f"s{size}", 0))
        for color, quantity in enumerate(quantities):
            cell, cell_share = new[color][size], quantity * fraction
            cost = 1 if cell == old[color][size] else -1
            if cell < cell_share:
                changes.append((f"c{color}", f"s{size}", cost - gap_cost * (cell == 0)))
            if cell > cell_share:
                changes.append((f"s{size}", f"c{color}", cost + gap_cost * (cell == 1)))

    # A path visits each size at most once, so without such a round the costs settle by then.
    least = defaultdict(int)
    for _ in range(2 * len(fractions) + 3):
        settled = True
        for start, end, cost in changes:
            if least[start] + cost < least[end]:
                least[end], settled = least[start] + cost, False
        if settled:
            return
    raise AssertionError("another balanced table leaves fewer gaps or changes fewer cells")


def expected_differences(old_cut, new_cut):
    rows, surplus, shortage = [], 0, 0
    for color, (old_row, new_row) in enumerate(zip(old_cut, new_cut)):
        for size, (before, after) in enumerate(zip(old_row, new_row)):
            if before != after:
                rows.append(amount_row(f"c{color} s{size} {before} {after}", before - after))
            surplus += max(before - after, 0)
            shortage += max(after - before, 0)
    return rows + [(["Total"], str(surplus), str(shortage))]


def expected_misses(quantities, fractions, old):
    rows = []
    for color, quantity in enumerate(quantities):
        total = sum(old[color])
        if total != quantity:
            rows.append(amount_row(f"Color c{color} {quantity} {total}", total - quantity))
    for size, fraction in enumerate(fractions):
        share, total = sum(quantities) * fraction, sum(row[size] for row in old)
        right = sorted({math.floor(share), math.ceil(share)})
        if total not in right:
            miss = min((total - wanted for wanted in right), key=abs)
            rows.append(amount_row(f"Size s{size} {' or '.join(map(str, right))} {total}", miss))
    return rows


def check(quantities, ratios, *options):
    new, new_cut, old_cut, differences, misses = run(quantities, ratios, *options)
    new, new_cut, old_cut = cells_of(new), cells_of(new_cut), cells_of(old_cut)
    fractions = [Fraction(ratio, sum(ratios)) for ratio in ratios]
    old = [
        [math.floor(quantity * fraction + Fraction(1, 2)) for fraction in fractions]
        for quantity in quantities
    ]

    check_balance(quantities, fractions, new)
    check_fewest_changes(quantities, fractions, old, new, "--every-size" in options)
    assert old_cut == [[cut(cell) for cell in row] for row in old]
    assert new_cut == [[cut(cell) for cell in row] for row in new]
    assert amounts_of(differences) == expected_differences(old_cut, new_cut)
    assert amounts_of(misses) == expected_misses(quantities, fractions, old)


def check_packing(quantities, ratios, capacity, *options):
    """Unpacks the printed cartons, and checks that together they hold exactly the new table.

    None may be empty, too full or mixed against the options, and a ratio carton is in the ratio.
    """
    new, *_, (_, _, *lines, total) = run(quantities, ratios, "--carton", str(capacity), *options)
    unpacked = [[0] * len(ratios) for _ in quantities]
    cartons = load = 0
    for line in lines:
        numbers, kind, color, *amounts = line.split()
        first, last = int(numbers.split("-")[0]), int(numbers.split("-")[-1])
        amounts = [int(amount) for amount in amounts]
        by_size, each, count = amounts[: len(ratios)], amounts[len(ratios)], last - first + 1
        if first == cartons + 1:
            assert amounts[len(ratios) + 1 :] == [count, count * each] and count > 0
            cartons, load = last, each
        else:
            assert first == last == cartons and kind == "Mixed" and "--one-color" not in options
            assert amounts[len(ratios) + 1 :] == [each]
            load += each

        assert 0 < each == sum(by_size) and load <= capacity
        if kind == "Ratio":
            assert [pieces * sum(ratios) for pieces in by_size] == [each * part for part in ratios]
        for size, pieces in enumerate(by_size):
            unpacked[int(color[1:])][size] += count * pieces

    assert unpacked == cells_of(new)
    assert total.split() == ["Total", str(cartons), str(sum(quantities))]


rng = random.Random(1)
check([rng.randrange(100_000) for _ in range(1000)], [rng.randrange(1, 100) for _ in range(50)])

# Every share ends in a half, so half of the old table's cells have to change.
check([25] * 200, [1] * 50)

# With so few quantities, the old rounding errs the same way in many colors.
check([rng.randrange(1, 6) for _ in range(500)], [rng.randrange(1, 10) for _ in range(30)])

ratios = [6 * rng.randrange(10) for _ in range(50)]
for options in [], ["--one-color"], ["--packing", "solid"], ["--packing", "solid", "--one-color"]:
    check_packing([rng.randrange(100_000) for _ in range(1000)], ratios, 1000, *options)

    # As many pieces as an order can have, in small cartons and in the largest.
    for capacity in 12, 2**63 - 1:
        check_packing([2**62, 2**62 - 6, 5], [2, 6, 0, 10, 4], capacity, *options)

# Some of these gaps can be filled, and many can't.
quantities = [rng.randrange(1000) for _ in range(1000)]
ratios = [rng.randrange(100) for _ in range(50)]
check(quantities, ratios, "--every-size")
check_packing(quantities, ratios, 24, "--every-size", "--packing", "solid")
check([2**62, 2**61 + 1, 16, 16], [2, 25, 40, 30, 3], "--every-size")
