"""The factory's older color and size breakdown.

A table has a row for each color, and in it a number of pieces for each size. The cutting room's
sheet is with_allowance(breakdown(quantities, ratios), percent).
"""

import math
from fractions import Fraction


def breakdown(quantities, ratios):
    """Splits each color's quantity by the size ratio.

    Each cell is rounded by itself to the nearest piece, and a half goes up. Nothing looks at the
    totals, so they may miss the order.
    """
    parts = sum(ratios)
    return [
        [(2 * quantity * ratio + parts) // (2 * parts) for ratio in ratios]
        for quantity in quantities
    ]


def with_allowance(table, percent):
    """Adds a percentage to each cell for spoilage, rounded up to a whole piece.

    Give the percentage as an int or a Decimal. A float is inexact, and could add a piece.
    """
    factor = 1 + Fraction(percent) / 100
    return [[math.ceil(pieces * factor) for pieces in row] for row in table]
