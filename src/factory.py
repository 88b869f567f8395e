"""The Python side of factory.stet.

Each function imports the factory's module itself, so that an exception while it loads is reported
like any other. At the top of this file, it would stop the program before main, with exit code 2.
"""
from __future__ import annotations

from decimal import Decimal

from stet import TooManyPieces

MAX_INT = 2**63 - 1


def breakdown(quantities: list[int], ratios: list[int]) -> list[list[int]]:
    import cutting_room

    return cutting_room.breakdown(quantities, ratios)


def with_allowance(pieces: list[list[int]], percent: Decimal) -> list[list[int]]:
    import cutting_room

    cut = cutting_room.with_allowance(pieces, percent)
    if any(cell > MAX_INT for row in cut for cell in row):
        raise TooManyPieces()
    return cut
