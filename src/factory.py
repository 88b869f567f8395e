"""The Python side of factory.stet."""
from __future__ import annotations

from decimal import Decimal

import cutting_room
from stet import TooManyPieces

MAX_INT = 2**63 - 1


def breakdown(quantities: list[int], ratios: list[int]) -> list[list[int]]:
    return cutting_room.breakdown(quantities, ratios)


def with_allowance(pieces: list[list[int]], percent: Decimal) -> list[list[int]]:
    cut = cutting_room.with_allowance(pieces, percent)
    if any(cell > MAX_INT for row in cut for cell in row):
        raise TooManyPieces()
    return cut
