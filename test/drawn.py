#!/usr/bin/env python3
"""Draws the built program's reports as a viewer would, and checks that no cell leaves its column.

It goes by the direction that Python gives each character, and not by the program's own list.
"""
import os
import random
import re
import subprocess
import sys
import unicodedata
from collections import defaultdict

# A letter for each class in UAX 9, Unicode's rules for drawing text of both directions. The classes
# that are missing here would end a line's paragraph or override its direction.
LETTERS = {
    "L": "L", "R": "R", "AL": "A", "EN": "E", "AN": "N", "ES": "s", "ET": "t", "CS": "c",
    "NSM": "m", "WS": "o", "ON": "o",
}


def levels_of(classes):
    """Returns each character's level in a left-to-right line, by rules W1 to I1, leaving out N0."""
    for pattern, resolve in [
        (r"^m+", lambda run: "L" * len(run)),
        (r"[^m]m+", lambda run: run[0] * len(run)),
        (r"A[^LR]*", lambda run: run.replace("E", "N").replace("A", "R")),
        (r"(?<=E)[sc](?=E)", lambda _: "E"),
        (r"(?<=N)c(?=N)", lambda _: "N"),
        (r"t*E[Et]*", lambda run: "E" * len(run)),
        (r"[stc]", lambda _: "o"),
        (r"(^|L)[^R]*", lambda run: run.replace("E", "L")),
        (r"(?<=[REN])o+(?=[REN])", lambda run: "R" * len(run)),
    ]:
        classes = re.sub(pattern, lambda found: resolve(found[0]), classes)
    return [{"L": 0, "o": 0, "R": 1, "E": 2, "N": 2}[letter] for letter in classes]


def check_line(line):
    """Checks that the line's cells, and the padding between them, are drawn from left to right."""
    parts, classes = [], ""
    for part, text in enumerate(re.split(r"( {2,})", line)):
        for direction in map(unicodedata.bidirectional, text):
            if direction != "BN":
                parts.append(part)
                classes += LETTERS[direction]

    assert not re.match(r"[^L]*[RA]", classes), f"this line begins from the right: {line!a}"
    levels = levels_of(classes)
    for level in 2, 1:
        for run in re.finditer("1+", "".join(str(int(each >= level)) for each in levels)):
            parts[run.start() : run.end()] = reversed(parts[run.start() : run.end()])
    assert parts == sorted(parts), f"this line's cells are drawn out of order: {line!a}"


def check(colors, sizes):
    order = "kind,name,amount\n"
    for kind, names, largest in ("color", colors, 40), ("size", sizes, 4):
        for name in names:
            quoted = name.replace('"', '""')
            order += f'{kind},"{quoted}",{rng.randrange(1, largest)}\n'

    command = [os.environ["PROGRAM"], "--carton", "24", "--packing", "solid"]
    for line in subprocess.check_output(command, input=order.encode()).decode().split("\n"):
        check_line(line)


def random_names(count):
    """Returns names with characters of any class. A number somewhere keeps each from the others."""
    names = []
    for number in range(count):
        parts = [rng.choice(rng.choice(list(by_class.values()))) for _ in range(rng.randrange(4))]
        parts.insert(rng.randrange(len(parts) + 1), str(1000 + number))
        names.append("".join(parts))
    return names


rng = random.Random(1)
by_class = defaultdict(list)
for char in map(chr, range(sys.maxunicode + 1)):
    if unicodedata.category(char) not in ("Cn", "Cs") and char not in "\r\n":
        by_class[unicodedata.bidirectional(char)].append(char)

# Each character that can turn a line around is tried as the only one in its name.
turning = by_class["R"] + by_class["AL"] + by_class["AN"]
check([f"{char}-{number}" for number, char in enumerate(turning)], ["S", "M"])

for _ in range(5):
    check(random_names(100), random_names(30))
