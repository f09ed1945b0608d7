#!/usr/bin/env python3
"""Checks that FriBidi, which follows Unicode's rules for direction, keeps the cells in order."""
import ctypes
import ctypes.util
import os
import random
import re
import sys
import unicodedata

from program import printed

library = ctypes.util.find_library("fribidi")
if not library:
    with open(os.environ["SKIP_FILE"], "w") as reason:
        reason.write("FriBidi isn't installed")
    sys.exit()

fribidi = ctypes.CDLL(library)
LEFT_TO_RIGHT, AS_IT_BEGINS = 0x110, 0x40  # A viewer may give a line either direction.


def positions_on_screen(line, direction):
    positions = (ctypes.c_int * len(line))()
    codes = (ctypes.c_uint32 * len(line))(*map(ord, line))
    base = ctypes.pointer(ctypes.c_uint32(direction))
    assert fribidi.fribidi_log2vis(codes, len(line), base, None, positions, None, None)
    return positions


def check_line(line):
    for direction in LEFT_TO_RIGHT, AS_IT_BEGINS:
        positions = positions_on_screen(line, direction)
        cells = [positions[cell.start():cell.end()] for cell in re.finditer(r"\S+( \S+)*", line)]
        by_cell = [position for cell in cells for position in sorted(cell)]
        assert by_cell == sorted(by_cell), f"the cells are out of order in {ascii(line)}"


def characters_by_direction():
    """Groups what a name can have in it by how Unicode's rules treat it."""
    groups = {"brackets": list("()[]")}
    for c in map(chr, range(sys.maxunicode + 1)):
        if c.isprintable() and c not in " #":
            groups.setdefault(unicodedata.bidirectional(c), []).append(c)
    return list(groups.values())


def check_event(rng, groups):
    names = []
    for number in range(6):
        characters = [rng.choice(rng.choice(groups)) for _ in range(rng.randrange(1, 4))]
        characters.insert(rng.randrange(len(characters) + 1), str(number))  # No two names match.
        names.append(rng.choice(["", " "]).join(characters))

    cash = {name: 100 * rng.randrange(500) for name in names}
    debts = {(a, b): 100 * rng.randrange(2000) for a in names for b in names if a != b}
    for options in ["--exact", "--transfers"], ["--for", names[0]]:
        for line in filter(None, printed(cash, debts, *options).split("\n")):
            check_line(line)


groups = characters_by_direction()
for seed in range(200):
    check_event(random.Random(seed), groups)
