#!/usr/bin/env python3
"""Runs the built program, $PROGRAM, with and without --skip-turns, and compares the reports.

Which kits should lose their turns is worked out from the input files and README.md's formulas.
"""
import random
import re
from collections import Counter

from batches import SMALL_SIZES, random_batch, shimmed_batch, triplet_batch
from model import audit_errors, passes, predict
from program import output_of

seen = Counter()


def blocks(design, rows, *options):
    return output_of(design, rows, options=options).split("\n\n")


def read_card(design, parts, card):
    """Returns the card's title, and the tray, part and rotation of each fitted part."""
    title, *rows, _, _ = card.split("\n")
    seats = []
    for tray, row in zip(design["trays"], rows, strict=True):
        serial, rotation = re.fullmatch(r" +\S+ +(.+?)(?: +rotate (\d+)°)?", row).groups("0")
        if serial != "(leave out)":
            seats.append((tray, parts[serial], int(rotation)))
    return title, seats


def check_card(design, parts, plain, card):
    """`plain` is the card that's printed without the option."""
    title, seats = read_card(design, parts, plain)
    unturned = [(tray, part, 0) for tray, part, _ in seats]
    is_passing, passes_unturned = title.endswith("PASS"), passes(design, *predict(unturned))
    if is_passing and passes_unturned:
        assert read_card(design, parts, card) == (title, unturned), card
    else:
        assert card == plain, card
    seen[is_passing, passes_unturned] += seats != unturned

    # Whatever the rule is, no lens is lost, and the errors are those of the printed rotations.
    assert audit_errors(design, read_card(design, parts, card)[1], card) == is_passing, card


def check(design, rows):
    parts = {row["serial"]: row for row in rows}
    for plain, block in zip(blocks(design, rows), blocks(design, rows, "--skip-turns"), strict=True):
        if plain.startswith("Kit "):
            check_card(design, parts, plain, block)
        else:
            assert block == plain, "the leftovers or the counts changed"


rng = random.Random(1)
for sizes in [SMALL_SIZES] * 300 + [[101, 130, 210]] * 4:
    check(*random_batch(rng, sizes))
for _ in range(30):
    check(*shimmed_batch(rng, rng.choice([2, 5, 10])))

# These elements are too strong, so many kits fail on focus, and have turns to keep.
design, rows = triplet_batch(rng, [300] * 5 + [0], 2, 3, 30)
check(design, [row | {"power": row["power"] + 10} if "power" in row else row for row in rows])
for outcome in [(True, True), (True, False), (False, False)]:
    assert seen[outcome] >= 50, seen
check(*triplet_batch(rng, [10_000] * 6, 8, 3, 30))
