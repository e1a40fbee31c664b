#!/usr/bin/env python3
"""Runs the built program, $PROGRAM, on batches with shims.

It runs each again with the shims' rows deleted, and with their trays moved, and compares the reports.
"""
import random
import re

from batches import SMALL_SIZES, random_batch, shimmed_batch, triplet_batch
from program import output_of


def passing_count(text):
    return int(re.search(r"^New matching: +(\d+)", text, re.MULTILINE)[1])


def cards(text):
    return [block for block in text.split("\n\n") if block.startswith("Kit ")]


def unordered(text):
    return [sorted(block.split("\n")) for block in text.split("\n\n")]


def with_shims_moved(rng, design):
    """Puts each tray of shims in a new place, or if they all land where they were, tries again."""
    trays = [tray for tray in design["trays"] if tray["kind"] != "shim"]
    shims = [tray for tray in design["trays"] if tray["kind"] == "shim"]
    for tray in shims:
        trays.insert(rng.randint(0, len(trays)), tray)
    return with_shims_moved(rng, design) if shims and trays == design["trays"] else design | {"trays": trays}


def check(rng, design, rows):
    """Returns how many lenses pass, and how many shims their cards call for."""
    shim_trays = {tray["name"] for tray in design["trays"] if tray["kind"] == "shim"}
    printed = output_of(design, rows)
    plain = output_of(design, [row for row in rows if row["tray"] not in shim_trays])
    assert passing_count(printed) >= passing_count(plain), f"shims cost a lens:\n{design}"
    if passing_count(printed) == passing_count(plain):
        assert cards(printed) == cards(plain), f"shims changed the cards, and gained nothing:\n{design}"
    moved = output_of(with_shims_moved(rng, design), rows)
    assert unordered(moved) == unordered(printed), f"the shims' place changed the result:\n{design}"
    rows_on_cards = [line.split() for card in cards(printed) for line in card.split("\n")]
    return passing_count(printed), sum(name in shim_trays and serial != "(leave" for name, serial, *_ in rows_on_cards)


def full_batch(rng, focus, lopsidedness, extra_power=0):
    """Returns the example's design with its shims listed first, and 1,000 parts in each tray."""
    design, rows = triplet_batch(rng, [1_000] * 6, focus, lopsidedness, 30)
    design["trays"].insert(0, design["trays"].pop())
    return design, [row | {"power": row["power"] + extra_power} if "power" in row else row for row in rows]


rng = random.Random(1)
lenses, shims = check(rng, *full_batch(rng, 2, 0.5))
assert lenses >= 997 and shims <= 5, (lenses, shims)
assert check(rng, *full_batch(rng, 8, 3)) == (1_000, 0)
check(rng, *full_batch(rng, 2, 0.5, extra_power=-3))

# About 840 of these pass without shims.
lenses, shims = check(rng, *full_batch(rng, 2, 0.5, extra_power=3))
assert lenses >= 995 and shims <= 350, (lenses, shims)

for sizes in [SMALL_SIZES] * 200 + [[101, 130, 210]] * 4:
    check(rng, *random_batch(rng, sizes))

for _ in range(100):
    check(rng, *shimmed_batch(rng, rng.choice([2, 5, 10, 30])))
