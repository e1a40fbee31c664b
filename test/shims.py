#!/usr/bin/env python3
"""Runs the built program, $PROGRAM, on batches with shims.

It runs each again with the shims' rows deleted, and with their trays moved, and compares the reports.
"""
import random
import re

from batches import SMALL_SIZES, random_batch, shimmed_batch, triplet_batch
from program import report_of


def passing_count(report):
    return int(re.search(r"^New matching: +(\d+)", report.counts, re.MULTILINE)[1])


def unordered(report):
    """Returns the lines of each card, and of the rest of the report, in an order that ignores the trays'."""
    blocks = [report.before, *(card.text for card in report.cards), *report.after.split("\n\n")]
    return [sorted(block.split("\n")) for block in blocks]


def with_shims_moved(rng, design):
    """Puts each tray of shims in a new place, or if they all land where they were, tries again."""
    trays = [tray for tray in design["trays"] if tray["kind"] != "shim"]
    shims = [tray for tray in design["trays"] if tray["kind"] == "shim"]
    for tray in shims:
        trays.insert(rng.randint(0, len(trays)), tray)
    return with_shims_moved(rng, design) if shims and trays == design["trays"] else design | {"trays": trays}


def check(rng, design, rows):
    """Returns how many lenses pass, and how many shims their cards call for."""
    shim_trays = {tray["name"] for tray in design["trays"] if tray["kind"] == "shim"}
    printed = report_of(design, rows)
    plain = report_of(design, [row for row in rows if row["tray"] not in shim_trays])
    assert passing_count(printed) >= passing_count(plain), f"shims cost a lens:\n{design}"
    if passing_count(printed) == passing_count(plain):
        assert printed.cards == plain.cards, f"shims changed the cards, and gained nothing:\n{design}"
    moved = report_of(with_shims_moved(rng, design), rows)
    assert unordered(moved) == unordered(printed), f"the shims' place changed the result:\n{design}"
    return passing_count(printed), sum(row.tray in shim_trays for card in printed.cards for row in card.fitted)


def full_batch(rng, focus, lopsidedness, extra_power=0):
    """Returns the example's design with its shims listed first, and 1,000 parts in each tray."""
    design, rows = triplet_batch(rng, [1_000] * 6, focus, lopsidedness, 30)
    design["trays"].insert(0, design["trays"].pop())
    return design, [row | {"power": row["power"] + extra_power} if "power" in row else row for row in rows]


rng = random.Random(1)
lenses, shims = check(rng, *full_batch(rng, 2, 0.5))
assert lenses >= 997 and shims <= 5, (lenses, shims)
assert check(rng, *full_batch(rng, 8, 3)) == (1_000, 0)
check(rng, *full_batch(rng, 2, 0.5, extra_power=-3))

# About 840 of these pass without shims.
lenses, shims = check(rng, *full_batch(rng, 2, 0.5, extra_power=3))
assert lenses >= 995 and shims <= 350, (lenses, shims)

for sizes in [SMALL_SIZES] * 200 + [[101, 130, 210]] * 4:
    check(rng, *random_batch(rng, sizes))

for _ in range(100):
    check(rng, *shimmed_batch(rng, rng.choice([2, 5, 10, 30])))
