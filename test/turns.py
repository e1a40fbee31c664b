#!/usr/bin/env python3
"""Runs the built program, $PROGRAM, with and without --skip-turns, and compares the reports.

Which kits should lose their turns is worked out from the input files and README.md's formulas.
"""
import random
from collections import Counter

from batches import SMALL_SIZES, random_batch, shimmed_batch, triplet_batch
from model import audit_errors, by_tray_and_serial, passes, predict, seats_on
from program import report_of

seen = Counter()


def check_card(design, parts, plain, card):
    """`plain` is the card that's printed without the option."""
    assert plain.origin == card.origin == "new", card.text
    plain_seats, seats = seats_on(design, parts, plain), seats_on(design, parts, card)
    unturned = [(tray, part, 0) for tray, part, _ in plain_seats]
    passes_unturned = passes(design, *predict(unturned))
    if plain.is_passing and passes_unturned:
        assert (card.number, seats) == (plain.number, unturned), card.text
    else:
        assert card.text == plain.text, card.text
    seen[plain.is_passing, passes_unturned] += plain_seats != unturned

    # Whatever the rule is, no lens is lost, and the errors are those of the printed rotations.
    assert card.is_passing == plain.is_passing, card.text
    audit_errors(design, seats, card)


def check(design, rows):
    parts = by_tray_and_serial(rows)
    plain, skipped = report_of(design, rows), report_of(design, rows, options=["--skip-turns"])
    for plain_card, card in zip(plain.cards, skipped.cards, strict=True):
        check_card(design, parts, plain_card, card)
    assert (skipped.before, skipped.after) == (plain.before, plain.after), "the leftovers or the counts changed"


rng = random.Random(1)
for sizes in [SMALL_SIZES] * 300 + [[101, 130, 210]] * 4:
    check(*random_batch(rng, sizes))
for _ in range(30):
    check(*shimmed_batch(rng, rng.choice([2, 5, 10])))

# These elements are too strong, so many kits fail on focus, and have turns to keep.
design, rows = triplet_batch(rng, [300] * 5 + [0], 2, 3, 30)
check(design, [row | {"power": row["power"] + 10} if "power" in row else row for row in rows])
for outcome in [(True, True), (True, False), (False, False)]:
    assert seen[outcome] >= 50, seen
check(*triplet_batch(rng, [10_000] * 6, 8, 3, 30))
