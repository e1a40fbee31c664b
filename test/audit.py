#!/usr/bin/env python3
"""Runs the built program, $PROGRAM, on made-up batches, and audits all that it prints.

The audit works from the input files and README.md's formulas, and shares no code with the program.
"""
import random
from itertools import combinations

from batches import COLUMNS, SMALL_SIZES, needed_columns, random_batch, shimmed_batch, triplet_batch
from model import allowed_rotations, audit_angles, audit_errors, audit_serials, by_tray_and_serial
from model import is_within, passes, predict, seats_on
from program import output_of, refusal_of, report_of


def audit_shims(design, seats, card):
    """A failing kit has no shims, and a passing one has no one or two that it would pass without."""
    shims = [seat for seat in seats if seat[0]["kind"] == "shim"]
    assert card.is_passing or not shims, f"a failing kit has a shim:\n{card.text}"
    for dropped in [*combinations(shims, 1), *combinations(shims, 2)]:
        rest = [seat for seat in seats if seat not in dropped]
        assert not passes(design, *predict(rest)), f"a kit has shims that it doesn't need:\n{card.text}"


def audit_failure(design, seats, leftovers):
    """No leftover part would make a failing kit pass, at any rotation."""
    for tray in design["trays"]:
        rest = [seat for seat in seats if seat[0] is not tray]
        for part in leftovers.get(tray["name"], []):
            focus, _ = predict(rest + [(tray, part, 0)])
            if is_within(design, "focus", focus):
                for rotation in allowed_rotations(design, tray):
                    is_saved = passes(design, *predict(rest + [(tray, part, rotation)]))
                    assert not is_saved, f"{part['serial']} is left over, and would save a failing kit"


def audit_card(design, parts, leftovers, card):
    seats = seats_on(design, parts, card)
    audit_angles(seats, card)
    audit_errors(design, seats, card)
    audit_shims(design, seats, card)
    if not card.is_passing:
        audit_failure(design, seats, leftovers)


def sorted_pairing(design, rows):
    """Returns the seats of each of the old module's kits."""
    sorted_trays = []
    for tray in design["trays"]:
        if tray["kind"] != "shim":
            key = tray.get("sort_by", "thickness")
            in_order = sorted((row for row in rows if row["tray"] == tray["name"]), key=lambda part: part[key])
            sorted_trays.append([(tray, part, 0) for part in in_order])
    return list(zip(*sorted_trays))


def audit(design, rows, columns=COLUMNS):
    """Returns the new matching's count of passing lenses."""
    parts = by_tray_and_serial(rows)
    report = report_of(design, rows, columns)
    cards = report.cards
    assert report.before == "", report.before
    leftovers = {tray: [parts[tray, serial] for serial in serials] for tray, serials in report.leftovers.items()}

    new_count = 0
    for number, card in enumerate(cards, 1):
        assert (card.number, card.origin) == (number, "new"), card.text
        audit_card(design, parts, leftovers, card)
        new_count += card.is_passing
        assert not card.is_passing or new_count == number, "a passing kit came after a failing one"

    audit_serials(rows, report)
    old_kits = sorted_pairing(design, rows)
    old_count = sum(passes(design, *predict(kit)) for kit in old_kits)
    assert len(cards) == len(old_kits) and new_count >= old_count
    assert report.counts == (
        f"Old sorted pairing: {old_count} of {len(cards)} lenses pass\n"
        f"New matching:       {new_count} of {len(cards)} lenses pass\n"
    ), report.counts
    return new_count


def audit_refusals(rng, design, rows):
    """Spoils a good file in each of two ways, and expects no cards."""
    at = rng.randrange(len(rows))
    row, other_row = rows[at], rng.choice(rows)
    tray = next(tray for tray in design["trays"] if tray["name"] == row["tray"])
    column = rng.choice(sorted(needed_columns(tray, row)))
    with_blank = rows[:at] + [row | {column: ""}] + rows[at + 1 :]
    with_repeat = rows + [other_row | {"serial": row["serial"]}]
    for spoiled, problem in [
        (with_blank, f"line {at + 2}: parts in this tray need a value for {column}"),
        (with_repeat, f"line {len(rows) + 2}: the serial {row['serial']} is listed twice"),
    ]:
        message = refusal_of(design, spoiled)
        assert message == f"lensmatch: parts.csv: {problem}\n", message


rng = random.Random(1)
for _ in range(200):
    sizes = [rng.choice(SMALL_SIZES) for _ in range(6)]
    tolerances = rng.choice([0, 1, 8, 100]), rng.choice([0, 1, 3, 100])
    audit(*triplet_batch(rng, sizes, *tolerances, rng.choice([1, 30, 180, 360])))

# The rules would allow a search that finds nothing, so these two also have a yield to meet.
batch = triplet_batch(rng, [250, 275, 250, 275, 250, 60], 0.5, 0.2, 30)
assert audit(*batch) >= 235
assert output_of(*batch) == output_of(*batch), "the same batch got different cards"
assert audit(*triplet_batch(rng, [20_000, 22_000, 20_000, 22_000, 20_000, 5_000], 2, 0.5, 30)) >= 19_800

# The last few are large enough for the search to split them into groups.
for sizes in [SMALL_SIZES] * 400 + [[101, 130, 210]] * 8:
    design, rows = random_batch(rng, sizes)
    audit(design, rows, rng.sample(COLUMNS, len(COLUMNS)))
    if rows:
        audit_refusals(rng, design, rows)

# These leave many failures and leftovers, in different groups.
for tolerances in [(0.02, 0.5), (2, 0.02)]:
    audit(*triplet_batch(rng, [2_000, 2_040, 2_040, 2_040, 2_000, 100], *tolerances, 90))

for _ in range(300):
    audit(*shimmed_batch(rng, rng.choice([2, 5, 10, 30])))
