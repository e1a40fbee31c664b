#!/usr/bin/env python3
"""Runs the built program, $PROGRAM, along chains of saves and resumes, while the bench marks kits,
parts break, arrive and are remeasured, and the design changes. Some chains skip turns on some days.

Each report and saved file is compared with a model of README.md's rules. The model gets the new kits
from a plain run on the parts that it finds free. The harms are checked apart from the model.
"""
import csv
import random
import time
from collections import Counter
from pathlib import Path

from batches import SMALL_SIZES, make_part, random_batch, shimmed_batch, triplet_batch
from model import allowed_rotations, audit_angles, audit_errors, audit_serials, by_tray_and_serial, passes, predict
from program import output_of, refusal_of, report_of

HEADER = ["kit", "status", "tray", "serial", "rotation"]
IN_PLACE = ["--resume", "kits.csv", "--save", "kits.csv"]
seen = Counter()


def read_kits():
    with open("kits.csv", newline="") as file:
        header, *rows = csv.reader(file)
    assert header == HEADER
    return rows


def write_kits(rng, rows):
    order = rng.sample(range(5), 5)
    with open("kits.csv", "w", newline="") as file:
        csv.writer(file).writerows([row[at] for at in order] for row in [HEADER, *rng.sample(rows, len(rows))])


def by_kit(rows):
    kits = {}
    for row in rows:
        kits.setdefault(int(row[0]), []).append(row)
    return dict(sorted(kits.items()))


def saved_cells(design, card):
    """Returns each fitted part's tray, serial and rotation, as a kits file would have them."""
    elements = {tray["name"] for tray in design["trays"] if tray["kind"] == "element"}
    return [[row.tray, row.serial, str(row.angle) if row.tray in elements else ""] for row in card.fitted]


def seats_if_whole(design, parts, rows):
    seats = []
    for tray in design["trays"]:
        row = next((row for row in rows if row[2] == tray["name"]), None)
        if row:
            if (row[2], row[3]) not in parts or int(row[4] or 0) not in allowed_rotations(design, tray):
                return None
            seats.append((tray, parts[row[2], row[3]], int(row[4] or 0)))
        elif tray["kind"] != "shim":
            return None
    return seats


def check_resume(design, rows, saved, options):
    """Resumes in place. Returns the report, or none if the run was rightly refused."""
    parts = by_tray_and_serial(rows)
    kits, carried, broken = by_kit(saved), {}, []
    for number, listed in kits.items():
        marks = {row[1] for row in listed}
        seats = seats_if_whole(design, parts, listed)
        if "built" in marks and not seats:
            broken.append(number)
        elif "built" in marks or (seats and "withdrawn" not in marks and passes(design, *predict(seats))):
            carried[number] = seats, "built" if "built" in marks else "kept"

    if broken:
        earlier = Path("kits.csv").read_bytes()
        assert f"kit {broken[0]} " in refusal_of(design, rows, options=IN_PLACE + options)
        assert Path("kits.csv").read_bytes() == earlier
        seen["refused"] += 1
        return None

    report = report_of(design, rows, options=IN_PLACE + options)
    withdrawn = [number for number in kits if number not in carried]
    announced = [str(number) for number in withdrawn if any(row[3] for row in kits[number])]
    assert report.before == (f"Withdrawn kits: {', '.join(announced)}\n\n" if announced else "")

    taken = {part["serial"] for seats, _ in carried.values() for _, part, _ in seats}
    free = [row for row in rows if row["serial"] not in taken]
    alone = report_of(design, free, options=options)
    highest = max(kits, default=0)
    new = {highest + at: card.text.replace(f"Kit {at}:", f"Kit {highest + at}:") for at, card in enumerate(alone.cards, 1)}

    to_save = [[str(number), "withdrawn", "", "", ""] for number in withdrawn]
    order = []
    for card in report.cards:
        if card.number in carried:
            seats, origin = carried[card.number]
            audit_angles(seats, card)
            audit_errors(design, seats, card)
            assert card.origin == origin, card.text
            assert [(row.tray, row.serial, row.rotation) for row in card.fitted] == [
                (tray["name"], part["serial"], rotation) for tray, part, rotation in seats
            ], card.text
        else:
            assert card.text == new[card.number], card.text
        order.append((not card.is_passing, card.number))
        verdict = "pass" if card.is_passing else "fail"
        status = "built" if card.origin == "built" else verdict
        to_save += [[str(card.number), status, *cells] for cells in saved_cells(design, card)]
        seen[f"{card.origin} {verdict}"] += 1

    assert order == sorted(order) and sorted(number for _, number in order) == [*carried, *new]
    passing = sum(number in carried and not is_failing for is_failing, number in order)
    assert report.after == alone.after.replace("Old", f"Carried over:       {passing} of {len(carried)} lenses pass\nOld")
    assert read_kits() == sorted(to_save, key=lambda row: int(row[0]))
    return report


def check_harms(design, report, rows, built, meanings):
    """`meanings` has the parts and rotations of every card that the chain has printed."""
    printed = {card.number: saved_cells(design, card) for card in report.cards}
    for number, fitted in printed.items():
        assert meanings.setdefault(number, sorted(fitted)) == sorted(fitted), f"kit {number} means other parts"
    assert built <= printed.keys(), "a built kit is gone"
    audit_serials(rows, report)


def mark_kits(rng, saved):
    """Marks some kits, each on one row. Returns the numbers of all that are built."""
    for listed in by_kit(saved).values():
        if listed[0][1] in ["pass", "fail"] and rng.random() < 0.3:
            rng.choice(listed)[1] = rng.choice(["built", "built", "withdrawn"])
    return {int(row[0]) for row in saved if row[1] == "built"}


def next_day(rng, day, design, rows, spared):
    """Returns the design and the parts after a day. The spared serials don't break or change trays."""
    trays = {tray["name"]: tray for tray in design["trays"]}
    changed = []
    for row in rows:
        event = rng.choice(["remeasured", "broken", "moved"]) if rng.random() < 0.1 else None
        if event == "remeasured":
            changed.append(make_part(rng, trays[row["tray"]], 0) | {"serial": row["serial"]})
        elif not event or row["serial"] in spared:
            changed.append(row)
        elif event == "moved":
            changed.append(make_part(rng, rng.choice(design["trays"]), 0) | {"serial": row["serial"]})
    changed += [make_part(rng, tray, f"{day}.{at}") for tray in trays.values() for at in range(rng.randrange(4))]
    rng.shuffle(changed)

    changes = [
        {"tolerances": {"focus": rng.choice([0.5, 2, 100]), "lopsidedness": rng.choice([0.5, 2, 100])}},
        {"rotation_step": rng.choice([1, 15, 90])},
        {"trays": rng.sample(design["trays"], len(trays))},
    ]
    return design | rng.choice(changes + [{}] * 3), changed


def check_chain(rng, design, rows, skipping=()):
    """Turns are skipped on the days in `skipping`. Day 0 is the first save."""
    first, *later = [["--skip-turns"] if day in skipping else [] for day in range(6)]
    Path("kits.csv").unlink(missing_ok=True)
    report = report_of(design, rows, options=["--save", "kits.csv", *first])
    assert report == report_of(design, rows, options=first)
    meanings = {}
    check_harms(design, report, rows, set(), meanings)
    for day, options in enumerate(later):
        saved = read_kits()
        built = mark_kits(rng, saved)
        write_kits(rng, saved)
        spared = {row[3] for row in saved if int(row[0]) in built and rng.random() < 0.9}
        design, rows = next_day(rng, day, design, rows, spared)
        report = check_resume(design, rows, saved, options)
        if not report:
            return
        check_harms(design, report, rows, built, meanings)


def check_large(rng):
    design, rows = triplet_batch(rng, [100_000] * 6, 1_000, 1_000, 30)
    trays = [(tray["name"], 90 if tray["kind"] == "element" else "") for tray in design["trays"]]
    saved = [
        [str(at + 1), "built" if at % 2 else "pass", tray, f"{tray}-{at}", str(rotation)]
        for at in range(100_000)
        for tray, rotation in trays
    ]
    write_kits(rng, saved)
    started = time.monotonic()
    printed = output_of(design, rows, options=IN_PLACE)
    assert time.monotonic() - started < 60, "carrying over 100,000 kits should take seconds"
    assert "Carried over:       100000 of 100000 lenses pass\n" in printed
    assert read_kits() == saved


rng = random.Random(1)
for _ in range(120):
    check_chain(rng, *random_batch(rng, SMALL_SIZES))
for _ in range(30):
    check_chain(rng, *shimmed_batch(rng, rng.choice([2, 5, 10])))
for _ in range(50):
    check_chain(rng, *random_batch(rng, SMALL_SIZES), skipping=rng.sample(range(6), 3))
for outcome in ["new pass", "new fail", "kept pass", "built pass", "built fail", "refused"]:
    assert seen[outcome] >= 20, seen
check_large(rng)
