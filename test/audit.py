#!/usr/bin/env python3
"""Runs the built program, $PROGRAM, on made-up batches, and audits all that it prints.

The audit works from the input files and README.md's formulas, and shares no code with the program.
"""
import csv
import json
import math
import os
import random
import re
import subprocess
from cmath import rect
from pathlib import Path

TRIPLET = (Path(__file__).resolve().parent.parent / "examples/triplet.json").read_text()
COLUMNS = ["tray", "serial", "power", "thickness", "index", "wedge", "wedge_angle"]


def make_part(rng, tray, number):
    part = {"tray": tray["name"], "serial": f"{tray['name']}-{number}"}
    if tray["kind"] == "shim":
        return part | {"thickness": round(rng.choice([10, 20, 30]) + rng.gauss(0, 0.3), 1)}
    if tray["kind"] == "spacer":
        return part | {"thickness": round(rng.gauss(0, 6), 1)}
    return part | {
        "power": round(rng.gauss(0, 1), 2),
        "thickness": round(rng.gauss(0, 15), 1),
        "index": round(rng.gauss(0, 0.0002), 5),
        "wedge": round(abs(rng.gauss(0, 0.7)), 2),
        "wedge_angle": rng.randrange(360),
    }


def predict(seats):
    """Returns the focus error and lopsidedness of (tray, part, rotation) triples."""
    focus, push = 0, 0
    for tray, part, rotation in seats:
        error = {name: factor * part[name] for name, factor in tray["sensitivity"].items()}
        focus += sum(error.get(name, 0) for name in ["power", "thickness", "index"])
        if "wedge" in error:
            push += rect(error["wedge"], math.radians(part["wedge_angle"] + rotation))
    return focus, abs(push)


def passes(design, focus, lopsidedness):
    limits = design["tolerances"]
    return round(abs(focus), 3) <= limits["focus"] and round(lopsidedness, 3) <= limits["lopsidedness"]


def audit_card(design, parts, number, card):
    """Returns the serials on the card, and whether it passes."""
    title, *rows, focus_row, lopsidedness_row = card.split("\n")
    seats = []
    for tray, row in zip(design["trays"], rows, strict=True):
        name, serial, rotation = re.fullmatch(r" +(\S+) +(.+?)(?: +rotate (\d+)°)?", row).groups()
        assert name == tray["name"] and (rotation is not None) == (tray["kind"] == "element"), card
        if serial == "(leave out)":
            assert tray["kind"] == "shim", card
            continue
        assert int(rotation or 0) in range(0, 360, design["rotation_step"]), card
        seats.append((tray, parts[name][serial], int(rotation or 0)))

    errors = predict(seats)
    for row, error in zip([focus_row, lopsidedness_row], errors):
        assert abs(float(re.search(r"(\S+) µm", row)[1]) - error) < 0.000501, card
    is_passing = passes(design, *errors)
    assert title == f"Kit {number}: {'PASS' if is_passing else 'FAIL'}", card
    return [part["serial"] for _, part, _ in seats], is_passing


def run():
    command = [os.environ["PROGRAM"], "design.json", "parts.csv"]
    return subprocess.run(command, check=True, stdout=subprocess.PIPE, encoding="utf-8").stdout


def audit(rng, tray_sizes, focus, lopsidedness, rotation_step):
    """Returns the new matching's count of passing lenses."""
    design = json.loads(TRIPLET)
    design |= {"tolerances": {"focus": focus, "lopsidedness": lopsidedness}, "rotation_step": rotation_step}
    parts = {}
    for tray, size in zip(design["trays"], tray_sizes, strict=True):
        made = [make_part(rng, tray, number) for number in range(size)]
        parts[tray["name"]] = {part["serial"]: part for part in made}

    Path("design.json").write_text(json.dumps(design))
    with open("parts.csv", "w", newline="") as file:
        writer = csv.DictWriter(file, COLUMNS)
        writer.writeheader()
        writer.writerows(part for tray in parts.values() for part in tray.values())

    *cards, counts = run().split("\n\n")
    serials = []
    if cards and cards[-1].startswith("Left over"):
        for row in cards.pop().split("\n")[1:]:
            serials += row.replace(",", "").split()[1:]

    new_count = 0
    for number, card in enumerate(cards, 1):
        on_card, is_passing = audit_card(design, parts, number, card)
        serials += on_card
        new_count += is_passing

    # Every part is on one card or is left over.
    assert sorted(serials) == sorted(serial for tray in parts.values() for serial in tray)

    columns = []
    for tray in design["trays"]:
        if tray["kind"] != "shim":
            key = tray.get("sort_by", "thickness")
            in_order = sorted(parts[tray["name"]].values(), key=lambda part: part[key])
            columns.append([(tray, part, 0) for part in in_order])
    old_kits = list(zip(*columns))
    old_count = sum(passes(design, *predict(kit)) for kit in old_kits)

    assert len(cards) == len(old_kits) and new_count >= old_count
    assert counts == (
        f"Old sorted pairing: {old_count} of {len(cards)} lenses pass\n"
        f"New matching:       {new_count} of {len(cards)} lenses pass\n"
    ), counts
    return new_count


rng = random.Random(1)
for _ in range(200):
    sizes = [rng.choice([0, 1, 1, 2, 3, 5, 8, 8, 12, 12, 12, 20]) for _ in range(6)]
    audit(rng, sizes, rng.choice([0, 1, 8, 100]), rng.choice([0, 1, 3, 100]), rng.choice([1, 30, 180, 360]))

# The rules would allow a search that finds nothing, so these two also have a yield to meet.
assert audit(rng, [250, 275, 250, 275, 250, 60], 0.5, 0.2, 30) >= 235
assert run() == run(), "the same batch got different cards"
assert audit(rng, [20_000, 22_000, 20_000, 22_000, 20_000, 5_000], 2, 0.5, 30) >= 19_800
