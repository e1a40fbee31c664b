#!/usr/bin/env python3
"""Runs the built program, $PROGRAM, on made-up batches, and audits all that it prints.

The audit works from the input files and README.md's formulas, and shares no code with the program.
"""
import csv
import json
import math
import os
import random
import re
import subprocess
from cmath import rect
from itertools import combinations
from pathlib import Path

TRIPLET = (Path(__file__).resolve().parent.parent / "examples/triplet.json").read_text()
MEASUREMENTS = ["power", "thickness", "index", "wedge"]
COLUMNS = ["tray", "serial", *MEASUREMENTS, "wedge_angle"]


def make_triplet_part(rng, tray, number):
    part = {"tray": tray["name"], "serial": f"{tray['name']}-{number}"}
    if tray["kind"] == "shim":
        return part | {"thickness": round(rng.choice([10, 20, 30]) + rng.gauss(0, 0.3), 1)}
    if tray["kind"] == "spacer":
        return part | {"thickness": round(rng.gauss(0, 6), 1)}
    return part | {
        "power": round(rng.gauss(0, 1), 2),
        "thickness": round(rng.gauss(0, 15), 1),
        "index": round(rng.gauss(0, 0.0002), 5),
        "wedge": round(abs(rng.gauss(0, 0.7)), 2),
        "wedge_angle": rng.randrange(360),
    }


def make_trays(rng):
    """Returns trays of any kinds in any order, each with its own sensitivities and sorting."""
    kinds = ["element"] + rng.choices(["element", "spacer", "shim"], k=rng.randrange(6))
    rng.shuffle(kinds)
    trays = []
    for number, kind in enumerate(kinds):
        sensitivity = {name: rng.choice([-2, -0.5, 0, 1, 1.5]) for name in MEASUREMENTS if rng.random() < 0.6}
        sorting = {"sort_by": rng.choice(MEASUREMENTS)} if rng.random() < 0.8 else {}
        trays.append({"name": f"{kind}{number}", "kind": kind, "sensitivity": sensitivity} | sorting)
    return trays


def needed_columns(tray, part):
    needed = {name for name, factor in tray["sensitivity"].items() if factor}
    if "wedge" in needed and part["wedge"]:
        needed.add("wedge_angle")
    return needed | {tray.get("sort_by", "thickness")}


def make_part(rng, tray, number):
    """Returns a part that may lack what its tray doesn't need. There are few values, so ties are common."""
    part = {name: rng.randint(-4, 4) / 4 for name in ["power", "thickness", "index"]}
    part |= {"wedge": rng.randint(0, 4) / 4, "wedge_angle": rng.randint(-360, 360)}
    needed = needed_columns(tray, part)
    measured = {name: value for name, value in part.items() if name in needed or rng.random() < 0.5}
    return {"tray": tray["name"], "serial": f"{tray['name']}-{number}"} | measured


def predict(seats):
    """Returns the focus error and lopsidedness of (tray, part, rotation) triples."""
    focus, push = 0, 0
    for tray, part, rotation in seats:
        error = {name: factor * part[name] for name, factor in tray["sensitivity"].items() if factor}
        focus += sum(error.get(name, 0) for name in ["power", "thickness", "index"])
        if error.get("wedge"):
            push += rect(error["wedge"], math.radians(part["wedge_angle"] + rotation))
    return focus, abs(push)


def is_within(design, name, error):
    return round(abs(error), 3) <= design["tolerances"][name]


def passes(design, focus, lopsidedness):
    return is_within(design, "focus", focus) and is_within(design, "lopsidedness", lopsidedness)


def audit_angles(seats, card):
    """The card gives an angle for each element and each part whose wedge counts, and for no other part."""
    expected = [
        (tray["name"], str(rotation))
        for tray, part, rotation in seats
        if tray["kind"] == "element" or (part.get("wedge") and tray["sensitivity"].get("wedge"))
    ]
    assert re.findall(r"^ +(\S+) .* rotate (\d+)°$", card, re.MULTILINE) == expected, card


def audit_shims(design, seats, is_passing, card):
    """A failing kit has no shims, and a passing one has no one or two that it would pass without."""
    shims = [seat for seat in seats if seat[0]["kind"] == "shim"]
    assert is_passing or not shims, f"a failing kit has a shim:\n{card}"
    for dropped in [*combinations(shims, 1), *combinations(shims, 2)]:
        rest = [seat for seat in seats if seat not in dropped]
        assert not passes(design, *predict(rest)), f"a kit has shims that it doesn't need:\n{card}"


def audit_failure(design, seats, leftovers):
    """No leftover part would make a failing kit pass, at any rotation."""
    for tray in design["trays"]:
        rest = [seat for seat in seats if seat[0] is not tray]
        rotations = range(0, 360, design["rotation_step"]) if tray["kind"] == "element" else [0]
        for part in leftovers.get(tray["name"], []):
            focus, _ = predict(rest + [(tray, part, 0)])
            if is_within(design, "focus", focus):
                for rotation in rotations:
                    is_saved = passes(design, *predict(rest + [(tray, part, rotation)]))
                    assert not is_saved, f"{part['serial']} is left over, and would save a failing kit"


def audit_errors(design, seats, card):
    """Checks the card's last two rows, and returns whether its kit passes."""
    errors = predict(seats)
    patterns = {
        "focus": r"  focus error +(\S+) µm  (\w+) ±(\S+)",
        "lopsidedness": r"  lopsidedness +(\S+) µm  (\w+) (\S+)",
    }
    for (name, pattern), row, error in zip(patterns.items(), card.split("\n")[-2:], errors):
        printed, finding, limit = re.fullmatch(pattern, row).groups()
        assert abs(float(printed) - error) < 0.000501 and float(limit) == design["tolerances"][name], card
        assert finding == ("within" if is_within(design, name, error) else "OUTSIDE"), card
    return passes(design, *errors)


def audit_card(design, parts, leftovers, number, card):
    """Returns the serials on the card, and whether it passes."""
    title, *rows, _, _ = card.split("\n")
    seats = []
    for tray, row in zip(design["trays"], rows, strict=True):
        name, serial, rotation = re.fullmatch(r" +(\S+) +(.+?)(?: +rotate (\d+)°)?", row).groups()
        assert name == tray["name"], card
        if serial == "(leave out)":
            assert tray["kind"] == "shim", card
            continue
        assert int(rotation or 0) in range(0, 360, design["rotation_step"] if tray["kind"] == "element" else 360), card
        seats.append((tray, parts[name][serial], int(rotation or 0)))

    audit_angles(seats, card)
    is_passing = audit_errors(design, seats, card)
    assert title == f"Kit {number}: {'PASS' if is_passing else 'FAIL'}", card
    audit_shims(design, seats, is_passing, card)
    if not is_passing:
        audit_failure(design, seats, leftovers)
    return [part["serial"] for _, part, _ in seats], is_passing


def run(design, rows, columns=COLUMNS, options=()):
    Path("design.json").write_text(json.dumps(design))
    with open("parts.csv", "w", newline="") as file:
        writer = csv.DictWriter(file, columns)
        writer.writeheader()
        writer.writerows(rows)

    command = [os.environ["PROGRAM"], "design.json", "parts.csv", *options]
    return subprocess.run(command, capture_output=True, encoding="utf-8")


def audit(design, rows, columns=COLUMNS):
    """Returns the new matching's count of passing lenses."""
    parts = {tray["name"]: {} for tray in design["trays"]}
    for row in rows:
        parts[row["tray"]][row["serial"]] = row

    finished = run(design, rows, columns)
    assert (finished.returncode, finished.stderr) == (0, ""), finished.stderr
    *cards, counts = finished.stdout.split("\n\n")
    serials, leftovers = [], {}
    if cards and cards[-1].startswith("Left over"):
        for row in cards.pop().split("\n")[1:]:
            name, *unused = row.replace(",", "").split()
            assert all(serial in parts[name] for serial in unused), row
            serials += unused
            leftovers[name] = [parts[name][serial] for serial in unused]

    new_count = 0
    for number, card in enumerate(cards, 1):
        on_card, is_passing = audit_card(design, parts, leftovers, number, card)
        serials += on_card
        new_count += is_passing
        assert not is_passing or new_count == number, "a passing kit came after a failing one"

    # Every part is on one card or is left over.
    assert sorted(serials) == sorted(serial for tray in parts.values() for serial in tray)

    sorted_trays = []
    for tray in design["trays"]:
        if tray["kind"] != "shim":
            key = tray.get("sort_by", "thickness")
            in_order = sorted(parts[tray["name"]].values(), key=lambda part: part[key])
            sorted_trays.append([(tray, part, 0) for part in in_order])
    old_kits = list(zip(*sorted_trays))
    old_count = sum(passes(design, *predict(kit)) for kit in old_kits)

    assert len(cards) == len(old_kits) and new_count >= old_count
    assert counts == (
        f"Old sorted pairing: {old_count} of {len(cards)} lenses pass\n"
        f"New matching:       {new_count} of {len(cards)} lenses pass\n"
    ), counts
    return new_count


def audit_refusals(rng, design, rows):
    """Spoils a good file in each of two ways, and expects no cards."""
    at = rng.randrange(len(rows))
    row, other_row = rows[at], rng.choice(rows)
    tray = next(tray for tray in design["trays"] if tray["name"] == row["tray"])
    column = rng.choice(sorted(needed_columns(tray, row)))
    with_blank = rows[:at] + [row | {column: ""}] + rows[at + 1 :]
    with_repeat = rows + [other_row | {"serial": row["serial"]}]
    for spoiled, problem in [
        (with_blank, f"line {at + 2}: parts in this tray need a value for {column}"),
        (with_repeat, f"line {len(rows) + 2}: the serial {row['serial']} is listed twice"),
    ]:
        finished = run(design, spoiled)
        assert (finished.returncode, finished.stdout) == (2, ""), problem
        assert finished.stderr == f"lensmatch: parts.csv: {problem}\n", finished.stderr


def design_of(trays, focus, lopsidedness, rotation_step):
    return {"tolerances": {"focus": focus, "lopsidedness": lopsidedness}, "rotation_step": rotation_step, "trays": trays}


def triplet_batch(rng, tray_sizes, focus, lopsidedness, rotation_step):
    """Returns a design with the example's trays, and rows that are grouped by tray."""
    trays = json.loads(TRIPLET)["trays"]
    sized = zip(trays, tray_sizes, strict=True)
    rows = [make_triplet_part(rng, tray, number) for tray, size in sized for number in range(size)]
    return design_of(trays, focus, lopsidedness, rotation_step), rows


def random_batch(rng, tray_sizes):
    """Returns a made-up design, and shuffled rows. Each tray's size is drawn from those given."""
    trays = make_trays(rng)
    rows = [make_part(rng, tray, number) for tray in trays for number in range(rng.choice(tray_sizes))]
    rng.shuffle(rows)
    tolerances = rng.choice([0, 0.5, 1, 2, 100]), rng.choice([0, 0.5, 1, 2, 100])
    return design_of(trays, *tolerances, rng.choice([1, 30, 45, 120, 180, 360])), rows


def shimmed_batch(rng, kit_count):
    """Returns a design with several trays of shims in any order, and parts that seldom fit without them."""
    kinds = ["element", "spacer", "shim", "shim", rng.choice(["spacer", "shim"])]
    rng.shuffle(kinds)
    trays = [{"name": f"{kind}{at}", "kind": kind, "sensitivity": {"thickness": 1}} for at, kind in enumerate(kinds)]
    rows = [
        {"tray": tray["name"], "serial": f"{tray['name']}-{number}", "thickness": rng.randint(-99, 99)}
        for tray in trays
        for number in range(kit_count if tray["kind"] == "element" else kit_count + 2)
    ]
    return design_of(trays, rng.choice([0, 1]), 1, 90), rows


SMALL_SIZES = [0, 1, 1, 2, 3, 5, 8, 8, 12, 12, 12, 20]


def main():
    rng = random.Random(1)
    for _ in range(200):
        sizes = [rng.choice(SMALL_SIZES) for _ in range(6)]
        tolerances = rng.choice([0, 1, 8, 100]), rng.choice([0, 1, 3, 100])
        audit(*triplet_batch(rng, sizes, *tolerances, rng.choice([1, 30, 180, 360])))

    # The rules would allow a search that finds nothing, so these two also have a yield to meet.
    batch = triplet_batch(rng, [250, 275, 250, 275, 250, 60], 0.5, 0.2, 30)
    assert audit(*batch) >= 235
    assert run(*batch).stdout == run(*batch).stdout, "the same batch got different cards"
    assert audit(*triplet_batch(rng, [20_000, 22_000, 20_000, 22_000, 20_000, 5_000], 2, 0.5, 30)) >= 19_800

    # The last few are large enough for the search to split them into groups.
    for sizes in [SMALL_SIZES] * 400 + [[101, 130, 210]] * 8:
        design, rows = random_batch(rng, sizes)
        audit(design, rows, rng.sample(COLUMNS, len(COLUMNS)))
        if rows:
            audit_refusals(rng, design, rows)

    # These leave many failures and leftovers, in different groups.
    for tolerances in [(0.02, 0.5), (2, 0.02)]:
        audit(*triplet_batch(rng, [2_000, 2_040, 2_040, 2_040, 2_000, 100], *tolerances, 90))

    for _ in range(300):
        audit(*shimmed_batch(rng, rng.choice([2, 5, 10, 30])))


if __name__ == "__main__":
    main()
