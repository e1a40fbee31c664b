"""What a card should say, worked out from the input files and README.md's formulas.

It shares no code with the program. A seat is a fitted part, as a (tray, part, rotation) triple.
"""
import math
from cmath import rect


def by_tray_and_serial(rows):
    return {(row["tray"], row["serial"]): row for row in rows}


def allowed_rotations(design, tray):
    return range(0, 360, design["rotation_step"]) if tray["kind"] == "element" else [0]


def seats_on(design, parts, card):
    """Returns the card's seats, and checks that it's a kit that the design allows."""
    seats = []
    for tray, row in zip(design["trays"], card.rows, strict=True):
        assert row.tray == tray["name"], card.text
        if row.serial:
            assert row.rotation in allowed_rotations(design, tray), card.text
            seats.append((tray, parts[row.tray, row.serial], row.rotation))
        else:
            assert tray["kind"] == "shim", card.text
    return seats


def predict(seats):
    """Returns the focus error and the lopsidedness."""
    focus, push = 0, 0
    for tray, part, rotation in seats:
        error = {name: factor * part[name] for name, factor in tray["sensitivity"].items() if factor}
        focus += sum(error.get(name, 0) for name in ["power", "thickness", "index"])
        if error.get("wedge"):
            push += rect(error["wedge"], math.radians(part["wedge_angle"] + rotation))
    return focus, abs(push)


def is_within(design, name, error):
    return round(abs(error), 3) <= design["tolerances"][name]


def passes(design, focus, lopsidedness):
    return is_within(design, "focus", focus) and is_within(design, "lopsidedness", lopsidedness)


def audit_angles(seats, card):
    """The card gives an angle for each element and each part whose wedge counts, and for no other part."""
    expected = [
        (tray["name"], rotation)
        for tray, part, rotation in seats
        if tray["kind"] == "element" or (part.get("wedge") and tray["sensitivity"].get("wedge"))
    ]
    assert [(row.tray, row.angle) for row in card.rows if row.angle is not None] == expected, card.text


def audit_errors(design, seats, card):
    """The card's errors and its verdict are those of the seats."""
    errors = predict(seats)
    for name, error in zip(["focus", "lopsidedness"], errors):
        printed = card.errors[name]
        assert abs(printed.microns - error) < 0.000501 and printed.limit == design["tolerances"][name], card.text
        assert printed.is_within == is_within(design, name, error), card.text
    assert card.is_passing == passes(design, *errors), card.text


def audit_serials(rows, report):
    """Every part is on one card or is left over."""
    serials = [row.serial for card in report.cards for row in card.fitted]
    serials += [serial for unused in report.leftovers.values() for serial in unused]
    assert sorted(serials) == sorted(row["serial"] for row in rows), "a part is lost, or is in two places"
