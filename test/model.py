"""What a card should say, worked out from the input files and README.md's formulas.

It shares no code with the program.
"""
import math
import re
from cmath import rect


def predict(seats):
    """Returns the focus error and lopsidedness of (tray, part, rotation) triples."""
    focus, push = 0, 0
    for tray, part, rotation in seats:
        error = {name: factor * part[name] for name, factor in tray["sensitivity"].items() if factor}
        focus += sum(error.get(name, 0) for name in ["power", "thickness", "index"])
        if error.get("wedge"):
            push += rect(error["wedge"], math.radians(part["wedge_angle"] + rotation))
    return focus, abs(push)


def is_within(design, name, error):
    return round(abs(error), 3) <= design["tolerances"][name]


def passes(design, focus, lopsidedness):
    return is_within(design, "focus", focus) and is_within(design, "lopsidedness", lopsidedness)


def audit_angles(seats, card):
    """The card gives an angle for each element and each part whose wedge counts, and for no other part."""
    expected = [
        (tray["name"], str(rotation))
        for tray, part, rotation in seats
        if tray["kind"] == "element" or (part.get("wedge") and tray["sensitivity"].get("wedge"))
    ]
    assert re.findall(r"^ +(\S+) .* rotate (\d+)°$", card, re.MULTILINE) == expected, card


def audit_errors(design, seats, card):
    """Checks the card's last two rows, and returns whether its kit passes."""
    errors = predict(seats)
    patterns = {
        "focus": r"  focus error +(\S+) µm  (\w+) ±(\S+)",
        "lopsidedness": r"  lopsidedness +(\S+) µm  (\w+) (\S+)",
    }
    for (name, pattern), row, error in zip(patterns.items(), card.split("\n")[-2:], errors):
        printed, finding, limit = re.fullmatch(pattern, row).groups()
        assert abs(float(printed) - error) < 0.000501 and float(limit) == design["tolerances"][name], card
        assert finding == ("within" if is_within(design, name, error) else "OUTSIDE"), card
    return passes(design, *errors)
