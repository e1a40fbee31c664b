"""Reads what the program prints. Anything that isn't laid out as a report fails an assertion."""
import re
from typing import NamedTuple


class Row(NamedTuple):
    tray: str
    serial: str | None  # This is None if the card says to leave the tray's part out.
    angle: int | None  # This is None if the card gives no angle.

    @property
    def rotation(self):
        return self.angle or 0


class Error(NamedTuple):
    microns: float
    is_within: bool
    limit: float


class Card(NamedTuple):
    text: str
    number: int
    is_passing: bool
    origin: str  # "new", "kept" or "built"
    rows: list[Row]
    errors: dict[str, Error]  # by the name of the error's tolerance

    @property
    def fitted(self):
        return [row for row in self.rows if row.serial]


class Report(NamedTuple):
    before: str  # the text before the cards
    cards: list[Card]
    after: str  # the text after them, which has the next two fields
    leftovers: dict[str, list[str]]  # the serials, by tray
    counts: str


def fields(pattern, line):
    match = re.fullmatch(pattern, line)
    assert match, line
    return match.groups()


def read_row(line):
    tray, serial, angle = fields(r" +(\S+) +(.+?)(?: +rotate (0|[1-9]\d*)°)?", line)
    return Row(tray, None if serial == "(leave out)" else serial, int(angle) if angle else None)


def read_error(name, sign, line):
    microns, finding, limit = fields(rf"  {name} +(\S+) µm  (within|OUTSIDE) {sign}(\S+)", line)
    return Error(float(microns), finding == "within", float(limit))


def read_card(text):
    title, *rows, focus, lopsidedness = text.split("\n")
    number, verdict, origin = fields(r"Kit ([1-9]\d*): (PASS|FAIL)(?: \((kept|built)\))?", title)
    errors = {"focus": read_error("focus error", "±", focus), "lopsidedness": read_error("lopsidedness", "", lopsidedness)}
    return Card(text, int(number), verdict == "PASS", origin or "new", [read_row(row) for row in rows], errors)


def read_leftovers(text):
    leftovers = {}
    for line in text.split("\n")[1:]:
        tray, serials = fields(r" +(\S+) +(.+)", line)
        assert tray not in leftovers, text
        leftovers[tray] = serials.split(", ")
    return leftovers


def read_report(text):
    *blocks, counts = text.split("\n\n")
    before = blocks.pop(0) + "\n\n" if text.startswith("Withdrawn") else ""
    left_over = blocks.pop() if blocks and blocks[-1].startswith("Left over\n") else ""
    after = f"{left_over}\n\n{counts}" if left_over else counts
    return Report(before, [read_card(block) for block in blocks], after, read_leftovers(left_over), counts)
