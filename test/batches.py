"""Made-up designs and parts for the scripts."""
import json
from pathlib import Path

TRIPLET = (Path(__file__).resolve().parent.parent / "examples/triplet.json").read_text()
MEASUREMENTS = ["power", "thickness", "index", "wedge"]
COLUMNS = ["tray", "serial", *MEASUREMENTS, "wedge_angle"]
SMALL_SIZES = [0, 1, 1, 2, 3, 5, 8, 8, 12, 12, 12, 20]


def make_triplet_part(rng, tray, suffix):
    part = {"tray": tray["name"], "serial": f"{tray['name']}-{suffix}"}
    if tray["kind"] == "shim":
        return part | {"thickness": round(rng.choice([10, 20, 30]) + rng.gauss(0, 0.3), 1)}
    if tray["kind"] == "spacer":
        return part | {"thickness": round(rng.gauss(0, 6), 1)}
    return part | {
        "power": round(rng.gauss(0, 1), 2),
        "thickness": round(rng.gauss(0, 15), 1),
        "index": round(rng.gauss(0, 0.0002), 5),
        "wedge": round(abs(rng.gauss(0, 0.7)), 2),
        "wedge_angle": rng.randrange(360),
    }


def make_trays(rng):
    """Returns trays of any kinds in any order, each with its own sensitivities and sorting."""
    kinds = ["element"] + rng.choices(["element", "spacer", "shim"], k=rng.randrange(6))
    rng.shuffle(kinds)
    trays = []
    for at, kind in enumerate(kinds):
        sensitivity = {name: rng.choice([-2, -0.5, 0, 1, 1.5]) for name in MEASUREMENTS if rng.random() < 0.6}
        sorting = {"sort_by": rng.choice(MEASUREMENTS)} if rng.random() < 0.8 else {}
        trays.append({"name": f"{kind}{at}", "kind": kind, "sensitivity": sensitivity} | sorting)
    return trays


def needed_columns(tray, part):
    needed = {name for name, factor in tray["sensitivity"].items() if factor}
    if "wedge" in needed and part["wedge"]:
        needed.add("wedge_angle")
    return needed | {tray.get("sort_by", "thickness")}


def make_part(rng, tray, suffix):
    """Returns a part that may lack what its tray doesn't need. There are few values, so ties are common."""
    part = {name: rng.randint(-4, 4) / 4 for name in ["power", "thickness", "index"]}
    part |= {"wedge": rng.randint(0, 4) / 4, "wedge_angle": rng.randint(-360, 360)}
    needed = needed_columns(tray, part)
    measured = {name: value for name, value in part.items() if name in needed or rng.random() < 0.5}
    return {"tray": tray["name"], "serial": f"{tray['name']}-{suffix}"} | measured


def design_of(trays, focus, lopsidedness, rotation_step):
    return {"tolerances": {"focus": focus, "lopsidedness": lopsidedness}, "rotation_step": rotation_step, "trays": trays}


def triplet_batch(rng, tray_sizes, focus, lopsidedness, rotation_step):
    """Returns a design with the example's trays, and rows that are grouped by tray."""
    trays = json.loads(TRIPLET)["trays"]
    sized = zip(trays, tray_sizes, strict=True)
    rows = [make_triplet_part(rng, tray, suffix) for tray, size in sized for suffix in range(size)]
    return design_of(trays, focus, lopsidedness, rotation_step), rows


def random_batch(rng, tray_sizes):
    """Returns a made-up design, and shuffled rows. Each tray's size is drawn from those given."""
    trays = make_trays(rng)
    rows = [make_part(rng, tray, suffix) for tray in trays for suffix in range(rng.choice(tray_sizes))]
    rng.shuffle(rows)
    tolerances = rng.choice([0, 0.5, 1, 2, 100]), rng.choice([0, 0.5, 1, 2, 100])
    return design_of(trays, *tolerances, rng.choice([1, 30, 45, 120, 180, 360])), rows


def shimmed_batch(rng, kit_count):
    """Returns a design with several trays of shims in any order, and parts that seldom fit without them."""
    kinds = ["element", "spacer", "shim", "shim", rng.choice(["spacer", "shim"])]
    rng.shuffle(kinds)
    trays = [{"name": f"{kind}{at}", "kind": kind, "sensitivity": {"thickness": 1}} for at, kind in enumerate(kinds)]
    rows = [
        {"tray": tray["name"], "serial": f"{tray['name']}-{suffix}", "thickness": rng.randint(-99, 99)}
        for tray in trays
        for suffix in range(kit_count if tray["kind"] == "element" else kit_count + 2)
    ]
    return design_of(trays, rng.choice([0, 1]), 1, 90), rows
