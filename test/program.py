"""Runs the built program, $PROGRAM, for the scripts."""
import csv
import json
import os
import subprocess
from pathlib import Path

from batches import COLUMNS
from report import read_report


def run(design, rows, columns=COLUMNS, options=()):
    Path("design.json").write_text(json.dumps(design))
    with open("parts.csv", "w", newline="") as file:
        writer = csv.DictWriter(file, columns)
        writer.writeheader()
        writer.writerows(rows)

    command = [os.environ["PROGRAM"], "design.json", "parts.csv", *options]
    return subprocess.run(command, capture_output=True, encoding="utf-8")


def output_of(design, rows, columns=COLUMNS, options=()):
    """Expects the run to succeed, and returns what it printed."""
    finished = run(design, rows, columns, options)
    assert (finished.returncode, finished.stderr) == (0, ""), finished.stderr
    return finished.stdout


def report_of(design, rows, columns=COLUMNS, options=()):
    return read_report(output_of(design, rows, columns, options))


def refusal_of(design, rows, options=()):
    """Expects the run to be refused with no cards, and returns its message."""
    finished = run(design, rows, options=options)
    assert (finished.returncode, finished.stdout) == (2, ""), (finished.returncode, finished.stderr)
    return finished.stderr
