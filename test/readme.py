#!/usr/bin/env python3
"""Runs README.md's examples in order with the built program, $PROGRAM, and expects the output that it shows.

Each `sh` block is an example. A `text` block straight after it is its output, where … stands for any text.
"""
import os
import re
import subprocess
from pathlib import Path

project = Path(__file__).resolve().parent.parent
Path("examples").symlink_to(project / "examples")
Path("out").mkdir()
Path("out/lensmatch").symlink_to(os.environ["PROGRAM"])

readme = (project / "README.md").read_text(encoding="utf-8")
examples = re.findall(r"```sh\n(.*?)```\n(?:\n```text\n(.*?)```)?", readme, re.DOTALL)
assert sum(bool(shown) for _, shown in examples) == readme.count("```text") > 0, "an output has no example"
for commands, shown in examples:
    printed = subprocess.check_output(["sh", "-ec", commands], encoding="utf-8")
    pattern = ".*".join(re.escape(piece) for piece in shown.split("…"))
    assert not shown or re.fullmatch(pattern, printed, re.DOTALL), f"{commands}\n{printed}"
