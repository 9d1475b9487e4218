#!/usr/bin/env python3
"""Runs the examples in README.md on the built program, $PROGRAM, and expects what they show.

An example is an indented line that starts with `$ `, and the indented lines after it are what it
prints. They run in order in one folder, which is laid out like the project's.
"""
import os
import re
import shutil
import subprocess
from pathlib import Path

PROJECT = Path(__file__).resolve().parent.parent
shutil.copytree(PROJECT / "sample", "sample")
os.mkdir("tmp")
os.symlink(os.environ["PROGRAM"], "tmp/main")

readme = (PROJECT / "README.md").read_text(encoding="utf-8")
examples = re.findall(r"^    \$ (.*)\n((?:\n*    (?!\$ ).*\n)*)", readme, re.MULTILINE)
assert len(examples) == readme.count("$ tmp/main") > 0, "an example wasn't recognized"

for command, shown in examples:
    expected = re.sub(r"^    ", "", shown, flags=re.MULTILINE)
    ran = subprocess.run(["bash", "-c", command], capture_output=True, encoding="utf-8", timeout=30)
    is_refusal = expected.startswith("bitext: ")
    wanted = (1, "", expected) if is_refusal else (0, expected, "")
    assert (ran.returncode, ran.stdout, ran.stderr) == wanted, f"{ran}\nREADME.md shows:\n{expected}"
