#!/usr/bin/env python3
"""Gives the built program, $PROGRAM, a long run of one character and then many copies of one word.

Each takes a fraction of a second, unless the run is read again for every word.
"""
import itertools
import os
import shutil
import subprocess
from pathlib import Path

COMMAND = [os.environ["PROGRAM"], "book"]
Path("fr").write_text("")
for run, gap, word in itertools.product("x# 1_'", " \n", ["ab", "Dr.", "_", "1.", "#", "l'art. 5"]):
    text = (run * 4_000_000 + (gap + word) * 100_000).encode()
    print(repr(run), repr(gap + word), flush=True)
    Path("en").write_bytes(text)
    subprocess.run([*COMMAND, "create", "en", "fr"], check=True, stdout=subprocess.DEVNULL, timeout=10)
    assert subprocess.check_output([*COMMAND, "export", "en"], timeout=10) == text
    shutil.rmtree("book")
