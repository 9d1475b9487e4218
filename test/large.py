#!/usr/bin/env python3
"""Runs the built program, $PROGRAM, on a long handbook, and kills it in the middle of changes.

The first argument, if any, is the number of sentences.
"""
import os
import random
import subprocess
import sys
import time
from pathlib import Path

COMMAND = [os.environ["PROGRAM"], "book"]
COUNT = int(sys.argv[1]) if len(sys.argv) > 1 else 10_000
rng = random.Random(1)


def run(*args):
    return subprocess.run([*COMMAND, *args], check=True, stdout=subprocess.PIPE).stdout.decode()


def timed(*args):
    start = time.monotonic()
    output = run(*args)
    print(f"{time.monotonic() - start:7.3f} s  {' '.join(args[:3])}")
    return output


def sentence(label, length):
    return f"{label} ".ljust(length - 1, "x") + ".\n"


# Every twentieth sentence is translated as two.
english, french = [], []
for number in range(1, COUNT + 1):
    length = rng.randint(30, 250)
    english.append(sentence(f"En{number}", length))
    parts = 2 if number % 20 == 0 else 1
    french += [sentence(f"Fr{number}", round(length * rng.uniform(1, 1.2) / parts))] * parts
Path("en").write_text("".join(english))
Path("fr").write_text("".join(french))

timed("create", "en", "fr")
assert timed("export", "fr") == "".join(french)
assert timed("doubtful").count("(doubtful") == COUNT // 20
middle = COUNT // 2
assert f": Fr{middle} " in timed("jump", "en", str(middle))
timed("correct", "en", "1", english[0].replace("x", "y"))
timed("replace", "en", str(middle), english[middle - 1].replace("x", "y"))
totals = timed("confirm", "en", f"1-{COUNT}", "--skip-doubtful")
assert timed("correct", "en", "1", english[0]) == totals
timed("replace", "en", str(middle), english[middle - 1])
assert timed("changes").endswith(f"  was en: {english[middle - 1]}")

# An item is added and removed, and the rest of the layout stays.
timed("insert", "en", str(middle), "  - An item. ")
assert run("export", "en") == "".join([*english[: middle - 1], "  - An item.\n\n", *english[middle - 1 :]])
timed("delete", "en", str(middle))
assert run("export", "en") == "".join([*english[: middle - 1], "\n", *english[middle - 1 :]])

# Every hundredth sentence is reworded, and the other editor is told of each.
timed("confirm", "en", str(middle))
reworded = [s.replace("x", "z") if at % 100 == 50 else s for at, s in enumerate(english)]
Path("en").write_text("".join(reworded))
timed("revise", "en", "en")
lines = timed("changes", "en").splitlines(keepends=True)
assert [line for line in lines if line.startswith("  was ")] == [f"  was en: {s}" for s in english[50::100]]

# Each version differs from the other all through the book.
Path("en2").write_text("".join(s + "More.\n" * (at % 20 == 19) for at, s in enumerate(reworded)))
states = {}
for name in ["en2", "en"]:
    timed("revise", "en", name)
    states[name] = run("show")

current = "en"
for attempt in range(8):
    target = "en" if current == "en2" else "en2"
    child = subprocess.Popen([*COMMAND, "revise", "en", target], stdout=subprocess.DEVNULL)
    while child.poll() is None and not os.path.exists("book/journal"):
        pass
    time.sleep(attempt / 2000)
    child.kill()
    child.wait()
    assert run("show") == states[target], "a change that reached the journal was lost or torn"
    assert run("check") == "ok\n"
    run("confirm", "en", "1")
    assert os.listdir("book") == ["pages"] and run("show") == states[target]
    current = target
