#!/usr/bin/env python3
"""Checks that `plan` keeps up with a district's worth of notes that look nothing like a valley's.

Each takes under a second. Work that grew as the square of the notes would take minutes.
"""
import os
import subprocess

SIZE = 2**18
SECONDS_ALLOWED = 30
PAIR = ["R,ram,a2,a3,F,,1", "E,ewe,b2,b3,F,g,"]


def trees(founders):
    """A full tree behind each of the pair. `founders` gives each side's prefix for its oldest."""
    for side, oldest in zip("ab", founders):
        for at in range(2, SIZE):
            prefix = side if 2 * at < SIZE else oldest
            yield f"{side}{at},{['ram', 'ewe'][at % 2]},{prefix}{2 * at},{prefix}{2 * at + 1},,,"
    yield from PAIR


# Each has the rows, the exit code and something that the plan has to say.
CASES = [
    (trees("ff"), 1, f"and {SIZE - 3:,} more ancestors"),
]

for rows, exit_code, expected in CASES:
    with open("notes.csv", "w") as file:
        print("name,sex,sire,dam,flock,group,max_ewes", *rows, sep="\n", file=file)
    command = [os.environ["PROGRAM"], "plan", "notes.csv", "--limit", "0"]
    done = subprocess.run(command, capture_output=True, text=True, timeout=SECONDS_ALLOWED)
    assert done.returncode == exit_code and expected in done.stdout, (expected, done)
