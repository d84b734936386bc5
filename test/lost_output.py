#!/usr/bin/env python3
"""Checks that the built program says why, and exits with 2, if its output can't be written."""
import harness


def expect_full_disk(command):
    with open("/dev/full", "w") as full:
        done = harness.run(*command.split(), stdout=full)
    message = 'which-ram: "standard output": the disk is full\n'
    assert (done.returncode, done.stderr) == (2, message), done


# The arguments for valley.py, and the commands to try besides the usual four.
CASES = [
    ((2, 20, 4), ["plan --all", "plan --split --limit 0", "kinship --all"]),
    ((40, 600, 40), []),
]

for sizes, more in CASES:
    youngest = harness.write_valley(*sizes)[-1]["name"]
    for command in ["plan", "kinship", f"why ram0 {youngest}", f"shares {youngest}", *more]:
        expect_full_disk(command)
