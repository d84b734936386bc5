#!/usr/bin/env python3
"""Checks that the built program says why, and exits with 2, if its output can't be written."""
import os
import subprocess
import sys

GENERATOR = os.path.join(os.path.dirname(os.path.abspath(__file__)), "valley.py")


def expect_full_disk(command):
    with open("/dev/full", "w") as full:
        words = [os.environ["PROGRAM"], *command.split(), "notes.csv"]
        done = subprocess.run(words, stdout=full, stderr=subprocess.PIPE, text=True)
    message = 'which-ram: "standard output": the disk is full\n'
    assert (done.returncode, done.stderr) == (2, message), done


def make_valley(sizes):
    with open("notes.csv", "w") as file:
        subprocess.run([sys.executable, GENERATOR, *sizes.split()], stdout=file, check=True)


for sizes, more in ("2 20 4", ["plan --all", "plan --split --limit 0", "kinship --all"]), ("40 600 40", []):
    make_valley(sizes)
    with open("notes.csv") as file:
        youngest = file.readlines()[-1].split(",")[0]
    for command in ["plan", "kinship", f"why ram0 {youngest}", f"shares {youngest}", *more]:
        expect_full_disk(command)
