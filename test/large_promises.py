#!/usr/bin/env python3
"""Checks `plan --promise` on made-up valleys and a district, against doing the same by hand.

That is to take each promised group out of the notes, and lower its ram's allowance.
"""
import collections
import csv
import os
import subprocess
import sys

GENERATOR = os.path.join(os.path.dirname(os.path.abspath(__file__)), "valley.py")


def plan(rows, *options):
    """The exit code, and the cells of each row of the table."""
    with open("notes.csv", "w") as file:
        print(*rows[0], sep=",", file=file)
        file.writelines(",".join(row.values()) + "\n" for row in rows)
    command = [os.environ["PROGRAM"], "plan", "notes.csv", *options]
    done = subprocess.run(command, capture_output=True, text=True)
    assert done.stderr == "" and "The search went wrong" not in done.stdout, done.stderr
    return done.returncode, [line.split() for line in done.stdout.split("\n\n")[1].splitlines()[1:]]


def by_hand(rows, promised):
    groups, loads = set(), collections.Counter()
    for group, size, ram, *_ in promised:
        groups.add(group)
        loads[ram] += int(size)
    for row in rows:
        if f"{row['flock']}/{row['group']}" in groups:
            row = {**row, "group": ""}
        elif row["name"] in loads:
            row = {**row, "max_ewes": str(int(row["max_ewes"]) - loads[row["name"]])}
        yield row


def choose_promises(rows, limit, step):
    """Rows from a plan for smaller allowances, so that no ram is taken off offer by hand.

    That would renumber the rams, and so change the luck of a large split search.
    """
    tighter = [
        {**row, "max_ewes": str(int(row["max_ewes"]) - 1)} if row["max_ewes"] else row
        for row in rows
    ]
    _, table = plan(tighter, "--limit", limit)
    return [cells for cells in table[::step] if cells[2] != "(none)"]


# The arguments for valley.py, the limit, one in how many groups is promised, and other options.
CASES = [
    ("6 300 20", "3.125", 3, []),
    ("6 300 20", "1", 2, []),
    ("6 300 20", "1", 2, ["--split"]),
    ("40 600 40", "6.25", 2, []),
    ("40 600 40", "0", 2, ["--split"]),
]

for sizes, limit, step, others in CASES:
    text = subprocess.check_output([sys.executable, GENERATOR, *sizes.split()], text=True)
    rows = list(csv.DictReader(text.splitlines()))
    promised = choose_promises(rows, limit, step)
    assert promised, sizes

    options = ["--limit", limit, *others]
    code, table = plan(rows, *options, *(f"--promise={cells[0]}={cells[2]}" for cells in promised))
    expected_code, rest = plan(list(by_hand(rows, promised)), *options)
    assert (code, sorted(table)) == (expected_code, sorted(promised + rest)), (sizes, options)
