#!/usr/bin/env python3
"""Checks `plan --promise` on made-up valleys and a district, against doing the same by hand.

That is to take each promised group out of the notes, and lower its ram's allowance.
"""
import collections

import harness
import valley


def plan(rows, *options):
    """The exit code and the table, for these rows of notes."""
    harness.write_rows(rows)
    exit_code, report = harness.plan(*options)
    return exit_code, harness.table_of(report)


def by_hand(rows, promised):
    groups, loads = set(), collections.Counter()
    for promise in promised:
        groups.add(promise.group)
        loads[promise.ram] += int(promise.size)
    for row in rows:
        if f"{row['flock']}/{row['group']}" in groups:
            row = {**row, "group": ""}
        elif row["name"] in loads:
            row = {**row, "max_ewes": str(int(row["max_ewes"]) - loads[row["name"]])}
        yield row


def choose_promises(rows, limit, step):
    """Rows from a plan for smaller allowances, so that no ram is taken off offer by hand.

    That would renumber the rams, and so change the luck of a large split search.
    """
    tighter = [
        {**row, "max_ewes": str(int(row["max_ewes"]) - 1)} if row["max_ewes"] else row
        for row in rows
    ]
    _, table = plan(tighter, "--limit", limit)
    return [row for row in table[::step] if row.ram != "(none)"]


# The arguments for valley.py, the limit, one in how many groups is promised, and other options.
CASES = [
    ((6, 300, 20), "3.125", 3, []),
    ((6, 300, 20), "1", 2, []),
    ((6, 300, 20), "1", 2, ["--split"]),
    ((40, 600, 40), "6.25", 2, []),
    ((40, 600, 40), "0", 2, ["--split"]),
]

for sizes, limit, step, others in CASES:
    rows = valley.make_rows(*sizes)
    promised = choose_promises(rows, limit, step)
    assert promised, sizes

    options = ["--limit", limit, *others]
    code, table = plan(rows, *options, *(f"--promise={row.group}={row.ram}" for row in promised))
    expected_code, rest = plan(list(by_hand(rows, promised)), *options)
    assert (code, sorted(table)) == (expected_code, sorted(promised + rest)), (sizes, options)
