#!/usr/bin/env python3
"""Runs `plan --split` on made-up valleys and a district, and checks the plans that it prints."""
import collections
import os
import time

import harness
import valley

SECONDS_ALLOWED = 10


def cpu_seconds():
    return os.times().children_user + os.times().children_system


def make_valley(sizes, max_ewes):
    rows = valley.make_rows(*sizes)
    for row in rows:
        if row["max_ewes"] and max_ewes:
            row["max_ewes"] = str(max_ewes)
    harness.write_rows(rows)
    return rows


def rams_within(limit):
    """A bit for each ram, and for each ewe the bits of those that she may have."""
    header, *lines = harness.output_of("kinship").splitlines()
    bits = {ram: 1 << at for at, ram in enumerate(reversed(header.split(",")[1:]))}
    allowed = {}
    for line in lines:
        ewe, *cells = line.split(",")
        allowed[ewe] = int("".join(["01"[float(cell) <= limit] for cell in cells]), 2)
    return bits, allowed


def printed_pens(report, groups):
    """For each group, the ewes that each ram gets."""
    lists = dict(line.split(": ") for line in harness.lines_under(report, "Sorting the split groups"))
    pens = collections.defaultdict(dict)
    for group, size, ram, *_ in harness.table_of(report):
        listed = lists.pop(f"{group}, with {ram.replace('(none)', 'no ram')}", None)
        assert ram not in pens[group], (group, ram)
        pens[group][ram] = listed.split(", ") if listed else groups[group]
        assert len(pens[group][ram]) == int(size), (group, ram)
    assert not lists
    for group, ewes in groups.items():
        assert sorted(sum(pens[group].values(), [])) == sorted(ewes), group
    return pens


def check_rules(pens, allowances, limit):
    bits, allowed = rams_within(limit)
    given = collections.defaultdict(list)
    for own in pens.values():
        for ram, ewes in own.items():
            given[ram] += ewes

    def can_take(ram, ewes):
        return len(ewes) <= allowances[ram] and all(allowed[ewe] & bits[ram] for ewe in ewes)

    assert all(can_take(ram, given[ram]) for ram in allowances)
    for group, own in pens.items():
        for ram in own.keys() - {"(none)"}:
            for other in own.keys() - {ram}:
                assert not can_take(ram, given[ram] + own[other]), (group, ram, other)

    # No more can be served if ewes who take each other's places never get to a ram with room.
    movers, reached = list(given["(none)"]), 0
    while movers:
        new = allowed[movers.pop()] & ~reached
        reached |= new
        for ram in bits if new else []:
            if new & bits[ram]:
                assert len(given[ram]) == allowances[ram], ram
                movers += given[ram]
    return len(given["(none)"])


# The arguments for valley.py, an allowance for every ram in place of his own, the limit, the ewes
# who must go without, and the most pens. That's what the search found when this was written.
CASES = [
    ((4, 150, 12), None, 6.25, 27, 30),
    ((6, 300, 20), None, 0.5, 46, 214),
    ((40, 600, 40), None, 0, 0, 916),
    ((40, 600, 40), 39, 0, 600, 1186),
]

for sizes, max_ewes, limit, left_out, max_pens in CASES:
    rows = make_valley(sizes, max_ewes)
    groups, allowances = harness.groups_of(rows), harness.allowances_of(rows)

    # Other tests may be sharing the cores, so time spent waiting for one doesn't count.
    started, cpu_before = time.monotonic(), cpu_seconds()
    exit_code, report = harness.plan("--split", "--limit", limit)
    assert min(time.monotonic() - started, cpu_seconds() - cpu_before) < SECONDS_ALLOWED, sizes
    assert exit_code == int(left_out > 0), sizes

    pens = printed_pens(report, groups)
    assert check_rules(pens, allowances, limit) == left_out, sizes
    assert sum(map(len, pens.values())) <= max_pens, sizes
    assert len(harness.lines_under(report, "Ewes without a ram")) == left_out, sizes
