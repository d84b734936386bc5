#!/usr/bin/env python3
"""Runs the built program on large made-up valleys, and checks what it prints."""
import csv
import functools

import harness


def make_valley(*sizes):
    return {row["name"]: row for row in harness.write_valley(*sizes)}


def printed_kinships():
    lines = harness.output_of("kinship").splitlines()
    return {row["ewe"]: row for row in csv.DictReader(lines)}


def check_against_recursion(animals, kinships):
    age = {name: -position for position, name in enumerate(animals)}

    @functools.cache
    def plain(a, b):
        if not a or not b:
            return 0.0
        if age[a] > age[b]:
            return plain(b, a)
        sire, dam = animals[a]["sire"], animals[a]["dam"]
        return (1 + plain(sire, dam)) / 2 if a == b else (plain(sire, b) + plain(dam, b)) / 2

    for ewe in list(kinships)[::20]:
        for ram, shown in list(kinships[ewe].items())[1:]:
            assert -1e-12 <= float(shown) - 100 * plain(ram, ewe) < 0.0001, (ram, ewe, shown)


def is_complete(animals, name, generations=2):
    if not name or generations == 0:
        return bool(name)
    parents = animals[name]["sire"], animals[name]["dam"]
    return all(is_complete(animals, parent, generations - 1) for parent in parents)


def records(animals, ram, ewes):
    if not is_complete(animals, ram):
        return "too thin for the ram"
    thin = sum(not is_complete(animals, ewe) for ewe in ewes)
    return f"too thin for {thin} ewe{'s' * (thin > 1)}" if thin else "enough"


def check_plan(animals, kinships, limit, has_rams_enough):
    groups, rooms = harness.groups_of(animals.values()), harness.allowances_of(animals.values())

    def highest(ram, ewes):
        return max(float(kinships[ewe][ram]) for ewe in ewes)

    exit_code, report = harness.plan("--limit", limit)
    assert exit_code == (0 if has_rams_enough else 1), (limit, exit_code)
    left_out = []
    for row in harness.table_of(report):
        ram, ewes = row.ram, groups.pop(row.group)
        assert int(row.size) == len(ewes), row
        if ram == "(none)":
            left_out.append(ewes)
            continue

        rooms[ram] -= len(ewes)
        assert rooms[ram] >= 0, ram
        assert float(row.highest.rstrip("%")) == highest(ram, ewes) <= limit, row
        assert (row.flock, row.records) == (animals[ram]["flock"], records(animals, ram, ewes)), row
    assert not groups and has_rams_enough == (not left_out)

    for ewes in left_out:
        for ram, room in rooms.items():
            assert room < len(ewes) or highest(ram, ewes) > limit, (ram, ewes[0])


animals = make_valley(6, 300, 20)  # 11,000 animals
kinships = printed_kinships()
check_against_recursion(animals, kinships)
check_plan(animals, kinships, 3.125, has_rams_enough=True)
for strict_limit in 0.5, 1, 1.5:
    check_plan(animals, kinships, strict_limit, has_rams_enough=False)

animals = make_valley(20, 500, 40)  # 115,000 animals
kinships = printed_kinships()
check_plan(animals, kinships, 6.25, has_rams_enough=True)
check_plan(animals, kinships, 0.001, has_rams_enough=False)

# A large file is read in blocks, and a mistake in the last one still has to name its lines.
with open(harness.NOTES, "a") as file:
    file.write("RAM0,ram,,,,,\n")
done = harness.run("plan")
message = f"which-ram: notes.csv:{len(animals) + 2}: RAM0 already has a row, at notes.csv:2\n"
assert (done.returncode, done.stderr) == (2, message), done
