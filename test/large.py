#!/usr/bin/env python3
"""Runs the built program on large made-up valleys, and checks what it prints."""
import collections
import csv
import functools
import os
import subprocess
import sys

GENERATOR = os.path.join(os.path.dirname(os.path.abspath(__file__)), "valley.py")


def output_of(*command):
    done = subprocess.run(command, capture_output=True, text=True)
    assert done.returncode == 0, (command, done.returncode, done.stderr)
    return done.stdout


def make_valley(*sizes):
    text = output_of(sys.executable, GENERATOR, *map(str, sizes))
    with open("notes.csv", "w") as file:
        file.write(text)
    return {row["name"]: row for row in csv.DictReader(text.splitlines())}


def printed_kinships():
    lines = output_of(os.environ["PROGRAM"], "kinship", "notes.csv").splitlines()
    return {row["ewe"]: row for row in csv.DictReader(lines)}


def check_against_recursion(animals, kinships):
    age = {name: -position for position, name in enumerate(animals)}

    @functools.cache
    def plain(a, b):
        if not a or not b:
            return 0.0
        if age[a] > age[b]:
            return plain(b, a)
        sire, dam = animals[a]["sire"], animals[a]["dam"]
        return (1 + plain(sire, dam)) / 2 if a == b else (plain(sire, b) + plain(dam, b)) / 2

    for ewe in list(kinships)[::20]:
        for ram, shown in list(kinships[ewe].items())[1:]:
            assert -1e-12 <= float(shown) - 100 * plain(ram, ewe) < 0.0001, (ram, ewe, shown)


def check_plan(animals, kinships, limit):
    groups = collections.defaultdict(list)
    for name, row in animals.items():
        if row["group"]:
            groups[f"{row['flock']}/{row['group']}"].append(name)

    # These valleys have rams enough, so the exit code has to say that every group got one.
    report = output_of(os.environ["PROGRAM"], "plan", "notes.csv", "--limit", str(limit))
    loads = collections.Counter()
    for line in report.splitlines()[3 : 3 + len(groups)]:
        group, _, ram = line.split()[:3]
        for ewe in groups.pop(group):
            loads[ram] += 1
            assert loads[ram] <= int(animals[ram]["max_ewes"]), ram
            assert float(kinships[ewe][ram]) <= limit, (ram, ewe)
    assert not groups


animals = make_valley(6, 300, 20)  # 11,000 animals
kinships = printed_kinships()
check_against_recursion(animals, kinships)
check_plan(animals, kinships, 3.125)

animals = make_valley(20, 500, 40)  # 115,000 animals
check_plan(animals, printed_kinships(), 6.25)

# A large file is read in blocks, and a mistake in the last one still has to name its lines.
with open("notes.csv", "a") as file:
    file.write("RAM0,ram,,,,,\n")
done = subprocess.run([os.environ["PROGRAM"], "plan", "notes.csv"], capture_output=True, text=True)
message = f"which-ram: notes.csv:{len(animals) + 2}: RAM0 already has a row, at notes.csv:2\n"
assert (done.returncode, done.stderr) == (2, message), done
