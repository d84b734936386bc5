#!/usr/bin/env python3
"""Checks that `plan` and `why` keep up with a district's worth of notes of odd shapes.

Each takes a second or so. Work that grew as the square of the notes would take minutes.
"""
import harness

SIZE = 2**18
SECONDS_ALLOWED = 30
PAIR = ["R,ram,a2,a3,F,,1", "E,ewe,b2,b3,F,g,"]


def trees(founders):
    """A full tree behind each of the pair. `founders` gives each side's prefix for its oldest."""
    for side, oldest in zip("ab", founders):
        for at in range(2, SIZE):
            prefix = side if 2 * at < SIZE else oldest
            yield f"{side}{at},{['ram', 'ewe'][at % 2]},{prefix}{2 * at},{prefix}{2 * at + 1},,,"
    yield from PAIR


def one_long_line():
    yield from (f"s{at},ram,s{at + 1},,,," for at in range(SIZE))
    yield from ["a2,ram,s0,,,,", "b2,ram,s0,,,,", *PAIR]


def one_sire_of_all():
    yield f"R,ram,,,F,,{SIZE}"
    yield from (f"e{at},ewe,R,d{at},F,g," for at in range(SIZE))


def a_ram_in_every_flock():
    yield "E,ewe,S,,F,g,"
    yield from (f"r{at},ram,S,,F{at},,1" for at in range(SIZE))


def a_dam_in_every_flock():
    yield from ["R,ram,,,F,,1", "E,ewe,,d0,F,g,"]
    yield from (f"d{at},ewe,,d{at + 1},F{at},," for at in range(SIZE))


# Each has the rows, the exit code and something that the plan has to say.
CASES = [
    (trees("ff"), 1, f"and {SIZE - 3:,} more ancestors"),
    (trees("ab"), 0, f"and {2 * SIZE - 10:,} more names"),
    (one_long_line(), 1, "through s0: 25% of him, 25% of her"),
    (one_sire_of_all(), 1, f"R is too close to {SIZE} of"),
    (a_ram_in_every_flock(), 1, f"and {SIZE - 3:,} more rams"),
    # No kinship counts as 0 on so long a line.
    (a_dam_in_every_flock(), 1, f"d7, d8, and {SIZE - 10:,} more names"),
]

for rows, exit_code, expected in CASES:
    harness.write_lines(rows)
    done = harness.run("plan", "--limit", "0", timeout=SECONDS_ALLOWED)
    assert done.returncode == exit_code and expected in done.stdout, (expected, done)

# The last line of `why` has to have this many names.
for rows, name_count in (trees("ab"), 2 * SIZE), (a_dam_in_every_flock(), SIZE):
    harness.write_lines(rows)
    printed = harness.output_of("why", "R", "E", timeout=SECONDS_ALLOWED)
    names = printed.splitlines()[-1].split(": ")[1].split(", ")
    assert len(names) == len(set(names)) == name_count, (len(names), name_count)
