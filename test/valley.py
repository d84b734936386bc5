"""Prints made-up notes: python3 valley.py FLOCKS EWES_IN_A_FLOCK YEARS [SEED]

Each year a flock replaces a quarter of its ewes and half of its rams, and a third of its lambs
are by a neighbor's ram. One parent in twenty is forgotten.
"""
import random
import sys

COLUMNS = ["name", "sex", "sire", "dam", "flock", "group", "max_ewes"]


def make_rows(flock_count, ewe_count, years, seed=1):
    """Each animal's cells by their headings, with parents before their lambs."""
    rng = random.Random(seed)
    ram_count = max(2, ewe_count // 40)
    rows = []

    def born(sex, flock, sire=None, dam=None):
        sire, dam = (p[0] if p and rng.random() > 0.05 else "" for p in (sire, dam))
        rows.append([f"{sex}{len(rows)}", sex, sire, dam, f"flock{flock}", "", ""])
        return rows[-1]

    def lamb(sex, flock):
        lender = (flock + rng.choice([0, 0, 0, 0, 1, -1])) % flock_count
        return born(sex, flock, rng.choice(rams[lender]), rng.choice(ewes[flock]))

    def next_year(animals, sex, flock, count):
        return animals[count:] + [lamb(sex, flock) for _ in range(count)]

    flocks = range(flock_count)
    rams = [[born("ram", flock) for _ in range(ram_count)] for flock in flocks]
    ewes = [[born("ewe", flock) for _ in range(ewe_count)] for flock in flocks]
    for _ in range(years):
        rams, ewes = (
            [next_year(rams[flock], "ram", flock, ram_count // 2) for flock in flocks],
            [next_year(ewes[flock], "ewe", flock, ewe_count // 4) for flock in flocks],
        )

    for flock in flocks:
        for ram in rams[flock]:
            ram[6] = str(rng.randint(35, 65))
        start = 0
        while start < ewe_count:
            end = start + rng.randint(10, 45)
            for ewe in ewes[flock][start:end]:
                ewe[5] = f"group{start}"
            start = end

    return [dict(zip(COLUMNS, row)) for row in rows]


if __name__ == "__main__":
    print(",".join(COLUMNS))
    for row in make_rows(*map(int, sys.argv[1:])):
        print(",".join(row.values()))
