"""What the scripts share: writing notes, running the built program and reading its plan."""
import collections
import os
import subprocess

import valley

NOTES = "notes.csv"

# The cells of one row of a plan's table. The last four are None if the ram is "(none)".
TableRow = collections.namedtuple(
    "TableRow", "group size ram flock average highest records", defaults=[None] * 4
)


def write_lines(lines):
    with open(NOTES, "w") as file:
        file.writelines(line + "\n" for line in [",".join(valley.COLUMNS), *lines])


def write_rows(rows):
    write_lines(",".join(row.values()) for row in rows)


def write_valley(*sizes):
    """Writes the notes for a made-up valley, and returns their rows."""
    rows = valley.make_rows(*sizes)
    write_rows(rows)
    return rows


def groups_of(rows):
    """The names of each group's ewes, by its name in a plan."""
    groups = {}
    for row in rows:
        if row["group"]:
            groups.setdefault(f"{row['flock']}/{row['group']}", []).append(row["name"])
    return groups


def allowances_of(rows):
    return {row["name"]: int(row["max_ewes"]) for row in rows if row["max_ewes"]}


def run(*words, stdout=subprocess.PIPE, text=True, timeout=None):
    """Runs a command on the notes that were written last."""
    command = [os.environ["PROGRAM"], *map(str, words), NOTES]
    return subprocess.run(command, stdout=stdout, stderr=subprocess.PIPE, text=text, timeout=timeout)


def output_of(*words, **options):
    """What a command prints. It has to succeed."""
    done = run(*words, **options)
    assert done.returncode == 0, (words, done.returncode, done.stderr)
    return done.stdout


def plan(*options):
    """The exit code and the report. The plan mustn't be refused, or need mending."""
    done = run("plan", *options)
    assert done.stderr == "" and "The search went wrong" not in done.stdout, (options, done.stderr)
    return done.returncode, done.stdout


def table_of(report):
    lines = report.split("\n\n")[1].splitlines()[1:]
    return [TableRow(*line.split(maxsplit=6)) for line in lines]


def lines_under(report, title):
    section = report.partition(f"\n{title}\n")[2].partition("\n\n")[0]
    return [line.strip() for line in section.splitlines()]
