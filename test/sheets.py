"""Helpers for the scripts that write large cruises. With no #! line, this isn't run as a test."""
import csv
import os
import subprocess

PROGRAM = os.environ["PROGRAM"]


def write_sheet(name, header, rows):
    with open(f"{name}.csv", "w", newline="") as file:
        csv.writer(file).writerows([header.split(), *rows])


def labels(count):
    """Yields this many identifiers, with the program's own check digits."""
    for first in range(0, count, 5000):
        numbers = [str(100000 + n) for n in range(first, min(first + 5000, count))]
        yield from subprocess.check_output([PROGRAM, "label", *numbers], text=True).split()
