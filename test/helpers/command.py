"""Saves a studio in the working folder, runs the built command on it, and reads its tables."""
import csv
import os
import re
import subprocess

SECONDS = 60  # A run on one recipe takes under ten. The rest is for a slow machine.


def save(name, rows):
    with open(f"{name}.csv", "w", newline="") as file:
        csv.writer(file).writerows(rows)


def run(firing, *options, timeout=SECONDS):
    command = [os.environ["PROGRAM"], ".", firing, *options]
    ran = subprocess.run(command, capture_output=True, text=True, timeout=timeout)
    assert ran.stderr == "", (command, ran.stderr)
    return ran


def cells(table):
    """Splits each line under the first."""
    return [re.split(r"  +", line) for line in table.splitlines()[1:]]
