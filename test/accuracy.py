#!/usr/bin/env python3
"""Runs the built program on a large made-up council, and compares its figures with the truth."""
import csv
import os
import random
import statistics
import subprocess
import sys
import time
from pathlib import Path

maker = Path(__file__).resolve().parent.parent / "examples" / "make_counts.py"
subprocess.run([sys.executable, maker, "1200", "10"], check=True)

started = time.monotonic()
command = [os.environ["PROGRAM"], "estimate", "permanent.csv", "short.csv", "--csv"]
output = subprocess.run(command, check=True, stdout=subprocess.PIPE, text=True).stdout
print(f"20 counters and 1,200 roads took {time.monotonic() - started:.1f} s")

rows = {row["site"]: row for row in csv.DictReader(output.splitlines())}
errors, inside = [], []
for road in csv.DictReader(open("truth.csv")):
    row, truth = rows.pop(road["site"]), int(road["aadt"])
    if int(row["days"]) < 3:
        assert row["group"] == row["aadt"] == "", row
    elif road["kind"] == "quarry":
        assert row["group"] == "unmatched" and row["aadt"] == row["low"] == row["high"] == "", row
    else:
        assert row["group"].endswith(road["kind"]), row
        errors.append(abs(int(row["aadt"]) / truth - 1))
        inside.append(int(row["low"]) <= truth <= int(row["high"]))

coverage = sum(inside) / len(inside)
print(f"median error {statistics.median(errors):.1%}, and {coverage:.0%} of ranges hold the truth")
assert not rows
assert len(errors) >= 990  # Of the 1,000 roads that aren't to quarries.
assert statistics.median(errors) < 0.04 and max(errors) < 0.25
assert 0.80 <= coverage <= 0.95

# The same roads, with each vehicle going one way or the other by chance. A quiet direction has more
# zeros, which may cost days. Nothing else may change a row, and three days still give a figure.
random.seed(1)
with open("directions.csv", "w") as out:
    out.write("site,direction,start,count\n")
    for row in csv.DictReader(open("short.csv")):
        north = bin(random.getrandbits(int(row["count"]))).count("1")
        for direction, count in ("N", north), ("S", int(row["count"]) - north):
            out.write(f"{row['site']},{direction},{row['start']},{count}\n")

command[3] = "directions.csv"
split = subprocess.run(command, check=True, stdout=subprocess.PIPE, text=True).stdout
pairs = list(zip(*(csv.DictReader(text.splitlines()) for text in (output, split)), strict=True))
for whole, added in pairs:
    assert added == whole or int(added["days"]) < int(whole["days"]), (whole, added)
    assert bool(added["aadt"]) == bool(whole["aadt"] and int(added["days"]) >= 3), (whole, added)

# The quarry roads, which get no figure, are nearly empty by day and so lose days far more often.
same = sum(added == whole for whole, added in pairs if whole["aadt"])
print(f"with two directions, {same} of {len(errors)} figures are unchanged")
assert same >= 0.9 * len(errors)
