#!/usr/bin/env python3
"""Reports on a farm that fills the map: 10,000 paddocks, with every square of ground drawn."""
import json
import os
import subprocess

SIDE = 100  # paddocks each way, and metres along each side of one


def point(column, row):
    return {"east": column * SIDE, "south": row * SIDE}


fences = []
for line in range(SIDE + 1):
    for step in range(SIDE):
        fences.append({"from": point(step, line), "to": point(step + 1, line)})
        fences.append({"from": point(line, step), "to": point(line, step + 1)})

# A stream 10 m wide runs south through every other column of paddocks.
row = "".join("~" if column % 40 in (9, 10) else "." for column in range(2001))
with open("farm.json", "w") as file:
    json.dump({"ground": [row] * 2001, "fences": fences}, file)

report = subprocess.run(
    [os.environ["PROGRAM"], "--report", "farm.json"], check=True, capture_output=True, text=True
).stdout

assert report.count("1.00 ha  enclosed") == 10_000
assert report.count("has no water") == 5_000
assert report.count("Posts are 10.1 m apart") == 50 * 101
assert "8,080,000 m" in report
