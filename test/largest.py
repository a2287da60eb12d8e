#!/usr/bin/env python3
"""Reports on a farm that fills the map: 10,000 paddocks, with every square of ground drawn."""
import json
import os
import subprocess

SIDE = 100  # paddocks each way, and metres along each side of one


def point(column, row):
    return {"east": column * SIDE, "south": row * SIDE}


fences = []
for line in range(SIDE + 1):
    for step in range(SIDE):
        fences.append({"from": point(step, line), "to": point(step + 1, line)})
        fences.append({"from": point(line, step), "to": point(line, step + 1)})

# A stream 10 m wide runs south through every other column of paddocks.
row = "".join("~" if column % 40 in (9, 10) else "." for column in range(2001))


def report_on(farm):
    with open("farm.json", "w") as file:
        json.dump({**farm, "ground": [row] * 2001, "fences": fences}, file)

    command = [os.environ["PROGRAM"], "--report", "farm.json"]
    report = subprocess.run(command, check=True, capture_output=True, text=True).stdout
    assert report.count("1.00 ha  enclosed") == 10_000
    assert report.count("has no water") == 5_000
    assert report.count("Posts are 10.1 m apart") == 50 * 101
    return report


# This is a file from before there were kinds.
assert "8,080,000 m" in report_on({})

# The same farm in nine kinds, with the most strands, the shortest rolls and the highest prices.
DEAREST = 99_999.99
for index, fence in enumerate(fences):
    fence["kind"] = f"Kind {index % 9}"

kind = {"strands": 50, "roll_length": 1, "price_per_roll": DEAREST, "price_per_line_post": 0}
report = report_on({
    "stet_version": 2,
    "kinds": [{**kind, "name": f"Kind {number}"} for number in range(9)],
    "prices": {"braced_post": DEAREST, "brace": DEAREST},
})

# No two pieces in line are of one kind, so each has a brace at both of its ends.
things = len(fences) * SIDE * 50 + (SIDE + 1) ** 2 + 2 * len(fences)
whole, cents = divmod(things * 9_999_999, 100)
assert f"  {whole:,}.{cents:02}\n" in report and "at least" not in report

# The shortest strains put four strainers in each piece, and they all miss the streams.
report = report_on({
    "stet_version": 2,
    "kinds": [{"name": f"Kind {number}", "longest_strain": 20} for number in range(9)],
})

strainers = 4 * len(fences)
assert f"  Strainer{strainers:>18,}\n" in report and "A strain is" not in report
