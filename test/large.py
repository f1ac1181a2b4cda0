#!/usr/bin/env python3
"""Runs the built program on a slanted wall of 100,000 bricks, whose corners don't match.

The neighbors are known from how the wall was laid. Its coordinates have more digits than a float,
and it's run again with them rounded to six places.
"""
import csv
import os
import random
import re
import subprocess
from xml.etree import ElementTree

ROWS, BRICKS_PER_ROW, WIDTH = 320, 320, 1600
random.seed(1)


def position(x, y):
    east = 122 * 10**20 + x * 100000000000000003 + y * 30000000000000007
    north = 37 * 10**20 - x * 20000000000000011 + y * 500000000000000009
    return f"[-{east}e-20,{north}e-20]"


features, expected, row_below = [], set(), []
for y in range(ROWS):
    joints = [0] + sorted(random.sample(range(1, WIDTH), BRICKS_PER_ROW - 1)) + [WIDTH]
    row = []
    for west, east in zip(joints, joints[1:]):
        name = f"brick {len(features)}"
        corners = [(west, y), (east, y), (east, y + 1), (west, y + 1), (west, y)]
        ring = ",".join(position(*corner) for corner in corners)
        features.append(
            f'{{"properties":{{"name":"{name}"}},'
            f'"geometry":{{"type":"Polygon","coordinates":[[{ring}]]}}}}'
        )
        for other in row[-1:] + row_below[west:east]:
            expected |= {(name, other), (other, name)}
        row += [name] * (east - west)
    row_below = row

with open("wall.geojson", "w") as file:
    file.write('{"type":"FeatureCollection","features":[' + ",".join(features) + "]}")
with open("groups.csv", "w") as file:
    file.write("group,district\n" + "".join(f"all,brick {i}\n" for i in range(len(features))))

command = "wall.geojson --groups groups.csv --table table.csv --map map.svg".split()
report = subprocess.check_output([os.environ["PROGRAM"], *command], text=True)
assert report.endswith(
    "Surrounded by another district: none\n\n"
    "Districts with detached pieces: none\n\n"
    "Gaps that no district covers: none\n\n"
    "Groups:\n  all  hangs together\n"
), report[-500:]

with open("table.csv") as file:
    found = [(row["district"], row["neighbor"]) for row in csv.DictReader(file)]
assert sorted(found) == sorted(expected)

paths = ElementTree.parse("map.svg").iter("{http://www.w3.org/2000/svg}path")
fills = {path[0].text: path.get("fill") for path in paths}
assert all(fills[a] != fills[b] for a, b in expected)
assert len(set(fills.values())) == 4

# Nine bricks in ten keep their colors, under other numbers, and the rest need no fifth.
color_pattern = re.compile(r"^  (brick \d+) +color (\d+)", re.MULTILINE)
listed = {name: "9275"[int(number) - 1] for name, number in color_pattern.findall(report)}
listed = dict(random.sample(sorted(listed.items()), len(features) * 9 // 10))
with open("colors.csv", "w") as file:
    file.write("district,color\n" + "".join(f"{name},{color}\n" for name, color in listed.items()))

kept = subprocess.check_output([os.environ["PROGRAM"], *command, "--colors", "colors.csv"], text=True)
colors = dict(color_pattern.findall(kept))
assert listed.items() <= colors.items() and set(colors.values()) == set("9275")
assert all(colors[a] != colors[b] for a, b in expected)
assert color_pattern.sub(r"\1", kept) == color_pattern.sub(r"\1", report)

# Rounded, the wall overlaps itself, and a tolerance gives it the same neighbors again.
with open("wall.geojson") as exact, open("rounded.geojson", "w") as file:
    file.write(re.sub(r"\d+e-20", lambda number: f"{float(number[0]) * 1.2345:.6f}", exact.read()))

rounded = [os.environ["PROGRAM"], "rounded.geojson", "--table", "rounded.csv"]
refused = subprocess.run(rounded, text=True, capture_output=True)
assert refused.returncode == 2 and "overlap" in refused.stderr, refused.stderr

report = subprocess.check_output([*rounded, "--tolerance", "2e-6"], text=True)
assert "Gaps that no district covers: none\n\nAdjusted within the tolerance:\n" in report
figures = [float(figure) for figure in re.findall(r"by up to (\S+)", report)]
assert len(figures) > len(features) // 2 and all(0 < figure <= 2e-6 for figure in figures)
with open("rounded.csv") as file:
    assert [(row["district"], row["neighbor"]) for row in csv.DictReader(file)] == found

# Two group names that look alike are found with 100,000 others between them.
with open("groups.csv", "w") as file:
    file.write("group,district\n" + "".join(f"Plan {i},brick {i}\n" for i in range(len(features))))
    file.write("plan 0,brick 1\n")

refused = subprocess.run([os.environ["PROGRAM"], *command], text=True, capture_output=True)
message = 'borders: --groups: "Plan 0" and "plan 0" differ only in spaces or capitals\n'
assert (refused.returncode, refused.stdout, refused.stderr) == (2, "", message), refused.stderr
