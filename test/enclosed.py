#!/usr/bin/env python3
"""Runs the built program on a checkerboard of 90,000 squares, inside two rings.

The black squares belong to the inner ring, so each white one is a pocket that touches four others at
its corners. Most are halves of districts, paired at random, and the rest are gaps.
"""
import json
import os
import random
import re
import subprocess

SIDE = 300
random.seed(1)


def box(x, y, side):
    return [[x, y], [x + side, y], [x + side, y + side], [x, y + side], [x, y]]


squares = [(x, y) for x in range(SIDE) for y in range(SIDE)]
white = random.sample([(x, y) for x, y in squares if (x + y) % 2], 40_000)
shapes = [
    ("Outer", [box(-2, -2, SIDE + 4), box(-1, -1, SIDE + 2)]),
    ("Ring", [box(-1, -1, SIDE + 2), box(0, 0, SIDE)]),
    *(("Ring", [box(x, y, 1)]) for x, y in squares if (x + y) % 2 == 0),
    *((f"pair {i // 2}", [box(x, y, 1)]) for i, (x, y) in enumerate(white)),
]
features = [
    {"properties": {"name": name}, "geometry": {"type": "Polygon", "coordinates": rings}}
    for name, rings in shapes
]
with open("board.geojson", "w") as file:
    json.dump({"type": "FeatureCollection", "features": features}, file)

command = [os.environ["PROGRAM"], "board.geojson", "--map", "map.svg", "--tolerance", "0.5"]
report = subprocess.check_output(command, text=True)

# Each of the 20,000 districts has a line, and so has each of its two pieces.
assert re.findall(r"^  pair .* inside (\w+)$", report, re.MULTILINE) == ["Ring"] * 60_000

# A square of side 1 is just thin enough.
assert report.count("beside Ring  thin, so it may hide a border\n") == 5_000
