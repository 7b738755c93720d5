#!/usr/bin/env python3
"""Opens very intricate designs at the limits of each setting, and visits every page."""
import itertools
import sys

sys.dont_write_bytecode = True
from window import Window, write_design

FILLS = [
    {"repeat": repeat, "anchor": 0, "flower": flower}
    for repeat, flower in enumerate(["fern", "lotus", "jasmine"])
]
CHECKERS = [
    {"kind": "arc", "inner": inner, "outer": inner + 1, "repeats": 32, "turn": inner % 8}
    for inner in range(50)
]
DISC = [{"kind": "ring", "inner": 0, "outer": 50}]
SLIVERS = DISC + [
    {"kind": "petal", "inner": i % 40, "outer": i % 40 + 11, "repeats": 32 - i % 7, "girth": 10}
    for i in range(200)
]


def visit_pages(design):
    write_design("carpet.json", design)
    window = Window("carpet.json", "Shapes,", columns=240, rows=70)
    for key, awaited in [("2", "Here:"), ("3", "Total"), ("4", "reaching")]:
        window.press(key, awaited)
    assert window.quit() == 0 and b"panic" not in window.output


# At the last two sizes, hundreds of regions block each other, and each mark has to be tried.
SIZES = [*itertools.product([50, 1000], [30, 200]), (500, 30), (850, 35)]

# At these, a part is one cell deep, and planning in parts takes longest.
SIZES_IN_PARTS = [(550, 30), (650, 30), (850, 35), (1000, 30), (1000, 40)]

CASES = [
    *itertools.product([CHECKERS, SLIVERS], SIZES, [1, 40], [False]),
    *itertools.product([CHECKERS, SLIVERS, DISC], SIZES_IN_PARTS, [1, 40], [True]),
]

for shapes, (width, reach), team, in_parts in CASES:
    layers = [{"shape": shape, "fills": FILLS} for shape in shapes]
    settings = {"width_cm": width, "reach_cm": reach, "team": team, "lays_in_parts": in_parts}
    visit_pages({"layers": layers, **settings})
