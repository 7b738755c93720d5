#!/usr/bin/env python3
"""Opens very intricate designs at the limits of each setting, and visits every page."""
import fcntl
import itertools
import json
import os
import pty
import signal
import struct
import termios

FILLS = [
    {"repeat": repeat, "anchor": 0, "flower": flower}
    for repeat, flower in enumerate(["fern", "lotus", "jasmine"])
]
CHECKERS = [
    {"kind": "arc", "inner": inner, "outer": inner + 1, "repeats": 32, "turn": inner % 8}
    for inner in range(50)
]
DISC = [{"kind": "ring", "inner": 0, "outer": 50}]
SLIVERS = DISC + [
    {"kind": "petal", "inner": i % 40, "outer": i % 40 + 11, "repeats": 32 - i % 7, "girth": 10}
    for i in range(200)
]


def visit_pages(design):
    with open("carpet.json", "w") as file:
        json.dump(design, file)
    pid, terminal = pty.fork()
    if pid == 0:
        fcntl.ioctl(0, termios.TIOCSWINSZ, struct.pack("HHHH", 70, 240, 0, 0))
        os.execv(os.environ["PROGRAM"], ["pookkalam", "carpet.json"])

    output = b""
    for awaited, key in [(b"Shapes,", b"2"), (b"Here:", b"3"), (b"Total", b"4"), (b"reaching", b"q")]:
        while awaited not in output:
            output += os.read(terminal, 1 << 16)
        os.write(terminal, key)
    try:
        while chunk := os.read(terminal, 1 << 16):
            output += chunk
    except OSError:
        pass  # Linux reports a closed terminal as an error.
    os.close(terminal)
    assert os.waitpid(pid, 0)[1] == 0 and b"panic" not in output


# At the last two sizes, hundreds of regions block each other, and each mark has to be tried.
SIZES = [*itertools.product([50, 1000], [30, 200]), (500, 30), (850, 35)]

# At these, a part is one cell deep, and planning in parts takes longest.
SIZES_IN_PARTS = [(550, 30), (650, 30), (850, 35), (1000, 30), (1000, 40)]

CASES = [
    *itertools.product([CHECKERS, SLIVERS], SIZES, [1, 40], [False]),
    *itertools.product([CHECKERS, SLIVERS, DISC], SIZES_IN_PARTS, [1, 40], [True]),
]

for shapes, (width, reach), team, in_parts in CASES:
    signal.alarm(60)
    layers = [{"shape": shape, "fills": FILLS} for shape in shapes]
    settings = {"width_cm": width, "reach_cm": reach, "team": team, "lays_in_parts": in_parts}
    visit_pages({"layers": layers, **settings})
