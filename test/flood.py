#!/usr/bin/env python3
"""Ends the program with thousands of keys waiting, and looks for its rescue copy."""
import signal
import sys

sys.dont_write_bytecode = True
from slow_design import expect_rescue, unsaved_window
from window import DOWN, LEFT, RIGHT, UP

# It doesn't matter which keys wait, or how many. These are each page's edits, and undo.
FLOODS = [
    (UP + UP, RIGHT + LEFT),
    ("", RIGHT + LEFT),
    ("", "[]"),
    ("", "au"),
    ("", "xu"),
    ("", "Nyu"),
    ("", "uU"),
    ("2", "a\rb "),
    ("2", "s><+-"),
    ("3" + DOWN, "\rsuu"),
    ("4", "+-"),
    ("4", "s"),
    ("4", "]["),
]

for index, (start, keys) in enumerate(FLOODS):
    window = unsaved_window()
    window.type(start + keys * 500)
    window.watch(0.3)
    expect_rescue(window, [signal.SIGTERM, signal.SIGHUP][index % 2])
