#!/usr/bin/env python3
"""Closes a real terminal on a design that can't be saved, and looks for its rescue copy."""
import os
import signal
import sys

sys.dont_write_bytecode = True
from window import RIGHT, Window, read_design

FILE = "team/school.json"


def open_window():
    # The file is outside the current folder, so the limits have to allow its own.
    return Window(f"../{FILE}", "200 cm", folder="elsewhere")


def shapes_and_width(path):
    design = read_design(path)
    return len(design["layers"]), design["width_cm"]


os.mkdir("team")
os.mkdir("elsewhere")
first, second = open_window(), open_window()

second.press(RIGHT, "210 cm")
second.end_by(signal.SIGHUP)
assert shapes_and_width(FILE) == (7, 210)

first.press("p", "Not saved")
first.end_by(signal.SIGHUP)
assert shapes_and_width(FILE) == (7, 210)
assert shapes_and_width("team/school-rescued-1.json") == (8, 200)
assert sorted(os.listdir("team")) == ["school-rescued-1.json", "school.json"]
assert os.listdir("elsewhere") == []

# A named pipe in the file's place isn't waited on.
os.remove(FILE)
window = open_window()
os.mkfifo(FILE)
window.press(RIGHT, "210 cm")
window.end_by(signal.SIGHUP)
assert shapes_and_width("team/school-rescued-2.json") == (7, 210)
