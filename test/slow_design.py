"""Opens a design that's slow to plan, so that the program falls behind with its keys.

That needs a script, since planning takes no time in a simulation.
"""
import os

from window import Window, read_design, write_design

# This is among the slowest to plan.
DESIGN = {
    "layers": [
        {
            "shape": {"kind": "ring", "inner": 0, "outer": 50},
            "fills": [{"repeat": 0, "anchor": 0, "flower": "red_rose"}],
        }
    ],
    "width_cm": 650,
    "reach_cm": 30,
    "team": 1,
    "lays_in_parts": True,
}


def slow_window():
    write_design("d.json", DESIGN)
    return Window("d.json", "650 cm")


def unsaved_window():
    """Opens the design, lets someone else change its file, and adds petals."""
    window = slow_window()
    write_design("d.json", {})
    window.press("p", "Not saved")
    return window


def expect_rescue(window, ending):
    """Ends the program, and returns the design in its rescue copy."""
    window.end_by(ending)
    assert sorted(os.listdir()) == ["d-rescued-1.json", "d.json"], os.listdir()
    with open("d.json") as theirs:
        assert theirs.read() == "{}"
    design = read_design("d-rescued-1.json")
    os.remove("d-rescued-1.json")
    return design
