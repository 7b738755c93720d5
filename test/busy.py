#!/usr/bin/env python3
"""Ends the program while keys are waiting, and looks for its rescue copy.

This needs the built program, since a simulated one takes no time to plan.
"""
import fcntl
import json
import os
import pty
import select
import signal
import struct
import termios
import time

# This is among the slowest to plan.
DESIGN = {
    "layers": [
        {
            "shape": {"kind": "ring", "inner": 0, "outer": 50},
            "fills": [{"repeat": 0, "anchor": 0, "flower": "red_rose"}],
        }
    ],
    "width_cm": 650,
    "reach_cm": 30,
    "team": 1,
    "lays_in_parts": True,
}


class Window:
    def __init__(self):
        signal.alarm(60)
        with open("d.json", "w") as file:
            json.dump(DESIGN, file)
        self.pid, self.terminal = pty.fork()
        if self.pid == 0:
            fcntl.ioctl(0, termios.TIOCSWINSZ, struct.pack("HHHH", 24, 80, 0, 0))
            os.execv(os.environ["PROGRAM"], ["pookkalam", "d.json"])
        self.output = b""
        self.press("", "650 cm")

    def watch(self, seconds):
        end = time.monotonic() + seconds
        while select.select([self.terminal], [], [], max(end - time.monotonic(), 0))[0]:
            self.output += os.read(self.terminal, 1 << 16)

    def press(self, keys, awaited):
        os.write(self.terminal, keys.encode())
        while awaited.encode() not in self.output:
            self.watch(0.01)

    def hold(self, keys):
        """Presses 30 keys a second."""
        for key in keys:
            os.write(self.terminal, key.encode())
            self.watch(1 / 30)

    def end_by(self, ending):
        if ending == signal.SIGTERM:
            os.kill(self.pid, ending)
            try:
                while os.read(self.terminal, 1 << 16):
                    pass
            except OSError:
                pass  # Linux reports a closed terminal as an error.
        os.close(self.terminal)
        return os.waitstatus_to_exitcode(os.waitpid(self.pid, 0)[1])


def unsaved_window():
    window = Window()
    with open("d.json", "w") as file:
        file.write("{}")
    window.press("p", "Not saved")
    return window


def expect_rescue(window, ending):
    """Ends the program, and returns the design in its rescue copy."""
    code = window.end_by(ending)
    assert sorted(os.listdir()) == ["d-rescued-1.json", "d.json"], os.listdir()
    assert code == -ending
    with open("d.json") as theirs, open("d-rescued-1.json") as ours:
        assert theirs.read() == "{}"
        design = json.load(ours)
    os.remove("d-rescued-1.json")
    return design


signal.signal(signal.SIGHUP, signal.SIG_DFL)  # The program would inherit nohup's setting.
os.mkdir("team")
os.chdir("team")

for keys in ["2" + "+" * 30, "4" + "][" * 45]:
    for ending in [signal.SIGTERM, signal.SIGHUP]:
        window = unsaved_window()
        window.hold(keys)
        window.watch(2)
        assert len(expect_rescue(window, ending)["layers"]) == 2

# It doesn't matter which keys wait, or how many. These are each page's edits, and undo.
UP, DOWN, RIGHT, LEFT = "\x1b[A", "\x1b[B", "\x1b[C", "\x1b[D"
FLOODS = [
    (UP + UP, RIGHT + LEFT),
    ("", RIGHT + LEFT),
    ("", "[]"),
    ("", "au"),
    ("", "xu"),
    ("", "Nyu"),
    ("", "uU"),
    ("2", "a\rb "),
    ("2", "s><+-"),
    ("3" + DOWN, "\rsuu"),
    ("4", "+-"),
    ("4", "s"),
    ("4", "]["),
]

for index, (start, keys) in enumerate(FLOODS):
    window = unsaved_window()
    os.write(window.terminal, (start + keys * 500).encode())
    window.watch(0.3)
    expect_rescue(window, [signal.SIGTERM, signal.SIGHUP][index % 2])

# The price keeps up with a held key.
window = Window()
window.press("2a", "Here:")
window.hold("+" * 90)
window.watch(1)
assert "₹1,020/kg".encode() in window.output
window.end_by(signal.SIGHUP)
