"""Runs the built program on a design that's slow to plan. A simulated one takes no time to."""
import fcntl
import json
import os
import pty
import select
import signal
import struct
import termios
import time

# This is among the slowest to plan.
DESIGN = {
    "layers": [
        {
            "shape": {"kind": "ring", "inner": 0, "outer": 50},
            "fills": [{"repeat": 0, "anchor": 0, "flower": "red_rose"}],
        }
    ],
    "width_cm": 650,
    "reach_cm": 30,
    "team": 1,
    "lays_in_parts": True,
}


class Window:
    def __init__(self):
        signal.alarm(60)
        with open("d.json", "w") as file:
            json.dump(DESIGN, file)
        self.pid, self.terminal = pty.fork()
        if self.pid == 0:
            signal.signal(signal.SIGHUP, signal.SIG_DFL)  # It would inherit nohup's setting.
            fcntl.ioctl(0, termios.TIOCSWINSZ, struct.pack("HHHH", 24, 80, 0, 0))
            os.execv(os.environ["PROGRAM"], ["pookkalam", "d.json"])
        self.output = b""
        self.press("", "650 cm")

    def watch(self, seconds):
        end = time.monotonic() + seconds
        while select.select([self.terminal], [], [], max(end - time.monotonic(), 0))[0]:
            self.output += os.read(self.terminal, 1 << 16)

    def press(self, keys, awaited):
        os.write(self.terminal, keys.encode())
        while awaited.encode() not in self.output:
            self.watch(0.01)

    def hold(self, keys):
        """Presses 30 keys a second."""
        for key in keys:
            os.write(self.terminal, key.encode())
            self.watch(1 / 30)

    def end_by(self, ending):
        if ending == signal.SIGTERM:
            os.kill(self.pid, ending)
            try:
                while os.read(self.terminal, 1 << 16):
                    pass
            except OSError:
                pass  # Linux reports a closed terminal as an error.
        os.close(self.terminal)
        return os.waitstatus_to_exitcode(os.waitpid(self.pid, 0)[1])


def unsaved_window():
    window = Window()
    with open("d.json", "w") as file:
        file.write("{}")
    window.press("p", "Not saved")
    return window


def expect_rescue(window, ending):
    """Ends the program, and returns the design in its rescue copy."""
    code = window.end_by(ending)
    assert sorted(os.listdir()) == ["d-rescued-1.json", "d.json"], os.listdir()
    assert code == -ending
    with open("d.json") as theirs, open("d-rescued-1.json") as ours:
        assert theirs.read() == "{}"
        design = json.load(ours)
    os.remove("d-rescued-1.json")
    return design
