"""Runs the built program on a real terminal, for the scripts in this folder."""
import fcntl
import json
import os
import pty
import select
import signal
import struct
import termios
import time

UP, DOWN, RIGHT, LEFT = "\x1b[A", "\x1b[B", "\x1b[C", "\x1b[D"


def write_design(path, design):
    with open(path, "w") as file:
        json.dump(design, file)


def read_design(path):
    with open(path) as file:
        return json.load(file)


class Window:
    def __init__(self, file, awaited, columns=80, rows=24, folder="."):
        """Starts the program in `folder`, and waits until it shows `awaited`.

        The script is killed if it's still running a minute after its last window was opened.
        """
        signal.alarm(60)
        self.pid, self.terminal = pty.fork()
        if self.pid == 0:
            os.chdir(folder)
            signal.signal(signal.SIGHUP, signal.SIG_DFL)  # It would inherit nohup's setting.
            fcntl.ioctl(0, termios.TIOCSWINSZ, struct.pack("HHHH", rows, columns, 0, 0))
            os.execv(os.environ["PROGRAM"], ["pookkalam", file])
        self.output = b""
        self.press("", awaited)

    def type(self, keys):
        os.write(self.terminal, keys.encode())

    def press(self, keys, awaited):
        """Types the keys, and waits until the program then writes `awaited`."""
        start = len(self.output)
        self.type(keys)
        while awaited.encode() not in self.output[start:]:
            assert self._read(), f"it ended without showing {awaited}"

    def hold(self, keys):
        """Presses 30 keys a second."""
        for key in keys:
            self.type(key)
            self.watch(1 / 30)

    def watch(self, seconds):
        end = time.monotonic() + seconds
        while select.select([self.terminal], [], [], max(end - time.monotonic(), 0))[0]:
            assert self._read(), "it ended by itself"

    def quit(self):
        """Presses q, and returns the exit code."""
        self.type("q")
        self._read_to_end()
        return self._close()

    def end_by(self, ending):
        """Sends the signal, or closes the terminal for SIGHUP. The program has to end by it."""
        if ending != signal.SIGHUP:
            os.kill(self.pid, ending)
            self._read_to_end()
        assert self._close() == -ending

    def _read(self):
        """Waits for more output, and returns whether there was any."""
        try:
            chunk = os.read(self.terminal, 1 << 16)
        except OSError:
            return False  # Linux reports a closed terminal as an error.
        self.output += chunk
        return chunk != b""

    def _read_to_end(self):
        while self._read():
            pass

    def _close(self):
        os.close(self.terminal)
        return os.waitstatus_to_exitcode(os.waitpid(self.pid, 0)[1])
