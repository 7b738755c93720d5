#!/usr/bin/env python3
"""Closes a real terminal on a design that can't be saved, and looks for its rescue copy."""
import fcntl
import json
import os
import pty
import signal
import struct
import termios

FILE = "team/school.json"


def open_window():
    pid, terminal = pty.fork()
    if pid == 0:
        # The file is outside the current folder, so the limits have to allow its own.
        os.chdir("elsewhere")
        fcntl.ioctl(0, termios.TIOCSWINSZ, struct.pack("HHHH", 24, 80, 0, 0))
        os.execv(os.environ["PROGRAM"], ["pookkalam", f"../{FILE}"])
    press(terminal, b"", b"200 cm")
    return pid, terminal


def press(terminal, keys, awaited):
    os.write(terminal, keys)
    output = b""
    while awaited not in output:
        output += os.read(terminal, 1 << 16)


def close(pid, terminal):
    os.close(terminal)
    assert os.waitstatus_to_exitcode(os.waitpid(pid, 0)[1]) == -signal.SIGHUP


def shapes_and_width(path):
    with open(path) as file:
        design = json.load(file)
    return len(design["layers"]), design["width_cm"]


signal.alarm(60)
signal.signal(signal.SIGHUP, signal.SIG_DFL)  # The program would inherit nohup's setting.
os.mkdir("team")
os.mkdir("elsewhere")
first_pid, first = open_window()
second_pid, second = open_window()

press(second, b"\x1b[C", b"210 cm")
close(second_pid, second)
assert shapes_and_width(FILE) == (7, 210)

press(first, b"p", b"Not saved")
close(first_pid, first)
assert shapes_and_width(FILE) == (7, 210)
assert shapes_and_width("team/school-rescued-1.json") == (8, 200)
assert sorted(os.listdir("team")) == ["school-rescued-1.json", "school.json"]
assert os.listdir("elsewhere") == []

# A named pipe in the file's place isn't waited on.
os.remove(FILE)
pid, terminal = open_window()
os.mkfifo(FILE)
press(terminal, b"\x1b[C", b"210 cm")
close(pid, terminal)
assert shapes_and_width("team/school-rescued-2.json") == (7, 210)
