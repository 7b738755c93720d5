#!/usr/bin/env python3
"""Holds + on a design that's slow to plan, and checks that the price keeps up."""
import signal
import sys

sys.dont_write_bytecode = True
from slow_design import slow_window

window = slow_window()
window.press("2a", "Here:")
window.hold("+" * 90)
window.watch(1)
assert "₹1,020/kg".encode() in window.output
window.end_by(signal.SIGHUP)
