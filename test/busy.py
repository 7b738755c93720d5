#!/usr/bin/env python3
"""Ends the program after a key was held, and looks for its rescue copy."""
import signal
import sys

sys.dont_write_bytecode = True
from slow_design import expect_rescue, unsaved_window

for keys in ["2" + "+" * 30, "4" + "][" * 45]:
    for ending in [signal.SIGTERM, signal.SIGHUP]:
        window = unsaved_window()
        window.hold(keys)
        window.watch(2)
        assert len(expect_rescue(window, ending)["layers"]) == 2
