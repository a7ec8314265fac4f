#!/usr/bin/env python3
"""Stops the built program while its terminal takes no output, and looks at the rescued plan."""
import signal
import time

from sitting import Sitting, panel, plan_text

border = panel(9, 5)
border[0][1] = "|"
border[4][4:13:2] = "....."


def with_wall_shown():
    sitting = Sitting()
    sitting.press(" ")
    sitting.wait_for("Space turns this wall")
    return sitting


signal.alarm(120)

# Each z redraws the screen, and these soon fill the terminal's buffer.
sitting = with_wall_shown()
for _ in range(10):
    sitting.press("z")
    time.sleep(0.5)

sitting.stop(signal.SIGTERM)
assert sitting.rescued() == plan_text(border)
