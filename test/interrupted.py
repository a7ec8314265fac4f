#!/usr/bin/env python3
"""Changes a knot in the built program, stops it in each way, and looks for the rescued plan."""
import signal

from sitting import CTRL_C, Sitting, new_folder

SAVED = "Knotwork plan\n# #\n"
CHANGED = "Knotwork plan\n# # . #\n"


def press_ctrl_c(sitting):
    sitting.press(CTRL_C)
    sitting.read_to_end()


def hold_ctrl_c(sitting):
    while not sitting.has_ended():
        try:
            sitting.press(CTRL_C)
            sitting.watch(0.0001)
        except OSError:
            pass  # The program has just ended.


def send_sigterm(sitting):
    sitting.send(signal.SIGTERM)
    sitting.read_to_end()


signal.alarm(60)
for stop in [press_ctrl_c, hold_ctrl_c, send_sigterm, Sitting.close_terminal]:
    sitting = Sitting(new_folder(SAVED))
    sitting.wait_for("endless")
    sitting.press("llllll ")
    sitting.wait_for("bridge")
    stop(sitting)
    assert sitting.rescued() == CHANGED, stop.__name__
    assert (sitting.folder / "knot-plan.txt").read_text() == SAVED, stop.__name__
