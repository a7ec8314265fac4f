#!/usr/bin/env python3
"""Stops the built program while it's far behind with its keys, and looks at the rescued plan."""
import signal

from sitting import Sitting, panel, plan_text

SIDE = 400


def walled(columns=SIDE):
    lines = panel(columns, SIDE)
    lines[0][1] = "|"
    return lines


def cut(count):
    """The panel with its wall, and this many squares cut out from D6 to the right."""
    lines = walled()
    lines[4][2:2 + 2 * count:2] = "." * count
    return lines


def with_wall_shown():
    sitting = Sitting(plan_text(panel(SIDE, SIDE)))
    sitting.press(" ")
    sitting.wait_for("Space turns this wall")
    return sitting


signal.alarm(240)
for way in [None, signal.SIGTERM]:
    sitting = with_wall_shown()
    sitting.press("jjjjx")
    for _ in range(60):
        sitting.press("l")
        sitting.watch(2 / 60)

    sitting.stop(way)
    shown_count = sitting.screen()[9].count("··")
    assert sitting.rescued() in (plan_text(cut(count)) for count in range(shown_count, 62)), way
