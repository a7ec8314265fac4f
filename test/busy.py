#!/usr/bin/env python3
"""Stops the built program while it's far behind with its keys, and looks at the rescued plan."""
import signal

from sitting import CTRL_C, Sitting, new_folder, panel, plan_text

STOPS = {
    "a closed terminal": Sitting.close_terminal,
    "SIGTERM": lambda sitting: sitting.send(signal.SIGTERM),
    "SIGHUP": lambda sitting: sitting.send(signal.SIGHUP),
    "SIGINT": lambda sitting: sitting.send(signal.SIGINT),
}


def walled(columns, rows, wall_count=1):
    """A panel with upright walls from C2 downward."""
    lines = panel(columns, rows)
    for row in range(wall_count):
        lines[2 * row][1] = "|"
    return lines


def cut(side, count):
    """The panel with its wall, and this many squares cut out from D6 to the right."""
    lines = walled(side, side)
    lines[4][2:2 + 2 * count:2] = "." * count
    return lines


def open_panel(side):
    return Sitting(new_folder(plan_text(panel(side, side))))


signal.alarm(240)
for way in ["a closed terminal", "SIGTERM"]:
    sitting = open_panel(400).place_wall()
    sitting.press("jjjjx")
    for _ in range(60):
        sitting.press("l")
        sitting.watch(2 / 60)

    STOPS[way](sitting)
    counts = range(sitting.screen()[9].count("··"), 62)
    assert sitting.rescued() in (plan_text(cut(400, count)) for count in counts), way

# Whichever keys are waiting, and however it's stopped, the rescue is the design after some of them.
# Each of these would keep the program busy for much longer than it has to stop.
SIDE = 200
WAITING = {
    "w" * 3000: lambda count: walled(SIDE + count, SIDE),
    "d" * 3000 + CTRL_C: lambda count: walled(SIDE, SIDE + count, 1 + count),
    "jjjjx" + "ur" * 1500: lambda count: cut(SIDE, min(count, 1)),
    "\t" * 3000 + "qn": lambda count: walled(SIDE, SIDE),
}

for keys, design_after in WAITING.items():
    for way in STOPS:
        sitting = open_panel(SIDE).place_wall()
        sitting.press(keys)
        sitting.watch(0.3)
        STOPS[way](sitting)
        assert sitting.rescued() in (plan_text(design_after(n)) for n in range(100)), (keys[0], way)
