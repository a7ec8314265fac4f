#!/usr/bin/env python3
"""Stops the built program while its terminal takes no output, and looks at the rescued plan."""
import fcntl
import itertools
import signal
import struct
import termios
import time

from sitting import Sitting, panel, plan_text

border = panel(9, 5)
border[0][1] = "|"
border[4][4:13:2] = "....."


def with_wall_shown():
    sitting = Sitting()
    sitting.press(" ")
    sitting.wait_for("Space turns this wall")
    return sitting


def fill_buffer(sitting):
    """Each z redraws the screen, and these soon fill the terminal's buffer."""
    for _ in range(10):
        sitting.press("z")
        time.sleep(0.5)


def resize(sitting):
    fcntl.ioctl(sitting.terminal, termios.TIOCSWINSZ, struct.pack("HHHH", 30, 100, 0, 0))


# Each of these has the program write to the terminal in a different way, or not until it's stopped.
LAST_EVENTS = {
    "nothing": lambda sitting: None,
    "a key": lambda sitting: sitting.press("z"),
    "Ctrl-C": lambda sitting: sitting.press("\x03"),
    "Ctrl-Z": lambda sitting: sitting.press("\x1a"),
    "SIGCONT": lambda sitting: sitting.stop(signal.SIGCONT),
    "a resize": resize,
}

# A hangup and a shutdown may each follow their signal with SIGCONT.
SIGNALS = [[signal.SIGTERM], [signal.SIGTERM, signal.SIGCONT], [signal.SIGHUP, signal.SIGCONT]]

signal.alarm(120)

# A stalled program takes some seconds to end, so these all run at once.
full = with_wall_shown()
fill_buffer(full)
full.stop(signal.SIGTERM)
sittings = {"a full buffer": full}
cases = list(itertools.product(LAST_EVENTS, SIGNALS))
waiting = [with_wall_shown() for _ in cases]

# This lets the colors settle, so that the last event is all that each has to draw.
for sitting in waiting:
    sitting.watch(0.2)

for (event, signals), sitting in zip(cases, waiting):
    sitting.stall()
    LAST_EVENTS[event](sitting)
    time.sleep(0.1)
    for way in signals:
        sitting.stop(way)

    sittings[f"{event}, and then {signals}"] = sitting

for name, sitting in sittings.items():
    print(name)
    assert sitting.rescued() == plan_text(border)
