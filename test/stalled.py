#!/usr/bin/env python3
"""Stops the built program while its terminal takes no output, and looks at the rescued plan."""
import itertools
import signal
import time

from sitting import CTRL_C, Sitting, first_plan_with_wall, new_folder


def fill_buffer(sitting):
    """Each z redraws the screen, and these soon fill the terminal's buffer."""
    for _ in range(10):
        sitting.press("z")
        time.sleep(0.5)


# Each of these has the program write to the terminal in a different way, or not until it's stopped.
LAST_EVENTS = {
    "nothing": lambda sitting: None,
    "a key": lambda sitting: sitting.press("z"),
    "Ctrl-C": lambda sitting: sitting.press(CTRL_C),
    "Ctrl-Z": lambda sitting: sitting.press("\x1a"),
    "SIGCONT": lambda sitting: sitting.send(signal.SIGCONT),
    "a resize": lambda sitting: sitting.resize(100, 30),
}

# A hangup and a shutdown may each follow their signal with SIGCONT.
SIGNALS = [[signal.SIGTERM], [signal.SIGTERM, signal.SIGCONT], [signal.SIGHUP, signal.SIGCONT]]

signal.alarm(120)

# A stalled program takes some seconds to end, so these all run at once.
full = Sitting(new_folder()).place_wall()
fill_buffer(full)
full.send(signal.SIGTERM)
sittings = {"a full buffer": full}
cases = list(itertools.product(LAST_EVENTS, SIGNALS))
waiting = [Sitting(new_folder()).place_wall() for _ in cases]

# This lets the colors settle, so that the last event is all that each has to draw.
for sitting in waiting:
    sitting.watch(0.2)

for (event, signals), sitting in zip(cases, waiting):
    sitting.stall()
    LAST_EVENTS[event](sitting)
    time.sleep(0.1)
    sitting.send(*signals)
    sittings[f"{event}, and then {signals}"] = sitting

for name, sitting in sittings.items():
    print(name)
    assert sitting.rescued() == first_plan_with_wall()
