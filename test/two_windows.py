#!/usr/bin/env python3
"""Saves over the work of another window on quitting, and reads what is printed afterward."""
import pathlib
import signal

from sitting import Sitting

LEAVE_SCREEN = "\x1b[?1049l"

signal.alarm(60)
folder = pathlib.Path("knot")
Sitting(folder).quit_with("\r\r\r\r\rsq")
first, second = Sitting(folder), Sitting(folder)
first.quit_with("l sq")
for name in ["knot-drawing.txt", "knot-guide.txt"]:
    with open(folder / name, "a") as page:
        page.write("Brother Anselm\n")

_, _, printed = second.quit_with("tqy").rpartition(LEAVE_SCREEN)
assert printed.splitlines() == [
    "knotwork: the plan that was there is now in knot-replaced.txt, in knot",
    "knotwork: the drawing that was there is now in knot-drawing-old.txt, in knot",
    "knotwork: the guide that was there is now in knot-guide-old.txt, in knot",
], printed

later = Sitting(folder)
assert later.shows("knot-replaced.txt") and not later.shows("-old")
later.quit_with("q")
