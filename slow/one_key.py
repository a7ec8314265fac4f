#!/usr/bin/env python3
"""Stops the built program during one key that takes longer than it has to stop. It needs 4 GB."""
import pathlib
import signal
import sys

sys.path.append(str(pathlib.Path(__file__).resolve().parents[1] / "test"))
from sitting import Sitting, new_folder, panel, plan_text

SIDE = 1400

signal.alarm(600)
sitting = Sitting(new_folder(plan_text(panel(SIDE, SIDE))))

# Unlike a wall, a symmetry starts no flow of colors, so the program is idle when w comes.
sitting.press("t")
sitting.wait_for("mirror")
sitting.press("w")
sitting.watch(0.5)
sitting.send(signal.SIGTERM)
heading, symmetry, *rows = sitting.rescued().splitlines(keepends=True)
assert symmetry == f"Symmetry: mirror about line {SIDE + 2}, column {SIDE}\n"
assert heading + "".join(rows) == plan_text(panel(SIDE, SIDE))
