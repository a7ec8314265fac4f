#!/usr/bin/env python3
"""Opens a panel of 10,000 squares in the built program, and changes and saves it, three times."""
import signal

from sitting import Sitting, new_folder, panel, plan_text

SIDE = 100

signal.alarm(60)
folder = new_folder(plan_text(panel(SIDE, SIDE)))


def run(first_screen, keys):
    sitting = Sitting(folder, size=(200, 60))
    sitting.wait_for(first_screen)
    sitting.quit_with(keys)


# A plain square panel has as many loops as it has squares along a side.
run(f"{SIDE} loops", "\rsq")
guide = (folder / "knot-guide.txt").read_text()
assert f"{SIDE - 1} loops" in guide and guide.count("\nLoop ") == SIDE - 1
assert (folder / "knot-drawing.txt").read_bytes().count(b"\n") == 4 * SIDE - 1

# Four-way, c copies that wall to each corner. The cursor then goes to it from the first hint, and
# Space turns all four.
run(f"{SIDE - 1} loops", "ttcurhh sq")
plan = (folder / "knot-plan.txt").read_text()
assert plan.count("#") == SIDE * SIDE and plan.count("#-#") == 4 and "|" not in plan
assert "four-way, with 0 odd sets" in (folder / "knot-guide.txt").read_text()

# Each w and d adds two lines, away from the middle. The last w is undone, and its middle with it.
run(" loops", "wdwusq")
plan = (folder / "knot-plan.txt").read_text()
assert plan.count("#") == (SIDE + 2) ** 2 and f"about line {SIDE + 4}, column {SIDE + 2}\n" in plan
assert "four-way, with 0 odd sets" in (folder / "knot-guide.txt").read_text()
