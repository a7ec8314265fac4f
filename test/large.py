#!/usr/bin/env python3
"""Opens a panel of 10,000 squares in the built program, and changes and saves it, three times."""
import fcntl
import os
import pathlib
import pty
import signal
import struct
import termios

SIDE = 100

signal.alarm(60)
folder = pathlib.Path("panel")
folder.mkdir()
(folder / "knot-plan.txt").write_text("Knotwork plan\n" + ("# " * SIDE + "\n\n") * SIDE)


def run(first_screen, keys):
    child, terminal = pty.fork()
    if child == 0:
        fcntl.ioctl(0, termios.TIOCSWINSZ, struct.pack("HHHH", 60, 200, 0, 0))
        os.execl(os.environ["PROGRAM"], "knotwork", folder)

    seen = b""
    while first_screen.encode() not in seen:
        seen += os.read(terminal, 65536)

    os.write(terminal, keys)
    try:
        while os.read(terminal, 65536):
            pass
    except OSError:
        pass  # This is how Linux reports that the terminal has closed.

    assert os.waitpid(child, 0)[1] == 0


# A plain square panel has as many loops as it has squares along a side.
run(f"{SIDE} loops", b"\rsq")
guide = (folder / "knot-guide.txt").read_text()
assert f"{SIDE - 1} loops" in guide and guide.count("\nLoop ") == SIDE - 1
assert (folder / "knot-drawing.txt").read_bytes().count(b"\n") == 4 * SIDE - 1

# Four-way, c copies that wall to each corner. The cursor then goes to it from the first hint, and
# Space turns all four.
run(f"{SIDE - 1} loops", b"ttcurhh sq")
plan = (folder / "knot-plan.txt").read_text()
assert plan.count("#") == SIDE * SIDE and plan.count("#-#") == 4 and "|" not in plan
assert "four-way, with 0 odd sets" in (folder / "knot-guide.txt").read_text()

# Each w and d adds two lines, away from the middle. The last w is undone, and its middle with it.
run(" loops", b"wdwusq")
plan = (folder / "knot-plan.txt").read_text()
assert plan.count("#") == (SIDE + 2) ** 2 and f"about line {SIDE + 4}, column {SIDE + 2}\n" in plan
assert "four-way, with 0 odd sets" in (folder / "knot-guide.txt").read_text()
