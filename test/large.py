#!/usr/bin/env python3
"""Opens a panel of 10,000 squares in the built program, joins two of its loops and saves it."""
import fcntl
import os
import pathlib
import pty
import signal
import struct
import termios

SIDE = 100

signal.alarm(60)
folder = pathlib.Path("panel")
folder.mkdir()
(folder / "knot-plan.txt").write_text("Knotwork plan\n" + ("# " * SIDE + "\n\n") * SIDE)

child, terminal = pty.fork()
if child == 0:
    fcntl.ioctl(0, termios.TIOCSWINSZ, struct.pack("HHHH", 60, 200, 0, 0))
    os.execl(os.environ["PROGRAM"], "knotwork", folder)


def wait_for(text):
    seen = b""
    while text.encode() not in seen:
        seen += os.read(terminal, 65536)


# A plain square panel has as many loops as it has squares along a side.
wait_for(f"{SIDE} loops")
os.write(terminal, b"\rsq")
try:
    while os.read(terminal, 65536):
        pass
except OSError:
    pass  # This is how Linux reports that the terminal has closed.

assert os.waitpid(child, 0)[1] == 0
guide = (folder / "knot-guide.txt").read_text()
assert f"{SIDE - 1} loops" in guide and guide.count("\nLoop ") == SIDE - 1
assert (folder / "knot-drawing.txt").read_bytes().count(b"\n") == 4 * SIDE - 1
