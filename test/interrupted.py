#!/usr/bin/env python3
"""Changes a knot in the built program, stops it in each way, and looks for the rescued plan."""
import fcntl
import os
import pathlib
import pty
import select
import signal
import struct
import termios

SAVED = "Knotwork plan\n# #\n"
CHANGED = "Knotwork plan\n# # . #\n"


def wait_for(terminal, text):
    seen = b""
    while text.encode() not in seen:
        seen += os.read(terminal, 65536)


def read_to_end(terminal):
    try:
        while os.read(terminal, 65536):
            pass
    except OSError:
        pass  # This is how Linux reports that the terminal has closed.


def press_ctrl_c(terminal):
    try:
        os.write(terminal, b"\x03")
        if select.select([terminal], [], [], 0.0001)[0]:
            os.read(terminal, 65536)
    except OSError:
        pass  # The program has just ended.


signal.alarm(60)
for way in ["ctrl-c", "ctrl-c-held", "sigterm", "closed"]:
    folder = pathlib.Path(way)
    folder.mkdir()
    (folder / "knot-plan.txt").write_text(SAVED)

    child, terminal = pty.fork()
    if child == 0:
        fcntl.ioctl(0, termios.TIOCSWINSZ, struct.pack("HHHH", 24, 80, 0, 0))
        os.execl(os.environ["PROGRAM"], "knotwork", folder)

    wait_for(terminal, "endless")
    os.write(terminal, b"llllll ")
    wait_for(terminal, "bridge")
    if way == "ctrl-c":
        os.write(terminal, b"\x03")
        read_to_end(terminal)
    elif way == "ctrl-c-held":
        while os.waitid(os.P_PID, child, os.WEXITED | os.WNOHANG | os.WNOWAIT) is None:
            press_ctrl_c(terminal)
    elif way == "sigterm":
        os.kill(child, signal.SIGTERM)
        read_to_end(terminal)

    os.close(terminal)
    os.waitpid(child, 0)
    assert (folder / "knot-unsaved.txt").read_text() == CHANGED, way
    assert (folder / "knot-plan.txt").read_text() == SAVED, way
