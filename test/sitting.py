"""Runs the built program on a terminal of 80 by 24, for the scripts that stop it."""
import codecs
import fcntl
import os
import pathlib
import pty
import re
import select
import struct
import tempfile
import termios
import time

# A control sequence with its numbers and its letter, or else a character.
TOKEN = re.compile(r"\x1b\[([0-?]*)[ -/]*([@-~])|([^\x1b])")


def panel(columns, rows):
    """The lines of a fully painted plan, as lists of marks."""
    return [list(" ".join("#" * columns)) if y % 2 == 0 else [] for y in range(2 * rows - 1)]


def plan_text(lines):
    return "Knotwork plan\n" + "".join("".join(line) + "\n" for line in lines)


class Sitting:
    def __init__(self, plan=None):
        self.folder = pathlib.Path(tempfile.mkdtemp(dir="."))
        if plan:
            (self.folder / "knot-plan.txt").write_text(plan)

        self.child, self.terminal = pty.fork()
        if self.child == 0:
            fcntl.ioctl(0, termios.TIOCSWINSZ, struct.pack("HHHH", 24, 80, 0, 0))
            os.environ["TERM"] = "xterm-256color"
            os.execl(os.environ["PROGRAM"], "knotwork", self.folder)

        self.decoder = codecs.getincrementaldecoder("utf-8")("replace")
        self.unread, self.cells, self.row, self.column = "", {}, 1, 1
        self.wait_for("loops")

    def press(self, keys):
        os.write(self.terminal, keys.encode())

    def screen(self):
        return ["".join(self.cells.get((y, x), " ") for x in range(1, 81)) for y in range(1, 25)]

    def wait_for(self, text):
        while not any(text in line for line in self.screen()):
            self.watch(0.02)

    def watch(self, seconds):
        """Plays the program's output on the screen for this long."""
        end = time.monotonic() + seconds
        while (left := end - time.monotonic()) > 0:
            if select.select([self.terminal], [], [], left)[0]:
                self.unread += self.decoder.decode(os.read(self.terminal, 65536))
                while token := TOKEN.match(self.unread):
                    self.unread = self.unread[token.end():]
                    self.play(*token.groups())

    def play(self, numbers, command, character):
        if character:
            self.cells[self.row, self.column] = character
            self.column += 1
        elif command == "H":
            self.row, self.column = map(int, (numbers or "1;1").split(";"))
        elif command == "K":
            self.cells = {at: cell for at, cell in self.cells.items() if at[0] != self.row}

    def stall(self):
        """From now on the terminal takes not a byte, as if its buffer were full."""
        # With TIOCGPTPEER, Linux opens the program's side of the terminal.
        other_side = fcntl.ioctl(self.terminal, 0x5441, os.O_RDWR | os.O_NOCTTY)
        termios.tcflow(other_side, termios.TCOOFF)
        os.close(other_side)

    def stop(self, way):
        """Sends a signal, or for None closes the terminal."""
        if way is None:
            os.close(self.terminal)
        else:
            os.kill(self.child, way)

    def rescued(self):
        """Waits for the program to end, without reading its output, and returns its rescue."""
        os.waitpid(self.child, 0)
        return (self.folder / "knot-unsaved.txt").read_text()
