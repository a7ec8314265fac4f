"""Runs the built program on a terminal of its own, for every Python script here and in slow/."""
import codecs
import fcntl
import os
import pathlib
import pty
import re
import select
import signal
import struct
import tempfile
import termios
import time

CTRL_C = "\x03"

# A control sequence with its numbers and its letter, or else a character.
TOKEN = re.compile(r"\x1b\[([0-?]*)[ -/]*([@-~])|([^\x1b])")


def panel(columns, rows):
    """The lines of a fully painted plan, as lists of marks."""
    return [list(" ".join("#" * columns)) if y % 2 == 0 else [] for y in range(2 * rows - 1)]


def plan_text(lines):
    return "Knotwork plan\n" + "".join("".join(line) + "\n" for line in lines)


def first_plan_with_wall():
    """The plan of a new design after Space, which has an upright wall at C2."""
    lines = panel(9, 5)
    lines[0][1] = "|"
    lines[4][4:13:2] = "....."
    return plan_text(lines)


def new_folder(plan=None):
    folder = pathlib.Path(tempfile.mkdtemp(dir="."))
    if plan:
        (folder / "knot-plan.txt").write_text(plan)
    return folder


def set_size(terminal, columns, rows):
    fcntl.ioctl(terminal, termios.TIOCSWINSZ, struct.pack("HHHH", rows, columns, 0, 0))


class Sitting:
    def __init__(self, folder, size=(80, 24), ignored_signals=()):
        """Starts the program, and waits for its first screen."""
        self.folder, self.size = folder, size
        self.child, self.terminal = pty.fork()
        if self.child == 0:
            set_size(0, *size)
            for number in ignored_signals:
                signal.signal(number, signal.SIG_IGN)
            os.environ["TERM"] = "xterm-256color"
            os.execl(os.environ["PROGRAM"], "knotwork", folder)

        self.decoder = codecs.getincrementaldecoder("utf-8")("replace")
        self.unread, self.cells, self.row, self.column = "", {}, 1, 1
        self.wait_for("Arrows move")

    # What the user or the system does.

    def press(self, keys):
        os.write(self.terminal, keys.encode())

    def place_wall(self):
        """Presses Space on a crossing, and waits until the wall is shown."""
        self.press(" ")
        self.wait_for("Space turns this wall")
        return self

    def send(self, *signals):
        for number in signals:
            os.kill(self.child, number)

    def resize(self, columns, rows):
        self.size = (columns, rows)
        set_size(self.terminal, columns, rows)

    def close_terminal(self):
        os.close(self.terminal)

    def stall(self):
        """From now on the terminal takes not a byte, as if its buffer were full."""
        # With TIOCGPTPEER, Linux opens the program's side of the terminal.
        other_side = fcntl.ioctl(self.terminal, 0x5441, os.O_RDWR | os.O_NOCTTY)
        termios.tcflow(other_side, termios.TCOOFF)
        os.close(other_side)

    # What the terminal shows.

    def screen(self):
        columns, rows = (range(1, count + 1) for count in self.size)
        return ["".join(self.cells.get((y, x), " ") for x in columns) for y in rows]

    def shows(self, text):
        return any(text in line for line in self.screen())

    def wait_for(self, text):
        while not self.shows(text):
            self.watch(0.02)

    def watch(self, seconds):
        """Plays the program's output on the screen for this long."""
        end = time.monotonic() + seconds
        while (left := end - time.monotonic()) > 0:
            if select.select([self.terminal], [], [], left)[0]:
                self.unread += self.read()
                while token := TOKEN.match(self.unread):
                    self.unread = self.unread[token.end():]
                    self.play(*token.groups())

    def read(self):
        return self.decoder.decode(os.read(self.terminal, 65536))

    def play(self, numbers, command, character):
        if character:
            self.cells[self.row, self.column] = character
            self.column += 1
        elif command == "H":
            self.row, self.column = map(int, (numbers or "1;1").split(";"))
        elif command == "K":
            self.cells = {at: cell for at, cell in self.cells.items() if at[0] != self.row}

    # How it ends.

    def read_to_end(self):
        """Returns the rest of the program's output."""
        output = ""
        try:
            while True:
                output += self.read()
        except OSError:
            return output  # This is how Linux reports that the program has left the terminal.

    def has_ended(self):
        return os.waitid(os.P_PID, self.child, os.WEXITED | os.WNOHANG | os.WNOWAIT) is not None

    def wait_for_exit(self):
        """Returns the exit code, or minus the signal. It reads none of the program's output."""
        return os.waitstatus_to_exitcode(os.waitpid(self.child, 0)[1])

    def quit_with(self, keys):
        """Presses keys that end the program with code 0, and returns the rest of its output."""
        self.press(keys)
        output = self.read_to_end()
        assert self.wait_for_exit() == 0
        return output

    def rescued(self):
        """Waits for the program to end, without reading its output, and returns its rescue."""
        self.wait_for_exit()
        return (self.folder / "knot-unsaved.txt").read_text()
