"""Runs the built program, $PROGRAM, on a pseudo-terminal, and keeps what's on its screen."""
import codecs
import collections
import fcntl
import os
import pty
import re
import select
import struct
import subprocess
import termios
import time

COLUMNS, ROWS = 100, 24
TOKEN = re.compile(r"\x1b\[([0-?]*)[ -/]*([@-~])|\x1b[^\[]|([^\x1b])")
ROW = re.compile(r" *(\d+) +([\d,.]+) +([\d,.]+) +([\d,.]+)  (.*)")

# The time is in hundredths, and the other amounts are in tenths.
Row = collections.namedtuple("Row", "pid cpu memory time text")


def rows_in(lines):
    matches = filter(None, map(ROW.match, lines))
    return [Row(*(int(re.sub("[,.]", "", m[i])) for i in (1, 2, 3, 4)), m[5]) for m in matches]


def last_memory(row):
    """Returns the memory in an exited row's note, in tenths."""
    note = re.search(r"\(exited, was [\d,.]+% ([\d,.]+) MiB\)", row.text)
    return int(re.sub("[,.]", "", note[1]))


def wait_for_turn_at_numbers():
    """Scripts run side by side, but those that use up process numbers would spoil each other."""
    fcntl.flock(os.open(__file__, os.O_RDONLY), fcntl.LOCK_EX)


class Screen:
    def __init__(self, *pids):
        self.keyboard, terminal = pty.openpty()
        fcntl.ioctl(terminal, termios.TIOCSWINSZ, struct.pack("4H", ROWS, COLUMNS, 0, 0))
        command = [os.environ["PROGRAM"], *map(str, pids)]
        self.program = subprocess.Popen(command, stdin=terminal, stdout=terminal)
        os.close(terminal)
        self.decoder = codecs.getincrementaldecoder("utf-8")()
        self.pending = ""
        self.cells = [[" "] * COLUMNS for _ in range(ROWS)]
        self.row = self.column = 0

    def __enter__(self):
        return self

    def __exit__(self, *_):
        self.program.kill()
        self.program.wait()

    def lines(self):
        return ["".join(row).rstrip() for row in self.cells]

    def press(self, keys):
        os.write(self.keyboard, keys.encode())

    def read_frame(self):
        """Draws what the program writes, until it has been quiet for a moment."""
        while select.select([self.keyboard], [], [], 0.1)[0]:
            self.pending += self.decoder.decode(os.read(self.keyboard, 65536))
            self.draw_pending()

    def wait_for(self, what, is_shown, seconds=40):
        """Waits until is_shown is true of the lines of a frame that has been drawn in full."""
        deadline = time.monotonic() + seconds
        while True:
            self.read_frame()
            if is_shown(self.lines()):
                return self.lines()
            assert time.monotonic() < deadline, f"it didn't show {what}:\n" + "\n".join(self.lines())

    def quit(self):
        """Returns the lines that the program prints once it has left the full screen."""
        self.press("q")
        output = b""
        try:
            while chunk := os.read(self.keyboard, 65536):
                output += chunk
        except OSError:
            pass  # This is how a read says that the program has closed the terminal.
        assert self.program.wait() == 0
        return output.decode().partition("\x1b[?1049l")[2].splitlines()

    def draw_pending(self):
        at = 0
        while token := TOKEN.match(self.pending, at):
            at = token.end()
            numbers, command, char = token.groups()
            if command == "H":
                row, _, column = numbers.partition(";")
                self.row, self.column = int(row or 1) - 1, int(column or 1) - 1
            elif command == "G":
                self.column = int(numbers or 1) - 1
            elif command == "J":
                self.cells = [[" "] * COLUMNS for _ in range(ROWS)]
            elif command == "K":
                start = 0 if numbers == "2" else self.column
                self.cells[self.row][start:] = [" "] * (COLUMNS - start)
            elif char and char >= " " and self.column < COLUMNS:
                self.cells[self.row][self.column] = char
                self.column += 1
        self.pending = self.pending[at:]
