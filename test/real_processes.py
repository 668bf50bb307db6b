#!/usr/bin/env python3
"""Watches real processes with the built program, through the real /proc."""
import os
import signal
import subprocess
import sys

sys.dont_write_bytecode = True
from screen import Screen, last_memory, rows_in

# It waits for its input to end, so that it can't outlive this script.
WAITER = "import sys; block = b'x' * ({} << 20); print(flush=True); sys.stdin.read()"
SPINNER = "import select; print(flush=True)\nwhile not select.select([0], [], [], 0)[0]: pass"
THREADED = """import ctypes, sys, threading
block = b'x' * (50 << 20)
threading.Thread(target=sys.stdin.read).start()
print(flush=True)
ctypes.CDLL(None).pthread_exit(None)"""


def start(code):
    pipe = subprocess.PIPE
    child = subprocess.Popen([sys.executable, "-c", code], stdin=pipe, stdout=pipe)
    child.stdout.readline()
    return child


def place(child, lines):
    return [row.pid for row in rows_in(lines)].index(child.pid)


def row_of(child, lines):
    return next((row for row in rows_in(lines) if row.pid == child.pid), None)


def test_tree():
    small, large, threaded = start(WAITER.format(1)), start(WAITER.format(200)), start(THREADED)
    with Screen(os.getpid()) as screen:
        lines = screen.wait_for("the children", lambda lines: row_of(large, lines))
        assert 2000 <= row_of(large, lines).memory <= 2500, lines
        assert row_of(threaded, lines) and "exited" not in row_of(threaded, lines).text, lines
        assert 500 <= row_of(threaded, lines).memory <= 1000, lines
        assert "import ctypes" in row_of(threaded, lines).text, lines

        busy = start(SPINNER)
        lines = screen.wait_for("the newcomer", lambda lines: row_of(busy, lines))
        assert place(busy, lines) > place(small, lines), lines
        screen.wait_for("it rising", lambda lines: place(busy, lines) < place(small, lines))
        screen.press("m")
        screen.wait_for("the largest first", lambda lines: place(large, lines) == 1)

        # It isn't reaped yet, so it's a zombie.
        large.send_signal(signal.SIGKILL)
        lines = screen.wait_for("the exit", lambda lines: "(exited" in row_of(large, lines).text)
        departed = row_of(large, lines)
        assert departed.cpu == departed.memory == 0, lines
        assert 2000 <= last_memory(departed) <= 2500, lines
        screen.wait_for("the row going", lambda lines: not row_of(large, lines))

        screen.press("x")
        screen.wait_for("the heading", lambda lines: lines[0].endswith("PROCESS (exited hidden)"))
        small.send_signal(signal.SIGKILL)
        screen.wait_for("the row being hidden", lambda lines: not row_of(small, lines))
        screen.press("x")
        lines = screen.wait_for("the row coming back", lambda lines: row_of(small, lines))
        assert "(exited" in row_of(small, lines).text, lines
        screen.quit()
    for child in small, large, threaded, busy:
        child.kill()
        child.wait()


def test_refusals():
    """Linux doesn't list a thread in /proc, but still answers for its number, as no fake does."""
    zombie, threaded = start(WAITER.format(1)), start(THREADED)
    zombie.kill()
    os.waitid(os.P_PID, zombie.pid, os.WEXITED | os.WNOWAIT)
    [thread] = set(os.listdir(f"/proc/{threaded.pid}/task")) - {str(threaded.pid)}
    for number in str(zombie.pid), thread:
        command = [os.environ["PROGRAM"], str(threaded.pid), number]
        ended = subprocess.run(command, capture_output=True, text=True)
        assert (ended.returncode, ended.stderr) == (1, f"steady: process {number} isn't running\n"), ended
    for child in zombie, threaded:
        child.communicate()


test_tree()
test_refusals()
