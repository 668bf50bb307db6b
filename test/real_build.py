#!/usr/bin/env python3
"""Checks that the figures for a real one-core build add up to what the kernel says it used."""
import select
import subprocess
import sys
import time

sys.dont_write_bytecode = True
from screen import Screen, rows_in

# Samples miss the brief jobs and see the long one. The last is left as a zombie for a few of them.
BUILDER = """import os, sys, time

def start_job(seconds):
    if os.fork() == 0:
        while time.process_time() < seconds:
            pass
        os._exit(0)

print(flush=True)
sys.stdin.readline()
before = sum(os.times()[:4])
for seconds in [0.02] * 100 + [2.5]:
    start_job(seconds)
    os.wait()
start_job(1.5)
os.waitid(os.P_ALL, 0, os.WEXITED | os.WNOWAIT)
time.sleep(2.5)
os.wait()
print(sum(os.times()[:4]) - before, flush=True)
sys.stdin.read()"""


def processors_in_use(lines):
    return sum(row.cpu for row in rows_in(lines)) / 1000


pipe = subprocess.PIPE
builder = subprocess.Popen([sys.executable, "-c", BUILDER], stdin=pipe, stdout=pipe)
builder.stdout.readline()
with Screen(builder.pid) as screen:
    screen.wait_for("an idle builder", lambda lines: rows_in(lines) and not processors_in_use(lines))
    builder.stdin.write(b"\n")
    builder.stdin.flush()

    # Each figure counts for as long as it's on the screen, so the sum holds on a busy machine too.
    shown = 0
    since = last_building = time.monotonic()

    # Printing can cost the builder a tick. So watch on until samples have seen that, or the one
    # that's taken for the report would find more than the screen has.
    while since < last_building + 3:
        if not select.select([builder.stdout], [], [], 0)[0]:
            last_building = since
        figure = processors_in_use(screen.lines())
        screen.read_frame()
        now = time.monotonic()
        shown, since = shown + figure * (now - since), now
    in_column = sum(row.time for row in rows_in(screen.lines())) / 100
    report = screen.quit()

used = float(builder.communicate()[0])
print(f"The build used {used:.2f} s, and its rows showed {shown:.2f} s.")
assert used > 5 and abs(shown - used) <= used / 20, (shown, used)

# The builder may pass a tick of user time and one of system time outside what it measures.
print("\n".join(line[:60] for line in report))
assert abs(in_column - used) < 0.025, (in_column, used)
assert report[0].startswith(f"{in_column:.2f} s, peak ") and f": {builder.pid} " in report[0], report
assert 3 <= len(report) <= 6 and all(line.startswith("  ") for line in report[1:]), report
