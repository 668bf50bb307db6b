#!/usr/bin/env python3
"""Watches a wide and deep tree of real processes. Pass a width and a depth to try a larger one."""
import subprocess
import sys
import time

sys.dont_write_bytecode = True
from screen import Screen, rows_in

width, depth = map(int, sys.argv[1:] or [1000, 200])

# Every process ends when the input does, so none can outlive this script.
FAMILY = """exec 3<&0
for _ in $(seq $1); do cat <&3 & done
nest='if [ $1 = 1 ]; then echo; read _; else sh -c "$0" "$0" $(($1 - 1)); :; fi'
sh -c "$nest" "$nest" $2
wait"""
pipe = subprocess.PIPE
family = subprocess.Popen(["sh", "-c", FAMILY, "sh", str(width), str(depth)], stdin=pipe, stdout=pipe)
family.stdout.readline()


def timed(screen, keys, text):
    began = time.monotonic()
    screen.press(keys)
    lines = screen.wait_for(text, lambda lines: any(text in line for line in lines))
    print(f"{text}: {time.monotonic() - began:.2f} s")
    return lines


with Screen(family.pid) as screen:
    timed(screen, "", "cat")
    lines = timed(screen, " ", f"[{1 + width + depth:,} processes]")
    assert len(rows_in(lines)) == 1, lines
    timed(screen, "/cat\r", f"{1 + width:,} matches")
    timed(screen, "m", "↓MEM")
    timed(screen, "zt", "↓TIME")
    timed(screen, "x", "(exited hidden)")
    family.communicate()
    timed(screen, "", "Every watched process has exited")
    timed(screen, "x", "(exited, was")
    timed(screen, "", "Every watched process has exited")
    report = screen.quit()
    assert f" MiB: {family.pid} sh (exited) -c " in report[0] and len(report) <= 6, report
