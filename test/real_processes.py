#!/usr/bin/env python3
"""Watches real processes with the built program, through the real /proc."""
import os
import sys

sys.dont_write_bytecode = True
from screen import Screen

with Screen(os.getpid()) as screen:
    screen.wait_for("this script", lambda lines: any(str(os.getpid()) in line for line in lines))
    screen.quit()
