#!/usr/bin/env python3
"""Has the real kernel give a watched process's number to a newcomer.

It uses up numbers with brief threads until the kernel comes round again, which needs no privileges.
"""
import os
import signal
import sys
import threading

sys.dont_write_bytecode = True
from screen import Screen, last_memory, rows_in, wait_for_turn_at_numbers

with open("/proc/sys/kernel/pid_max") as file:
    PID_MAX = int(file.read())
if PID_MAX > 1 << 17:
    with open(os.environ["SKIP_FILE"], "w") as file:
        file.write(f"going round {PID_MAX:,} process numbers would take too long")
    sys.exit()

# So many numbers before the wanted one are left free, so that the count can be stopped among them.
RUN_UP = 200

# Every process waits for this pipe to close, so none can outlive this script.
lifeline, held = os.pipe()


def use_a_number():
    thread = threading.Thread()
    thread.start()
    thread.join()
    return thread.native_id


def start_family(name, mebibytes, only_as=None):
    """Starts a process with one child, in a group of their own. It exits if its number is wrong."""
    ready, announce = os.pipe()
    pid = os.fork()
    if pid == 0:
        if only_as in (None, os.getpid()):
            os.setpgid(0, 0)
            os.close(held)
            is_parent = os.fork() != 0
            with open("/proc/self/comm", "w") as comm:
                comm.write(name if is_parent else f"{name}-child")
            _block = b"x" * (mebibytes << 20 if is_parent else 0)
            signal.signal(signal.SIGTERM, signal.SIG_IGN if is_parent else signal.SIG_DFL)
            os.close(announce)
            if is_parent:
                os.wait()  # A child that outlived it would keep its number in use, for their group.
            else:
                os.read(lifeline, 1)
        os._exit(0)
    os.close(announce)
    os.read(ready, 1)
    os.close(ready)
    return pid


def stop_family(pid):
    os.killpg(pid, signal.SIGTERM)
    os.waitpid(pid, 0)


def pass_number_on(old):
    """Ends this process, and returns whether a new one got its number before anything else did."""
    if not any(old - RUN_UP <= use_a_number() < old for _ in range(PID_MAX)):
        stop_family(old)
        return False
    stop_family(old)
    for _ in range(RUN_UP):
        pid = start_family("new", 0, only_as=old)
        if pid == old:
            return True
        os.waitpid(pid, 0)
    return False


def row_named(name, lines):
    return next((row for row in rows_in(lines) if name in row.text.split()[:2]), None)


def shows_newcomers(lines):
    return row_named("new", lines) and row_named("new-child", lines)


def try_reuse():
    # When the kernel comes round, it skips its lowest numbers.
    while min(use_a_number() for _ in range(RUN_UP)) < 1000:
        pass
    old = start_family("old-one", 100)
    with Screen(os.getpid()) as branch, Screen(old) as alone:
        alone.wait_for("the chosen process", lambda lines: row_named("old-one", lines))
        branch.wait_for("the old process", lambda lines: row_named("old-one", lines))
        branch.press("/old-one\r ")
        branch.wait_for("the fold", lambda lines: "▸" in row_named("old-one", lines).text)
        branch.press("/\r")  # This clears the search, whose count would cover other messages.
        if not pass_number_on(old):
            return False

        lines = branch.wait_for("the newcomer", shows_newcomers)
        departed, newcomer = row_named("old-one", lines), row_named("new", lines)
        assert departed.pid == newcomer.pid == old, lines
        assert "▸ old-one (exited, " in departed.text and last_memory(departed) > 1000, lines
        assert "▾ new" in newcomer.text and newcomer.memory < 500, lines

        lines = branch.wait_for("the old row going", lambda lines: not row_named("old-one", lines))
        assert any("The selected process has exited" in line for line in lines), lines
        assert "▾ new" in row_named("new", lines).text, lines

        lines = alone.wait_for("no rows", lambda lines: not rows_in(lines))
        assert any("Every watched process has exited" in line for line in lines), lines
        branch.quit()
        alone.quit()
    stop_family(old)
    return True


wait_for_turn_at_numbers()

# Anything else that starts on the machine may take the number first.
assert any(try_reuse() for _ in range(5)), "other processes kept taking the number"
