#!/usr/bin/env python3
"""Watches the idle parent of a real process whose threads each start the next one and end."""
import os
import shutil
import subprocess
import sys
import tempfile
import time

sys.dont_write_bytecode = True
from screen import Screen, rows_in, wait_for_turn_at_numbers

# Python's threads are too slow to catch a sample out. The child ends when the input does, so that it
# can't outlive this script.
PARENT = r"""#include <poll.h>
#include <pthread.h>
#include <stdio.h>
#include <sys/wait.h>
#include <unistd.h>

static void *run(void *unused) {
    pthread_t next;
    pthread_detach(pthread_self());
    if (poll(&(struct pollfd){0, POLLIN, 0}, 1, 0) > 0) _exit(0);
    while (pthread_create(&next, NULL, run, NULL) != 0) {}
    pthread_exit(NULL);
}

int main(void) {
    if (fork() == 0) {
        dprintf(1, "%d\n", getpid());
        run(NULL);
    }
    wait(NULL);
}"""

if not shutil.which("cc"):
    with open(os.environ["SKIP_FILE"], "w") as file:
        file.write("there's no C compiler")
    sys.exit()

wait_for_turn_at_numbers()
pipe = subprocess.PIPE
with tempfile.TemporaryDirectory() as folder:
    relay = os.path.join(folder, "relay")
    subprocess.run(["cc", "-x", "c", "-pthread", "-o", relay, "-"], input=PARENT.encode(), check=True)
    parent = subprocess.Popen([relay], stdin=pipe, stdout=pipe)
child = int(parent.stdout.readline())

# With no terminal, the program gives up just after its first two samples.
for _ in range(8):
    command = [os.environ["PROGRAM"], str(child)]
    starts = [subprocess.Popen(command, stdin=pipe, stdout=pipe, stderr=pipe) for _ in range(20)]
    for start in starts:
        message = start.communicate()[1].decode()
        assert "can't use the terminal" in message or "can't read process" in message, message

with Screen(parent.pid) as screen:
    screen.wait_for("both rows", lambda lines: len(rows_in(lines)) == 2)
    deadline = time.monotonic() + 8
    while time.monotonic() < deadline:
        screen.read_frame()
        above, below = rows_in(screen.lines())
        assert above.cpu == above.time == 0 and "(exited" not in below.text, screen.lines()
    parent.communicate()
    screen.wait_for("the exit", lambda lines: "(exited" in rows_in(lines)[1].text)
