# Reviews

## 2027-01-06, of 953da51
I read the code, and ran the built program on real processes. These went as they should:
- names and arguments with parentheses, newlines, escapes, wide letters and bad UTF-8, and searches
- wrong command lines, screens down to 1 by 1, Ctrl-Z, Ctrl-C in a search, SIGTERM and a closed terminal
- a process chosen twice, the program in its own tree, and an `exec` from a second thread
- 10,000 children, a chain 800 deep and command lines of 1.8 MB, where every key took under 0.4 s
- a recursive `make -j3` under random keys. The report gave 26.55 s, and the kernel 26.56 s.

I didn't try unreadable processes or a reused number.

### Bugs, worst first
1. **A job that ends during the first sample has its whole earlier life counted.**
   - Input: a parent waits for a child that has already used 3 s and is now asleep. Start
     `steady PARENT`, and kill the child just afterwards. With 1,000 other processes on the machine,
     delays of 3, 6, 9 and 12 ms all showed it. With few others, 1 and 1.5 ms did.
   - Right: 0.0% and 0.00 s, since time counts from the first sample. That's what it gives if the
     child ends a little sooner or later.
   - Seen: the idle parent's row shows 582.8% on four processors, and a time of 2.99. The report says
     `2.99 s`, with no warning. It's rare: 150 untimed starts on a busy `make -j3` never met it.
2. **The list scrolls by itself, back to where a selected row once was.**
   - Input: on 24 lines, watch a parent with 44 children. Press End and ↑. Forty children exit,
     including the selected one, and their rows go, which leaves five rows. Press nothing, and let the
     parent start 30 more.
   - Right: the five rows stay put, with the newcomers below them. SPEC.md says that rows stay put, and
     NOTES.md that the list doesn't scroll to follow the place while no row is selected.
   - Seen: the list jumps to its end. All five rows leave the screen, which shows only newcomers.
3. **A process title that ends in the program's path is thrown away.**
   - Input: a process named `nginx` whose command line is the one word
     `nginx: master process /usr/sbin/nginx`, as nginx writes it. I used a copy of `cat` with that name
     and title. Search for `master`.
   - Right: one match, since a search matches part of a command line (NOTES.md). The row should show
     the title, as it does for `nginx: worker process`.
   - Seen: `0 matches for master`. The row and the report say only `nginx`.

### Gaps for the owner to decide
- **With exited rows hidden, rows that look like siblings aren't ranked as siblings.** NOTES.md allows
  this. `m` left three such rows in the order 32.3, 31.3 and 51.3 MiB. And with no key pressed, a row at
  30% passed one at 100%, whose parent was hidden. They traded back once that parent's row had gone.
- **An orphan's time after its last sample is in no cost,** unless a watched process waits for it.
  Three orphans used 7.19 s, and the report gave their shell 4.50 s, with no warning. This follows from
  a limit in README.md, which also says that costs include orphans and that only two kinds of work are
  missed.
- **A program's path can't be seen or searched** if it ends in the process's name. A search for
  `/opt/test` doesn't find `/opt/test/nginx`, so two installs of one program look the same.
- **Standard input has to be the terminal too,** which README.md doesn't say. `steady $$ < /dev/null`
  says only `can't use the terminal: the path or the operation is invalid`.

### What's called proved
In a scratch copy, I charged every cost twice in each sample, had `z` skip the costs while there are
rows, and altered every command line as it was stored. `stet prove` still passed, so README.md said too
much about costs and about a newcomer's command line. Its rules for spikes and sorts also left out that
a hidden parent still decides who's a sibling.

## 2027-01-06, of 819c99a
The code is the same as above. I read it, and ran the built program where that review didn't. These
went as they should:
- 100 s of nested jobs and orphans below a subreaper, under some 3,500 random keys. The report gave
  130.32 s and the kernel 130.89 s, and the program stayed near 4 MiB.
- in tmux: pastes in and out of a search, bursts of keys, `TERM=dumb`, a start in the background, `bg`,
  a resize while suspended, and Ctrl-C before the first screen
- SIGSTOP for 8 s in the middle of a sample, and spikes of 1.9 and 2.0 s that begin just before one
- a key held down with a search on, over 5,000 rows and over 300 command lines of 30 KB
- a reused number, by test/reused_number.py

I didn't try `hidepid` or another user's processes. The only unreadable process was that of bug 2.

### Bugs, worst first
1. **A job that's killed with its parent during a sample is counted twice.**
   - Input: watch the top of a chain of four: reaper, shell, runner and worker. The reaper adopts and
     waits for orphans (`PR_SET_CHILD_SUBREAPER`), as `systemd --user` does. The shell waits for the
     runner 0.1 s after it exits, as a parent that polls would. The worker uses 3 s and sleeps. Start 500
     other processes. Send SIGTERM to the runner and the worker together, just after a sample has read
     them and while it's reading the others.
   - Right: 0.0% for the reaper, and 2.99 s in the report, as it gives for a kill between samples. Rule 8
     says that no time is counted twice, and NOTES.md says so again of a parent and child that go
     together just as a sample is taken.
   - Seen: the idle reaper shows 296.3%. Its row and the worker's each have 2.99, and the report says
     `5.98 s`, with no warning. Two of three timed kills doubled the time. So did 1 of 200 untimed ones,
     with up to 900 processes on the machine. None did when the shell waited at once.
2. **A running process is taken to have exited, and its time is counted twice.**
   - Input: watch an idle parent. Its child's main thread starts a thread and calls `pthread_exit`. Each
     thread detaches itself, works for 100 µs, starts the next and returns, so one is always running.
   - Right: the child's row stays running, since a process has exited only once all of its threads have
     begun to exit (NOTES.md). The parent has 0.0% and 0.00, and its cost is the child's 125.03 s.
   - Seen: several times in two minutes, the row says `(exited, was 104.6% 1.5 MiB)` or the like, and
     then comes back to life. The idle parent shows 103.7%, its time ends at 9.39, and the report says
     `134.42 s`. With briefer threads, 2 of 20 starts on the child said `process … isn't running`.
     Threads of 1 ms didn't show it, nor did a main thread that stays.
3. **With `NO_COLOR` set, a search marks nothing.**
   - Input: run `NO_COLOR=1 steady PID`, and type `/make` where two of four rows match.
   - Right: those two stand out in some way, since README.md says that matches are marked. Bold, dim,
     underline and reverse all still show on that screen.
   - Seen: `2 matches for make`, and every row is drawn exactly as it was before the search.

### Gaps for the owner to decide
- **The report leaves out the work since the last sample,** with no warning. Three jobs used 4.79 s, and
  `q`, 0.2 s after their parent had waited for them all, reported 2.84 s. In a run where I quit a second
  later, it was 4.80 s. README.md's limits don't say to wait.
- **One burst of 2.2 s can reorder the list for good.** Begun 0.1 s before a sample, it leads in four.
  That meets README.md's rule, but a user might call it one brief spike.
- **The selected row doesn't keep its line near the end of a scrolled list,** though NOTES.md says it
  does. When 15 rows below it went, it moved from the list's 3rd line to its 18th, to fill the screen.
- **An unreadable child hides its parent's brief jobs.** A parent whose jobs kept one processor busy
  showed 1 to 2% in those samples. NOTES.md allows this, but README.md's limits don't give it. Bug 2's
  child is marked unreadable up to half the time, and now and then with threads of 1 ms.
- **A peak can be far more than the memory that was needed.** A process of 1,000 MiB that forked 32 idle
  workers was reported as `peak 33,347.6 MiB`. README.md does say that shared pages count for each.
