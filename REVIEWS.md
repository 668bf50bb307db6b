# Reviews

## 2027-01-06, of 953da51
I read the code, and ran the built program on real processes. These went as they should:
- names and arguments with parentheses, newlines, escapes, wide letters and bad UTF-8, and searches
- wrong command lines, screens down to 1 by 1, Ctrl-Z, Ctrl-C in a search, SIGTERM and a closed terminal
- a process chosen twice, the program in its own tree, and an `exec` from a second thread
- 10,000 children, a chain 800 deep and command lines of 1.8 MB, where every key took under 0.4 s
- a recursive `make -j3` under random keys. The report gave 26.55 s, and the kernel 26.56 s.

I didn't try unreadable processes or a reused number.

### Bugs, worst first
1. **A job that ends during the first sample has its whole earlier life counted.**
   - Input: a parent waits for a child that has already used 3 s and is now asleep. Start
     `steady PARENT`, and kill the child just afterwards. With 1,000 other processes on the machine,
     delays of 3, 6, 9 and 12 ms all showed it. With few others, 1 and 1.5 ms did.
   - Right: 0.0% and 0.00 s, since time counts from the first sample. That's what it gives if the
     child ends a little sooner or later.
   - Seen: the idle parent's row shows 582.8% on four processors, and a time of 2.99. The report says
     `2.99 s`, with no warning. It's rare: 150 untimed starts on a busy `make -j3` never met it.
2. **The list scrolls by itself, back to where a selected row once was.**
   - Input: on 24 lines, watch a parent with 44 children. Press End and ↑. Forty children exit,
     including the selected one, and their rows go, which leaves five rows. Press nothing, and let the
     parent start 30 more.
   - Right: the five rows stay put, with the newcomers below them. SPEC.md says that rows stay put, and
     NOTES.md that the list doesn't scroll to follow the place while no row is selected.
   - Seen: the list jumps to its end. All five rows leave the screen, which shows only newcomers.
3. **A process title that ends in the program's path is thrown away.**
   - Input: a process named `nginx` whose command line is the one word
     `nginx: master process /usr/sbin/nginx`, as nginx writes it. I used a copy of `cat` with that name
     and title. Search for `master`.
   - Right: one match, since a search matches part of a command line (NOTES.md). The row should show
     the title, as it does for `nginx: worker process`.
   - Seen: `0 matches for master`. The row and the report say only `nginx`.

### Gaps for the owner to decide
- **With exited rows hidden, rows that look like siblings aren't ranked as siblings.** NOTES.md allows
  this. `m` left three such rows in the order 32.3, 31.3 and 51.3 MiB. And with no key pressed, a row at
  30% passed one at 100%, whose parent was hidden. They traded back once that parent's row had gone.
- **An orphan's time after its last sample is in no cost,** unless a watched process waits for it.
  Three orphans used 7.19 s, and the report gave their shell 4.50 s, with no warning. This follows from
  a limit in README.md, which also says that costs include orphans and that only two kinds of work are
  missed.
- **A program's path can't be seen or searched** if it ends in the process's name. A search for
  `/opt/test` doesn't find `/opt/test/nginx`, so two installs of one program look the same.
- **Standard input has to be the terminal too,** which README.md doesn't say. `steady $$ < /dev/null`
  says only `can't use the terminal: the path or the operation is invalid`.

### What's called proved
In a scratch copy, I charged every cost twice in each sample, had `z` skip the costs while there are
rows, and altered every command line as it was stored. `stet prove` still passed, so README.md said too
much about costs and about a newcomer's command line. Its rules for spikes and sorts also left out that
a hidden parent still decides who's a sibling.
