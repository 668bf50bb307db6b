# steady

steady shows what a build, an editor or any other Linux process costs in processor time and memory.
It draws a live tree of the processes that you choose and their descendants, and its rows stay put
long enough to read. When you quit, it prints what each process cost.

## Watch a build
Run these lines in a terminal, from this folder. They build steady, and then watch this project's
tests being compiled and run, which takes about a minute.

    stet build
    sh -c 'sleep 1; stet test --fresh; sleep 2' > tmp/build.log 2>&1 &
    tmp/main $!

To watch your own build, put its command in place of `stet test --fresh`. The two sleeps let steady
see its start and its end. You can also give `tmp/main` the numbers of any running processes.

```text
    PID   ↓CPU %    MEM MiB     TIME s    PROCESS
  18527      0.0        1.4       0.00  ▾ sh -c sleep 1; stet test --fresh; sle…
  18530      0.0        0.0       0.00      sleep (exited, was 0.0% 1.6 MiB) 1
  18531      1.0       16.1       0.04    ▾ stet test --fresh
  18533    396.8      241.6      13.59        exe --job-from-stet check src/mai…
13.63 s, peak 259.1 MiB: 18527 sh -c sleep 1; stet test --fresh; sleep 2
```

The figures come from a sample of /proc each second. `CPU %` is 100 for one busy processor, and
`MEM MiB` is resident memory. `TIME s` adds up processor seconds from the first sample. A row's CPU and
time include the children that were too brief for a sample to see.

The line below the list gives the selected process's *cost*. That covers the process and everything
that has ever been below it, including orphans and what they start. It has their processor time, and
the most memory that they held together in one sample.

When the screen says `Every watched process has exited.`, press `q`. The report gives the cost of
each process that you chose, and of the five of its children whose costs have the most time.

```text
191.42 s, peak 453.4 MiB: 18527 sh (exited) -c sleep 1; stet test --fresh; sleep 2
  189.59 s, peak 452.0 MiB: 18531 stet (exited) test --fresh
```

| Key | What it does |
|-|-|
| ↑ ↓ or k j, Page Up, Page Down, Home, End | Moves the selection |
| Space | Folds or unfolds the selected branch. A folded row shows the branch's totals |
| ← → or h l | Folds (or goes to the parent), and unfolds |
| c, m, t | Sorts by processor use, memory or time, at once |
| z | Sets every time to 0.00, and every peak to what those processes hold now |
| x | Hides the rows of exited processes, or shows them again |
| / | Searches names, arguments and numbers. Matches are marked, and Enter goes to one |
| n, N, Esc | Goes to the next or previous match, or clears the search |
| q, Ctrl-C | Takes one last sample, quits and prints the report |

Siblings are ranked by what their whole branches use, and one passes another only after a clear lead
in four samples in a row. An exited process keeps its row for five seconds. steady exits with 0 after
`q`, 130 after Ctrl-C, 1 if it can't start and 2 for a wrong command line. NOTES.md has the finer rules.

## Limits
You're likely to meet these.
- Standard input and standard output both have to be the terminal. So `steady PID > costs.txt` is
  refused, and you have to copy the report from the terminal.
- What a job uses after its last sample counts for the parent that waited for it. So the last second
  of a build can be in the shell's cost, and not in make's.
- An orphan's time after its last sample is in no cost, unless a watched process waits for it.
- A peak between samples is missed, and a page that several processes share counts for each of them.
- A command line's first word is dropped if it ends in `/NAME`, where NAME is the process's name. So
  neither a program's path nor the title `nginx: master process /usr/sbin/nginx` is shown or found.
- Rows can stay out of order until you sort, because a row never passes a running sibling that it
  hasn't clearly beaten. A busy row can wait below a neighbor that keeps spiking.
- A burst of just over two seconds can lead in four samples, and move a row.
- While `x` hides a parent, its children are still sorted and ranked together, as its branch. So rows
  that only look like siblings can be out of order, or pass each other without a lead.
- With `NO_COLOR`, a search marks no row.
- A daemon that leaves its branch before a sample sees it is never counted. Nor are the brief children
  of a parent that ignores SIGCHLD, so a busy branch can look idle.

These are rare.
- A cost can be too low, with no warning. Time that no sample saw is left out if it may have been
  counted already, or may be from before the first sample. That happens when it's unclear who waited
  for a process, and with `hidepid=1` whenever another user's process from before the start exits.
- The screen and the keys wait while Linux holds up the read of a command line, as `ps` does. That
  took five seconds for a process that was mapping 8 GiB.
- A process is marked as unreadable if a sample can't settle whether it has exited, as when its first
  thread has ended and the others come and go very fast. A start on it says `can't read process`, and
  may work if you try again.
- A process that /proc stops listing, as it can with `hidepid=2`, is taken to have exited. Its earlier
  time can then count again.
- If a process was never readable, and its number is still listed and unreadable after it's reaped,
  its earlier time can count for its parent.

## What's proved
`stet prove` proves these for every input. The proofs start at a sample and end at the list of rows.

- **The tree** starts with the chosen processes and their descendants. Each sample adds every new
  descendant that it can trace through readable parents, and no other process. None is there twice,
  and none is dropped while it's running or unreadable. A newcomer goes under its parent, and stays
  there while that has a row. While exited rows are shown, the order and indentation match the parents.
- **A fold** holds exactly its process's descendants, and shows exactly the sums over that branch. The
  rows add up to the whole tree's CPU and memory, to which an exited process adds nothing. They add up
  to its time too, unless `x` hides a row with no ancestor.
- **`x`** takes away the row of each exited process, and every other has a row unless it's in a fold.
  It changes no cost, no readings and no process's time to go, nor which process is selected.
- **A sample** lowers no row's time, and no cost's time or peak. The rows' times grow by exactly what
  it found, unless a row with no ancestor goes. Each running process shows its own latest memory.
- **Every row has a cost.** Charging a sample to it adds the time of the processes that it covers, and
  raises the peak to their memory if that's more. Starting it again sets the time to 0 and the peak to
  that memory.
- **`z`** sets every row's time to 0, and leaves the order, folds, CPU, memory, selection and your
  place alone.
- **The selection** stays with the same process through every sort and sample. Its row is picked by
  number and start time, and is found whenever the process is neither in a fold nor hidden.
- **Your place** is kept once the selected row has gone. A sort leaves it with the same process, and a
  sample or `x` puts it above the first row that was below it and is still shown. ↓ and ↑ then select
  the row on that side of it, or the nearest if there's none.
- **A newcomer with a reused number** starts unfolded, with no lead and a cost of nothing. The old
  process's row never takes its readings.
- **A running process** passes a running sibling, unless you sort, only if its branch was ahead in each
  of the last four samples. If none has such a lead, or the list is sorted by time, no siblings change
  order.
- **A sort** puts siblings in order of their branches' totals, and leaves ties as they were. It changes
  no parent, fold or reading, and starts the four samples again.
- **An exited process** keeps its last readings, and goes at the first sample that's at least five
  seconds after the one that found it gone.

## What's only tested
Everything else is only tested, by `stet test --scripts`. That includes:
- reading /proc, passing each sample and key along, drawing the screen, searching and the report
- the CPU figures, and finding each process's time with none counted twice or from before the start
- which processes a cost covers, and that each sample and each `z` reach the costs just once
- where an orphan goes, and a chosen process that's below another
- which ancestor gets the time of a row that goes or is hidden
- the rows' order and indentation while exited ones are hidden, and that `x` twice restores the screen
- which rows were below your place, the page keys, and that a sample can't put the selection in a fold
- that a newcomer's command line, CPU figure and time are its own
- that samples are a second apart, that leads go by the latest figures in the sorted column, and that a
  clear lead does move a row

Indexes and arithmetic that aren't proved safe are checked as the program runs, and so is the rule
that your place is never in a fold.

The tests in src/ give examples, and compare random runs with models of the screen (rules.tests), the
report (costs.tests) and the kernel (accounting.tests, kernel.tests and threads.tests). The scripts in
test/ watch real processes. One checks a real build's time against the kernel's count, to within 0.02 s.
The one on threads needs a C compiler, and the one on reused numbers is skipped if `pid_max` is over
131,072. Processes that /proc refuses to show are tested only on fakes.

Watching 10,000 processes took about a quarter of a processor and 25 MiB.

## The code
| In src/ | What it has |
|-|-|
| procfs, sample | Reading /proc, and what one sample holds |
| reaping, roster, debt | The time that samples miss, who may have reaped it, and what's already counted |
| usage, tally, costs | The units, a row's time, and each process's cost and the report |
| tree, entry, membership, outline | The watched processes, who joins and leaves, and their shape |
| ranking, order | Sorting, and when rows trade places. proofs/ranking has the lemmas |
| rows, search | Folded totals, hiding exited rows, and matching |
| app, place, scrolling, viewport | The interface's state, your place, and which rows are on the screen |
| view, main | The screen and its keys, and the command |
