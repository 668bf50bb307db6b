# steady

A live terminal tree of chosen processes and their descendants, for Linux. Folded branches show
combined usage, and rows stay put long enough to read. When you quit, it prints what each process cost.

    stet build
    tmp/main $$             # this shell, and whatever it starts
    tmp/main $$ $PPID       # any number of processes

```text
    PID   ↓CPU %    MEM MiB     TIME s    PROCESS
   3826      1.0      412.9       0.31  ▾ editor notes.txt
   3831    298.0      904.4      47.03    ▸ make [28 processes, 7 live] -j3
   3829      0.0       21.7       0.42    ▾ pytest -x
   3833      0.0        0.0       1.90        python3 (exited, was 64.0% 299.1 MiB) worker.py
```

| Key | What it does |
|-|-|
| ↑ ↓ or k j, Page Up, Page Down, Home, End | Moves the selection |
| Space | Folds or unfolds the selected branch |
| ← → or h l | Folds (or goes to the parent), and unfolds |
| c, m, t | Sorts by processor use, memory or time, at once |
| z | Sets every time to 0.00, and every peak to what those processes hold now |
| x | Hides the rows of exited processes, or shows them again |
| / | Searches names, arguments and numbers. Matches are marked, and Enter goes to one |
| n, N, Esc | Goes to the next or previous match, or clears the search |
| q, Ctrl-C | Takes one last sample, quits and prints the report |

It waits a second between samples of /proc. A folded row shows the sum of its own process and all
that it hides. Siblings are ranked by what their whole branches use, and one passes another only
after a clear lead in four samples in a row. A departed process lingers for five seconds, with its
last readings after its name. It uses nothing, so its CPU and memory show 0.0, and it adds only its
time to a fold or a sort. While sorted by time, rows never trade places by themselves.

While exited rows are hidden, the heading says so, and the list closes up as if they had gone. Their
children take their places, and their time is on the nearest ancestor that's shown. A search ignores
them, but folds and costs still count them, and their five seconds run as usual.

When the selected row goes or is hidden, nothing is selected until you move. Your place is kept, and the arrows,
the page keys and a search carry on from there.

100% is one processor. A row's CPU includes what the children that it waited for used without a
sample seeing it, so a build of many brief jobs shows its cost. Memory is resident memory, so a page
that several processes share counts for each of them.

`TIME s` adds up the processor seconds that a row's CPU % has counted since the first sample. When a
row goes, its time passes to its nearest ancestor that still has one.

A process's *cost* covers it and everything that has ever been below it, orphans included. It has
their time, and the most memory that they held together in one sample. The status line gives the
selected process's. The report gives each chosen process's, and those of its five children whose
costs have the most time, running or gone:

```text
47.12 s, peak 139.2 MiB: 5480 bash
  47.03 s, peak 135.4 MiB: 5494 make (exited) -s -j3
```

It exits with 0 after q, 130 after Ctrl-C, 1 if it can't start and 2 for a wrong command line.
NOTES.md has the finer rules.

## Limits
- **Rows can stay out of order until you sort.** A row never passes a running sibling that it hasn't
  beaten. So a busy row can wait below an idle one, if a neighbor between them keeps spiking, and
  rows that rise from 0% to 38% in steps of 2 stay upside down. `c` or `m` puts them in order.
- **Standard output has to be the terminal.** So `steady PID > costs.txt` is refused, and the report
  has to be copied from the terminal.
- **Time that may have been counted already is left out,** so a cost can be too low, with no warning.
  What's lost is time that no sample saw, such as that of brief jobs. If it's unclear who reaped a
  process, as when it goes with its parent, each ancestor can lose up to that process's time over
  the next two samples. They can lose that much in every sample while it's unreadable.
- **So is time that may be from before the first sample.**
  - If a job ends during the first sample, its parent can lose up to the job's time in the same way.
  - A process that couldn't be read then counts its time from its first reading.
  - If one goes without ever being read, or before its parent is known, anything older may have
    reaped it. Those processes lose all such time for two samples, or more if they're exiting too.
    With `hidepid=1`, that happens whenever another user's process from before the start exits.
- **A process is unreadable for a sample that can't settle whether it has exited.** That happens if
  its first thread has ended and the others come and go too fast, or if it's caught as it ends. Its
  row is marked, and keeps its last figures. A start on it says `can't read process`, and may work if
  you try again. Threads of 100 µs caused that in none of 400 starts, and ones that did no work in 44.
- **An unreadable process is known only by its number.** If one has never been read, and its number is
  still listed and unreadable after it's reaped, its earlier time can count for its parent.
- **A peak between samples is missed.**
- **What a job uses after its last sample counts for the parent that waited for it.** So the last
  second of a build can be in your shell's cost, and not in make's.
- **A process that /proc stops listing is taken to have exited,** as `hidepid=2` makes happen when one
  changes its user. If it's reaped later, or shows again after its row has gone, its earlier time
  can count again.
- **The screen may wait for a command line,** as `ps` does. Linux holds that read while the process's
  memory map is locked. The figures stop and the keys don't respond until it's done, which took five
  seconds for a process that was mapping 8 GiB.
- **It sees only what /proc shows each second,** so it misses two kinds of work, with no warning. A
  daemon that leaves its branch before any sample sees it there never gets a row, and adds nothing
  to a total. The brief children of a parent that ignores SIGCHLD get no rows, and their time isn't
  added to the parent's, so a busy branch can look idle.

## What's proved
The proofs start at a sample and end at the list of rows. Reading /proc and drawing the screen are
only tested, as is that the command passes each sample and key along.

Here, siblings are processes with the same parent, even one that `x` hides. So rows that only look like
siblings while it's hidden can be out of order after a sort, or pass each other without a lead.

- **Who's in the tree.** It starts with the chosen processes and their descendants. Each sample adds
  every new descendant that it can trace through readable parents, and no other process. None is
  there twice, and no sort, fold or sample drops one that's running or unreadable.
- **Its shape.** The order and the indentation always match the parents. A newcomer goes under the
  parent that the sample gives, and a process keeps its parent for as long as that has a row. Where
  an orphan goes then, and that a chosen process goes under a chosen ancestor, are only tested. So
  are the rows' order and indentation while exited ones are hidden.
- **Totals.** A fold hides exactly its process's descendants, and its CPU, memory and time are exactly
  the sums over that branch. However the tree is folded, each process is counted in exactly one row
  while exited ones are shown. An exited process adds no CPU or memory to a total or a sort.
- **Hiding.** While exited processes are hidden, none has a row. Every other process has one, unless
  a fold that's shown hides it. The rows still add up to the whole tree's CPU and memory, and to its
  time, or to less if a row with no ancestor is hidden. `x` changes no cost, nor which process is
  selected, nor any process's readings or when it's due to go. Which ancestor shows a hidden row's
  time, and that `x` twice restores the screen, are only tested.
- **Time.** A sample lowers no row's time. The rows' sum grows by exactly the time that the sample
  found, unless a row with no ancestor goes and takes its time away. Finding that time, with none of it
  counted twice or from before the first sample, is only tested. So is which ancestor gets a departed
  row's time.
- **Costs.** Every row has one, and a sample lowers no cost's time or peak. A sample adds the time of
  the processes that a cost covers, and raises the peak to their memory if that's more. `z` sets each
  time to 0 and each peak to that memory. That arithmetic is proved, but that each sample and each `z`
  apply it just once is only tested. So are which processes a cost covers, and the report.
- **Starting again.** `z` sets every row's time to 0. It leaves the rows' order, folds, CPU and memory
  alone, and the selection and your place too.
- **The selection.** Neither a sort nor a sample changes which process is selected. The row picked
  for the highlight has that process's number and start time, so it's never a newcomer's. One is
  picked whenever the process is in the tree and neither a fold nor `x` hides it, and a sort can't
  hide it. That a sample can't put it in a fold is only tested.
- **Your place.** A sort leaves it with the same process. After a sample or `x`, it's just above the
  first row that was below it and is still shown. Once the selected row has gone, ↓ selects the row below
  your place and ↑ the row above, or the nearest if there's none. Working out which rows were below it,
  the page keys and searching from it are only tested. That no fold hides it is checked each time it's
  used.
- **Memory.** After each sample, a running process's memory is that of its own latest reading.
- **Reused numbers.** A newcomer starts unfolded, with no lead in the ranking, and its cost starts from
  nothing. The old process's row never takes its readings. That each one's command line, CPU figure and
  time are its own is only tested.
- **Spikes.** Unless you sort, a running process passes a running sibling only if its branch was ahead
  in each of the last four samples. As they trade, they may cross a departed or unreadable row, and
  whatever runs below that. If nobody has such a lead, or the list is sorted by time, no siblings change
  order. Adding up a branch's running processes is proved. That the sum uses the latest figures in the
  sorted column, that samples are a second apart and that a sustained lead does move a row are only
  tested.
- **Sorts.** A sort puts siblings in order of their branches' totals, and leaves ties as they were.
  It changes no process's parent, fold or readings, and starts the four samples again.
- **Departures.** A departed process keeps its last readings, unchanged. It stays until the first
  sample that's at least five seconds after the one that found it gone, and then it goes.

## What's only tested
Everything else is, including the CPU figures, the size of a clear lead, searching and the other
keys. Indexes and arithmetic that aren't proved safe are checked at run time.

| Test | What it checks |
|-|-|
| src/rules.tests | The screen against a model, over random keys and random lives of processes whose numbers are often reused. That includes each row's time and notes, the status line, and where each key goes once the selected row has gone, with exited rows shown and hidden. New rows never scroll a list with no selected row |
| src/accounting.tests | The CPU figures and times against a model of the kernel, with nested jobs, zombies, orphans, unreadable processes, and exits and reaping during a sample. They never add up to more than was used, and add up to exactly that while it's clear who reaped each process |
| src/costs.tests | The report against a model that forgets no process, and that the costs that are kept don't grow in number as processes come and go |
| src/builds.tests | Examples of times, costs, `t`, `z` and the report |
| src/hiding.tests | Examples of `x`, with searches, folds, orphans, the selection and scrolling |
| src/timing.tests | Each CPU figure is the true rate, wherever a busy machine holds a sample up once |
| src/procfs.tests | A process's state, memory and command line at every stage of its threads' exits |
| src/threads.tests | A process whose threads start and end between any two reads is called exited only once it has, and its parent stays idle |
| src/main.tests | The whole program on a simulated clock. Samples stay a second apart through keys, resizing and slow or failed samples. A spike of two seconds moves nothing, and a lead of four does. The report has all the time up to the moment of quitting |
| src/main.tests, with src/kernel.tests | A cost never passes what was used since the first sample began, while processes exit, are adopted and are reaped between any two reads of /proc |
| test/real_build.py | A real build's figures add up to within 5% of the kernel's count, and its time and report to within 0.02 s |
| test/reused_number.py | The real kernel gives a watched number to a newcomer. It's skipped if `pid_max` is over 131,072 |
| test/thread_relay.py | A real process whose threads each start the next and end is never called exited. It's skipped if there's no C compiler |
| test/real_processes.py, test/many_processes.py | The built program on real processes, and on 1,200 of them |

Processes that /proc refuses to show are tested only on fakes.

Watching 10,000 processes took 22 to 35% of a processor and 23 MiB, and `q` took under a second. It
stayed at 5 MiB while 12,000 came and went, 300 at a time.

## The code
| In src/ | What it has |
|-|-|
| procfs, sample | Reading /proc, and what one sample holds |
| usage, reaping, tally | The units, the processor time that samples miss, and a row's time |
| tree, entry, membership, outline | The watched processes, who joins and leaves, and their shape |
| costs | Each process's cost, and the report |
| ranking, order | Sorting, and when rows trade places. proofs/ranking has the lemmas |
| rows, search, viewport | Folded totals, hiding exited rows, matching and scrolling |
| app, view, main | The interface's state, the screen and its keys, and the command |
