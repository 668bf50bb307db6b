# steady

A live terminal tree of chosen processes and their descendants, for Linux. Folded branches show
combined usage, and rows stay put long enough to read.

    stet build
    tmp/main $$             # this shell, and whatever it starts
    tmp/main $$ $PPID       # any number of processes

```text
    PID   ↓CPU %    MEM MiB    PROCESS
   3826      1.0      412.9  ▾ editor notes.txt
   3831    298.0      904.4    ▸ make [7 processes] -j3
   3829      0.0       21.7    ▾ pytest -x
   3833     64.0      299.1        python3 (exited) worker.py
```

| Key | What it does |
|-|-|
| ↑ ↓ or k j, Page Up, Page Down, Home, End | Moves the selection |
| Space | Folds or unfolds the selected branch |
| ← → or h l | Folds (or goes to the parent), and unfolds |
| c, m | Sorts by processor use or memory, at once |
| / | Searches names, arguments and numbers. Matches are marked, and Enter goes to one |
| n, N, Esc | Goes to the next or previous match, or clears the search |
| q | Quits |

It samples /proc once a second. Siblings are ranked by what their whole branches use, and one passes
another only after a clear lead in four samples in a row. A departed process lingers for five
seconds.

100% is one processor. A row's CPU includes what its children used without a sample seeing it, so a
build of many brief jobs shows its cost. Memory is resident memory, so a page that several processes
share counts for each of them.

It exits with 0 after q, 130 after Ctrl-C, 1 if it can't start and 2 for a wrong command line.
NOTES.md has the finer rules.

## What's proved
- **Totals.** A folded row's CPU and memory are exactly the sums over its branch. However the tree
  is folded, each process is counted in exactly one row. Building the tree and drawing the rows are
  only tested.
- **The selection.** Neither a sort nor a sample changes which process is selected. The row picked
  for the highlight has that process's number and start time, so it's never a newcomer's, and one is
  picked whenever the process has a row. That a sort leaves it a row is only tested.
- **Spikes.** When siblings are reranked, none is lost, and none passes another unless it was ahead
  in each of its last four recorded amounts. Working out those amounts, and moving the branches to
  match, are only tested.
- **Departures.** Refreshing a process from a sample that lacks it keeps its last CPU and memory,
  even if another process has its number. How long it lingers is only tested.

## What's only tested
Everything else is, including reading /proc, the CPU figures, the size of a clear lead, searching
and the keys. src/rules.tests checks the screen against a model, over random keys and random lives
of processes whose numbers are often reused. The scripts in test/ run the built program on real
processes. Indexes and arithmetic that aren't proved safe are checked at run time.

Watching 1,000 processes took 3% of a processor and 4 MiB, and 10,000 took 24% and 18 MiB.

## The code
| In src/ | What it has |
|-|-|
| procfs, sample | Reading /proc, and what one sample holds |
| usage, reaping | The units, and the processor time that samples miss |
| tree, order | The watched processes, and when rows trade places |
| rows, search, viewport | Folded totals, matching and scrolling |
| app, view, main | The interface's state, the screen and its keys, and the command |
