# Notes

## Rules that must always hold
1. A folded branch's totals equal the sum of the rows it hides, in all three columns, to the last
   digit on the screen. An exited process adds its time to a total or a sort, but no CPU % or memory.
2. The selection stays with the same process through every sort and every sample.
3. A newcomer with a reused number gets nothing of the old process: not its selection, its fold, its
   readings, its time, its peak or its place on the watch list.
4. One brief spike never reorders the list. Rows trade places only after a sustained difference, or
   when I ask for a sort. While sorted by time, they never do by themselves.
5. A departed process lingers briefly with its last readings, unchanged, and then goes.
6. I see each process that I chose, and each of its descendants, exactly once, and no others. That
   holds even if I choose one twice, or choose one that's below another.
7. After the selected row has gone or been hidden, one press of ↑ or ↓ never skips a row.
8. No time is counted twice in a total, and none from before the first sample, at whatever point in a
   sample a process ends. Where the readings can't settle that, the time is left out. None is lost
   when a row goes. Only `z` lowers a cost's time or peak. The exception is that a number that stays
   unreadable is taken to be one process. So if a process was never read, and its number is still
   listed and unreadable after it's reaped, its earlier time can count.
9. The program's own memory doesn't grow with the number of processes that have come and gone.
10. `x` hides just the processes that have exited. It never changes when they go, a cost or the
    report. Pressing it twice, with no sample between, leaves the same rows in the same order, with the
    same figures, and scrolled as they were.
11. The report has all the time that a sample would find at the moment I quit. That sample is never
    drawn, and if it fails, the report is as of the last good one.
12. A running process is never called exited or not running. Where the readings can't settle whether
    it has exited, it's unreadable for that sample. The exception is that a process that /proc stops
    listing is taken to have exited, and so its earlier time can count again, in spite of rule 8.
13. While no row is selected, new rows never scroll the list, and it doesn't scroll to follow my
    place. The top row keeps its line as others come and go above it, unless the list has to scroll
    back to fill the screen.

## Other rules
### Processes
- A thread's number is refused as not running, and so is a zombie's.
- A process counts as exited once all of its threads have begun to exit, so its last reading is from
  before it freed its memory.
- An exited row shows 0.0 for CPU and memory, and has its last readings after its name.
- An orphan stays in its branch. When its parent's row goes, it takes that row's place.
- A process that can no longer be read is marked on its row, though not in its cost. So is a departed
  one whose number passes straight to a process that can't be read. Its last readings count in a fold's
  totals and in a sort that I ask for, but never move a row by themselves. A fold's note doesn't count
  it as live.
- A new process below one that can't be read isn't found until that one can be.
- Each sample starts a second after the last one ended, however long that took. If a whole sample
  fails, the screen keeps its readings, and the status line says so until the next good one.
- When every watched process has gone or is hidden, the program says so and waits for `q`.
- A signal such as SIGTERM ends the program with no report.

### Order
- The first screen is sorted by CPU, and a newcomer starts below its siblings.
- A lead counts only if it's over a twentieth, and over 2 points of CPU or 1 MiB.
- A departed or unreadable row keeps its place while others trade around it, until I sort. As they
  trade, they may cross it and whatever runs below it.

### Time
- When a row goes, its time passes to its nearest ancestor that still has one. With no such ancestor,
  the time leaves the columns, and stays in the costs.
- It's unclear who reaped an orphan, a parent and child that go together just as a sample is taken,
  and any process while it can't be read. Each ancestor can then lose up to that process's time, of
  what no sample saw, over the next two samples or in each one while it's unreadable. So can the parent
  of a job that ends during the first sample. An orphan's time can also put an ancestor's brief jobs on
  the row that adopted it.
- If a process from before the first sample goes without ever being read, or before its parent is
  known, anything older may have reaped it. Those processes lose all the time that no sample saw for
  two samples, or more if they're exiting too.
- A child that started after the first sample and could never be read is counted all at once, on its
  parent's row, when it's reaped.
- A process that's found late brings the time that it has itself used since the first sample, even
  if some of that was before a `z`. If the first sample couldn't read it, its time counts from its
  first reading.
- If the kernel's count for a process slips back, its time stands still until the count catches up.
- A chosen process that's a child of another has its own line in the report, and can also be among
  that one's five.

### Folds and searches
- A row with no children can't be folded, but a folded branch stays folded while it has none.
- A row that's more than 12 levels deep gives its depth as a number.
- A search matches a whole number, or part of a name and command line in capitals or not. While I
  type it, letters are only letters, but ↑ and ↓ still move. Going to a match unfolds the branches
  above it.

### My place and the scrolling
- Once the list is scrolled, the selected row keeps its line on the screen as others come and go. The
  exception is that when rows go, the list scrolls back as far as fills the screen.
- When the selected row goes or is hidden, nothing is selected until I move. My place is just above
  the row that followed it on the last screen, and stays with that process. If no row below it is left,
  it's the end of the list, and stays there as rows are added. A folded row that goes counts as if it
  had been unfolded.
- ↑, ↓ and the page keys count their rows from that place, and stop at the ends of the list. `n` and
  Enter find the first match after it, and `N` the last before it. They wrap.

### Hiding exited rows
- While exited rows are hidden, the heading says so, and the list closes up as if they had gone. Their
  children take their places, and their time is on the nearest ancestor that's shown. Folds still
  count them, but a search ignores them, even inside a fold.
- `x` hides an exited process even if it's folded. It comes back with its fold, unless a process
  below it was selected at a sample, in a search or when I pressed `x`.
- A selected row that's hidden is still selected if it's shown again before I move. If my place
  passed over hidden rows, it goes back above them when they're shown, unless I've sorted.
- A row whose children are all hidden keeps its `▾`, and can be folded.
