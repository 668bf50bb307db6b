# Notes

## Open questions about the spec
- Are two exceptions to rules 8 and 13 acceptable? README.md gives both as limits. A process that /proc
  stops listing is taken to have exited, and a number that stays unreadable is taken to be the same
  process. No reading tells otherwise, and doubting them would mean that no exit was ever shown, or
  that no brief job was counted while anything on the machine is unreadable.

## Rules that must always hold
1. A folded branch's totals equal the sum of the rows it hides, in all three columns, to the last
   digit on the screen. An exited process adds its time to a total or a sort, but no CPU % or memory.
2. The selection stays with the same process through every sort and every sample.
3. A newcomer with a reused number gets nothing of the old process: not its selection, its fold, its
   readings, its time, its peak or its place on the watch list.
4. One brief spike never reorders the list. Rows trade places only after a sustained difference, or
   when I ask for a sort. While sorted by time, they never do by themselves.
5. A departed process lingers briefly with its last readings, unchanged, and then goes. Hiding it
   doesn't change when.
6. I see each process that I chose, and each of its descendants, exactly once, and no others. `x`
   hides just those that have exited.
7. After the selected row has gone or been hidden, one press of ↑ or ↓ never skips a row.
8. No time is counted twice in a total, and none from before the first sample, at whatever point in a
   sample a process ends. Where the readings can't settle that, the time is left out. None is lost
   when a row goes. Only `z` lowers a cost's time or peak.
9. The program's own memory doesn't grow with the number of processes that have come and gone.
10. Pressing `x` twice, with no sample between, leaves the same rows in the same order, with the same
    figures, and scrolled as they were.
11. `x` never changes a cost or the report.
12. Unless its sample fails, the report has all the time that a sample would find at the moment I quit.
13. A running process is never called exited or not running. Where the readings can't settle whether
    it has exited, it's unreadable for that sample.
14. While no row is selected, new rows never scroll the list.

## Other rules
- An orphan stays in its branch. When its parent's row goes, it takes that row's place.
- A process that's chosen twice, or is below another chosen one, is shown once.
- A thread's number is refused, as is a zombie's. A process counts as exited once all of its threads
  have begun to exit, so its last reading is from before it freed its memory.
- A process that can no longer be read is marked, and keeps its place and its last readings. So is
  a departed one whose number passes straight to a process that can't be read.
- An unreadable process's last readings count in a fold's totals and in a sort that the user asks
  for, but never move a row by themselves. A fold's note doesn't count it as live.
- A new process below one that can't be read isn't found until that one can be.
- If a whole sample fails, the screen says so and keeps its readings.
- A newcomer starts below its siblings.
- A lead counts only if it's over a twentieth, and over 2 points of CPU or 1 MiB.
- A departed row keeps its place while others trade around it, until the user sorts.
- After a sort, nothing trades places for four samples. The first screen is sorted by CPU.
- Where it's unclear who reaped a process, time is left out, and not counted twice. It's unclear for
  an orphan, for a parent and child that go together just as a sample is taken, and while one can't
  be read. An orphan's time can also put an ancestor's brief jobs on the row that adopted it.
- A child that started after the first sample and could never be read is counted all at once, on its
  parent's row, when it's reaped.
- Each sample starts a second after the last one ended, however long that took.
- A branch stays folded while it has no children.
- A search matches a whole number, or part of a name and command line in capitals or not. Going to a
  match unfolds what hides it.
- Once the list is scrolled, the selected row keeps its line on the screen as others come and go.
- When the selected row goes, my place is just above the row that followed it on the last screen. It
  stays with that process through samples and sorts. If that row goes too, it passes to the next one
  below that's left. With none, it's the end of the list, and stays there as rows are added. A
  folded row that goes counts as if it had been unfolded.
- ↑, ↓ and the page keys count their rows from that place, and stop at the ends of the list. `n` and
  Enter find the first match after it, and `N` the last before it. They wrap.
- While no row is selected, the list doesn't scroll to follow the place, and the top row keeps its
  line as others come and go above it. If rows go, the list scrolls back as far as fills the screen.
- `x` hides an exited process even if it's folded, and the running ones below it take its place.
- A selected row that `x` hides counts as gone. If it's shown again before I move, it's still selected.
- If my place passed over hidden rows, it goes back above them when they're shown, unless I've sorted.
- A hidden row comes back with its fold, unless a process below it was selected at a sample, in a
  search or when I pressed `x`.
- Until a hidden row goes, its children are still sorted and ranked together, as its branch.
- A row whose children are all hidden keeps its `▾`, and can be folded.
- While exited rows are hidden, a search also ignores the exited processes inside a fold.
- When every watched process has gone or is hidden, the program says so and waits for q.
- A process that's found late brings the time that it has itself used since the first sample, even
  if some of that was before a `z`.
- If the kernel's count for a process slips back, its time stands still until the count catches up.
- When a row with no ancestor goes, its time leaves the columns, and stays in the costs.
- What an orphan starts also adds to the costs that the orphan adds to.
- A cost doesn't mark a process as unreadable.
- A chosen process that's a child of another has its own line in the report, and can also be among
  that one's five.
- The sample that `q` or Ctrl-C takes is never drawn. If it fails, the report is as of the last good one.
- A signal such as SIGTERM ends the program with no report.
