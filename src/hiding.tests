// Hides the rows of exited processes with x, and shows them again.
import ./desk { Desk, down, end, home, left, page_down, page_up, right, up }
import ./helpers { Job, cc, make, sh, unreadable, workers }

const a = Job { pid: 11, name: "a", parent: 10 }
const b = Job { pid: 12, name: "b", parent: 10, mib: 10 }
const c = Job { pid: 13, name: "c", parent: 10 }
const child_of_b = Job { pid: 14, name: "d", parent: 12 }
const orphan = Job { ..child_of_b, parent: 1 }

fn after_b_has_exited() -> Desk {
  var desk = Desk.new([sh, a, b, c])
  desk.wait(1, [sh, a, c])
  desk
}

test "x hides an exited row at once, and x again puts it back" {
  var desk = after_b_has_exited()
  before = desk.lines()
  desk.press("x")
  expect desk.pids() == [10, 11, 13] and desk.lines()[0].ends_with("PROCESS (exited hidden)")
  desk.press("x")
  expect desk.pids() == [10, 11, 12, 13] and desk.lines()[0].ends_with("PROCESS")
  expect desk.lines()[3].ends_with("b (exited, was 0.0% 10.0 MiB)") and desk.lines() == before
}

test "a process that exits meanwhile is hidden, and its five seconds run as usual" {
  var desk = Desk.new([sh, a, b, c])
  before = desk.lines()
  desk.press("x")
  expect desk.lines()[1..] == before[1..]
  desk.wait(1, [sh, a, c])
  expect desk.pids() == [10, 11, 13]

  shown_at = each(2, 5)
  for second in 1..=5 {
    desk.wait(1, [sh, a, c])
    if second == shown_at { desk.press("x") }
    expect desk.pids().has(b.pid) == (shown_at <= second < 5)
  }
}

test "the arrows, Home and End go by the rows that are shown" {
  var desk = after_b_has_exited()
  for (keys, pid) in [("xj", 11), (down, 13), (up, 11)] {
    desk.press(keys)
    expect desk.highlighted() == pid
  }

  desk.wait(1, [sh, a])
  for (key, pid) in [(home, 10), (end, 11)] {
    desk.press(key)
    expect desk.highlighted() == pid
  }
}

test "a page is counted in the rows that are shown" {
  var desk = Desk.new([sh] + workers(20), height: 6)
  desk.wait(1, [sh] + workers(20).filter(job => job.pid % 2 == 1))
  desk.press("x" + page_down.repeat(2))
  expect desk.highlighted() == 111
  desk.press(page_up)
  expect desk.highlighted() == 105
}

test "a search doesn't count or go to a hidden process, and the help still takes one line" {
  compilers = [a, b, c].map(job => Job { ..job, name: "cc1" })
  var desk = Desk.new([sh] + compilers)
  desk.wait(1, [sh, compilers[0], compilers[2]])
  desk.press("x/cc1")
  expect desk.status() == "2 matches for cc1" and desk.marked() == [11, 13]
  for (key, pid) in [("\r", 11), ("n", 13), ("N", 11)] {
    desk.press(key)
    expect desk.highlighted() == pid
  }

  help = "spc fold  c CPU  m mem  t time  z zero  x hide  / find  n next  esc end  q quit"
  expect desk.lines().last_items(2) == ["2 matches for cc1", help]
  desk.press("x")
  expect desk.lines().last_items(2) == ["3 matches for cc1", help]
}

test "a search neither marks nor opens a fold for a hidden process" {
  var desk = after_b_has_exited()
  desk.press(" x/b\r")
  expect desk.status() == "0 matches for b" and desk.marked().is_empty() and desk.pids() == [10]
  desk.press("x")
  expect desk.marked() == [10]
}

test "an unreadable process is still shown, and a fold still counts a hidden one" {
  var desk = Desk.new([sh, a, b, c])
  desk.wait(1, [sh, unreadable(a), c])
  desk.press("x")
  expect desk.pids() == [10, 11, 13] and desk.shows("a (unreadable)")
  desk.press(each(" ", " x"))
  expect desk.shows("▸ sh [4 processes, 2 live]")
}

test "in a search, x is just a letter" {
  var desk = after_b_has_exited()
  desk.press("/x\r")
  expect desk.status() == "0 matches for x" and desk.pids() == [10, 11, 12, 13]
}

test "the running rows come into view from below a screenful of exited ones" {
  var desk = Desk.new([sh] + workers(33), height: 24)
  desk.wait(1, [sh] + workers(33)[30..])
  desk.press(each("", end) + "x")
  expect desk.pids() == [10, 130, 131, 132]
}

test "a hidden process still counts in a cost and in the report" {
  running = Job { ..a, mib: 5 }
  var desk = Desk.new([sh, running, Job { ..b, mib: 100 }])
  desk.wait(1, [sh, Job { ..running, cpu: 100 }])
  desk.press("x")
  expect desk.status() == "1.00 s, peak 107.0 MiB: 10 sh"
  expect desk.app.tree.report() == ["1.00 s, peak 107.0 MiB: 10 sh", "  1.00 s, peak 5.0 MiB: 11 a"]
}

test "a hidden row's time is on its parent's, so a fold still equals the rows that it hides" {
  var desk = Desk.new([sh, a, b])
  desk.wait(1, [Job { ..sh, cpu: 5 }, Job { ..a, cpu: 20 }, Job { ..b, cpu: 100 }])
  desk.wait(1, [sh, a])
  for (key, times) in [("x", "1.05 0.20"), (" ", "1.25"), ("x", "1.25"), (" ", "0.05 0.20 1.00")] {
    desk.press(key)
    expect desk.times() == times
  }
}

test "a hidden row's time goes to its nearest ancestor alone, and comes back with it" {
  var desk = Desk.new([sh, make, cc], height: 24)
  desk.wait(1, [Job { ..sh, cpu: 5 }, Job { ..make, cpu: 20 }, Job { ..cc, cpu: 100 }])
  desk.wait(1, [sh, Job { ..make, reaped: 100 }])
  for times in ["0.05 1.20", "0.05 0.20 1.00"] {
    desk.press("x")
    expect desk.times() == times
  }
}

test "an orphan takes the place of its hidden parent, even a folded one" {
  var desk = Desk.new([sh, a, b, child_of_b, c])
  desk.press(down.repeat(2) + each("", " ") + home)
  desk.wait(1, [sh, a, orphan, c])
  before = desk.lines()
  desk.press("x")
  expect desk.rows().map(row => row.branch) == ["▾ sh", "    a", "    d", "    c"]
  desk.press("x")
  expect desk.lines() == before
}

test "a folded row that comes back doesn't swallow the selection" {
  var desk = Desk.new([sh, b, child_of_b])
  desk.press(down + " x")
  desk.wait(1, [sh, orphan])
  desk.press(down + "x")
  expect desk.pids() == [10, 12, 14] and desk.highlighted() == 14
}

test "a selected row that's hidden counts as gone, but is still selected if it comes back" {
  var desk = Desk.new([sh, a, b, child_of_b, c])
  (early, late) = each(("x", ""), ("", "x"))
  desk.press(down.repeat(2) + early)
  desk.wait(1, [sh, a, orphan, c])
  desk.press(late + each(" ", left, right))
  expect desk.highlighted() is none and desk.shows("The selected process has exited")
  (key, pid) = each((up, 11), (down, 14), ("x", 12))
  desk.press(key)
  expect desk.highlighted() == pid and not desk.shows("▸")
}

test "when every row is hidden, the status line says why" {
  var desk = Desk.new([sh, a])
  desk.wait(1, [])
  desk.press("x" + each(down, end, " ", "/a\r"))
  expect desk.pids().is_empty() and desk.status() == "Every watched process has exited."
  desk.press("x")
  expect desk.pids() == [10, 11] and desk.highlighted() == 10
}

test "the place goes back above the rows that it passed over while they were hidden" {
  var desk = Desk.new([sh, a, b, c])
  desk.press(down)
  desk.wait(6, [sh, b, c])
  desk.wait(1, [sh, c])
  desk.press("x")
  desk.wait(each(0, 2), [sh, c])
  (keys, pid) = each(("j", 13), ("k", 10), ("xj", 12), ("xk", 10))
  desk.press(keys)
  expect desk.highlighted() == pid
}

test "a sort leaves the place with the row that's shown, wherever the hidden ones go" {
  var desk = Desk.new([sh, a, b, c])
  desk.press(down + "x")
  desk.wait(6, [sh, b, c])
  desk.wait(1, [sh, c])
  desk.press("m" + each("", "x", "xx"))
  (key, pid) = each((down, 13), (up, 10))
  desk.press(key)
  expect desk.highlighted() == pid
}

test "x twice leaves a list scrolled as it was, even if it fitted on the screen in between" {
  var desk = Desk.new([sh] + workers(30))
  desk.press(end + up.repeat(each(0, 5, 6, 15)))
  step = each(2, 8)
  desk.wait(1, [sh] + workers(30).filter(job => job.pid % step == 4 % step))
  desk.press(each("", "x", "xk"))
  before = desk.lines()
  desk.press("x")
  desk.press("x")
  expect desk.lines() == before
}

test "in a scrolled list, the selected row keeps its line through x" {
  var desk = Desk.new([sh] + workers(60))
  desk.wait(1, [sh] + workers(60).filter(job => job.pid % 2 == 0))
  for keys in [down.repeat(31), up.repeat(2)] {
    desk.press(keys)
    line = desk.pids().find_where(pid => pid == desk.app.selected?.pid) else panic("it's in view")
    desk.press("x")
    expect desk.pids()[line] == desk.highlighted()
  }
}

test "the left arrow goes to the nearest ancestor that's shown, if there is one" {
  var desk = Desk.new([sh, a, b, child_of_b])
  desk.press(end + "x")
  (jobs, pid): (List<Job>, Int) =
    each(([sh, a, orphan], 10), ([Job { ..a, parent: 1 }, orphan], 14))
  desk.wait(1, jobs)
  desk.press(left)
  expect desk.highlighted() == pid
}
