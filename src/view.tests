// Examples of the rows, the selection, folds and sorts, as the screen shows them.
import ./desk { Desk, down, end, home, left, page_down, page_up, right, up }
import ./helpers { Job, cc, child, editor, make, sh, tests, unreadable, workers }

test "the screen shows the tree, with the first row selected" {
  var desk = Desk.new([editor, make, cc])
  desk.wait(1, [Job { ..editor, cpu: 12, mib: 1500 }, make])
  expect desk.lines()[..4] == [
    "    PID   ↓CPU %    MEM MiB     TIME s    PROCESS",
    "     10     12.0    1,500.0       0.12  ▾ editor",
    "     20      0.0        1.0       0.00    ▾ make",
    "     30      0.0        0.0       0.00        cc (exited, was 0.0% 1.0 MiB)",
  ]
  expect desk.highlighted() == 10
}

test "the keys move the selection, which stops at the ends and stays in view" {
  var desk = Desk.new([editor] + workers(30))
  steps = [(up, 10), (down, 100), ("jjk", 101), (page_down, 108), (end, 129), (down, 129)]
  for (keys, pid) in steps {
    desk.press(keys)
    expect desk.highlighted() == pid
  }

  desk.press(page_up)
  expect desk.highlighted() == 122
  desk.press(home)
  expect desk.highlighted() == 10
}

test "the selection never passes to a newcomer with the same number" {
  var desk = Desk.new([editor, make])
  desk.press(down)
  jobs = [editor, Job { ..make, name: "git" }]
  desk.wait(5, jobs)
  expect ui.highlighted_text(desk.frame()).contains("make (exited, was 0.0% 1.0 MiB)")
  desk.wait(1, jobs)
  expect desk.shows("git") and desk.highlighted() is none
  expect desk.shows("The selected process has exited")
}

test "a folded branch shows its combined usage, and hides the rest of its rows" {
  jobs = [editor, Job { ..make, cpu: 2, mib: 10 }, Job { ..cc, cpu: 95, mib: 200 }, tests]
  var desk = Desk.new(jobs)
  desk.press(down)
  unfolded = desk.lines()
  desk.press(each(" ", left, "h"))
  expect desk.lines()[1..5] == [
    "     10      0.0        1.0       0.00  ▾ editor",
    "     20     97.0      210.0       0.00    ▸ make [2 processes]",
    "     40      0.0        1.0       0.00      tests",
    "",
  ]

  desk.press(each(" ", right, "l"))
  expect desk.lines() == unfolded
}

test "a fold counts a departed process while it lingers, but not in its totals" {
  var desk = Desk.new([editor, Job { ..make, cpu: 50, mib: 10 }, tests])
  desk.press(" ")
  desk.wait(5, [editor, Job { ..tests, cpu: 4 }])
  expect desk.shows(" 4.0        2.0       0.20  ▸ editor [3 processes, 2 live]")
  desk.wait(1, [editor, Job { ..tests, cpu: 4 }])
  expect desk.shows(" 4.0        2.0       0.24  ▸ editor [2 processes]")
}

const builder = Job { ..editor, name: "make", cpu: 10, mib: 2 }

test "an exited process uses nothing, and its last readings follow its name until it goes" {
  a = Job { ..child(11, "a", cpu: 99, mib: 47), tenths: (1, 3) }
  b = child(12, "b", cpu: 50, mib: 30)
  var desk = Desk.new([builder, a, b])
  for time in ["0.60", "1.20", "1.80", "2.40", "3.00"] {
    desk.wait(1, [builder, b])
    expect desk.lines()[2]
      == "     11      0.0        0.0       0.00      a (exited, was 99.1% 47.3 MiB)"
    desk.press(left)
    expect desk.lines()[1]
      == "     10     60.0       32.0       {time}  ▸ make [3 processes, 2 live]"
    desk.press(right)
  }

  desk.press(left)
  desk.wait(1, [builder, b])
  expect desk.lines()[1] == "     10     60.0       32.0       3.60  ▸ make [2 processes]"
}

test "the last readings of a fold's head are its own" {
  b = child(12, "b", cpu: 50, mib: 1200)
  var desk = Desk.new([builder, b], width: 100)
  desk.press(left)
  head = "▸ make (exited, was 10.0% 2.0 MiB)"
  desk.wait(1, [Job { ..b, parent: 1 }])
  expect desk.lines()[1] == "     10     50.0    1,200.0       0.50  {head} [2 processes, 1 live]"
  desk.wait(1, [])
  expect desk.lines()[1] == "     10      0.0        0.0       0.50  {head} [2 processes, 0 live]"
  desk.press(right)
  expect desk.lines()[2]
    == "     12      0.0        0.0       0.50      b (exited, was 50.0% 1,200.0 MiB)"
}

test "exited processes add nothing to a sort" {
  x = Job { ..child(11, "x"), tenths: (0, 5) }
  y = child(12, "y", mib: 200)
  jobs = List.filled_by(10, i => Job { pid: 100 + i, name: "job", parent: x.pid, mib: 40 })
  var desk = Desk.new([editor, x, y] + jobs, height: 20)
  desk.wait(1, [editor, x, y])
  expect desk.pids() == [10, 11] + jobs.map(job => Int(job.pid)) + [12]
  desk.press("m")
  expect desk.pids() == [10, 12, 11] + jobs.map(job => Int(job.pid))
}

test "an unreadable process's last readings count, until it's found to have exited" {
  (a, b) = (child(11, "a", cpu: 20, mib: 5), child(12, "b", cpu: 30, mib: 7))
  var desk = Desk.new([builder, a, b])
  desk.wait(1, [builder, unreadable(b)])
  expect desk.shows("30.0        7.0       0.00      b (unreadable)")
  desk.press(left)
  expect desk.lines()[1] == "     10     40.0        9.0       0.10  ▸ make [3 processes, 1 live]"
  desk.press(right)
  desk.wait(1, [builder])
  expect desk.shows(" 0.0        0.0       0.00      b (exited, was 30.0% 7.0 MiB)")
}

test "a sort counts an unreadable process, and not an exited one" {
  (a, b, c) = (child(11, "a", 90, 90), child(12, "b", 60, 60), child(13, "c", 30, 30))
  var desk = Desk.new([editor, a, b, c])
  desk.wait(1, [editor, unreadable(b), c])
  expect desk.pids() == [10, 11, 12, 13]
  desk.press(each("c", "m"))
  expect desk.pids() == [10, 12, 13, 11]
}

test "a row is dimmed only if nothing that it stands for is running" {
  var desk = Desk.new([editor, make, cc, tests])
  desk.press(down + " " + home)
  desk.wait(1, [editor, cc])
  expect desk.dimmed() == [40]
}

test "a fold inside another is counted once, and is kept" {
  var desk = Desk.new([editor, make, cc])
  desk.press(down + left.repeat(3))
  expect desk.shows("3.0       0.00  ▸ editor [3 processes]") and desk.highlighted() == 10
  desk.press(right)
  expect desk.shows("2.0       0.00    ▸ make [2 processes]")
}

test "a branch stays folded between children, but not for a newcomer with its number" {
  var desk = Desk.new([editor, make, cc])
  desk.press(down + " ")
  desk.wait(6, [editor, make])
  desk.wait(1, [editor, make, cc])
  expect desk.shows("▸ make [2 processes]")
  desk.wait(1, [editor, Job { ..make, name: "git" }, Job { ..cc, name: "ssh" }])
  expect desk.shows("▾ git") and desk.shows("ssh")
}

test "a row with no children can't be folded" {
  var desk = Desk.new([editor], height: 24)
  desk.press(" ")
  desk.wait(1, [editor, make])
  expect desk.pids() == [10, 20] and desk.shows("▾ editor")
}

test "rows are indented for twelve levels, and then give their depth as a number" {
  chain = List.filled_by(13, i => Job { pid: 11 + i, name: "p{i + 1}", parent: 10 + i })
  var desk = Desk.new([editor] + chain, height: 24)
  lines = desk.lines()
  expect lines[1].ends_with("0.00  ▾ editor")
  expect lines[13].ends_with("0.00  {" ".repeat(24)}▾ p12")
  expect lines[14].ends_with(" 13   p13")
}

test "a very deep row still shows its name" {
  chain = List.filled_by(40, i => Job { pid: 11 + i, name: "shell", parent: 10 + i })
  var desk = Desk.new([editor] + chain)
  desk.press(end)
  expect desk.shows(" 40   shell")
}

test "the first screen is sorted by processor use" {
  var desk = Desk.new([editor, make, Job { ..tests, cpu: 30 }])
  expect desk.lines()[2].ends_with("tests") and desk.lines()[3].ends_with("make")
}

test "the selection stays with its process, and in view, through each sort" {
  var desk = Desk.new([editor, Job { ..make, cpu: 50, mib: 0 }] + workers(30))
  desk.press(down)
  desk.press("m")
  expect desk.shows("↓MEM") and desk.lines()[7].ends_with("make") and desk.highlighted() == 20
  desk.press("c")
  expect desk.shows("↓CPU") and desk.lines()[2].ends_with("make") and desk.highlighted() == 20
}

test "a command line is shown safely, can be searched, and lingers with its process" {
  var desk = Desk.new([editor, make, cc], width: 100)
  desk.app.update_commands(id => if id.pid == cc.pid { "-c main.c\x1b[2J" } else { none })
  desk.press("/cc -c MAIN\r")
  expect desk.highlighted() == 30
  desk.wait(1, [editor, make])
  desk.app.update_commands(_ => "")
  expect desk.shows("cc (exited, was 0.0% 1.0 MiB) -c main.c?[2J")
}

test "the key help lists t and z, and takes one line of 80 columns even in a search" {
  var desk = Desk.new([sh])
  desk.press("/sh\r")
  expect desk.lines().last()
    == "spc fold  c CPU  m mem  t time  z zero  x hide  / find  n next  esc end  q quit"
}
