import ./desk { Desk, down, end, home, left, page_down, page_up, right, up }
import ./helpers { Job, cc, editor, make, tests, unreadable, workers }
import ./sample { Pid }

test "the screen shows the tree, with the first row selected" {
  var desk = Desk.new([editor, make, cc])
  desk.wait(1, [Job { ..editor, cpu: 12, mib: 1500 }, make])
  expect desk.lines()[..4] == [
    "    PID   ↓CPU %    MEM MiB     TIME s    PROCESS",
    "     10     12.0    1,500.0       0.12  ▾ editor",
    "     20      0.0        1.0       0.00    ▾ make",
    "     30      0.0        0.0       0.00        cc (exited, was 0.0% 1.0 MiB)",
  ]
  expect desk.highlighted() == 10
}

test "the keys move the selection, which stops at the ends and stays in view" {
  var desk = Desk.new([editor] + workers(30))
  steps = [(up, 10), (down, 100), ("jjk", 101), (page_down, 108), (end, 129), (down, 129)]
  for (keys, pid) in steps {
    desk.press(keys)
    expect desk.highlighted() == pid
  }

  desk.press(page_up)
  expect desk.highlighted() == 122
  desk.press(home)
  expect desk.highlighted() == 10
}

test "the selected row keeps its line when rows appear above it" {
  var desk = Desk.new([editor, make] + workers(30))
  desk.press(page_down.repeat(2) + up.repeat(3))
  before = desk.lines()
  desk.wait(1, [editor, make, cc] + workers(30))
  expect desk.lines() == before
}

test "the selected row leaves its line when the list scrolls back to fill the screen" {
  children = workers(44)
  var desk = Desk.new([editor] + children, height: 24)
  desk.press(end + up.repeat(18))
  expect desk.highlighted() == children[25].pid and desk.pids()[2] == children[25].pid
  desk.wait(6, [editor] + children[..29])
  expect desk.pids() == children[8..29].map(job => Int(job.pid))
  expect desk.highlighted() == children[25].pid and desk.pids()[17] == children[25].pid
}

test "with no row selected, newcomers above the screen change no line" {
  var desk = Desk.new([editor, make] + workers(44), height: 24)
  desk.press(end)
  remaining = [editor, make] + workers(43)
  desk.wait(6, remaining)
  expect desk.highlighted() is none and desk.pids() == workers(43)[22..].map(job => Int(job.pid))
  before = desk.lines()
  desk.wait(1, remaining + List.filled_by(3, i => Job { ..cc, pid: cc.pid + i }))
  expect desk.lines() == before
}

test "newcomers don't scroll the list back to where a selected row was" {
  var desk = Desk.new([editor] + workers(44), height: 24)
  (keys, seconds) = each(("", 6), ("x", 6), ("x", 1), ("x", 0))
  desk.press(keys + end)
  expect not desk.pids().has(10)
  desk.press(up)
  for _ in 0..seconds {
    desk.wait(1, [editor] + workers(4))
    _ = desk.frame()
  }

  newcomers = workers(74)[44..]
  desk.wait(1, [editor] + workers(4) + newcomers)
  expect desk.pids() == [10] + (workers(4) + newcomers[..16]).map(job => Int(job.pid))
  expect desk.highlighted() is none
  desk.press(up)
  expect desk.highlighted() == 173 and desk.pids().last() == 173
}

test "the selection never passes to a newcomer with the same number" {
  var desk = Desk.new([editor, make])
  desk.press(down)
  jobs = [editor, Job { ..make, name: "git" }]
  desk.wait(5, jobs)
  expect ui.highlighted_text(desk.frame()).contains("make (exited, was 0.0% 1.0 MiB)")
  desk.wait(1, jobs)
  expect desk.shows("git") and desk.highlighted() is none
  expect desk.shows("The selected process has exited")
}

test "once the selected row has gone, the arrows go to its neighbors" {
  var desk = Desk.new([editor, make, tests])
  desk.press(down)
  desk.wait(6, [editor, tests])
  (key, pid) = each((up, 10), (down, 40))
  desk.press(key)
  expect desk.highlighted() == pid
}

test "a folded branch shows its combined usage, and hides the rest of its rows" {
  jobs = [editor, Job { ..make, cpu: 2, mib: 10 }, Job { ..cc, cpu: 95, mib: 200 }, tests]
  var desk = Desk.new(jobs)
  desk.press(down)
  unfolded = desk.lines()
  desk.press(each(" ", left, "h"))
  expect desk.lines()[1..5] == [
    "     10      0.0        1.0       0.00  ▾ editor",
    "     20     97.0      210.0       0.00    ▸ make [2 processes]",
    "     40      0.0        1.0       0.00      tests",
    "",
  ]

  desk.press(each(" ", right, "l"))
  expect desk.lines() == unfolded
}

test "a fold counts a departed process while it lingers, but not in its totals" {
  var desk = Desk.new([editor, Job { ..make, cpu: 50, mib: 10 }, tests])
  desk.press(" ")
  desk.wait(5, [editor, Job { ..tests, cpu: 4 }])
  expect desk.shows(" 4.0        2.0       0.20  ▸ editor [3 processes, 2 live]")
  desk.wait(1, [editor, Job { ..tests, cpu: 4 }])
  expect desk.shows(" 4.0        2.0       0.24  ▸ editor [2 processes]")
}

const builder = Job { ..editor, name: "make", cpu: 10, mib: 2 }

fn child(pid: Pid, name: Str, cpu: Size = 0, mib: Size = 1) -> Job {
  Job { pid, name, parent: editor.pid, cpu, mib }
}

test "an exited process uses nothing, and its last readings follow its name until it goes" {
  a = Job { ..child(11, "a", cpu: 99, mib: 47), tenths: (1, 3) }
  b = child(12, "b", cpu: 50, mib: 30)
  var desk = Desk.new([builder, a, b])
  for time in ["0.60", "1.20", "1.80", "2.40", "3.00"] {
    desk.wait(1, [builder, b])
    expect desk.lines()[2]
      == "     11      0.0        0.0       0.00      a (exited, was 99.1% 47.3 MiB)"
    desk.press(left)
    expect desk.lines()[1]
      == "     10     60.0       32.0       {time}  ▸ make [3 processes, 2 live]"
    desk.press(right)
  }

  desk.press(left)
  desk.wait(1, [builder, b])
  expect desk.lines()[1] == "     10     60.0       32.0       3.60  ▸ make [2 processes]"
}

test "the last readings of a fold's head are its own" {
  b = child(12, "b", cpu: 50, mib: 1200)
  var desk = Desk.new([builder, b], width: 100)
  desk.press(left)
  head = "▸ make (exited, was 10.0% 2.0 MiB)"
  desk.wait(1, [Job { ..b, parent: 1 }])
  expect desk.lines()[1] == "     10     50.0    1,200.0       0.50  {head} [2 processes, 1 live]"
  desk.wait(1, [])
  expect desk.lines()[1] == "     10      0.0        0.0       0.50  {head} [2 processes, 0 live]"
  desk.press(right)
  expect desk.lines()[2]
    == "     12      0.0        0.0       0.50      b (exited, was 50.0% 1,200.0 MiB)"
}

test "exited processes add nothing to a sort" {
  x = Job { ..child(11, "x"), tenths: (0, 5) }
  y = child(12, "y", mib: 200)
  jobs = List.filled_by(10, i => Job { pid: 100 + i, name: "job", parent: x.pid, mib: 40 })
  var desk = Desk.new([editor, x, y] + jobs, height: 20)
  desk.wait(1, [editor, x, y])
  expect desk.pids() == [10, 11] + jobs.map(job => Int(job.pid)) + [12]
  desk.press("m")
  expect desk.pids() == [10, 12, 11] + jobs.map(job => Int(job.pid))
}

test "an unreadable process's last readings count, until it's found to have exited" {
  (a, b) = (child(11, "a", cpu: 20, mib: 5), child(12, "b", cpu: 30, mib: 7))
  var desk = Desk.new([builder, a, b])
  desk.wait(1, [builder, unreadable(b)])
  expect desk.shows("30.0        7.0       0.00      b (unreadable)")
  desk.press(left)
  expect desk.lines()[1] == "     10     40.0        9.0       0.10  ▸ make [3 processes, 1 live]"
  desk.press(right)
  desk.wait(1, [builder])
  expect desk.shows(" 0.0        0.0       0.00      b (exited, was 30.0% 7.0 MiB)")
}

test "a sort counts an unreadable process, and not an exited one" {
  (a, b, c) = (child(11, "a", 90, 90), child(12, "b", 60, 60), child(13, "c", 30, 30))
  var desk = Desk.new([editor, a, b, c])
  desk.wait(1, [editor, unreadable(b), c])
  expect desk.pids() == [10, 11, 12, 13]
  desk.press(each("c", "m"))
  expect desk.pids() == [10, 12, 13, 11]
}

test "a row is dimmed only if nothing that it stands for is running" {
  var desk = Desk.new([editor, make, cc, tests])
  desk.press(down + " " + home)
  desk.wait(1, [editor, cc])
  expect desk.dimmed() == [40]
}

test "a fold inside another is counted once, and is kept" {
  var desk = Desk.new([editor, make, cc])
  desk.press(down + left.repeat(3))
  expect desk.shows("3.0       0.00  ▸ editor [3 processes]") and desk.highlighted() == 10
  desk.press(right)
  expect desk.shows("2.0       0.00    ▸ make [2 processes]")
}

test "a branch stays folded between children, but not for a newcomer with its number" {
  var desk = Desk.new([editor, make, cc])
  desk.press(down + " ")
  desk.wait(6, [editor, make])
  desk.wait(1, [editor, make, cc])
  expect desk.shows("▸ make [2 processes]")
  desk.wait(1, [editor, Job { ..make, name: "git" }, Job { ..cc, name: "ssh" }])
  expect desk.shows("▾ git") and desk.shows("ssh")
}

test "a row with no children can't be folded" {
  var desk = Desk.new([editor], height: 24)
  desk.press(" ")
  desk.wait(1, [editor, make])
  expect desk.pids() == [10, 20] and desk.shows("▾ editor")
}

test "rows are indented for twelve levels, and then give their depth as a number" {
  chain = List.filled_by(13, i => Job { pid: 11 + i, name: "p{i + 1}", parent: 10 + i })
  var desk = Desk.new([editor] + chain, height: 24)
  lines = desk.lines()
  expect lines[1].ends_with("0.00  ▾ editor")
  expect lines[13].ends_with("0.00  {" ".repeat(24)}▾ p12")
  expect lines[14].ends_with(" 13   p13")
}

test "a very deep row still shows its name" {
  chain = List.filled_by(40, i => Job { pid: 11 + i, name: "shell", parent: 10 + i })
  var desk = Desk.new([editor] + chain)
  desk.press(end)
  expect desk.shows(" 40   shell")
}

test "the first screen is sorted by processor use" {
  var desk = Desk.new([editor, make, Job { ..tests, cpu: 30 }])
  expect desk.lines()[2].ends_with("tests") and desk.lines()[3].ends_with("make")
}

test "the selection stays with its process, and in view, through each sort" {
  var desk = Desk.new([editor, Job { ..make, cpu: 50, mib: 0 }] + workers(30))
  desk.press(down)
  desk.press("m")
  expect desk.shows("↓MEM") and desk.lines()[7].ends_with("make") and desk.highlighted() == 20
  desk.press("c")
  expect desk.shows("↓CPU") and desk.lines()[2].ends_with("make") and desk.highlighted() == 20
}

test "typing a search marks the matches and the folds that hide one, and moves nothing" {
  var desk = Desk.new([editor, make, cc, Job { ..tests, name: "Éclair CC q" }])
  desk.press(down + " " + home)
  before = desk.lines()[..8].map(line => line)
  (typed, marked, count): (Str, List<Int>, Str) = each(
    ("cc", [20, 40], "2 matches"),
    ("éCLAIR cc q", [40], "1 match"),
    ("10", [10], "1 match"),
    ("0", [], "0 matches"),
  )

  desk.press("/" + typed)
  expect desk.marked() == marked and desk.shows("{count} for {typed}")
  expect desk.lines()[..8] == before and desk.highlighted() == 10 and not desk.session.has_quit()
}

test "Enter selects a match, and unfolds only what hides it" {
  linker = Job { pid: 41, name: "ld", parent: 40 }
  var desk = Desk.new([editor, make, cc, tests, linker])
  desk.press(down + " " + down + " " + home + " ")
  desk.press("/ld\r")
  expect desk.highlighted() == 41 and desk.shows("▸ make")
}

test "n and N go round the matches, until Esc clears them" {
  var desk = Desk.new([editor] + workers(3) + [Job { ..make, pid: 200 }])
  for (keys, pid) in [("j/work\r", 100), ("n", 101), ("nn", 100), ("N", 102), ("\x1b", 102)] {
    desk.press(keys)
    expect desk.highlighted() == pid
  }

  desk.press("n")
  expect desk.highlighted() == 102 and desk.marked().is_empty()
}

test "a search that's canceled or finds nothing leaves the selection alone" {
  var desk = Desk.new([editor, make])
  desk.press(each("/make\x1b", "/nothing\r", "/\r"))
  expect desk.highlighted() == 10
  desk.press("q")
  expect desk.session.has_quit()
}

test "a failed sample takes the status line from a search, and leaves its marks" {
  var desk = Desk.new([editor, make], height: 24)
  desk.press("/make\r")
  expect desk.status() == "1 match for make"
  desk.app.miss_sample("too many files")
  expect desk.status() == "These readings are old. Can't sample: too many files"
  expect desk.marked() == [20]
  desk.wait(1, [editor, make])
  expect desk.status() == "1 match for make"
}

test "while a search is typed, j and k are letters, and the arrows still move" {
  var desk = Desk.new([editor, make], height: 24)
  desk.press("/jkj")
  expect desk.status() == "0 matches for jkj" and desk.highlighted() == 10
  desk.press(down)
  expect desk.status() == "0 matches for jkj" and desk.highlighted() == 20
}

test "a command line is shown safely, can be searched, and lingers with its process" {
  var desk = Desk.new([editor, make, cc], width: 100)
  desk.app.update_commands(id => if id.pid == cc.pid { "-c main.c\x1b[2J" } else { none })
  desk.press("/cc -c MAIN\r")
  expect desk.highlighted() == 30
  desk.wait(1, [editor, make])
  desk.app.update_commands(_ => "")
  expect desk.shows("cc (exited, was 0.0% 1.0 MiB) -c main.c?[2J")
}

// Returns sh, and a child for each of these numbers, which is named as in p3.
fn shell_with(numbers: [Int]) -> List<Job> {
  [Job { ..editor, name: "sh" }] + numbers.map(number => child(100 + number, "p{number}"))
}

// Selects p3 of p1 to p8, with a search that matches them all, and lets the first three rows go.
// A page has three rows.
fn after_three_have_gone() -> Desk {
  var desk = Desk.new(shell_with([1, 2, 3, 4, 5, 6, 7, 8]), height: 6)
  desk.press(down.repeat(3) + "/p\r")
  expect desk.highlighted() == 103
  desk.wait(6, shell_with([4, 5, 6, 7, 8]))
  expect desk.highlighted() is none
  desk
}

test "once the selected row and those above it have gone, each key carries on from its place" {
  var desk = after_three_have_gone()
  (keys, pid) = each(
    (down, 104),
    (up, 10),
    (page_down, 106),
    (page_up, 10),
    ("n", 104),
    ("N", 108),
    ("/p\r", 104),
  )

  desk.press(keys)
  expect desk.highlighted() == pid
}

test "the place passes on when the row below it goes, and not to a newcomer with its number" {
  var desk = after_three_have_gone()
  desk.wait(6, shell_with([5, 6, 7, 8]))
  desk.wait(1, shell_with([5, 6, 7, 8]) + [child(104, "newcomer")])
  expect desk.highlighted() is none
  desk.press(down)
  expect desk.highlighted() == 105
  desk.press(end)
  expect desk.highlighted() == 104
}

test "the place stays with its process through a sort" {
  var desk = after_three_have_gone()
  sizes = [(4, 30), (5, 10), (6, 20), (7, 40), (8, 50)]
  children = sizes.map(((number, mib)) => child(100 + number, "p{number}", mib: mib))
  desk.wait(1, shell_with([]) + children)
  desk.session.resize((80, 10))
  desk.press("m")
  expect desk.pids() == [10, 108, 107, 104, 106, 105] and desk.highlighted() is none
  (keys, pid) = each((down, 104), (up, 107), ("n", 104), ("N", 107), ("/p\r", 104))
  desk.press(keys)
  expect desk.highlighted() == pid
}

test "if no row is left below the place, either arrow selects the last" {
  var desk = Desk.new(shell_with([1, 2, 3]))
  desk.press(end)
  desk.wait(6, shell_with([2]))
  desk.press(each(up, down))
  expect desk.highlighted() == 102
}

test "a place at the end of the list stays there as rows are added" {
  var desk = Desk.new(shell_with([1, 2]))
  desk.press(end)
  desk.wait(6, shell_with([1]))
  desk.wait(1, shell_with([1, 3, 4]))
  (keys, pid) = each((up, 104), (down, 104), ("/p\r", 101))
  desk.press(keys)
  expect desk.highlighted() == pid
}

test "a search from the place finds a match in the fold on either side of it" {
  in_folds = List.filled_by(3, i => Job { pid: 201 + i, name: "cc", parent: 101 + 2 * min(i, 1) })
  var desk = Desk.new(shell_with([1, 2, 3]) + in_folds)
  desk.press("/cc\r" + left.repeat(2) + down.repeat(2) + left + up)
  expect desk.pids() == [10, 101, 102, 103] and desk.highlighted() == 102
  desk.wait(6, shell_with([1, 3]) + in_folds)
  (key, pid) = each(("n", 202), ("N", 201))
  desk.press(key)
  expect desk.highlighted() == pid
}

test "when a folded row goes, the place passes to the rows that it hid" {
  in_folds = [4, 5].map(number => Job { pid: 100 + number, name: "p{number}", parent: 102 })
  var desk = Desk.new(shell_with([1, 2, 3]) + in_folds)
  desk.press(down.repeat(2) + " " + each(up, ""))
  expect desk.pids() == [10, 101, 102, 103]
  desk.wait(each(0, 2), shell_with([2, 3]) + in_folds)
  desk.wait(6, shell_with([3]) + in_folds.map(job => Job { ..job, parent: 1 }))
  expect desk.pids() == [10, 104, 105, 103] and desk.highlighted() is none
  (key, pid) = each((down, 104), (up, 10))
  desk.press(key)
  expect desk.highlighted() == pid
}
