// Watches made-up builds, and reads what they cost.
import ./desk { Desk, ScreenRow, down, end, home }
import ./helpers { Job, World, sh, unreadable }
import ./tree { Tree }

const ninja = Job { pid: 11, name: "ninja", parent: 10, mib: 3 }
const a = Job { pid: 12, name: "a", parent: 11, mib: 20 }
const b = Job { pid: 13, name: "b", parent: 11, mib: 80 }

// ninja is selected, and has just waited for a, and for a job that no sample saw.
fn after_a_has_exited() -> Desk {
  var desk = Desk.new([sh, ninja, Job { ..a, mib: 100 }, Job { ..b, mib: 10 }])
  desk.app.update_commands(id => if id.pid == ninja.pid { "-j2" } else { none })
  desk.press(down)
  desk.wait(1, [sh, Job { ..ninja, cpu: 20 }, Job { ..a, cpu: 150 }, Job { ..b, cpu: 225 }])
  expect desk.times() == "0.00 0.20 1.50 2.25"
  desk.wait(1, [sh, Job { ..ninja, reaped: 150 + 30 + 40 }, b])
  desk
}

test "time counts from the first sample, and every hundredth adds up" {
  var desk = Desk.new([Job { ..sh, cpu: 50_000 }])
  expect desk.times() == "0.00"
  desk.wait(100, [Job { ..sh, cpu: 1 }])
  expect desk.times() == "1.00"
}

test "an exited row keeps its time and then passes it up, so its fold's total never changes" {
  var desk = after_a_has_exited()
  (seconds, times) =
    each((0, "0.00 0.90 1.50 2.25"), (4, "0.00 0.90 1.50 2.25"), (5, "0.00 2.40 2.25"))
  desk.wait(seconds, [sh, ninja, b])
  expect desk.times() == times
  desk.press(" ")
  expect desk.times() == "0.00 4.65"
}

test "an unreadable row keeps its time, and the rest counts when it's found" {
  busy = Job { ..sh, cpu: 40 }
  var desk = Desk.new([sh])
  desk.wait(1, [busy])
  desk.wait(8, [unreadable(busy)])
  expect desk.times() == "0.40"
  desk.wait(1, [busy])
  expect desk.times() == "4.00"
}

test "a process that's found late brings no time from before the first sample" {
  var desk = Desk.new([sh, unreadable(Job { ..ninja, cpu: 900 }), Job { ..a, cpu: 50_000 }])
  desk.wait(2, [sh, unreadable(ninja), Job { ..a, cpu: 10 }, Job { ..b, cpu: 30 }])
  desk.wait(1, [sh, ninja, a, b])
  expect desk.times() == "0.00 0.00 0.20 0.60"
}

test "a newcomer's time is all its own, whoever had its number at the first sample" {
  stranger = Job { pid: ninja.pid, name: "stranger", cpu: 900, is_unreadable: each(false, true) }
  var desk = Desk.new([sh, stranger])
  desk.wait(1, [sh])
  desk.wait(1, [sh, Job { ..ninja, cpu: 30, reaped: 5 }])
  expect desk.times() == "0.00 0.35"
}

test "a job that's killed with its parent during a sample isn't counted again by its reaper" {
  reaper = Job { pid: 10, name: "reaper" }
  shell = Job { pid: 11, name: "shell", parent: 10 }
  runner = Job { pid: 12, name: "runner", parent: 11 }
  worker = Job { pid: 13, name: "worker", parent: 12 }
  var desk = Desk.new([reaper, shell, runner, worker])
  desk.wait(1, [reaper, shell, runner, Job { ..worker, cpu: 300 }])

  // This sample read all four, but the worker had been reaped by its end.
  desk.wait(1, [reaper, shell, runner])
  unreaped: List<Job> = each([], [Job { ..runner, is_zombie: true }], [unreadable(runner)])
  desk.wait(1, [Job { ..reaper, reaped: 300 }, shell] + unreaped)
  for _ in 0..8 {
    expect desk.rows()[0].cpu == "0.0" and desk.status().starts_with("3.00 s")
    desk.wait(1, [reaper, shell])
  }

  expect desk.times() == "0.00 3.00"
}

test "t sorts by time at once, exited rows too, and then no row moves by itself" {
  (y, x) = (Job { pid: 11, name: "y", parent: 10 }, Job { pid: 12, name: "x", parent: 10 })
  var desk = Desk.new([sh, y, x])
  desk.wait(1, [sh, Job { ..y, cpu: 400 }, Job { ..x, cpu: 500 }])
  expect desk.pids() == [10, y.pid, x.pid]
  desk.press("t")
  expect desk.lines()[0] == "    PID    CPU %    MEM MiB    ↓TIME s    PROCESS"
  expect desk.pids() == [10, x.pid, y.pid]

  desk.wait(1, [sh, Job { ..y, cpu: 200 }, x])
  desk.wait(10, [sh, y, x])
  desk.wait(1, [sh, x])
  expect desk.pids() == [10, x.pid, y.pid]
  desk.press("t")
  expect desk.pids() == [10, y.pid, x.pid]
}

test "the status line has the selected process's cost, unless a search is on" {
  var desk = after_a_has_exited()
  desk.wait(each(0, 5), [sh, ninja, b])
  (keys, status) = each(
    ("", "4.65 s, peak 113.0 MiB: 11 ninja -j2"),
    (" ", "4.65 s, peak 113.0 MiB: 11 ninja -j2"),
    (end, "2.25 s, peak 80.0 MiB: 13 b"),
    (home, "4.65 s, peak 115.0 MiB: 10 sh"),
    ("/ninja\r", "1 match for ninja"),
  )

  desk.press(keys)
  expect desk.status() == status
}

test "a cost says that its process has exited, and is cut to one line" {
  var desk = after_a_has_exited()
  desk.wait(1, [sh, b])
  expect desk.status() == "4.65 s, peak 113.0 MiB: 11 ninja (exited) -j2"
  desk.app.update_commands(_ => "x".repeat(200))
  desk.press(home)
  expect desk.status() == "4.65 s, peak 115.0 MiB: 10 sh {"x".repeat(49)}…"
}

test "a peak counts an unreadable process's last memory, and not an exited one's" {
  var desk = Desk.new([sh, ninja, a, b])
  desk.wait(1, [Job { ..sh, mib: 1000 }, ninja, unreadable(a)])
  expect desk.status() == "0.00 s, peak 1,023.0 MiB: 10 sh"
}

test "z starts the times and peaks again, and changes nothing else" {
  var desk = after_a_has_exited()
  desk.wait(5, [sh, ninja, Job { ..b, cpu: each(0, 7) }])
  desk.press(each("", " "))
  expected = desk.rows().map(row => ScreenRow { ..row, time: "0.00" })
  desk.press("z")
  expect desk.rows() == expected
  expect desk.status() == "0.00 s, peak 83.0 MiB: 11 ninja -j2"

  desk.wait(1, [sh, ninja, Job { ..b, cpu: 50 }])
  expect desk.status() == "0.50 s, peak 83.0 MiB: 11 ninja -j2"
}

test "time from before a z doesn't come back when its process is reaped" {
  var desk = after_a_has_exited()
  desk.press("z")
  desk.wait(1, [sh, Job { ..ninja, reaped: 225 + 5 }])
  desk.wait(5, [sh, ninja])
  expect desk.times() == "0.00 0.05" and desk.status() == "0.05 s, peak 83.0 MiB: 11 ninja -j2"
}

test "an orphan goes on adding to its parent's cost after that row has gone" {
  var desk = after_a_has_exited()
  orphan = Job { ..b, parent: 1 }
  desk.wait(1, [Job { ..sh, reaped: 240 }, orphan])
  desk.wait(5, [sh, orphan])
  desk.wait(1, [sh, Job { ..orphan, cpu: 100, mib: 200 }])
  expect desk.times() == "2.40 3.25"
  expect desk.app.tree.report()
    == ["5.65 s, peak 202.0 MiB: 10 sh", "  5.65 s, peak 200.0 MiB: 11 ninja (exited) -j2"]

  desk.wait(1, [sh, orphan])
  desk.press("z")
  expect desk.app.tree.report() == ["0.00 s, peak 82.0 MiB: 10 sh"]
  desk.wait(1, [sh, Job { ..orphan, cpu: 10, mib: 1 }])
  expect desk.app.tree.report()[1] == "  0.10 s, peak 80.0 MiB: 11 ninja (exited) -j2"
}

test "the report has a chosen process once, and its five costliest children, long after they go" {
  var world = World.new()
  var tree = Tree.new([10, 10], world.next([sh]))
  for at, cpu in [300, 100, 0, 700, 300, 200, 400] {
    tree.update(world.next([sh, Job { pid: 30 - at % 6, name: "job{at + 1}", parent: 10, cpu }]))
    tree.update(world.next([Job { ..sh, reaped: cpu }]))
  }

  for _ in 0..6 { tree.update(world.next([])) }
  expect tree.entries.is_empty()
  expect tree.report() == [
    "20.00 s, peak 3.0 MiB: 10 sh (exited)",
    "  7.00 s, peak 1.0 MiB: 27 job4 (exited)",
    "  4.00 s, peak 1.0 MiB: 30 job7 (exited)",
    "  3.00 s, peak 1.0 MiB: 30 job1 (exited)",
    "  3.00 s, peak 1.0 MiB: 26 job5 (exited)",
    "  2.00 s, peak 1.0 MiB: 25 job6 (exited)",
  ]
}

test "chosen processes are reported in the order given, and count for those above them" {
  var world = World.new()
  var tree = Tree.new([11, 10], world.next([sh, ninja]))
  tree.update(world.next([sh, ninja, Job { ..b, cpu: 50 }, Job { ..a, cpu: 50 }]))
  expect tree.report() == [
    "1.00 s, peak 103.0 MiB: 11 ninja",
    "  0.50 s, peak 20.0 MiB: 12 a",
    "  0.50 s, peak 80.0 MiB: 13 b",
    "1.00 s, peak 105.0 MiB: 10 sh",
    "  1.00 s, peak 103.0 MiB: 11 ninja",
  ]
}
