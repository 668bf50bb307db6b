// These tests run the real main on a fake terminal and a fake /proc. Time is simulated, so waiting
// takes no time.
import sockets { FakeSignals }
import system { FakeDisk, FakeEnv, FakeLog, FakeStdin, FakeStdout }
import tasks
import unix { FakeMachine, FakeProcess, FakeTerminal }
import extra/tui
import ./helpers { stat_line }

with Env = FakeEnv { vars: Map(), arguments: ["10"] },
  Fs, Disk = disk_with_editor(),
  Log = FakeLog.new(),
  Machine = FakeMachine.new(),
  Process = FakeProcess.new(),
  Signals = FakeSignals.new(),
  Stdin = FakeStdin { input: [], stays_open: true },
  Stdout, Console = FakeStdout.new(),
  Terminal = FakeTerminal.new()

fn disk_with_editor() -> FakeDisk {
  var disk = FakeDisk.new()
  disk.files["/proc/1/stat"] = stat_line(1, "init", parent: 0)
  disk.files["/proc/10/stat"] = stat_line(10, "editor")
  disk
}

fn has_logged(text: Str) -> Bool { Log.lines.any(line => line.contains(text)) }

test "it shows the chosen process, q quits, and the terminal is put back" {
  run_as_written()  // If the q were lost, the program would rightly keep running.
  Stdin.after(2s, "q")
  expect main() == 0 and Terminal.mode is :normal
  expect Stdout.out.contains("editor") and not Stdout.out.contains("init")
}

fn screen_shows(text: Str) -> Bool {
  var pane = tui.Pane.new(80, 24, 0)
  _ = pane.push(Stdout.out)
  pane.frame(0).text().contains(text)
}

// Runs `scene` beside main, which it finds halfway between two samples.
fn while_running(scene: concurrent fn()) {
  run_as_written()
  (exit_code, _) = tasks.all(main, () => {
    _ = tasks.sleep(3s)
    scene()
    Stdin.after(0s, "q")
  })

  expect exit_code == 0
}

test "it keeps sampling, and finds a new child" {
  while_running(() => {
    Fs.write_file("/proc/11/stat", stat_line(11, "compiler", parent: 10, ticks: 7))
    Fs.write_file("/proc/11/cmdline", "compiler\0main.c\0")
    _ = tasks.sleep(1s)
    expect screen_shows("compiler main.c")
  })
}

test "it says when the last process has exited, and waits for q" {
  while_running(() => {
    Fs.write_file("/proc/10/stat", stat_line(10, "editor", state: "Z"))
    _ = tasks.sleep(5s)
    expect screen_shows("editor (exited)")
    _ = tasks.sleep(1s)
    expect screen_shows("Every watched process has exited")
  })
}

test "a process that becomes unreadable is marked, and stays" {
  while_running(() => {
    Fs.write_file("/proc/10/stat", "nonsense")
    _ = tasks.sleep(10s)
    expect screen_shows("editor (unreadable)")
  })
}

test "a sample that fails is reported, and isn't taken for an exit" {
  while_running(() => {
    Fs.list.answer_next(:failed(:too_many))
    _ = tasks.sleep(1s)
    expect screen_shows("These readings are old") and not screen_shows("exited")
    _ = tasks.sleep(1s)
    expect screen_shows("editor") and not screen_shows("These readings are old")
  })
}

test "Ctrl-C isn't a success" {
  run_as_written()
  Stdin.after(1s, "\x03")
  expect main() == 130
}

test "the terminal is put back after SIGTERM" {
  run_as_written()  // If the signal were lost, the program would rightly keep running.
  Signals.after(1s, :term)
  _ = main()
  expect Terminal.mode is :normal and Signals.exit_signal == :term
}

test "it says so if there's no terminal" {
  Terminal.attached = false
  expect main() == 1 and has_logged("can't use the terminal")
}

test "it says which process isn't running" {
  Env.arguments = ["10", "11"]
  expect main() == 1 and has_logged("steady: process 11 isn't running")
}

test "it says which process it can't read" {
  Fs.denied.push("/proc/10/stat")
  expect main() == 1 and has_logged("steady: can't read process 10")
}

test "it says so if /proc can't be listed" {
  Fs.denied.push("/proc")
  expect main() == 1 and has_logged("steady: can't sample")
}

test "it needs at least one process number, and only those" {
  Env.arguments = each(List<Text>(), ["vim"], ["0"], ["10", "2147483648"])
  expect main() == 2
}
