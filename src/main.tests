// These tests run the real main on a fake terminal and a fake /proc. Time is simulated, so waiting
// takes no time.
import sockets { FakeSignals }
import system { FakeDisk, FakeEnv, FakeLog, FakeStdin, FakeStdout }
import tasks
import unix { FakeMachine, FakeProcess, FakeTerminal }
import ./helpers { stat_line }

with Env = FakeEnv { vars: Map(), arguments: ["10"] },
  Fs, Disk = disk_with_editor(),
  Log = FakeLog.new(),
  Machine = FakeMachine.new(),
  Process = FakeProcess.new(),
  Signals = FakeSignals.new(),
  Stdin = FakeStdin { input: [], stays_open: true },
  Stdout, Console = FakeStdout.new(),
  Terminal = FakeTerminal.new()

fn disk_with_editor() -> FakeDisk {
  var disk = FakeDisk.new()
  disk.files["/proc/1/stat"] = stat_line(1, "init", parent: 0)
  disk.files["/proc/10/stat"] = stat_line(10, "editor")
  disk
}

fn has_logged(text: Str) -> Bool { Log.lines.any(line => line.contains(text)) }

test "it shows the chosen process, q quits, and the terminal is put back" {
  run_as_written()  // If the q were lost, the program would rightly keep running.
  Stdin.after(2s, "q")
  expect main() == 0 and Terminal.mode is :normal
  expect Stdout.out.contains("editor") and not Stdout.out.contains("init")
}

// Runs main for ten seconds, and makes this change after three.
fn run_with_change(change: concurrent fn()) {
  run_as_written()
  Stdin.after(10s, "q")
  (exit_code, _) = tasks.all(main, () => {
    _ = tasks.sleep(3s)
    change()
  })

  expect exit_code == 0
}

test "it keeps sampling, and finds a new child" {
  run_with_change(() => Fs.write_file("/proc/11/stat", stat_line(11, "compiler", parent: 10)))
  expect Stdout.out.contains("compiler")
}

test "it says when the last process has exited, and waits for q" {
  run_with_change(() => Fs.write_file("/proc/10/stat", stat_line(10, "editor", state: "Z")))
  expect Stdout.out.contains("(exited)") and Stdout.out.contains("Every watched process has exited")
}

test "a sample that fails is reported, and isn't taken for an exit" {
  run_with_change(() => Fs.list.answer_next(:failed(:too_many)))
  expect Stdout.out.contains("These readings are old") and not Stdout.out.contains("exited")
}

test "Ctrl-C isn't a success" {
  run_as_written()
  Stdin.after(1s, "\x03")
  expect main() == 130
}

test "the terminal is put back after SIGTERM" {
  run_as_written()  // If the signal were lost, the program would rightly keep running.
  Signals.after(1s, :term)
  _ = main()
  expect Terminal.mode is :normal and Signals.exit_signal == :term
}

test "it says so if there's no terminal" {
  Terminal.attached = false
  expect main() == 1 and has_logged("can't use the terminal")
}

test "it says which process isn't running" {
  Env.arguments = ["10", "11"]
  expect main() == 1 and has_logged("steady: process 11 isn't running")
}

test "it says which process it can't read" {
  Fs.denied.push("/proc/10/stat")
  expect main() == 1 and has_logged("steady: can't read process 10")
}

test "it needs at least one process number, and only those" {
  Env.arguments = each(List<Text>(), ["vim"], ["0"], ["10", "2147483648"])
  expect main() == 2
}
