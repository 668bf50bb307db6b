// Starts the real main, lets it run and stops it, on the machine in main.fakes.
import tasks
import ./helpers { keep_exact_time, stat_line }

with main

fn has_logged(text: Str) -> Bool { Log.lines.any(line => line.contains(text)) }

test "it shows the chosen process, q quits, and the terminal is put back" {
  run_as_written()  // If the q were lost, the program would rightly keep running.
  Stdin.after(2s, "q")
  expect main() == 0 and Terminal.mode is :normal
  expect Stdout.out.contains("editor") and not Stdout.out.contains("init")
}

test "the first screen has a real figure, a command line and memory in the machine's own pages" {
  keep_exact_time()
  Machine.memory_info.page = 16384
  Fs.files["/proc/10/cmdline"] = concat(["editor\0notes.txt\0"])
  Stdin.after(1s, "q")
  _ = tasks.all(main, () => {
    _ = tasks.sleep(250ms)
    Fs.write_file("/proc/10/stat", stat_line(10, "editor", ticks: 20))
    _ = tasks.sleep(500ms)
    expect screen_shows("40.0        4.0       0.20    editor notes.txt")
  })
}

test "it keeps sampling, and finds a new child" {
  while_running(() => {
    Fs.write_file("/proc/11/stat", stat_line(11, "compiler", parent: 10, ticks: 7))
    Fs.write_file("/proc/11/cmdline", "compiler\0main.c\0")
    _ = tasks.sleep(1s)
    expect screen_shows("compiler main.c")
  })
}

test "it says when the last process has exited, and waits for q" {
  while_running(() => {
    Fs.write_file("/proc/10/stat", stat_line(10, "editor", state: "Z"))
    _ = tasks.sleep(5s)
    expect screen_shows("editor (exited, was 0.0% 1.0 MiB)")
    _ = tasks.sleep(1s)
    expect screen_shows("Every watched process has exited")
  })
}

test "a process that becomes unreadable is marked, and stays" {
  while_running(() => {
    Fs.write_file("/proc/10/stat", "nonsense")
    _ = tasks.sleep(10s)
    expect screen_shows("editor (unreadable)")
  })
}

test "a sample that fails is reported, and isn't taken for an exit" {
  while_running(() => {
    Fs.list.answer_next(:failed(:too_many))
    _ = tasks.sleep(1s)
    expect screen_shows("These readings are old") and not screen_shows("exited")
    _ = tasks.sleep(1s)
    expect screen_shows("editor") and not screen_shows("These readings are old")
  })
}

test "Ctrl-C isn't a success" {
  run_as_written()
  Stdin.after(1s, "\x03")
  expect main() == 130
}

test "the terminal is put back after SIGTERM" {
  run_as_written()  // If the signal were lost, the program would rightly keep running.
  Signals.after(1s, :term)
  _ = main()
  expect Terminal.mode is :normal and Signals.exit_signal == :term
  expect printed_after_screen() == ""
}

test "it says so if there's no terminal" {
  Terminal.attached = false
  expect main() == 1 and has_logged("can't use the terminal")
}

test "it says which process isn't running" {
  Env.arguments = ["10", "11"]
  expect main() == 1 and has_logged("steady: process 11 isn't running")
}

test "a zombie isn't running" {
  Env.arguments = ["10", "11"]
  Fs.files["/proc/11/stat"] = stat_line(11, "make", parent: 10, state: "Z")
  expect main() == 1 and has_logged("steady: process 11 isn't running")
}

test "it says which process it can't read" {
  Fs.denied.push("/proc/10/stat")
  expect main() == 1 and has_logged("steady: can't read process 10")
}

test "it says so if /proc can't be listed" {
  Fs.denied.push("/proc")
  expect main() == 1 and has_logged("steady: can't sample")
}

test "it needs at least one process number, and only those" {
  Env.arguments = each(List<Text>(), ["vim"], ["0"], ["10", "2147483648"])
  expect main() == 2
}
