import system { FakeDisk }
import unix { FakeProcess }
import ./helpers { page_bytes, stat_line }

with Fs, Disk = FakeDisk.new(), Process = FakeProcess.new()

fn name_in(stat: [u8]) -> Text? {
  some(:running(reading)) = parse_stat(7, stat, 1h, page_bytes) else return none
  reading.name
}

test "a real line gives the parent, the start, the process's times and its memory" {
  line = "2188 (cat) R 2184 2180 1528 0 -1 4194304 100 0 0 0 31 12 500 600 20 0 1 0 5917 3133440 "
    + "411 18446744073709551615 94381361848320 94381361868201 0 0 0 0 0 0 0 0 0 0 17 0 0 0 0 0 0\n"
  expected = Reading {
    id: ProcessId { pid: 2188, started: 59170ms },
    parent: 2184,
    name: "cat",
    taken_at: 1h,
    cpu_time: 430ms,
    reaped_time: 11s,
    resident_bytes: 411 * 16384,
  }

  expect parse_stat(2188, line, 1h, 16384) == :running(expected)
}

test "a name can't pass for other fields" {
  name = each("Web Content", "(sd-pam)", "a) Z 1 (b", "two\nlines", "")
  expect name_in(stat_line(7, name)) == name
}

test "a name that was cut in the middle of a character is still shown" {
  var line = stat_line(7, "caf?")
  line[6] = 0xc3
  expect name_in(line) == "caf\u{fffd}"
}

test "a zombie has exited, and a process that's being reaped is unreadable" {
  expect parse_stat(7, stat_line(7, "a", state: "Z"), 1h, page_bytes)
    is some(:zombie(Reading { thread_count: 1, .. }))
  expect parse_stat(7, stat_line(7, "a", state: "X"), 1h, page_bytes) == :unreadable
}

test "a process whose first thread has ended has the memory and command line of its others" {
  Fs.files["/proc/7/stat"] = stat_line(7, "server", pages: 0, state: "Z", threads: 2)
  Fs.files["/proc/7/cmdline"] = []
  Fs.files["/proc/7/task/7/stat"] = copy Fs.files["/proc/7/stat"]
  Fs.files["/proc/7/task/8/stat"] = stat_line(8, "worker", pages: 100, threads: 2)
  Fs.files["/proc/7/task/8/cmdline"] = concat(["server\0--fast\0"])
  reading = take_sample(page_bytes).running[7]
  expect reading.name == "server" and reading.resident_bytes == 100 * page_bytes
  expect read_command(reading.id, page_bytes) == "--fast"
}

// This real line is of a process that had 2 GiB, and was killed 20 ms before.
test "a process that's freeing its memory has exited, so that 0 isn't its last reading" {
  Fs.files["/proc/20866/stat"] = concat([
    "20866 (python3) R 20825 17698 1559 0 -1 4195340 526215 0 0 0 22 145 0 0 20 0 1 0 87412 0 0 ",
    "18446744073709551615 0 0 0 0 0 0 0 16781312 2 0 0 0 17 0 0 0 0 0 0 0 0 0 0 0 0 0 9\n",
  ])
  found = take_sample(page_bytes)
  expect found.running.is_empty() and found.zombies.keys() == [20866]
}

// What /proc shows of a thread at each stage of its life.
table ThreadStage | state: Str | flags: Int | has_memory: Bool {
  working         | "S"        | 0x400000   | true
  exiting         | "R"        | 0x400004   | true
  freeing         | "R"        | 0x400004   | false
  ended           | "Z"        | 0x400004   | false
}

fn write_thread(folder: Str, id: Int, stage: ThreadStage, threads: Int, ticks: Int) {
  pages = if stage.has_memory { 100 } else { 0 }
  Fs.files["{folder}/stat"] =
    stat_line(id, "t{id}", 1, ticks, pages, stage.state, threads, stage.flags)
  Fs.files["{folder}/cmdline"] = concat([if stage.has_memory { "t7\0--fast\0" } else { "" }])
}

test "a process runs, with its real memory and command line, for as long as any thread works" {
  stages = List.filled_by(each(1..=3), _ => each(ThreadStage.all))
  write_thread("/proc/7", 7, stages[0], stages.size, ticks: 30)
  for at, stage in stages {
    write_thread("/proc/7/task/{7 + at}", 7 + at, stage, stages.size, ticks: 10)
  }

  found = take_sample(page_bytes)
  expect found.running.has(7) == stages.has(:working)
    and found.zombies.has(7) != stages.has(:working)
  reading = found.running.get(7) else return
  expect (reading.name, reading.cpu_time, reading.resident_bytes) == ("t7", 300ms, 100 * page_bytes)
  expect read_command(reading.id, page_bytes) == "--fast"
}

test "a process isn't taken to have exited unless all of its threads can be read" {
  write_thread("/proc/7", 7, :ended, 2, ticks: 0)
  write_thread("/proc/7/task/7", 7, :ended, 2, ticks: 0)
  Fs.folders["/proc/7/task/8"] = true  // It ended after it was listed.
  if each(false, true) { Fs.denied.push("/proc/7/task") }
  expect take_sample(page_bytes).unreadable.keys() == [7]
}

test "a process isn't taken to have exited while it has a thread that wasn't listed" {
  listed = each(1, 2)
  write_thread("/proc/7", 7, :ended, listed + 1, ticks: 0)
  for id in 7..7 + listed {
    write_thread("/proc/7/task/{id}", id, :ended, listed + 1, ticks: 0)
  }

  found = take_sample(page_bytes)
  expect found.zombies.is_empty() and found.unreadable.keys() == [7]
}

test "a number out of range is refused" {
  expect parse_stat(7, stat_line(7, "a", pages: each(-1, 1 << 55)), 1h, page_bytes) is none
  expect parse_stat(7, stat_line(7, "a", ticks: each(-1, Int.max_value())), 1h, page_bytes) is none
}

test "a line that ends before its memory field is refused" {
  line = stat_line(7, "a")
  end = line.find_bytes(" 256 ") else panic("the line has that field")
  for size in 0..=end { expect parse_stat(7, line[..size], 1h, page_bytes) is none }
}

test "a sample tells running, exited and unreadable processes apart" {
  Fs.files["/proc/1/stat"] = stat_line(1, "init", parent: 0)
  Fs.files["/proc/2/stat"] = stat_line(2, "zombie", state: "Z")
  Fs.folders["/proc/3"] = true  // It exited after it was listed.
  Fs.files["/proc/4/stat"] = stat_line(4, "private")
  Fs.denied.push("/proc/4/stat")
  Fs.files["/proc/5/stat"] = concat(["nonsense"])
  Fs.files["/proc/self/stat"] = stat_line(1, "init")

  found = take_sample(page_bytes)
  expect found.running.keys() == [1] and found.running[1].parent is none
  expect found.zombies.keys() == [2] and found.unreadable.keys() == [4, 5]
}

test "a process that's reaped during a sample is left out of it" {
  Fs.files["/proc/1/stat"] = stat_line(1, "init")
  Fs.read.answer_next(:ok(stat_line(7, "cc", state: each("S", "Z"))))
  Fs.list.answer_next(:ok(["7"]))
  found = take_sample(page_bytes)
  expect found.running.is_empty() and found.zombies.is_empty()
}

test "a zombie that's reaped as its threads are read isn't left as unreadable" {
  Fs.files["/proc/1/stat"] = stat_line(1, "init")
  Fs.read.answer_next(:ok(stat_line(7, "cc", state: "Z")))
  for _ in 0..2 { Fs.list.answer_next(:ok(["7"])) }
  expect take_sample(page_bytes).unreadable.is_empty()
}

test "a process is read after its ancestors, whatever their numbers" {
  for (pid, parent) in [(1, 0), (7, 8), (8, 100), (9, 7), (100, 1)] {
    Fs.files["/proc/{pid}/stat"] = stat_line(pid, "job", parent)
  }

  expect take_sample(page_bytes).running.keys() == [1, 100, 8, 7, 9]
}

test "a process below an unreadable one doesn't count as read if it ends during the sample" {
  Fs.files["/proc/5/stat"] = concat(["nonsense"])
  Fs.files["/proc/6/stat"] = stat_line(6, "make", parent: 5)
  Fs.files["/proc/7/stat"] = stat_line(7, "cc", parent: 6)
  for pid in 5..=7 { Fs.read.answer_next(:ok(copy Fs.files["/proc/{pid}/stat"])) }
  (state, started) = each(("Z", 0), ("X", 0), ("S", 1))
  Fs.files["/proc/7/stat"] = stat_line(7, "cc", parent: 6, state: state, started: started)
  found = take_sample(page_bytes)
  expect found.running.keys() == [6] and found.unreadable.keys() == [5, 7]
}

test "one failed read doesn't make a process unreadable" {
  Fs.files["/proc/1/stat"] = stat_line(1, "init")
  Fs.read.answer_next(:failed(:other))
  expect take_sample(page_bytes).running.has(1)
}

test format_command {
  "/usr/bin/python3\0-m\0pytest\0", "python3" => "-m pytest"
  "/bin/sh\0./build\0", "build"               => "/bin/sh ./build"
  "postgres: writer\0\0\0", "postgres"        => "postgres: writer"
  "vim\0", "vim"                              => ""
  "\0", "vim"                                 => ""
}

test "a command line is never taken from a newcomer with the same number" {
  Fs.files["/proc/7/stat"] = stat_line(7, "cc")
  Fs.files["/proc/7/cmdline"] = concat(["cc\0main.c\0"])
  expect read_command(ProcessId { pid: 7, started: 0s }, page_bytes) == "main.c"
  expect read_command(ProcessId { pid: 7, started: 10ms }, page_bytes) is none
}

test "a process that exits as its command line is read has none" {
  Fs.files["/proc/7/stat"] = stat_line(7, "cc", state: "Z")
  Fs.files["/proc/7/cmdline"] = concat(["cc\0main.c\0"])
  expect read_command(ProcessId { pid: 7, started: 0s }, page_bytes) is none
}
