// Runs the real main, on the machine in main.fakes.
import system
import tasks
import ./helpers { keep_exact_time, stat_line }

with main
with Listings = ListingLog {}

fn has_logged(text: Str) -> Bool { Log.lines.any(line => line.contains(text)) }

test "it shows the chosen process, q quits, and the terminal is put back" {
  run_as_written()  // If the q were lost, the program would rightly keep running.
  Stdin.after(2s, "q")
  expect main() == 0 and Terminal.mode is :normal
  expect Stdout.out.contains("editor") and not Stdout.out.contains("init")
}

test "the first screen has a real figure, a command line and memory in the machine's own pages" {
  keep_exact_time()
  Machine.memory_info.page = 16384
  Fs.files["/proc/10/cmdline"] = concat(["editor\0notes.txt\0"])
  Stdin.after(1s, "q")
  _ = tasks.all(main, () => {
    _ = tasks.sleep(250ms)
    Fs.write_file("/proc/10/stat", stat_line(10, "editor", ticks: 20))
    _ = tasks.sleep(500ms)
    expect screen_shows("40.0        4.0       0.20    editor notes.txt")
  })
}

// The sample that starts at this time is slow, and may then fail.
data Trouble { at: Duration, delay: Duration, is_failing: Bool = false }

// A sample lists /proc as it starts, and again as it ends unless that failed.
shared port Listings = ListingLog { record, sample_starts }

type ListingLog { starts: List<MonotonicTime> = [], is_in_sample: Bool = false }

fn ListingLog.record(edit self, time: MonotonicTime, is_failing: Bool) {
  if not @is_in_sample { @starts.push(time) }
  @is_in_sample = not @is_in_sample and not is_failing
}

fn ListingLog.sample_starts(self) -> List<MonotonicTime> { @starts }

type TroubledProc { began: MonotonicTime, trouble: Trouble? }

TroubledProc is Fs {
  forward begin,
    read,
    write,
    list_with_stat,
    stat_path,
    prefetch,
    mkdir,
    mkdir_above,
    rename,
    remove

  fn list(self, at: system.At) -> Fs.list {
    now = Clock.monotonic()
    due = if @trouble?.at == now - @began { @trouble } else { none }
    if at is :path(path) and path.display() == "/proc" {
      Listings.record(now, due?.is_failing else false)
    }

    if due is some(trouble) {
      _ = tasks.sleep(trouble.delay)
      if trouble.is_failing { return :failed(:too_many) }
    }

    Fs.list(at)
  }
}

fn run_main(trouble: Trouble?) -> u8 {
  with Fs = TroubledProc { began: Clock.monotonic(), trouble } { main() }
}

// Runs `scene` beside main, which it finds halfway between two samples.
fn while_running(scene: concurrent fn(), trouble: Trouble? = none) {
  keep_exact_time()
  (exit_code, _) = tasks.all(
    () => run_main(trouble),
    () => {
      _ = tasks.sleep(3s)
      scene()
      Stdin.after(0s, "q")
    },
  )

  expect exit_code == 0
}

test "it keeps sampling, and finds a new child" {
  while_running(() => {
    Fs.write_file("/proc/11/stat", stat_line(11, "compiler", parent: 10, ticks: 7))
    Fs.write_file("/proc/11/cmdline", "compiler\0main.c\0")
    _ = tasks.sleep(1s)
    expect screen_shows("compiler main.c")
  })
}

test "it says when the last process has exited, and waits for q" {
  while_running(() => {
    Fs.write_file("/proc/10/stat", stat_line(10, "editor", state: "Z"))
    _ = tasks.sleep(5s)
    expect screen_shows("editor (exited, was 0.0% 1.0 MiB)")
    _ = tasks.sleep(1s)
    expect screen_shows("Every watched process has exited")
  })
}

test "a process that becomes unreadable is marked, and stays" {
  while_running(() => {
    Fs.write_file("/proc/10/stat", "nonsense")
    _ = tasks.sleep(10s)
    expect screen_shows("editor (unreadable)")
  })
}

test "a sample that fails is reported, and isn't taken for an exit" {
  while_running(() => {
    Fs.list.answer_next(:failed(:too_many))
    _ = tasks.sleep(1s)
    expect screen_shows("These readings are old") and not screen_shows("exited")
    _ = tasks.sleep(1s)
    expect screen_shows("editor") and not screen_shows("These readings are old")
  })
}

// Runs main until a q at this time. Returns the time from the start of each sample to the start of
// the next, once the screen is up. That leaves out the one that q takes, which has to be at once.
fn gaps_between_samples(until: Duration, trouble: Trouble? = none) -> List<Duration> {
  keep_exact_time()
  Stdin.after(until, "\rq")  // Enter ends a search, in which q would only be a letter.
  quit_at = Clock.monotonic() + until
  expect run_main(trouble) == 0

  var times = Listings.sample_starts()
  expect times.pop() == quit_at
  List.filled_by(times.size - 2, at => times[at + 2] - times[at + 1])
}

test "samples are a second apart, however long it runs" {
  expect gaps_between_samples(until: 10m) == List.filled(599, 1s)
}

test "samples are a second apart while the user moves, sorts or types a search" {
  keys = each("j k ", "mc", "/editor", "/ed\rnn\x1b")
  for turn in 0..90 { Stdin.after(1s + 310ms * turn, [keys[turn % keys.size]]) }
  expect gaps_between_samples(until: 30s) == List.filled(29, 1s)
}

test "samples are a second apart while the window is resized" {
  for turn in 0..90 {
    Terminal.after(1s + 310ms * turn, 60 + turn, 24)
    Signals.after(1s + 310ms * turn, :winch)
  }

  expect gaps_between_samples(until: 30s) == List.filled(29, 1s)
}

test "the sample after a slow or failed one still waits a whole second" {
  delay = each(0s, 700ms, 3200ms)
  trouble = Trouble { at: 2500ms, delay, is_failing: each(false, true) }
  expect gaps_between_samples(until: 5s + delay, trouble: trouble) == [1s, 1s, 1s + delay, 1s]
}

test "a process that keeps one processor busy shows 100% through a slow sample" {
  while_running(
    () => {
      _ = tasks.sleep(10ms)
      for step in 1..=120 {
        _ = tasks.sleep(50ms)
        Fs.write_file("/proc/10/stat", stat_line(10, "editor", ticks: 5 * step))
        if step > 30 { expect screen_rows()[0].cpu == "100.0" }
      }
    },
    Trouble { at: 5500ms, delay: 700ms },
  )
}

// Has the lower of two idle children use a whole processor for a while, and expects `top` to be the
// upper one afterward. The work starts `offset` after a moment that's halfway between two samples.
fn expect_after_work(offset: Duration, length: Duration, top: Str, trouble: Trouble? = none) {
  Fs.files["/proc/11/stat"] = stat_line(11, "idle", parent: 10)
  Fs.files["/proc/12/stat"] = stat_line(12, "busy", parent: 10)
  while_running(() => {
    _ = tasks.sleep(3s + offset)
    for step in 1..=length / 50ms {
      _ = tasks.sleep(50ms)
      Fs.write_file("/proc/12/stat", stat_line(12, "busy", parent: 10, ticks: 5 * step))
    }

    // Nothing would move it back, since idle rows are tied.
    _ = tasks.sleep(6s)
    expect screen_rows()[1].branch.contains(top)
  }, trouble)
}

test "a spike of two seconds moves nothing, wherever it falls between samples" {
  expect_after_work(100ms * each(0..10) + 10ms, 2s, top: "idle")
}

// The slow sample reads the first 100 ms of the spike, which ends 2.6 s after that sample began.
test "a spike of two seconds moves nothing if it starts during a slow sample" {
  expect_after_work(1100ms, 2s, top: "idle", trouble: Trouble { at: 6500ms, delay: 700ms })
}

test "a lead of four seconds moves a row, wherever it falls between samples" {
  expect_after_work(100ms * each(0..10) + 10ms, 4s, top: "busy")
}

test "Ctrl-C isn't a success" {
  run_as_written()
  Stdin.after(1s, "\x03")
  expect main() == 130
}

test "the terminal is put back after SIGTERM" {
  run_as_written()  // If the signal were lost, the program would rightly keep running.
  Signals.after(1s, :term)
  _ = main()
  expect Terminal.mode is :normal and Signals.exit_signal == :term
  expect printed_after_screen() == ""
}

test "it says so if there's no terminal" {
  Terminal.attached = false
  expect main() == 1 and has_logged("can't use the terminal")
}

test "it says which process isn't running" {
  Env.arguments = ["10", "11"]
  expect main() == 1 and has_logged("steady: process 11 isn't running")
}

test "a zombie isn't running" {
  Env.arguments = ["10", "11"]
  Fs.files["/proc/11/stat"] = stat_line(11, "make", parent: 10, state: "Z")
  expect main() == 1 and has_logged("steady: process 11 isn't running")
}

test "it says which process it can't read" {
  Fs.denied.push("/proc/10/stat")
  expect main() == 1 and has_logged("steady: can't read process 10")
}

test "it says so if /proc can't be listed" {
  Fs.denied.push("/proc")
  expect main() == 1 and has_logged("steady: can't sample")
}

test "it needs at least one process number, and only those" {
  Env.arguments = each(List<Text>(), ["vim"], ["0"], ["10", "2147483648"])
  expect main() == 2
}
