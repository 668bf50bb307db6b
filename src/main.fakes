// A fake terminal and a fake /proc, for the tests that run the real main. Time is simulated, so
// waiting takes no time.
import sockets { FakeSignals }
import system { FakeDisk, FakeEnv, FakeLog, FakeStdin, FakeStdout }
import tasks
import unix { FakeMachine, FakeProcess, FakeTerminal }
import extra/tui
import ./desk { ScreenRow, rows_in }
import ./helpers { keep_exact_time, stat_line }

with Env = FakeEnv { vars: Map(), arguments: ["10"] },
  Fs, Disk, FileInfo, FileControl = disk_with_editor(),
  Listings = ListingLog {},
  Log = FakeLog.new(),
  Machine = FakeMachine.new(),
  Process = FakeProcess.new(),
  Signals = FakeSignals.new(),
  Stdin = FakeStdin { input: [], stays_open: true },
  Stdout, Console = FakeStdout.new(),
  Terminal = FakeTerminal.new()

fn disk_with_editor() -> FakeDisk {
  var disk = FakeDisk.new()
  disk.files["/proc/1/stat"] = stat_line(1, "init", parent: 0)
  disk.files["/proc/10/stat"] = stat_line(10, "editor")
  disk
}

fn screen() -> tui.Frame {
  var pane = tui.Pane.new(80, 24, 0)
  _ = pane.push(Stdout.out)
  pane.frame(0)
}

pub fn screen_rows() -> List<ScreenRow> { rows_in(screen()) }

pub fn screen_shows(text: Str) -> Bool { screen().text().contains(text) }

// Returns what was printed after the program left the full screen.
pub fn printed_after_screen() -> Text {
  out = Stdout.out.utf8_lossy()
  out.cut_text("\x1b[?1049l").1 else panic("it never left the full screen")
}

// The sample that starts at this time is slow, and may then fail.
pub data Trouble { at: Duration, delay: Duration, is_failing: Bool = false }

// A sample lists /proc as it starts, and again as it ends unless that failed.
pub shared port Listings = ListingLog { record, sample_starts }

pub type ListingLog { starts: List<MonotonicTime> = [], is_in_sample: Bool = false }

pub fn ListingLog.record(edit self, time: MonotonicTime, is_failing: Bool) {
  if not @is_in_sample { @starts.push(time) }
  @is_in_sample = not @is_in_sample and not is_failing
}

pub fn ListingLog.sample_starts(self) -> List<MonotonicTime> { @starts }

type TroubledProc { began: MonotonicTime, trouble: Trouble? }

TroubledProc is Fs {
  forward begin,
    read,
    write,
    list_with_stat,
    stat_path,
    prefetch,
    mkdir,
    mkdir_above,
    rename,
    remove

  fn list(self, at: system.At) -> Fs.list {
    now = Clock.monotonic()
    due = if @trouble?.at == now - @began { @trouble } else { none }
    if at is :path(path) and path.display() == "/proc" {
      Listings.record(now, due?.is_failing else false)
    }

    if due is some(trouble) {
      _ = tasks.sleep(trouble.delay)
      if trouble.is_failing { return :failed(:too_many) }
    }

    Fs.list(at)
  }
}

pub fn run_main(trouble: Trouble?) -> u8 {
  with Fs = TroubledProc { began: Clock.monotonic(), trouble } { main() }
}

// Runs `scene` beside main, which it finds halfway between two samples.
pub fn while_running(scene: concurrent fn(), trouble: Trouble? = none) {
  keep_exact_time()
  (exit_code, _) = tasks.all(
    () => run_main(trouble),
    () => {
      _ = tasks.sleep(3s)
      scene()
      Stdin.after(0s, "q")
    },
  )

  expect exit_code == 0
}
