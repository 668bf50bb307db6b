// A fake terminal and a fake /proc, for the tests that run the real main. Time is simulated, so
// waiting takes no time.
import sockets { FakeSignals }
import system { FakeDisk, FakeEnv, FakeLog, FakeStdin, FakeStdout }
import unix { FakeMachine, FakeProcess, FakeTerminal }
import extra/tui
import ./desk { ScreenRow, rows_in }
import ./helpers { stat_line }

with Env = FakeEnv { vars: Map(), arguments: ["10"] },
  Fs, Disk, FileInfo, FileControl = disk_with_editor(),
  Log = FakeLog.new(),
  Machine = FakeMachine.new(),
  Process = FakeProcess.new(),
  Signals = FakeSignals.new(),
  Stdin = FakeStdin { input: [], stays_open: true },
  Stdout, Console = FakeStdout.new(),
  Terminal = FakeTerminal.new()

fn disk_with_editor() -> FakeDisk {
  var disk = FakeDisk.new()
  disk.files["/proc/1/stat"] = stat_line(1, "init", parent: 0)
  disk.files["/proc/10/stat"] = stat_line(10, "editor")
  disk
}

fn screen() -> tui.Frame {
  var pane = tui.Pane.new(80, 24, 0)
  _ = pane.push(Stdout.out)
  pane.frame(0)
}

pub fn screen_rows() -> List<ScreenRow> { rows_in(screen()) }

pub fn screen_shows(text: Str) -> Bool { screen().text().contains(text) }

// Returns what was printed after the program left the full screen.
pub fn printed_after_screen() -> Text {
  out = Stdout.out.utf8_lossy()
  out.cut_text("\x1b[?1049l").1 else panic("it never left the full screen")
}
