// steady PID...
//
// Shows a live tree of these processes and their descendants until the user quits.
import cli
import io
import screen_io { ScreenIo }
import tasks
import terminal
import extra/term_ui as ui
import extra/tui
import ./app { App }
import ./procfs
import ./sample { Pid }
import ./tree { Tree }
import ./view

// Shows what these processes and their descendants cost, in a tree whose rows stay put.
data Options { pids: Pids }

type Pids = List<Pid> where it.size > 0

Options is cli.Cli { pids as "PID" }

const warm_up = 500ms
const sample_interval = 1s

// How long the program has to finish after a signal such as SIGTERM.
const time_to_stop = 5s

type Failure { message: LogLine }

// Processor use is the difference between two samples, so the first screen waits for a second one.
pub fn start(pids: [Pid], page_bytes: Int) -> Tree {
  first = procfs.take_first_sample(page_bytes) catch e { fail cannot_sample(e) }
  var watched = Tree.new(pids, first) catch tree.ChoiceError(problem) {
    fail Failure {
      message: match problem {
        :not_running(pid) => "process {pid} isn't running"
        :unreadable(pid) => "can't read process {pid}"
      },
    }
  }

  // The report names a chosen process even if it exits before the first screen.
  watched.update_commands(id => procfs.read_command(id, page_bytes))
  _ = tasks.sleep(warm_up)
  second = procfs.take_sample(page_bytes) catch e { fail cannot_sample(e) }
  watched.update(second)
  watched.update_commands(id => procfs.read_command(id, page_bytes))
  watched
}

fn cannot_sample(reason: io.Error) -> Failure { Failure { message: "can't sample: {reason}" } }

// Samples a whole interval after the last sample ended. Any sooner, and a process that was read
// late in one would be read again too soon, so that a brief spike could show in several.
fn sample_when_due(edit app: App, edit last_took: Duration, page_bytes: Int) {
  // Each sample has a timer of its own, which counts from when the last one began.
  if ui.after("sample {app.samples_tried}", last_took + sample_interval) {
    began = Clock.monotonic()
    sample_now(edit app, page_bytes)
    last_took = Clock.monotonic() - began
  }
}

pub fn sample_now(edit app: App, page_bytes: Int) {
  latest = procfs.take_sample(page_bytes) catch e { return app.miss_sample("{e}") }
  app.add_sample(latest)
  app.update_commands(id => procfs.read_command(id, page_bytes))
}

fn run(pids: [Pid]) -> ui.Ending {
  page_bytes = procfs.page_size() else fail Failure { message: "can't find the size of a page" }
  var app = App.new(start(pids, page_bytes)), last_took = 0s

  // The mouse is left to the terminal, so that a process number can be copied.
  options = ui.Options { uses_mouse: false }
  (ending, received) = terminal.full_screen(time_to_stop, screen => with ScreenIo = screen.io() {
    how_it_ended = ui.run_without_undo(options, (edit provider) => with ui.View = edit provider {
      sample_when_due(edit app, edit last_took, page_bytes)
      view.show(edit app)
    })

    // This sample is only for the report. The keyboard is still ours, so a second Ctrl-C can't
    // cut it short.
    if not tasks.is_canceled() { sample_now(edit app, page_bytes) }
    how_it_ended
  }) catch e {
    fail Failure { message: "can't use the terminal: {e}" }
  }

  // If a signal stopped the program, it exits by that signal once main has returned.
  if received is some(signal) { Signals.exit_with_signal(signal) } else { print_report(app.tree) }
  ending
}

// A process picks its own name and arguments, so their control characters are replaced.
fn print_report(watched: Tree) {
  lines = watched.report().map(text => tui.format_runs([tui.Run { text }], :plain) + "\n")

  // Unlike a print, this leaves the exit code alone if the terminal has gone.
  io.write_stdout(lines.join("")) catch e { Log.line("steady: can't print the report: {e}") }
}

pub fn main() -> u8 {
  options = cli.read<Options>("steady") catch e { return cli.report(e) }
  ending = run(options.pids) catch failure { return io.report(1, "steady: {failure.message}") }
  match ending {
    :quit => 0
    :interrupted => 130  // as a shell reports Ctrl-C
  }
}
