// steady PID...
//
// Shows a live tree of these processes and their descendants until the user quits.
import cli
import io
import screen_io { ScreenIo }
import terminal
import extra/term_ui as ui
import ./procfs
import ./sample { Pid, Reading, Sample }
import ./view

// Shows what these processes and their descendants cost, in a tree whose rows stay put.
data Options { pids: Pids }

type Pids = List<Pid> where it.size > 0

Options is cli.Cli { pids as "PID" }

// How long the program has to finish after a signal such as SIGTERM.
const time_to_stop = 5s

type Failure { message: LogLine }

fn find_chosen(first: Sample, pid: Pid) -> Reading {
  if first.unreadable.has(pid) { fail Failure { message: "can't read process {pid}" } }
  first.running.get(pid) else fail Failure { message: "process {pid} isn't running" }
}

fn run(pids: [Pid]) -> ui.Ending {
  page_bytes = procfs.page_size() else fail Failure { message: "can't find the size of a page" }
  first = procfs.take_sample(page_bytes) catch e { fail Failure { message: "can't sample: {e}" } }
  chosen = pids.map(pid => find_chosen(first, pid))

  // The mouse is left to the terminal, so that a process number can be copied.
  options = ui.Options { uses_mouse: false }
  (ending, received) = terminal.full_screen(time_to_stop, screen => with ScreenIo = screen.io() {
    ui.run_without_undo(options, (edit provider) => with ui.View = edit provider {
      view.show(chosen)
    })
  }) catch e {
    fail Failure { message: "can't use the terminal: {e}" }
  }

  // If a signal stopped the program, it exits by that signal once main has returned.
  if received is some(signal) { Signals.exit_with_signal(signal) }
  ending
}

fn main() -> u8 {
  options = cli.read<Options>("steady") catch e { return cli.report(e) }
  ending = run(options.pids) catch failure { return io.report(1, "steady: {failure.message}") }
  match ending {
    :quit => 0
    :interrupted => 130  // as a shell reports Ctrl-C
  }
}
