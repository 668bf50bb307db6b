// What the screen shows, and what each key does.
import extra/term_ui as ui
import extra/tui { Style }
import ./app { App }
import ./tree { Status }
import ./usage { format_tenths }

pub fn show(app: App) {
  ui.label(columns("PID", "CPU %", "MEM MiB") + "PROCESS", style: Style { bold: true })
  for entry in app.tree.entries {
    numbers =
      columns("{entry.id().pid}", format_tenths(entry.usage.cpu), format_tenths(entry.usage.memory))
    name = "  ".repeat(entry.depth) + entry.reading.name + status_note(entry.status)
    ui.label(numbers + name, style: Style { dim: entry.status is not :running })
  }

  if app.tree.entries.is_empty() { ui.label("Every watched process has exited.") }

  ui.spacer()
  if app.sample_error is some(reason) {
    ui.label("These readings are old. Can't sample: {reason}", style: Style { color: :red })
  }

  if ui.is_pressed(:char('q'), help: "quit") { ui.quit() }
  ui.key_help()
}

fn columns(pid: Str, cpu: Str, memory: Str) -> Text {
  "{pid.pad_start(7)} {cpu.pad_start(8)} {memory.pad_start(10)}  "
}

table status_note(status: Status) -> Str {
  :running    => ""
  :unreadable => " (unreadable)"
  :exited(_)  => " (exited)"
}
