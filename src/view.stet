// What the screen shows, and what each key does.
import extra/term_ui as ui
import extra/tui { Style }
import ./app { App }
import ./tree { Entry, Status }
import ./usage { format_tenths }

// This runs again after every key or timer, so the state changes only inside a handler, apart from
// scrolling, which gives the same result however often it's done.
pub fn show(edit app: App) {
  ui.label(columns("PID", "CPU %", "MEM MiB") + "PROCESS", style: Style { bold: true })
  ui.with_size((_, height) => {
    move_keys(edit app, height)
    app.fit_to_height(height)
    process_list(app, height)
  })

  status_line(app)
  if ui.is_pressed(:char('q'), help: "quit") { ui.quit() }
  ui.key_help()
}

fn move_keys(edit app: App, page_height: Size) {
  if ui.is_pressed(:up) or ui.is_pressed(:char('k')) { app.move_selection(-1) }
  if ui.is_pressed(:down) or ui.is_pressed(:char('j')) { app.move_selection(1) }
  if ui.is_pressed(:page_up) { app.move_selection(-page_height) }
  if ui.is_pressed(:page_down) { app.move_selection(page_height) }
  if ui.is_pressed(:home) { app.select_row(0) }
  if ui.is_pressed(:end) { app.select_row(Int.max_value()) }
}

fn process_list(app: App, height: Size) {
  entries = app.tree.entries
  selected = app.selected_row()
  for row in app.viewport.top..min(app.viewport.top + height, entries.size) {
    process_line(entries[row], row == selected)
  }
}

fn process_line(entry: Entry, is_selected: Bool) {
  numbers =
    columns("{entry.id().pid}", format_tenths(entry.usage.cpu), format_tenths(entry.usage.memory))
  name = "  ".repeat(entry.depth) + entry.reading.name + status_note(entry.status)
  ui.label(numbers + name, style: Style { dim: entry.status is not :running, reverse: is_selected })
}

fn columns(pid: Str, cpu: Str, memory: Str) -> Text {
  "{pid.pad_start(7)} {cpu.pad_start(8)} {memory.pad_start(10)}  "
}

table status_note(status: Status) -> Str {
  :running    => ""
  :unreadable => " (unreadable)"
  :exited(_)  => " (exited)"
}

// It always takes a line, so that a message doesn't move the list.
fn status_line(app: App) {
  if app.sample_error is some(reason) {
    ui.label("These readings are old. Can't sample: {reason}", style: Style { color: :red })
  } else if app.tree.entries.is_empty() {
    ui.label("Every watched process has exited.")
  } else if app.selected_row() is none {
    ui.label("The selected process has exited. Press ↑ or ↓ to select another.")
  } else {
    ui.label(" ")
  }
}
