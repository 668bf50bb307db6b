// What the screen shows, and what each key does.
import extra/term_ui as ui
import extra/tui { Style }
import ./app { App }
import ./entry { Entry, Status }
import ./rows { Row }
import ./usage { Measure, format_seconds, format_tenths }

// Rows deeper than this show their depth as a number, which leaves room for their names.
const max_indent = 12

// This runs again after every key or timer, so the state changes only inside a handler, apart from
// scrolling, which gives the same result however often it's done.
pub fn show(edit app: App) {
  headings(app.tree.sorted_by, app.hides_exited)
  ui.with_size((_, height) => {
    move_keys(edit app, height)
    shown = app.rows()
    app.fit_to_height(shown, height)
    process_list(app, shown, height)
  })

  status_line(app)
  if app.is_typing { return search_input(edit app) }
  command_keys(edit app)
  key_help(app)
}

fn command_keys(edit app: App) {
  if ui.is_pressed(:char(' ')) { app.toggle_fold() }
  if ui.is_pressed(:left) or ui.is_pressed(:char('h')) { app.fold_or_go_up() }
  if ui.is_pressed(:right) or ui.is_pressed(:char('l')) { app.unfold() }
  if ui.is_pressed(:char('c')) { app.sort(:cpu) }
  if ui.is_pressed(:char('m')) { app.sort(:memory) }
  if ui.is_pressed(:char('t')) { app.sort(:time) }
  if ui.is_pressed(:char('z')) { app.start_again() }
  if ui.is_pressed(:char('x')) { app.toggle_exited() }
  if ui.is_pressed(:char('/')) { app.start_search() }
  if not app.search_text.is_empty() {
    if ui.is_pressed(:char('n')) { app.next_match(:forward) }
    if ui.is_pressed(:char('N')) { app.next_match(:backward) }
    if ui.is_pressed(:escape) { app.clear_search() }
  }

  if ui.is_pressed(:char('q')) { ui.quit() }
}

// It's terse so that it fits in 80 columns, as a second line would take a row from the list. That
// leaves no room for `ui.key_help`'s full names of keys.
fn key_help(app: App) {
  var hints: List<(Str, Str)> = [
    ("spc", "fold"),
    ("c", "CPU"),
    ("m", "mem"),
    ("t", "time"),
    ("z", "zero"),
    ("x", "hide"),
    ("/", "find"),
  ]
  if not app.search_text.is_empty() { hints += [("n", "next"), ("esc", "end")] }
  hints.push(("q", "quit"))

  var runs = List<tui.Run>()
  for (key, action) in hints {
    runs.push(tui.Run { text: if runs.is_empty() { "{key} " } else { "  {key} " } })
    runs.push(tui.Run { text: action, style: Style { dim: true } })
  }

  ui.styled_text(runs)
}

fn search_input(edit app: App) {
  ui.row(() => {
    ui.label("/")
    if ui.text_input("search", edit app.search_text, placeholder: "name, argument or number") {
      app.accept_search()
    }
  })

  if ui.is_pressed(:escape) { app.clear_search() }
}

fn move_keys(edit app: App, page_height: Size) {
  if ui.is_pressed(:up) or ui.is_pressed(:char('k')) { app.move_selection(-1) }
  if ui.is_pressed(:down) or ui.is_pressed(:char('j')) { app.move_selection(1) }
  if ui.is_pressed(:page_up) { app.move_selection(-page_height) }
  if ui.is_pressed(:page_down) { app.move_selection(page_height) }
  if ui.is_pressed(:home) { app.select_row(0) }
  if ui.is_pressed(:end) { app.select_row(Int.max_value()) }
}

fn headings(sorted_by: Measure, hides_exited: Bool) {
  titles = match sorted_by {
    :cpu => columns("PID", "↓CPU %", "MEM MiB", "TIME s")
    :memory => columns("PID", "CPU %", "↓MEM MiB", "TIME s")
    :time => columns("PID", "CPU %", "MEM MiB", "↓TIME s")
  }

  note = if hides_exited { " (exited hidden)" } else { "" }
  ui.label("{titles}  PROCESS{note}", style: Style { bold: true, underline: true })
}

fn process_list(app: App, shown: [Row], height: Size) {
  selected = app.selection_in(shown)?.row
  top = app.scrolling.top()
  for at in top..min(top + height, shown.size) { process_line(app, shown[at], at == selected) }
}

fn process_line(app: App, row: Row, is_selected: Bool) {
  entries = app.tree.entries[row.start..row.end]
  head = entries[0]
  numbers = columns(
    "{head.id().pid}",
    format_tenths(row.usage.cpu),
    format_tenths(row.usage.memory),
    format_seconds(row.time),
  )
  marker = if head.is_folded { "▸" } else if app.tree.has_children(row.start) { "▾" } else { " " }
  name = head.reading.name + status_note(head.status) + fold_note(entries)
  query = app.query()
  style = Style {
    color: if entries.any(entry => query.matches(entry)) { :yellow } else { :usual },
    bold: entries.size > 1,
    dim: entries.all(entry => not entry.is_running()),
    reverse: is_selected,
  }

  runs: List<tui.Run> = [
    tui.Run { text: "{numbers}{indent(row.depth)}{marker} {name} " },
    tui.Run { text: head.command, style: Style { dim: not is_selected } },
  ]

  ui.column(style: style, () => ui.styled_text(runs, wraps: false))
}

fn indent(depth: Size) -> Text {
  if depth <= max_indent { "  ".repeat(depth) } else { "{depth} ".pad_start(2 * max_indent + 2) }
}

fn fold_note(entries: [Entry]) -> Text {
  if entries.size == 1 { return "" }
  live = entries.count(entry => entry.is_running())
  if live == entries.size { return " [{entries.size.with_commas()} processes]" }
  " [{entries.size.with_commas()} processes, {live.with_commas()} live]"
}

fn columns(pid: Str, cpu: Str, memory: Str, time: Str) -> Text {
  "{pid.pad_start(7)} {cpu.pad_start(8)} {memory.pad_start(10)} {time.pad_start(10)}  "
}

fn status_note(status: Status) -> Text {
  match status {
    :running => ""
    :unreadable => " (unreadable)"
    :exited(exit) => {
      last = exit.last_usage
      " (exited, was {format_tenths(last.cpu)}% {format_tenths(last.memory)} MiB)"
    }
  }
}

// It always takes a line, so that a message doesn't move the list.
fn status_line(app: App) {
  if app.sample_error is some(reason) {
    ui.label("These readings are old. Can't sample: {reason}", style: Style { color: :red })
  } else if app.tree.entries.all(entry => entry.is_hidden(app.hides_exited)) {
    ui.label("Every watched process has exited.")
  } else if not app.search_text.is_empty() {
    query = app.query()
    count = app.tree.entries.count(entry => query.matches(entry))
    ui.label("{count.with_noun("match", "matches")} for {app.search_text}")
  } else if app.selection() is some(selection) {
    selected = app.tree.entries[selection.entry]
    cost = app.tree.costs.find(selected.id()) else panic("every row has a cost")
    ui.label(cost.line(selected.title()))
  } else {
    ui.label("The selected process has exited. Press ↑ or ↓ to select another.")
  }
}
