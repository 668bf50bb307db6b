// Runs the view with no terminal, for tests that type keys and read the screen.
import extra/term_ui as ui
import extra/tui
import ./app { App }
import ./helpers { Job, World, editor }
import ./tree { Tree }
import ./view

pub const up = "\x1b[A"
pub const down = "\x1b[B"
pub const right = "\x1b[C"
pub const left = "\x1b[D"
pub const home = "\x1b[H"
pub const end = "\x1b[F"
pub const page_up = "\x1b[5~"
pub const page_down = "\x1b[6~"

// A process's line on the screen. Its figures are as they're written there.
pub data ScreenRow {
  pid: Int,
  cpu: Text,
  memory: Text,
  time: Text,
  // The rest of the line, from where its indentation starts.
  branch: Text,
}

// Where each column ends. The last is the gap between the figures and the tree.
const pid_end = 7
const cpu_end = 16
const memory_end = 27
const time_end = 38
const gap_end = 40

// Returns none for a line that isn't a process's.
fn parse_row(line: Str) -> ScreenRow? {
  figures = try line.slice(0, gap_end)
  pid = try figures[..pid_end].trim_start().to_int()
  if not figures[time_end..].is_blank() { return none }
  ScreenRow {
    pid,
    cpu: figures[pid_end..cpu_end].trim_start(),
    memory: figures[cpu_end..memory_end].trim_start(),
    time: figures[memory_end..time_end].trim_start(),
    branch: line[gap_end..].trim_end(),
  }
}

// Returns the list, which is between the heading and the status line, from the top down.
pub fn rows_in(frame: tui.Frame) -> List<ScreenRow> {
  text = frame.text()
  lines = text.lines()
  lines[1..lines.size - 2].filter(line => not line.is_blank()).map(line => {
    parse_row(line) else panic("this isn't a process's line: {line}")
  })
}

pub fn highlighted_in(frame: tui.Frame) -> ScreenRow? {
  (text, highlighted) = (frame.text(), ui.highlighted_text(frame))
  if highlighted.is_blank() { return none }
  line = text.lines().first_where(line => line.trim() == highlighted.trim())
  parse_row(line else panic("the highlight isn't one whole line: {highlighted}"))
}

pub fn status_in(frame: tui.Frame) -> Text { frame.text().lines().last_items(2)[0].trim_end() }

// The program on a screen, as it watches the editor.
pub type Desk { world: World, pub app: App, pub session: ui.Session }

pub fn Desk.new(jobs: [Job], height: Int = 10, width: Int = 80) -> Desk {
  var world = World.new()
  app = App.new(Tree.new([editor.pid], world.next(jobs)))
  Desk { world, app, session: ui.Session.new((width, height)) }
}

pub fn Desk.frame(edit self) -> tui.Frame {
  @session.render((edit provider) => with ui.View = edit provider { view.show(edit @app) })
}

pub fn Desk.press(edit self, keys: Str) {
  @session.send_keys(keys)
  _ = @frame()
}

pub fn Desk.wait(edit self, seconds: Int, jobs: [Job]) {
  for _ in 0..seconds { @app.add_sample(@world.next(jobs)) }
}

pub fn Desk.lines(edit self) -> List<Text> {
  @frame().text().lines().map(line => copy line.trim_end())
}

pub fn Desk.shows(edit self, text: Str) -> Bool { @frame().text().contains(text) }

pub fn Desk.rows(edit self) -> List<ScreenRow> { rows_in(@frame()) }

// Returns the number of the highlighted process.
pub fn Desk.highlighted(edit self) -> Int? { highlighted_in(@frame())?.pid }

pub fn Desk.pids(edit self) -> List<Int> { @rows().map(row => row.pid) }

pub fn Desk.times(edit self) -> Text { @rows().map(row => row.time).join(" ") }

pub fn Desk.status(edit self) -> Text { status_in(@frame()) }

// Returns the numbers on the rows that are marked as matches.
pub fn Desk.marked(edit self) -> List<Int> { @pids_in_style(style => style.color is :yellow) }

pub fn Desk.dimmed(edit self) -> List<Int> { @pids_in_style(style => style.dim) }

fn Desk.pids_in_style(edit self, is_wanted: fn(tui.Style) -> Bool) -> List<Int> {
  @frame().runs().filter_map(runs => {
    run = try runs.first_where(run => is_wanted(run.style))
    parse_row(run.text)?.pid
  })
}
