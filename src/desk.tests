// Runs the view with no terminal, for tests that type keys and read the screen.
import extra/term_ui as ui
import extra/tui
import ./app { App }
import ./helpers { Job, World, editor }
import ./tree { Tree }
import ./view

pub const up = "\x1b[A"
pub const down = "\x1b[B"
pub const right = "\x1b[C"
pub const left = "\x1b[D"
pub const home = "\x1b[H"
pub const end = "\x1b[F"
pub const page_up = "\x1b[5~"
pub const page_down = "\x1b[6~"

// The program on a screen, as it watches the editor.
pub type Desk { world: World, pub app: App, pub session: ui.Session }

pub fn Desk.new(jobs: [Job], height: Int = 10, width: Int = 80) -> Desk {
  var world = World.new()
  app = App.new(Tree.new([editor.pid], world.next(jobs)))
  Desk { world, app, session: ui.Session.new((width, height)) }
}

pub fn Desk.frame(edit self) -> tui.Frame {
  @session.render((edit provider) => with ui.View = edit provider { view.show(edit @app) })
}

pub fn Desk.press(edit self, keys: Str) {
  @session.send_keys(keys)
  _ = @frame()
}

pub fn Desk.wait(edit self, seconds: Int, jobs: [Job]) {
  for _ in 0..seconds { @app.add_sample(@world.next(jobs)) }
}

pub fn Desk.lines(edit self) -> List<Text> {
  @frame().text().lines().map(line => copy line.trim_end())
}

pub fn Desk.shows(edit self, text: Str) -> Bool { @frame().text().contains(text) }

// Returns the number of the highlighted process.
pub fn Desk.highlighted(edit self) -> Int? {
  text = ui.highlighted_text(@frame())
  (try text.words().first()).to_int()
}

// Returns the numbers of the processes on the screen, from the top down.
pub fn Desk.pids(edit self) -> List<Int> {
  rows = @lines().filter(line => line.starts_with(" "))
  rows.filter_map(row => (try row.words().first()).to_int())
}

// Returns the time column, from the top down.
pub fn Desk.times(edit self) -> Text {
  rows = @lines()[1..].filter(line => line.starts_with(" "))
  rows.filter_map(row => row.words().get(3)).join(" ")
}

pub fn Desk.status(edit self) -> Text { @lines().last_items(2)[0] }

// Returns the numbers on the rows that are marked as matches.
pub fn Desk.marked(edit self) -> List<Int> {
  @frame().runs().filter_map(runs => {
    run = try runs.first_where(run => run.style.color is :yellow)
    (try run.text.words().first()).to_int()
  })
}
