// The state of the interface, and what the user can do to it. This module knows nothing about the
// terminal.
import ./sample { ProcessId, Sample }
import ./tree { Tree }
import ./viewport { Viewport }

pub type App {
  pub readonly tree: Tree,
  // A process and not a row, so that nothing but the user can move it. It outlasts the process.
  pub readonly selected: ProcessId? = none,
  // Its cursor is the selected process's row, or where that last was.
  pub readonly viewport: Viewport = Viewport {},
  pub readonly samples_tried: Int = 0,
  // Why the last sample couldn't be taken.
  pub readonly sample_error: Text? = none,
}

pub fn App.new(take tree: Tree) -> App {
  var app = App { tree }
  app.select_row(0)
  app
}

// Returns the row to highlight.
pub fn App.selected_row(self) -> Size? {
  claim if result is some(row) { @tree.entries[row].id() == @selected }

  @tree.entries.find_where(entry => entry.id() == @selected)
}

pub fn App.add_sample(edit self, latest: Sample) {
  claim @selected == old @selected

  @samples_tried += 1
  @sample_error = none
  @tree.update(latest)
  @follow_selection()
}

// A sample that fails says nothing about any process, so the readings stay as they are.
pub fn App.miss_sample(edit self, reason: Str) {
  @samples_tried += 1
  @sample_error = reason
}

fn App.follow_selection(edit self) {
  if @selected_row() is some(row) { @viewport.follow(row) }
}

// Selects this row, or the nearest one that there is.
pub fn App.select_row(edit self, wanted: Int) {
  if @tree.entries.is_empty() { return }
  row = wanted.clamp(0, @tree.entries.size - 1)
  @selected = @tree.entries[row].id()
  @viewport.cursor = row
}

// Moves the selection down by so many rows, or up if the number is negative.
pub fn App.move_selection(edit self, distance: Int) {
  // If the selected row has gone, the one below it has moved up to the cursor.
  is_one_ahead = @selected_row() is none and distance > 0
  @select_row(@viewport.cursor + distance - if is_one_ahead { 1 } else { 0 })
}

pub fn App.fit_to_height(edit self, height: Size) { @viewport.fit(@tree.entries.size, height) }
