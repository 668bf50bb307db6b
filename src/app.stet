// The state of the interface, and what the user can do to it. This module knows nothing about the
// terminal.
import ./entry { Entry }
import ./place { Place }
import ./rows { Row, is_in_fold, reordering_keeps_folds, visible_rows }
import ./sample { ProcessId, Sample }
import ./scrolling { Scrolling }
import ./search { Direction, Query }
import ./tree { Tree, differ_only_in_folds }
import ./usage { Measure }

pub type App {
  pub readonly tree: Tree,
  // A process and not a row, so that nothing but the user can move it. It outlasts the process.
  pub readonly selected: ProcessId? = none,
  // It matters only while no row is selected.
  place: Place = Place.at_end(),
  pub readonly scrolling: Scrolling = Scrolling.new(),
  pub readonly hides_exited: Bool = false,
  pub search_text: Text = "",
  pub is_typing: Bool = false,
  pub readonly samples_tried: Int = 0,
  // Why the last sample couldn't be taken.
  pub readonly sample_error: Text? = none,
}

pub fn App.new(take tree: Tree) -> App {
  var app = App { tree }
  app.sort(:cpu)
  app.select_row(0)
  app
}

pub fn App.rows(self) -> List<Row> { visible_rows(@tree.entries, @hides_exited) }

// True if the process is in the tree, and is neither in a fold nor hidden.
spec fn is_shown(entries: [Entry], id: ProcessId?, hides_exited: Bool) -> Bool {
  any at in 0..entries.size {
    entries[at].id() == id
      and not is_in_fold(entries, at, hides_exited)
      and (not hides_exited or entries[at].status is :running | :unreadable)
  }
}

// The selected process's position among the rows, and among the tree's entries.
pub data Selection { row: Size, entry: Size }

// Returns the row to highlight, or none if no row is selected.
pub fn App.selection(self) -> Selection? {
  claim if result is some(found) {
    @rows()[found.row].start == found.entry and @tree.entries[found.entry].id() == @selected
  }

  claim (result is none) == @rows().all(row => @tree.entries[row.start].id() != @selected)
  claim (result is not none) == is_shown(@tree.entries, @selected, @hides_exited)

  @selection_in(@rows())
}

// The same, for a caller that has just called `rows`.
pub fn App.selection_in(self, shown: [Row]) -> Selection? {
  at = try shown.find_where(row => @tree.entries[row.start].id() == @selected)
  Selection { row: at, entry: shown[at].start }
}

fn App.row_of(self, id: ProcessId) -> Size? {
  @rows().find_where(row => @tree.entries[row.start].id() == id)
}

fn App.row_ids(self) -> List<ProcessId> { @rows().map(row => @tree.entries[row.start].id()) }

// Returns the first row below the user's place, or the number of rows if there's none. It's for
// when no row is selected.
fn App.row_below_place(self) -> Size {
  id = @place.next else return @rows().size
  @row_of(id) else panic("nothing can be folded while no row is selected")
}

// Returns the first entry below the selected one, even if that's in a fold, or else below the
// place.
fn App.entry_below_place(self) -> Size {
  if @selection() is some(selection) { return selection.entry + 1 }
  @rows().get(@row_below_place())?.start else @tree.entries.size
}

// Hidden processes are among them, since they may be about to get rows.
fn App.ids_below_place(self) -> List<ProcessId> {
  below = @tree.entries[@entry_below_place()..].map(entry => entry.id())
  if @selection() is none { @place.passed_over + below } else { below }
}

pub fn App.add_sample(edit self, latest: Sample) {
  claim @selected == old @selected

  // The place passes over no row that's left, even one that was hidden, and never to a newcomer.
  claim @place.next == (old self).ids_below_place().first_where(id => @row_ids().has(id))

  @samples_tried += 1
  @sample_error = none
  (were_shown, were_below) = (@row_ids(), @ids_below_place())
  @tree.update(latest)
  @keep_place(were_below)
  @scrolling = @scrolling.after_sample(@selection()?.row, were_shown, @row_ids())
}

pub fn App.toggle_exited(edit self) {
  claim @selected == old @selected and @hides_exited != old @hides_exited

  // It changes no cost, and no process's order, readings or time to go.
  claim identical(@tree.costs, (old self).tree.costs)
  claim differ_only_in_folds(@tree.entries, (old self).tree.entries)

  claim @place.next == (old self).ids_below_place().first_where(id => @row_ids().has(id))

  were_below = @ids_below_place()
  @hides_exited = not @hides_exited
  @keep_place(were_below)
  @scrolling = @scrolling.after_toggle(@selection()?.row)
}

// Finds the user's place again after rows have come or gone.
fn App.keep_place(edit self, were_below: [ProcessId]) {
  // A folded row that has come back mustn't swallow the selection.
  if @tree.entries.find_where(entry => entry.id() == @selected) is some(at)
      and not @tree.entries[at].is_hidden(@hides_exited) {
    @tree.unfold_above(at)
  }

  @place = Place.above(were_below, @row_ids(), @tree.entries.map(entry => entry.id()))
}

pub fn App.update_commands(edit self, read_command: fn(ProcessId) -> Text?) {
  claim @selected == old @selected

  @tree.update_commands(read_command)
}

// A sample that fails says nothing about any process, so the readings stay as they are.
pub fn App.miss_sample(edit self, reason: Str) {
  claim @selected == old @selected

  @samples_tried += 1
  @sample_error = reason
}

pub fn App.sort(edit self, measure: Measure) {
  claim @selected == old @selected and @place.next == old @place.next

  // If the selected process had a row, it still has one.
  claim if is_shown((old self).tree.entries, @selected, @hides_exited) {
    is_shown(@tree.entries, @selected, @hides_exited)
  }

  @place = @place.after_sort()
  @tree.sort(measure)
  proof reordering_keeps_folds((old self).tree.entries, @tree.entries, @hides_exited)
  @scrolling = @scrolling.after_sort(@selection()?.row)
}

pub fn App.start_again(edit self) {
  claim @selected == old @selected and @place.next == old @place.next

  @tree.start_again()
}

// Selects this row, or the nearest one that there is.
pub fn App.select_row(edit self, wanted: Int) {
  shown = @rows()
  if shown.is_empty() { return }
  row = wanted.clamp(0, shown.size - 1)
  @selected = @tree.entries[shown[row].start].id()
  @scrolling = @scrolling.after_move(row)
}

// Moves the selection down by so many rows, or up if the number is negative.
pub fn App.move_selection(edit self, distance: Int) {
  // Once the selected row has gone, one step selects the row on that side of the place, or the
  // nearest if there's none.
  spec ids = (old self).row_ids()
  spec below = ids.find_where(id => id == old @place.next) else ids.size
  claim if (old self).selection() is none and not ids.is_empty() {
    (distance != 1 or @selected == ids[min(below, ids.size - 1)])
      and (distance != -1 or @selected == ids[max(below - 1, 0)])
  }

  if @selection() is some(selection) { return @select_row(selection.row + distance) }

  // The place is between two rows, and each of them is one step away.
  @select_row(@row_below_place() + if distance > 0 { distance - 1 } else { distance })
}

pub fn App.fit_to_height(edit self, shown: [Row], height: Size) {
  @scrolling.fit(shown.size, height, has_selection: @selection_in(shown) is not none)
}

pub fn App.toggle_fold(edit self) {
  at = @selection()?.entry else return
  @tree.set_folded(at, not @tree.entries[at].is_folded)
}

pub fn App.unfold(edit self) {
  if @selection() is some(selection) { @tree.set_folded(selection.entry, false) }
}

// Folds the selected branch, or selects the row that it's under if there's nothing to fold.
pub fn App.fold_or_go_up(edit self) {
  Selection { row, entry } = @selection() else return
  if @tree.has_children(entry) and not @tree.entries[entry].is_folded {
    @tree.set_folded(entry, true)
  } else {
    shown = @rows()
    parent = shown[..row].find_last_where(above => above.depth < shown[row].depth) else return
    @select_row(parent)
  }
}

pub fn App.query(self) -> Query { Query(@search_text, @hides_exited) }

pub fn App.start_search(edit self) { (@search_text, @is_typing) = ("", true) }

pub fn App.clear_search(edit self) { (@search_text, @is_typing) = ("", false) }

// The selection stays where it is if that's a match.
pub fn App.accept_search(edit self) {
  @is_typing = false
  @select_match(@selection()?.entry else @entry_below_place(), :forward)
}

pub fn App.next_match(edit self, direction: Direction) {
  start = match direction {
    :forward => @entry_below_place()
    :backward => (@selection()?.entry else @entry_below_place()) - 1
  }

  @select_match(start, direction)
}

fn App.select_match(edit self, start: Int, direction: Direction) {
  at = @query().find(@tree.entries, start, direction) else return
  @tree.unfold_above(at)
  @select_row(@row_of(@tree.entries[at].id()) else panic("nothing above it is folded"))
}
