// How the list is scrolled, and how it was before exited rows were last hidden or shown.
import ./sample { ProcessId }
import ./viewport { Viewport }

pub type Scrolling {
  viewport: Viewport = Viewport {},
  // A shorter list may not scroll as far, so toggling back needs this. It's out of date once
  // there's been a sample, a sort or a move.
  before_toggle: Viewport? = none,
}

pub fn Scrolling.new() -> Scrolling { Scrolling {} }

// Returns the first row on the screen.
pub fn Scrolling.top(self) -> Size { @viewport.top }

pub fn Scrolling.after_move(self, selected_row: Size) -> Scrolling {
  Scrolling { viewport: Viewport { ..@viewport, cursor: selected_row } }
}

pub fn Scrolling.after_sort(self, selected_row: Size?) -> Scrolling {
  Scrolling { viewport: following(@viewport, selected_row) }
}

pub fn Scrolling.after_sample(
  self,
  selected_row: Size?,
  were_shown: [ProcessId],
  shown: [ProcessId],
) -> Scrolling {
  var viewport = @viewport
  match selected_row {
    some(row) => viewport.follow(row)
    none => viewport.hold_still(were_shown, shown)
  }

  Scrolling { viewport }
}

pub fn Scrolling.after_toggle(self, selected_row: Size?) -> Scrolling {
  restored = @before_toggle else @viewport
  Scrolling { viewport: following(restored, selected_row), before_toggle: @viewport }
}

pub fn Scrolling.fit(edit self, row_count: Size, height: Size, has_selection: Bool) {
  @viewport.fit(row_count, height, has_selection)
}

fn following(take viewport: Viewport, selected_row: Size?) -> Viewport {
  if selected_row is some(row) { viewport.follow(row) }
  viewport
}
