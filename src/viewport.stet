// Which part of a long list is on the screen.
import ./sample { ProcessId }

pub data Viewport {
  top: Size = 0,
  // The selected row, or where that last was.
  cursor: Size = 0,
  // How many rows there was room for when the list was last drawn.
  height: Size = 1,
}

// For a cursor that was carried along as the rows changed. The list scrolls with it, so that it
// stays on the same line of the screen, unless the user is looking at the top of the list.
pub fn Viewport.follow(edit self, row: Size) {
  if @top > 0 { @top = max(@top + row - @cursor, 0) }
  @cursor = row
}

// For a list with no selected row, whose rows have changed. The top of the screen stays with the
// rows that are left, as if there were no new ones.
pub fn Viewport.hold_still(edit self, before: [ProcessId], after: [ProcessId]) {
  (had_row, has_row) = (Set.of(before), Set.of(after))
  left = after.filter(id => had_row.has(id))
  left_above = before.first_items(@top).count(id => has_row.has(id))
  skipped = min(left_above, left.size - @height)
  top = if skipped > 0 { after.find(left[skipped]) else panic("it's one of them") } else { 0 }
  (@top, @cursor) = (top, max(@cursor + top - @top, 0))
}

// Scrolls as little as it takes to show any selected row, and to leave no line empty that could be
// used.
pub fn Viewport.fit(edit self, row_count: Size, height: Size, has_selection: Bool) {
  claim @cursor == old @cursor
  claim if has_selection and @cursor < row_count and height > 0 { @top <= @cursor < @top + height }
  claim if not has_selection {
    @top == old @top or (@top < old @top and @top + height >= row_count)
  }

  if height == 0 { return }
  @height = height
  if has_selection { @top = @top.clamp(@cursor - height + 1, @cursor) }
  @top = min(@top, max(row_count - height, 0))
}

test "the cursor keeps its line as rows come and go above it" {
  var viewport = Viewport { top: 10, cursor: 15 }
  viewport.follow(18)
  expect viewport.top == 13
  viewport.follow(2)
  expect viewport.top == 0
  viewport.follow(7)
  expect viewport.top == 0
}

test "a list that has shrunk fills the screen" {
  var viewport = Viewport { top: 10, cursor: 11 }
  viewport.fit(12, 5, has_selection: each(false, true))
  expect viewport.top == 7
}
