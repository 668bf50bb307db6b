// Which part of a long list is on the screen.

pub data Viewport {
  top: Size = 0,
  // The row that has to be in view.
  cursor: Size = 0,
}

// For a cursor that was carried along as the rows changed. The list scrolls with it, so that it
// stays on the same line of the screen, unless the user is looking at the top of the list.
pub fn Viewport.follow(edit self, row: Size) {
  if @top > 0 { @top = max(@top + row - @cursor, 0) }
  @cursor = row
}

// Scrolls as little as it takes to show the cursor, and to leave no line empty that could be used.
pub fn Viewport.fit(edit self, row_count: Size, height: Size) {
  claim @cursor == old @cursor
  claim if @cursor < row_count and height > 0 { @top <= @cursor < @top + height }

  if height == 0 { return }
  @top = min(@top.clamp(@cursor - height + 1, @cursor), max(row_count - height, 0))
}

test "the cursor keeps its line as rows come and go above it" {
  var viewport = Viewport { top: 10, cursor: 15 }
  viewport.follow(18)
  expect viewport.top == 13
  viewport.follow(2)
  expect viewport.top == 0
  viewport.follow(7)
  expect viewport.top == 0
}

test "a list that has shrunk fills the screen" {
  var viewport = Viewport { top: 10, cursor: 11 }
  viewport.fit(12, 5)
  expect viewport.top == 7
}
