// The state of the interface, and what the user can do to it. This module knows nothing about the
// terminal.
import ./sample { Sample }
import ./tree { Tree }

pub type App {
  pub readonly tree: Tree,
  pub readonly samples_tried: Int = 0,
  // Why the last sample couldn't be taken.
  pub readonly sample_error: Text? = none,
}

pub fn App.new(take tree: Tree) -> App { App { tree } }

pub fn App.add_sample(edit self, latest: Sample) {
  @samples_tried += 1
  @sample_error = none
  @tree.update(latest)
}

// A sample that fails says nothing about any process, so the readings stay as they are.
pub fn App.miss_sample(edit self, reason: Str) {
  @samples_tried += 1
  @sample_error = reason
}
