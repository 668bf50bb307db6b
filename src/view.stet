// What the screen shows, and what each key does.
import extra/term_ui as ui
import ./sample { Reading }

pub fn show(chosen: [Reading]) {
  for reading in chosen { ui.label("{reading.id.pid} {reading.name}") }
  ui.spacer()
  if ui.is_pressed(:char('q'), help: "quit") { ui.quit() }
  ui.key_help()
}
