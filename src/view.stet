// What the screen shows, and what each key does.
import extra/term_ui as ui
import ./app { App }
import ./grid

// This runs again after every key, so the state changes only inside a handler.
pub fn show(edit app: App) {
  grid.legend()
  grid.show(edit app)
  if ui.is_pressed(:char('q'), help: "quit") { ui.quit() }
  ui.key_help()
}
