// What the screen shows, and what each key does.
import extra/term_ui as ui
import ./app { App }
import ./details
import ./dialogs
import ./grid

const details_height = 8

// This runs again after every key, so the state changes only inside a handler.
pub fn show(edit app: App) {
  grid.legend()
  grid.show(edit app)
  if app.key() is some(key) {
    selected_cell(edit app, key)
  } else {
    ui.label("There are no messages.")
  }

  if ui.is_pressed(:char('q'), help: "quit") { ui.quit() }
  ui.key_help()
  dialogs.show(edit app)
}

fn selected_cell(edit app: App, key: Str) {
  title = details.title(app.catalog, app.column, key)
  ui.panel(title, height: :fixed(details_height), padding: (1, 0), () => {
    details.show(app.catalog, app.column, key)
  })

  if ui.is_pressed(:char('v')) { app.dialog = :details(key) }
}
