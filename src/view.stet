// What the screen shows, and what each key does.
import extra/term_ui as ui
import ./app { App }
import ./details
import ./dialogs
import ./grid

const details_height = 8

// This runs again after every key, so the state changes only inside a handler.
pub fn show(edit app: App) {
  // A notice stays until the next key.
  ui.intercept_keys(_ => {
    app.notice = none
    false
  })

  grid.legend()
  grid.show(edit app)
  if app.key() is some(key) {
    selected_cell(edit app, key)
  } else {
    ui.label("There are no messages.")
  }

  if ui.is_pressed(:char('A')) { app.ask_to_adopt() }
  if ui.is_pressed(:char('u'), help: "undo") { app.undo() }
  if ui.is_pressed(:char('q'), help: "quit") { ui.quit() }
  if app.dialog is none and app.notice is some(notice) {
    dialogs.show_notice(notice)
  } else {
    ui.key_help()
  }

  dialogs.show(edit app)
}

fn selected_cell(edit app: App, key: Str) {
  title = details.title(app.catalog(), app.column, key)
  ui.panel(title, height: :fixed(details_height), padding: (1, 0), () => {
    details.show(app.catalog(), app.column, key)
  })

  if ui.is_pressed(:enter, help: "edit") { app.start_writing(key) }
  if ui.is_pressed(:char('a'), help: "approve") { app.approve(key) }
  if ui.is_pressed(:char('x')) { app.remove(key) }
  if ui.is_pressed(:char('v')) { app.dialog = :details(key) }
}
