// The boxes that open over the grid.
import extra/term_ui as ui
import ./app { App }
import ./details

const wide = ui.Length.percent(90)

pub fn show(edit app: App) {
  dialog = app.dialog else return
  match dialog {
    :details(key) => full_details(edit app, key)
  }
}

// A long message doesn't fit in the panel below the grid, but a dialog scrolls.
fn full_details(edit app: App, key: Str) {
  ui.dialog("details", details.title(app.catalog, app.column, key), width: wide, () => {
    details.show(app.catalog, app.column, key)
    footer(edit app)
  })
}

fn footer(edit app: App) {
  if ui.is_pressed(:escape, help: "close") { app.dialog = none }
  ui.separator()
  ui.key_help()
}
