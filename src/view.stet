// What the screen shows, and what each key does.
import tasks
import extra/term_ui as ui
import extra/tui { Event, Style }
import ./app { App }
import ./details
import ./dialogs
import ./exchange
import ./grid
import ./links
import ./sync

const details_height = ui.Length.percent(35)

// This runs again after every key, so the state changes only inside a handler.
pub fn show(edit app: App, folder: Path) {
  ui.intercept_keys(event => intercept(edit app, event))

  // Nothing more is drawn after a signal, so the keys that are dropped then take no time.
  if tasks.is_canceled() { return }

  ui.row(() => {
    grid.legend()
    if not app.is_saved() { ui.label("● unsaved", style: Style { bold: true }) }
  })

  if not app.search.is_empty() { search_line(edit app) }
  grid.show(edit app)
  if app.key() is some(key) {
    selected_cell(edit app, folder, key)
  } else {
    ui.label(if app.search.is_empty() { "The source has no messages." } else { "Nothing matches." })
  }

  if ui.is_pressed(:char('n'), help: "next") { app.move_to_next_task() }
  if ui.is_pressed(:char('/')) { app.start_searching() }
  if ui.is_pressed(:char('A')) { app.ask_to_adopt() }
  if ui.is_pressed(:char('f')) and may_change_texts(edit app, folder) { app.fill() }
  if ui.is_pressed(:char('p')) { app.ask_for_parent() }
  if ui.is_pressed(:char('h')) { exchange.hand_out(edit app, folder) }
  if ui.is_pressed(:char('i')) { exchange.open_inbox(edit app, folder) }
  if ui.is_pressed(:char('u'), help: "undo") { app.undo() }
  if ui.is_pressed(:char('r')) { _ = sync.run(edit app, folder, :reload) }
  if ui.is_pressed(:char('s'), help: "save") { _ = sync.run(edit app, folder, :save) }
  if ui.is_pressed(:char('?'), help: "keys") { app.dialog = :help }
  if ui.is_pressed(:char('q'), help: "quit") {
    if app.is_saved() { ui.quit() } else { app.dialog = :quit }
  }

  if app.dialog is none and app.notice is some(notice) {
    dialogs.show_notice(notice)
  } else {
    ui.key_help()
  }

  dialogs.show(edit app, folder)
}

// Sees each key first, even in a dialog, and returns whether it took it.
fn intercept(edit app: App, event: Event) -> Bool {
  // A signal is only noticed at a wait. The keys that are waiting then would hold up the last save.
  if not tasks.yield_now() { return true }

  // A notice stays until the next key.
  app.notice = none

  // Ctrl-C ends the program only when there's nothing to lose.
  if event is not :key(:char('c'), :ctrl) or (app.dialog is none and app.is_saved()) {
    return false
  }

  app.dialog = if app.dialog is none { :quit } else { none }
  true
}

fn search_line(edit app: App) {
  found = app.rows.value.size.with_noun("message", "messages")
  ui.label("{found} with \"{app.search}\". Esc shows all.", style: Style { color: :cyan })
  if ui.is_pressed(:escape) { app.set_search("") }
}

fn selected_cell(edit app: App, folder: Path, key: Str) {
  title = details.title(app.catalog(), app.column, key)
  ui.panel(title, height: details_height, padding: (1, 0), () => {
    details.show(app.catalog(), app.column, key, :brief)
  })

  if ui.is_pressed(:enter, help: "edit") and may_change_texts(edit app, folder) {
    app.start_writing(key)
  }

  if ui.is_pressed(:char('a'), help: "approve") { app.approve(key) }
  if ui.is_pressed(:char('x')) and may_remove_texts(edit app, folder) { app.remove(key) }
  if ui.is_pressed(:char('v')) { app.dialog = :details(key) }
}

fn may_change_texts(edit app: App, folder: Path) -> Bool {
  is_allowed(edit app, links.refusal_to_change(folder, app.catalog(), app.column))
}

fn may_remove_texts(edit app: App, folder: Path) -> Bool {
  is_allowed(edit app, links.refusal_to_remove(folder, app.catalog(), app.column))
}

// Shows the refusal, if there is one.
fn is_allowed(edit app: App, refusal: Str?) -> Bool {
  if refusal is some(reason) { app.warn(reason) }
  refusal is none
}
