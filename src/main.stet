// stale FOLDER
//
// Edits the translations in FOLDER on the terminal.
import cli
import file_changes
import io
import screen_io { ScreenIo }
import sockets
import system
import terminal
import unix { SignalKind }
import extra/term_ui as ui
import ./app { App }
import ./contents { Problem }
import ./folder as storage { unsaved_name }
import ./grid
import ./rescue
import ./view

// Apart from the worklists and the outbox, no file is removed, or replaced without a check that
// it's as it was read. unsaved.txt is only added to.
claim never uses files except [
  files.read,
  io.lock,
  io.append_lines,
  file_changes.Snapshot.replace_if_unchanged,
  storage.write_worklists,
  storage.write_outbox,
]

// Shows which translations are current, outdated, missing or inherited, and edits them.
data Options {
  folder: cli.File,  // has a JSON file for each language, such as en.json and fr-CA.json
  source: Text?,     // the language that the others are translated from (en at first)
}

Options is cli.Cli { folder as "FOLDER", source as "--source LANGUAGE" }

// How long the view has to end after a signal such as SIGTERM.
const time_to_stop = 5s

// Takes over the terminal, runs the view until it ends, and then puts the terminal back. It also
// returns the signal that stopped the view, if one did.
fn run_on_screen(edit app: App, folder: Path) -> (ui.Ending, SignalKind?) {
  terminal.full_screen(time_to_stop, screen => with ScreenIo = screen.io() {
    ui.run(
      edit app,
      ui.Options { theme: grid.theme },
      (edit draft, edit provider) => with ui.View = edit provider { view.show(edit draft, folder) },
    )
  })
}

fn open(folder: Path, source: Str?) -> App {
  var app = App.new(storage.load(folder, source))
  if storage.has_unsaved(folder) {
    app.warn("{unsaved_name} has work that couldn't be saved. Delete it once you've used it.")
  }

  app
}

fn main() -> u8 {
  // Asking to exit by a signal leaves the program only a few seconds, so no save may come after it.
  claim before rescue.run(_, _) { Signals.exit_with_signal never called }

  options = cli.read<Options>("stale") catch e { return cli.report(e) }
  folder = options.folder.path()
  var app = open(folder, options.source) catch e {
    return match e {
      Problem(problem) => io.report(1, "stale: {system.unquoted_line(problem.message)}")
      io.Error(error) => io.report(1, "stale: {error}")
    }
  }

  (ending, received) = run_on_screen(edit app, folder) catch e {
    save_unasked(app, folder)
    return io.report(1, "stale: can't use the terminal: {e}")
  }

  if ending is not :quit { save_unasked(app, folder) }

  // If a signal stopped the program, it exits by that signal once main has returned.
  if received is some(signal) { Signals.exit_with_signal(signal) }
  if ending is :quit { 0 } else { 130 }  // 130 is how a shell reports Ctrl-C.
}

fn save_unasked(app: App, folder: Path) {
  if app.is_saved() and app.key_being_changed() is none { return }

  // One signal is often followed by another, as when a session is ended and its terminal closes.
  losses = sockets.ignore_signals([:term, :int, :hup, :quit], () => rescue.run(app, folder))
  for loss in losses { io.print_error("stale: Can't save {loss}") }
  io.print_error(
    if losses.is_empty() { "stale: Saved your changes." } else { "stale: Saved any other changes." }
  )
}
