// stale FOLDER
//
// Edits the translations in FOLDER on the terminal.
import cli
import file_changes
import io
import screen_io { ScreenIo }
import sockets
import system
import tasks
import terminal
import unix { SignalKind }
import extra/term_ui as ui
import ./app { App }
import ./exchange
import ./grid
import ./output { Backlog }
import ./problems { Problem }
import ./rescue { unsaved_name }
import ./storage
import ./view

// Apart from the worklists and the outbox, no file is removed, or replaced without a check that
// it's as it was read. unsaved.txt is only added to.
claim never uses files except [
  files.read,
  io.lock,
  io.append_lines,
  file_changes.Snapshot.replace_if_unchanged,
  storage.write_worklists,
  exchange.write_outbox,
]

// Shows which translations are current, outdated, missing or inherited, and edits them.
data Options {
  folder: cli.File,  // has a JSON file for each language, such as en.json and fr-CA.json
  source: Text?,     // the language that the others are translated from (en at first)
}

Options is cli.Cli { folder as "FOLDER", source as "--source LANGUAGE" }

// How long the terminal has to take the last of its output after a signal such as SIGTERM.
const time_to_stop = 5s

// Takes over the terminal, and runs the view until it ends. It also returns the signal that stopped
// the view, if one did. The output that puts the screen back is left in the backlog.
fn run_on_screen(edit app: App, folder: Path) -> (ui.Ending, SignalKind?) {
  var interrupt: SignalKind? = none

  // Any limit on the time to stop could end the program before its last save.
  (ending, received) = with Stdout = output.NonBlocking {} {
    terminal.full_screen(forever, screen => {
      with ScreenIo = screen.io(), ScreenIo = output.Suspendable {} {
        until_interrupt(edit interrupt, () => run_view(edit app, folder))
      }
    })
  }

  (ending, received else interrupt)
}

// SIGINT is kept from `full_screen`, where it would kill the program if it followed another signal.
fn until_interrupt(edit received: SignalKind?, work: fn() -> ui.Ending) -> ui.Ending {
  sockets.ignore_signals([:int], () => sockets.receive_signals([:int], signals => {
    tasks.cancel_when_with(edit received, work, (edit signal) => signal = signals.next())
  }))
}

fn run_view(edit app: App, folder: Path) -> ui.Ending {
  ui.run(
    edit app,
    ui.Options { theme: grid.theme },
    (edit draft, edit provider) => with ui.View = edit provider { view.show(edit draft, folder) },
  )
}

fn open(folder: Path, source: Str?) -> App {
  var app = App.new(storage.load(folder, source))
  if rescue.has_unsaved(folder) {
    app.warn("{unsaved_name} has work that couldn't be saved. Delete it once you've used it.")
  }

  app
}

fn main() -> u8 {
  // Asking to exit by a signal leaves the program only a few seconds, so no save may come after it.
  claim before rescue.run(_, _) { Signals.exit_with_signal never called }

  options = cli.read<Options>("stale") catch e { return cli.report(e) }
  folder = options.folder.path()
  var app = open(folder, options.source) catch e {
    return match e {
      Problem(problem) => io.report(1, "stale: {system.unquoted_line(problem.message)}")
      io.Error(error) => io.report(1, "stale: {error}")
    }
  }

  with Backlog = output.Buffer.new() {
    (ending, received) = run_on_screen(edit app, folder) catch e {
      leave_screen(save_unasked(app, folder), time_to_stop)
      return io.report(1, "stale: can't use the terminal: {e}")
    }

    report = if ending is :quit { List<Text>() } else { save_unasked(app, folder) }
    leave_screen(report, if received is none { forever } else { time_to_stop })

    // If a signal stopped the program, it exits by that signal once main has returned.
    if received is some(signal) { Signals.exit_with_signal(signal) }
    if ending is :quit { 0 } else { 130 }  // 130 is how a shell reports Ctrl-C.
  }
}

// Returns what the user is to be told.
fn save_unasked(app: App, folder: Path) -> List<Text> {
  if app.is_saved() and app.key_being_changed() is none { return [] }

  // One signal is often followed by another, as when a session is ended and its terminal closes.
  unsaved = sockets.ignore_signals([:term, :int, :hup, :quit], () => rescue.run(app, folder))
  if unsaved.is_empty() { return ["Saved your changes."] }
  unsaved.map(line => "Can't save {line}") + ["Saved any other changes."]
}

// A report to a frozen terminal would keep the program from ending.
fn leave_screen(report: [Text], patience: Duration) {
  is_frozen = not tasks.limit_waits(patience, output.send_backlog)
  if is_frozen and Terminal.is_terminal(:error) { return }
  for line in report { io.print_error("stale: {line}") }
}
