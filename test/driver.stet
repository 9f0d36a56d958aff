// Runs the built program, PROGRAM, on a terminal of its own. Each step has to answer within
// `patience`.
import exec
import net
import settings
import tasks
import extra/tui

pub const patience = 30s

// Types the keys, and plays the output on `screen`, which is an emulator, until that shows `text`.
pub fn press(terminal: net.Conn, edit screen: tui.Pane, keys: Str, text: Str) {
  started = Clock.monotonic()
  terminal.add(keys.bytes)
  while not screen.frame(0).text().contains(text) {
    output = tasks.limit_waits(patience, () => terminal.next()) catch _ { none }
    _ = screen.push(output else panic("it didn't show {text}, but {screen.frame(0).text()}"))
  }

  Console.print("{(Clock.monotonic() - started).ms()} ms until {text}")
}

pub fn start(columns: Int = 100, rows: Int = 24) -> exec.Child {
  program = settings.program("PROGRAM") else panic("PROGRAM isn't set")
  options = exec.Start {
    input: :terminal,
    output: :terminal,
    rows,
    columns,
    input_permit: exec.any_input(),
  }

  :started(child) = exec.start("{program} app", options) else panic("it didn't start")
  child
}

// Reads to the end, since the program can't end while the terminal's buffer is full.
pub fn wait_for_end(child: exec.Child, terminal: net.Conn) -> exec.StopResult {
  while tasks.limit_waits(patience, () => terminal.next()) is not none {}
  exec.wait_for_end(child)
}
