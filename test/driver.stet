// Runs the built program, PROGRAM, on a terminal of its own. Each step has to answer within
// `patience`.
import exec
import net
import settings
import tasks
import unix { SignalKind }
import extra/tui

const patience = 30s

// `screen` is an emulator, on which the program's output is played.
pub type Editor { child: exec.Child, terminal: net.ConnId, screen: tui.Pane }

// Opens the folder app, and waits for its table.
pub fn Editor.start(columns: Int = 100, rows: Int = 24) -> Editor {
  program = settings.program("PROGRAM") else panic("PROGRAM isn't set")
  options = exec.Start {
    input: :terminal,
    output: :terminal,
    rows,
    columns,
    input_permit: exec.any_input(),
  }

  :started(child) = exec.start("{program} app", options) else panic("it didn't start")
  terminal = Exec.stream(child, :input) else panic("it has no terminal")
  var editor = Editor { child, terminal, screen: tui.Pane.new(columns, rows, 0) }
  editor.press("", "en (source)")
  editor
}

// This reads none of the output that follows.
pub fn Editor.type_keys(self, keys: Str) { @terminal.add(keys.bytes) }

// Types the keys, and waits for the screen to show the text.
pub fn Editor.press(edit self, keys: Str, text: Str) {
  started = Clock.monotonic()
  @type_keys(keys)
  while not @screen.frame(0).text().contains(text) {
    output = tasks.limit_waits(patience, () => @terminal.next()) catch _ { none }
    _ = @screen.push(output else panic("it didn't show {text}, but {@screen.frame(0).text()}"))
  }

  Console.print("{(Clock.monotonic() - started).ms()} ms until {text}")
}

pub fn Editor.send(self, signal: SignalKind) {
  if Exec.signal(@child, signal, false) is not :done { panic("it can't be signaled") }
}

pub fn Editor.close_terminal(self) { Net.close(@terminal) }

// A terminal that isn't read is frozen once its buffer is full.
pub fn Editor.wait_for_end(self, reads_output: Bool = true) -> exec.StopResult {
  while reads_output and tasks.limit_waits(patience, () => @terminal.next()) is not none {}
  tasks.limit_waits(patience, () => exec.wait_for_end(@child))
}

pub fn Editor.quit(self) {
  @type_keys("q")
  if @wait_for_end() is not :exited(0) { panic("it didn't end cleanly") }
}

pub fn Editor.stop_by(self, signal: SignalKind) {
  @send(signal)
  if @wait_for_end() != :killed(signal.number) { panic("it didn't end by the signal") }
}
