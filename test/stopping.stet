// The ways to stop the built program, for test/stop_busy.stet and test/stop_frozen.stet.
import io
import json { Json }
import tasks
import unix { SignalKind }
import ./driver { Editor }
import ./keys { append, right }

pub data Approval is Json { source: Text, text: Text }

pub data Record is Json {
  source: Text,
  parents: Map<Text, Text?> = Map(),
  approvals: Map<Text, Map<Text, Approval>> = Map(),
}

// An impatient user sends SIGINT twice, and a service manager follows SIGTERM with SIGCONT.
pub type Stop = close | signal(SignalKind) | signals(first: SignalKind, second: SignalKind)

pub const stops: List<Stop> = [
  :close,
  :signal(:term),
  :signal(:hup),
  :signal(:quit),
  :signals(:int, :int),
  :signals(:term, :cont),
]

pub fn numbered<T: Owned>(count: Size, value: fn(Int) -> T) -> Map<Text, T> {
  var values = Map<Text, T>()
  for number in 0..count { values["k{number}"] = value(number) }
  values
}

pub fn empty_the_folder() {
  io.remove_tree("app")
  io.make_folders("app")
}

// Starts the editor, and adds a Z to the first language's first text.
pub fn start_with_unsaved_text(columns: Int, rows: Int) -> Editor {
  var editor = Editor.start(columns, rows)
  editor.press(right + append("Z"), "unsaved")
  editor
}

// Stops the editor half a second from now, and waits for it to end by that signal.
pub fn Stop.apply(self, editor: Editor, is_frozen: Bool) {
  _ = tasks.sleep(500ms)
  match self {
    :close => editor.close_terminal()
    :signal(signal) => editor.send(signal)
    :signals(first, second) => {
      editor.send(first)

      // A SIGINT that's repeated any sooner doesn't count.
      if second is :int { _ = tasks.sleep(250ms) }
      editor.send(second)
    }
  }

  ending = editor.wait_for_end(reads_output: not is_frozen and self is not :close)
  expected = if self is :signal(signal) | :signals(signal, _) { signal } else { SignalKind.hup }
  if ending != :killed(expected.number) { panic("after {self}, its ending was {ending}") }
}

pub fn expect_current(name: Str, text: Str) {
  source = json.decode<Map<Text, Text>>(io.read("app/en.json"))["k0"]
  saved = json.decode<Map<Text, Text>>(io.read("app/{name}.json"))["k0"]
  if saved != text { panic("{text} was lost") }
  record = json.decode<Record>(io.read("app/.stale.json"))
  if record.approvals[name]["k0"] != (Approval { source, text }) { panic("{text} isn't current") }
}
