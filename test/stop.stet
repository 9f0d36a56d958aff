// Stops the built program while it's behind on its keys, or while its terminal is frozen. The
// simulated machine in src/main.tests can show neither.
import io
import json { Json }
import tasks
import unix { SignalKind }
import ./driver { Editor }
import ./keys { append, down, enter, page_down, right }

data Approval is Json { source: Text, text: Text }

data Record is Json {
  source: Text,
  parents: Map<Text, Text?> = Map(),
  approvals: Map<Text, Map<Text, Approval>> = Map(),
}

// An impatient user sends SIGINT twice, and a service manager follows SIGTERM with SIGCONT.
type Stop = close | signal(SignalKind) | signals(first: SignalKind, second: SignalKind)

const stops: List<Stop> = [
  :close,
  :signal(:term),
  :signal(:hup),
  :signal(:quit),
  :signals(:int, :int),
  :signals(:term, :cont),
]

fn numbered<T: Owned>(count: Size, value: fn(Int) -> T) -> Map<Text, T> {
  var values = Map<Text, T>()
  for number in 0..count { values["k{number}"] = value(number) }
  values
}

fn empty_the_folder() {
  io.remove_tree("app")
  io.make_folders("app")
}

// It has 20,000 messages, which are outdated in each of twenty languages, so each change is slow.
fn write_large_folder() {
  empty_the_folder()
  io.save("app/en.json", json.encode(numbered(20_000, n => "Message number {n}")))
  var record = Record { source: "en" }
  for letter in "abcdefghijklmnopqrst".chars {
    name = "a{letter}"
    io.save("app/{name}.json", json.encode(numbered(20_000, n => "{name} text k{n}")))
    record.approvals[name] =
      numbered(20_000, n => Approval { source: "Old Message number {n}", text: "{name} text k{n}" })
  }

  io.save("app/.stale.json", json.encode(record))
}

// Its rows all differ, so that a few pages fill the terminal's buffer.
fn write_wordy_folder() {
  empty_the_folder()
  io.save("app/en.json", json.encode(numbered(3000, n => "Hi {n * 7919} ".repeat(5))))
  io.save("app/de.json", `{"k0": "Hallo"}`)
}

// Starts the editor, and adds a Z to the first language's first text.
fn start_with_unsaved_text(columns: Int, rows: Int) -> Editor {
  var editor = Editor.start(columns, rows)
  editor.press(right + append("Z"), "unsaved")
  editor
}

// Stops the editor half a second from now, and waits for it to end by that signal.
fn Stop.apply(self, editor: Editor, is_frozen: Bool) {
  _ = tasks.sleep(500ms)
  match self {
    :close => editor.close_terminal()
    :signal(signal) => editor.send(signal)
    :signals(first, second) => {
      editor.send(first)

      // A SIGINT that's repeated any sooner doesn't count.
      if second is :int { _ = tasks.sleep(250ms) }
      editor.send(second)
    }
  }

  ending = editor.wait_for_end(reads_output: not is_frozen and self is not :close)
  expected = if self is :signal(signal) | :signals(signal, _) { signal } else { SignalKind.hup }
  if ending != :killed(expected.number) { panic("after {self}, its ending was {ending}") }
}

fn expect_current(name: Str, text: Str) {
  source = json.decode<Map<Text, Text>>(io.read("app/en.json"))["k0"]
  saved = json.decode<Map<Text, Text>>(io.read("app/{name}.json"))["k0"]
  if saved != text { panic("{text} was lost") }
  record = json.decode<Record>(io.read("app/.stale.json"))
  if record.approvals[name]["k0"] != (Approval { source, text }) { panic("{text} isn't current") }
}

fn stop_while_busy(stop: Stop, keys: Str) {
  write_large_folder()
  editor = start_with_unsaved_text(80, 24)
  editor.type_keys(keys)
  stop.apply(editor, is_frozen: false)
  expect_current("aa", "aa text k0Z")
}

fn stop_while_frozen(stop: Stop) {
  write_wordy_folder()
  editor = start_with_unsaved_text(160, 40)

  // Keys that come together are drawn as one frame.
  for _ in 0..20 {
    editor.type_keys(page_down)
    _ = tasks.sleep(20ms)
  }

  stop.apply(editor, is_frozen: true)
  expect_current("de", "HalloZ")
}

fn main() {
  for stop in stops {
    stop_while_frozen(stop)
    stop_while_busy(stop, (down + "a").repeat(100))
  }

  // Each of these would take minutes to work through. They keep off the row that's checked, since
  // the signal may follow any key, and a removal that isn't undone yet is rightly saved.
  for keys in ["xu", down + append("!"), "/zz" + enter] {
    stop_while_busy(:signal(:term), down + keys.repeat(600))
  }
}
