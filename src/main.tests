// Runs the real main on a simulated machine. This file has the ways to drive it, and the tests of
// starting it. The other scenes are in src/scenes, by topic.
import extra/tui
import server/scenarios { HostProcess, becomes_true, run_command, start_command, write_file }
import ./scenes/folders { basket, letters }
import /test/keys { ctrl_c }

// Runs the scene with these files in the folder app, and with no editor started yet.
pub fn with_files(files: [(Str, Str)], scene: fn()) {
  placed = files.map(((name, text)) => ("app/{name}", text))
  scenarios.run(main, autostart: false, files: placed.map(x => (x.0[..], x.1.bytes)), scene)
}

pub fn screen(editor: HostProcess) -> Text {
  var pane = tui.Pane.new(80, 24, 0)
  _ = pane.push(editor.terminal_output().bytes)
  pane.frame(0).text()
}

pub fn shows_all(editor: HostProcess, texts: [Str]) -> Bool {
  texts.all(text => screen(editor).contains(text))
}

// The cells of a message's row, with one space between words.
pub fn row(editor: HostProcess, key: Str) -> Text {
  for line in screen(editor).lines() {
    if line.strip_prefix("{key} ") is some(cells) { return cells.words().list().join(" ") }
  }

  panic("there's no row for {key}")
}

// Types the keys, and waits for the screen to show the text.
pub fn press(editor: HostProcess, keys: Str, expected: Str) {
  editor.type_text(keys)
  expect becomes_true(5s, () => screen(editor).contains(expected))
}

pub fn start() -> HostProcess {
  editor = start_command("app", has_terminal: true)
  press(editor, "", "en (source)")
  editor
}

pub fn hang_up(editor: HostProcess) {
  editor.signal(:hup)
  expect editor.wait_for_exit(10s) is not none
}

test "it shows the folder's messages until q or Ctrl-C" with scenarios {
  (key, exit_code) = each(("q", 0), (ctrl_c, 130))
  with_files(basket, () => {
    editor = start()
    expect screen(editor).contains("! Au panier")
    editor.type_text(key)
    expect editor.wait_for_exit(5s) == exit_code
  })
}

test "it says why it can't start" with scenarios {
  (arguments, reason) = each(
    ("app", "can't use the terminal"),
    ("nowhere", "no such file or folder"),
    ("app --source de", "there's no de.json for the source language"),
  )
  with_files(basket, () => {
    outcome = run_command(arguments)
    expect outcome.exit_code == 1 and outcome.stderr.contains(reason)
  })
}

test "the reason for refusing a file names one line, the key and what's wrong" with scenarios {
  (line, reason) = each(
    (`"nav": {"home": "Home"}`, `"nav" must be a string, and nested messages aren't supported`),
    (`"count": 3`, `"count" must be a string`),
    (`"a": "B"`, `"a" appears twice`),
  )
  with_files(letters, () => {
    write_file("app/en.json", "\{\n\"a\": \"A\",\n{line}\n}\n")
    outcome = run_command("app")
    expect outcome.exit_code == 1 and outcome.stderr == "stale: en.json, line 3: {reason}\n"
  })
}
