// These tests run the real main on a simulated machine.
import extra/tui
import server/scenarios { HostProcess, becomes_true, run_command, start_command }

const english = `{"cart": "Add to basket", "hello": "Hello"}`
const french = `{"cart": "Au panier", "hello": "Bonjour"}`

fn with_app(scene: fn()) {
  files = [("app/en.json", english), ("app/fr.json", french), ("app/fr-CA.json", `{}`)]
  scenarios.run(main, autostart: false, files: files.map(x => (x.0, x.1.bytes)), scene)
}

fn screen(editor: HostProcess) -> Text {
  var pane = tui.Pane.new(80, 24, 0)
  _ = pane.push(editor.terminal_output().bytes)
  pane.frame(0).text()
}

// Types the keys, and waits for the screen to show the text.
fn press(editor: HostProcess, keys: Str, expected: Str) {
  editor.type_text(keys)
  expect becomes_true(5s, () => screen(editor).contains(expected))
}

fn start() -> HostProcess {
  editor = start_command("app", has_terminal: true)
  press(editor, "", "en (source)")
  editor
}

test "it shows the folder's messages until q or Ctrl-C" with scenarios {
  (key, exit_code) = each(("q", 0), ("\x03", 130))
  with_app(() => {
    editor = start()
    expect screen(editor).contains("! Au panier")
    editor.type_text(key)
    expect editor.wait_for_exit(5s) == exit_code
  })
}

test "it says why it can't start" with scenarios {
  (arguments, reason) = each(
    ("app", "can't use the terminal"),
    ("nowhere", "no such file or folder"),
    ("app --source de", "there's no de.json for the source language"),
  )
  with_app(() => {
    outcome = run_command(arguments)
    expect outcome.exit_code == 1 and outcome.stderr.contains(reason)
  })
}
