// Runs the real main on a simulated machine. This file has the ways to drive it, and the tests of
// starting it. The other scenes are in src/scenes, by topic.
import extra/tui
import server/scenarios {
  HostProcess, becomes_true, read_file, run_command, start_command, write_file,
}
import ./scenes/folders {
  approve_in_french, basket, handed_out, letters, read_text, saved, shop, shop_french, shop_source,
  track_answer,
}
import /test/keys { append, ctrl_c, down, left, retype, right }

// Runs the scene with these files in the folder app, and with no editor started yet.
pub fn with_files(files: [(Str, Str)], scene: fn()) {
  placed = files.map(((name, text)) => ("app/{name}", text))
  scenarios.run(main, autostart: false, files: placed.map(x => (x.0[..], x.1.bytes)), scene)
}

pub fn screen(editor: HostProcess) -> Text {
  var pane = tui.Pane.new(80, 24, 0)
  _ = pane.push(editor.terminal_output().bytes)
  pane.frame(0).text()
}

pub fn shows_all(editor: HostProcess, texts: [Str]) -> Bool {
  texts.all(text => screen(editor).contains(text))
}

// The cells of a message's row, with one space between words.
pub fn row(editor: HostProcess, key: Str) -> Text {
  for line in screen(editor).lines() {
    if line.strip_prefix("{key} ") is some(cells) { return cells.words().list().join(" ") }
  }

  panic("there's no row for {key}")
}

// Types the keys, and waits for the screen to show the text.
pub fn press(editor: HostProcess, keys: Str, expected: Str) {
  editor.type_text(keys)
  expect becomes_true(5s, () => screen(editor).contains(expected))
}

pub fn start() -> HostProcess {
  editor = start_command("app", has_terminal: true)
  press(editor, "", "en (source)")
  editor
}

pub fn hang_up(editor: HostProcess) {
  editor.signal(:hup)
  expect editor.wait_for_exit(10s) is not none
}

test "it shows the folder's messages until q or Ctrl-C" with scenarios {
  (key, exit_code) = each(("q", 0), (ctrl_c, 130))
  with_files(basket, () => {
    editor = start()
    expect screen(editor).contains("! Au panier")
    editor.type_text(key)
    expect editor.wait_for_exit(5s) == exit_code
  })
}

test "it says why it can't start" with scenarios {
  (arguments, reason) = each(
    ("app", "can't use the terminal"),
    ("nowhere", "no such file or folder"),
    ("app --source de", "there's no de.json for the source language"),
  )
  with_files(basket, () => {
    outcome = run_command(arguments)
    expect outcome.exit_code == 1 and outcome.stderr.contains(reason)
  })
}

test "the reason for refusing a file names one line, the key and what's wrong" with scenarios {
  (line, reason) = each(
    (`"nav": {"home": "Home"}`, `"nav" must be a string, and nested messages aren't supported`),
    (`"count": 3`, `"count" must be a string`),
    (`"a": "B"`, `"a" appears twice`),
  )
  with_files(letters, () => {
    write_file("app/en.json", "\{\n\"a\": \"A\",\n{line}\n}\n")
    outcome = run_command("app")
    expect outcome.exit_code == 1 and outcome.stderr == "stale: en.json, line 3: {reason}\n"
  })
}

fn is_shop_unchanged() -> Bool { shop.all(((name, text)) => read_file("app/{name}") == text) }

test "h hands out what's to be reviewed or translated, and saves nothing else" with scenarios {
  with_files(shop, () => {
    editor = start()
    press(editor, right + "h", "Wrote outbox/fr.po (3 messages).")
    expect handed_out("fr") == """
      #, fuzzy
      #| msgid "Add to basket"
      msgctxt "cart"
      msgid "Add to cart"
      msgstr "Ajouter au panier"

      #, fuzzy
      msgctxt "pay"
      msgid "Pay now"
      msgstr "Payer"

      msgctxt "track"
      msgid "Track"
      msgstr ""

      """
    expect is_shop_unchanged() and not screen(editor).contains("unsaved")
    expect read_file("app/outbox/fr-CA.po") is none and read_file("app/worklists/fr.txt") is none

    press(editor, left + "h", "outbox/fr-CA.po (0 messages)")
    expect handed_out("fr-CA") == "" and read_file("app/outbox/en.po") is none
  })
}

const pay_answer = "msgctxt \"pay\"\nmsgid \"Pay now\"\nmsgstr \"Payer maintenant\"\n"

// Presses h on French, and returns that file.
fn hand_out_french(editor: HostProcess) -> Text {
  press(editor, right + "h", "Wrote")
  read_text("app/outbox/fr.po")
}

// Starts with the source's cell for track selected.
fn start_at_track() -> HostProcess {
  editor = start()
  press(editor, down.repeat(3), "track · en")
  editor
}

test "a file that comes back untouched changes nothing" with scenarios {
  with_files(shop, () => {
    editor = start()
    write_file("app/inbox/fr.po", hand_out_french(editor))
    press(editor, "i", "There's nothing to take.")
    press(editor, "y", "Took 0 answers.")
    expect not screen(editor).contains("unsaved")
    press(editor, "u", "nothing to undo")
  })
}

test "answers are taken in one step, and taking them again changes nothing" with scenarios {
  with_files(shop, () => {
    editor = start()
    returned = hand_out_french(editor)
      .replace("#, fuzzy\n#|", "#|")
      .replace(`"Payer"`, `"Payer maintenant"`)
      .replace("\"Track\"\nmsgstr \"\"", "\"Track\"\nmsgstr \"Suivre\"")
    write_file("app/inbox/fr.po", returned)
    press(editor, "iy", "Took 2 answers.")
    expect shows_all(editor, ["✓ Ajouter au", "✓ Suivre", "! Payer  ", "● unsaved"])
    expect is_shop_unchanged()

    press(editor, "u", "Undid")
    expect shows_all(editor, ["! Ajouter au", "✗ Track"]) and not screen(editor).contains("Suivre")
    expect not screen(editor).contains("unsaved")

    press(editor, "iys", "Saved")
    expect saved("fr") == ["Ajouter au panier", "Bonjour", "Payer", "Suivre"]
    expect read_file("app/fr-CA.json") == `{}` and read_file("app/inbox/fr.po") == returned
    expect read_text("app/worklists/fr.txt").lines().filter(line => line.starts_with("\""))
      == [`"pay"`]

    press(editor, "i", "0 to take, 0 clashes, 2 unchanged, 0 skipped")
    press(editor, "y", "Took 0 answers.")
    expect not screen(editor).contains("unsaved")
  })
}

test "a late answer is approved for the wording that it was made from" with scenarios {
  with_files(shop, () => {
    write_file("app/inbox/fr.po", track_answer)
    first = start_at_track()
    press(first, retype("Cancel tracking") + right + "i", "track: late")
    press(first, "y", "! Suivre")
    expect shows_all(first, [`[-Track-]{+Cancel tracking+}`])
    press(first, "Ay", "✓ Payer")
    expect shows_all(first, ["track · fr · outdated"])

    press(first, "h", "Wrote")
    expect handed_out("fr").ends_with("""
      #, fuzzy
      #| msgid "Track"
      msgctxt "track"
      msgid "Cancel tracking"
      msgstr "Suivre"

      """)

    first.type_text("qs")
    expect first.wait_for_exit(5s) == 0
    press(start_at_track(), retype("Track"), "✓ Suivre")
  })
}

test "the user decides a clash, and the other answers are taken either way" with scenarios {
  (key, track) = each(("m", "✓ Pister"), ("t", "✓ Suivre"))
  with_files(shop, () => {
    write_file("app/inbox/fr.po", track_answer + pay_answer)
    editor = start_at_track()
    press(editor, right + append("Pister") + "i", "track: clash")
    expect shows_all(editor, ["Mine       Pister", "Theirs     Suivre"])
    press(editor, key, "Took")
    expect shows_all(editor, [track, "✓ Payer maintenant"])
  })
}

test "a late answer doesn't replace a current text, and isn't a clash" with scenarios {
  with_files(shop, () => {
    write_file("app/inbox/fr.po", track_answer + pay_answer)
    editor = start_at_track()
    press(editor, retype("Cancel tracking") + right + append("Annuler le suivi"), "✓ Annuler")
    press(editor, "i", "track: late, skipped, as the cell is already up to date")
    expect shows_all(editor, ["1 to take, 0 clashes, 0 unchanged, 1 skipped"])
    press(editor, "y", "Took 1 answer.")
    expect shows_all(editor, ["✓ Annuler le suivi", "✓ Payer maintenant"])
  })
}

test "a region skips an answer that it would inherit, and one for an unknown key" with scenarios {
  with_files(shop, () => {
    write_file(
      "app/inbox/fr-CA.po",
      """
        msgid ""
        msgstr "Language: fr_CA\\n"

        msgctxt "hi"
        msgid "Hello"
        msgstr "Bonjour"

        msgctxt "track"
        msgid "Track"
        msgstr "Faire le suivi"

        msgctxt "old"
        msgid "Old"
        msgstr "Vieux"
        """,
    )

    editor = start()
    press(editor, right + right + "i", "hi: skipped, as it's the text that the cell would inherit")
    expect shows_all(editor, ["old: skipped, as the source has no such key"])
    press(editor, "ys", "Saved")
    expect saved("fr-CA") == ["Faire le suivi"] and shows_all(start(), ["✓ Faire le suivi"])
  })
}

test "quotes, backslashes and line breaks go out and come back, as a tool wrote them"
    with scenarios {
  lines = [
    `# Checked twice`,
    `msgctxt "note"`,
    `msgid ""`,
    `"Say \"hi\"\n"`,
    `"C:\\temp"`,
    `msgstr "Dites « sa"`,
    `"lut »\nC:\\temp"`,
    "",
    `#, no-wrap, fuzzy`,
    `msgctxt "pay"`,
    `msgid "Pay now"`,
    `msgstr "Payez"`,
    "",
    `#~ msgctxt "track"`,
    `#~ msgid "Track"`,
    `#~ msgstr "Suivre"`,
  ]

  with_files(shop, () => {
    write_file("app/en.json", shop_source.replace("}", `, "note": "Say \"hi\"\nC:\\temp"}`))
    editor = start()
    expect hand_out_french(editor).lines().has(`msgid "Say \"hi\"\nC:\\temp"`)

    write_file("app/inbox/fr.po", "\u{feff}" + lines.join("\r\n") + "\r\n")
    press(editor, down.repeat(4) + "i", "1 to take, 0 clashes, 0 unchanged, 0 skipped")
    expect not screen(editor).contains("late")
    press(editor, "ys", "Saved")
    expect shows_all(editor, ["note · fr · current"])
    expect saved("fr") == ["Ajouter au panier", "Bonjour", "Payer", "Dites « salut »\nC:\\temp"]
  })
}

test "a file with a flaw is refused whole, with its name, the line and the reason" with scenarios {
  (rest, reason) = each(
    ("msgctxt \"pay\"\nmsgid \"Pay now\"\nmsgstr \"Payer\n", "7: a string has no closing quote"),
    (track_answer, `5: "track" appears twice`),
    ("msgid \"\"\nmsgstr \"Language: de\\n\"\n", "5: the header says that it's for de, not fr"),
  )
  with_files(shop, () => {
    write_file("app/inbox/fr.po", track_answer + "\n" + rest)
    editor = start_at_track()
    press(editor, right + "i", "inbox/fr.po, line {reason}")
    expect shows_all(editor, ["track · fr · missing"]) and not screen(editor).contains("unsaved")
  })
}

test "taken answers meet an outside change and a hangup as typed texts do" with scenarios {
  with_files(shop, () => {
    write_file("app/inbox/fr.po", track_answer + pay_answer)
    editor = start()
    press(editor, right + "iy", "Took 2 answers.")
    write_file("app/fr.json", shop_french.replace("}", `, "track": "Tracer"}`))
    if each(false, true) { press(editor, "s", "track in fr") }
    hang_up(editor)
    expect saved("fr") == ["Ajouter au panier", "Bonjour", "Payer maintenant", "Tracer"]
    expect shows_all(start(), ["✓ Payer maintenant", "! Tracer"])
    expect read_file("app/unsaved.txt")
      == `The text for "track" in fr: "Suivre" (it was changed in the files too)` + "\n"
  })
}

test "an answer keeps its wording if the source is reworded outside before it's saved"
    with scenarios {
  with_files(shop, () => {
    write_file("app/inbox/fr.po", track_answer)
    editor = start_at_track()
    press(editor, right + "iy", "✓ Suivre")
    write_file("app/en.json", shop_source.replace(`"Track"`, `"Cancel tracking"`))
    press(editor, "s", "Saved")
    expect shows_all(editor, ["! Suivre", `[-Track-]{+Cancel tracking+}`])
  })
}

test "two editors that hand out at once leave a whole file" with scenarios {
  with_files(shop, () => {
    (first, second) = (start(), start())
    first.type_text("h")
    press(second, "h", "fr-CA.po")
    press(first, "", "fr-CA.po")
    expect not screen(first).contains("Can't") and not screen(second).contains("Can't")
    expect handed_out("fr").count("msgctxt") == 3
  })
}

fn answer_in_french(wording: Str, text: Str) {
  write_file("app/inbox/fr.po", "msgctxt \"k\"\nmsgid \"{wording}\"\nmsgstr \"{text}\"\n")
}

test "taking an inbox again asks before it undoes a correction that was made outside"
    with scenarios {
  (key, cell) = each(("m", "! Salut"), ("t", "✓ Slaut"))
  with_files([("en.json", `{"k": "Hi"}`), ("fr.json", `{}`)], () => {
    answer_in_french("Hi", "Slaut")
    editor = start()
    press(editor, right + "iys", "Saved")
    write_file("app/fr.json", `{"k": "Salut"}`)
    press(editor, "ri", "0 to take, 1 clash")
    expect shows_all(editor, ["Mine       Salut", "Theirs     Slaut"])
    press(editor, key, "Took")
    expect row(editor, "k") == "Hi {cell}"
  })
}

fn with_days(scene: fn()) {
  with_files([("en.json", `{"k": "60 days"}`), ("fr.json", `{"k": "30 jours"}`)], () => {
    approve_in_french("30 days", "30 jours")
    scene()
  })
}

test "a late answer clashes with an outdated text, and the winner keeps its wording"
    with scenarios {
  (key, days) = each(("m", 30), ("t", 14))
  with_days(() => {
    answer_in_french("14 days", "14 jours")
    editor = start()
    press(editor, right + "i", "k: late, clash")
    expect shows_all(editor, ["Mine       30 jours", "Theirs     14 jours"])
    press(editor, key, "Took")
    expect row(editor, "k") == "60 days ! {days} jours"
    press(editor, left + retype("{days} days"), "✓ {days} jours")
  })
}

test "an answer for today's wording replaces an outdated text with no clash" with scenarios {
  with_days(() => {
    answer_in_french("60 days", "60 jours")
    editor = start()
    press(editor, right + "i", "1 to take, 0 clashes")
    press(editor, "y", "✓ 60 jours")
  })
}
