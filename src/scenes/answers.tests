// Handing work out to a translator, and taking the answers back.
import server/scenarios { HostProcess, read_file, write_file }
import ../main { hang_up, press, row, screen, shows_all, start, with_files }
import ./folders {
  approve_in_french, handed_out, read_text, saved, shop, shop_french, shop_source, track_answer,
}
import /test/keys { append, down, left, retype, right }

const pay_answer = "msgctxt \"pay\"\nmsgid \"Pay now\"\nmsgstr \"Payer maintenant\"\n"

fn is_shop_unchanged() -> Bool { shop.all(((name, text)) => read_file("app/{name}") == text) }

// Presses h on French, and returns that file.
fn hand_out_french(editor: HostProcess) -> Text {
  press(editor, right + "h", "Wrote")
  read_text("app/outbox/fr.po")
}

// Starts with the source's cell for track selected.
fn start_at_track() -> HostProcess {
  editor = start()
  press(editor, down.repeat(3), "track · en")
  editor
}

fn answer_in_french(wording: Str, text: Str) {
  write_file("app/inbox/fr.po", "msgctxt \"k\"\nmsgid \"{wording}\"\nmsgstr \"{text}\"\n")
}

fn with_days(scene: fn()) {
  with_files([("en.json", `{"k": "60 days"}`), ("fr.json", `{"k": "30 jours"}`)], () => {
    approve_in_french("30 days", "30 jours")
    scene()
  })
}

test "h hands out what's to be reviewed or translated, and saves nothing else" with scenarios {
  with_files(shop, () => {
    editor = start()
    press(editor, right + "h", "Wrote outbox/fr.po (3 messages).")
    expect handed_out("fr") == """
      #, fuzzy
      #| msgid "Add to basket"
      msgctxt "cart"
      msgid "Add to cart"
      msgstr "Ajouter au panier"

      #, fuzzy
      msgctxt "pay"
      msgid "Pay now"
      msgstr "Payer"

      msgctxt "track"
      msgid "Track"
      msgstr ""

      """
    expect is_shop_unchanged() and not screen(editor).contains("unsaved")
    expect read_file("app/outbox/fr-CA.po") is none and read_file("app/worklists/fr.txt") is none

    press(editor, left + "h", "outbox/fr-CA.po (0 messages)")
    expect handed_out("fr-CA") == "" and read_file("app/outbox/en.po") is none
  })
}

test "two editors that hand out at once leave a whole file" with scenarios {
  with_files(shop, () => {
    (first, second) = (start(), start())
    first.type_text("h")
    press(second, "h", "fr-CA.po")
    press(first, "", "fr-CA.po")
    expect not screen(first).contains("Can't") and not screen(second).contains("Can't")
    expect handed_out("fr").count("msgctxt") == 3
  })
}

test "a file that comes back untouched changes nothing" with scenarios {
  with_files(shop, () => {
    editor = start()
    write_file("app/inbox/fr.po", hand_out_french(editor))
    press(editor, "i", "There's nothing to take.")
    press(editor, "y", "Took 0 answers.")
    expect not screen(editor).contains("unsaved")
    press(editor, "u", "nothing to undo")
  })
}

test "answers are taken in one step, and taking them again changes nothing" with scenarios {
  with_files(shop, () => {
    editor = start()
    returned = hand_out_french(editor)
      .replace("#, fuzzy\n#|", "#|")
      .replace(`"Payer"`, `"Payer maintenant"`)
      .replace("\"Track\"\nmsgstr \"\"", "\"Track\"\nmsgstr \"Suivre\"")
    write_file("app/inbox/fr.po", returned)
    press(editor, "iy", "Took 2 answers.")
    expect shows_all(editor, ["✓ Ajouter au", "✓ Suivre", "! Payer  ", "● unsaved"])
    expect is_shop_unchanged()

    press(editor, "u", "Undid")
    expect shows_all(editor, ["! Ajouter au", "✗ Track"]) and not screen(editor).contains("Suivre")
    expect not screen(editor).contains("unsaved")

    press(editor, "iys", "Saved")
    expect saved("fr") == ["Ajouter au panier", "Bonjour", "Payer", "Suivre"]
    expect read_file("app/fr-CA.json") == `{}` and read_file("app/inbox/fr.po") == returned
    expect read_text("app/worklists/fr.txt").lines().filter(line => line.starts_with("\""))
      == [`"pay"`]

    press(editor, "i", "0 to take, 0 clashes, 2 unchanged, 0 skipped")
    press(editor, "y", "Took 0 answers.")
    expect not screen(editor).contains("unsaved")
  })
}

test "a region skips an answer that it would inherit, and one for an unknown key" with scenarios {
  with_files(shop, () => {
    write_file(
      "app/inbox/fr-CA.po",
      """
        msgid ""
        msgstr "Language: fr_CA\\n"

        msgctxt "hi"
        msgid "Hello"
        msgstr "Bonjour"

        msgctxt "track"
        msgid "Track"
        msgstr "Faire le suivi"

        msgctxt "old"
        msgid "Old"
        msgstr "Vieux"
        """,
    )

    editor = start()
    press(editor, right + right + "i", "hi: skipped, as it's the text that the cell would inherit")
    expect shows_all(editor, ["old: skipped, as the source has no such key"])
    press(editor, "ys", "Saved")
    expect saved("fr-CA") == ["Faire le suivi"] and shows_all(start(), ["✓ Faire le suivi"])
  })
}

test "an answer for today's wording replaces an outdated text with no clash" with scenarios {
  with_days(() => {
    answer_in_french("60 days", "60 jours")
    editor = start()
    press(editor, right + "i", "1 to take, 0 clashes")
    press(editor, "y", "✓ 60 jours")
  })
}

test "a late answer is approved for the wording that it was made from" with scenarios {
  with_files(shop, () => {
    write_file("app/inbox/fr.po", track_answer)
    first = start_at_track()
    press(first, retype("Cancel tracking") + right + "i", "track: late")
    press(first, "y", "! Suivre")
    expect shows_all(first, [`[-Track-]{+Cancel tracking+}`])
    press(first, "Ay", "✓ Payer")
    expect shows_all(first, ["track · fr · outdated"])

    press(first, "h", "Wrote")
    expect handed_out("fr").ends_with("""
      #, fuzzy
      #| msgid "Track"
      msgctxt "track"
      msgid "Cancel tracking"
      msgstr "Suivre"

      """)

    first.type_text("qs")
    expect first.wait_for_exit(5s) == 0
    press(start_at_track(), retype("Track"), "✓ Suivre")
  })
}

test "a late answer doesn't replace a current text, and isn't a clash" with scenarios {
  with_files(shop, () => {
    write_file("app/inbox/fr.po", track_answer + pay_answer)
    editor = start_at_track()
    press(editor, retype("Cancel tracking") + right + append("Annuler le suivi"), "✓ Annuler")
    press(editor, "i", "track: late, skipped, as the cell is already up to date")
    expect shows_all(editor, ["1 to take, 0 clashes, 0 unchanged, 1 skipped"])
    press(editor, "y", "Took 1 answer.")
    expect shows_all(editor, ["✓ Annuler le suivi", "✓ Payer maintenant"])
  })
}

test "an answer keeps its wording if the source is reworded outside before it's saved"
    with scenarios {
  with_files(shop, () => {
    write_file("app/inbox/fr.po", track_answer)
    editor = start_at_track()
    press(editor, right + "iy", "✓ Suivre")
    write_file("app/en.json", shop_source.replace(`"Track"`, `"Cancel tracking"`))
    press(editor, "s", "Saved")
    expect shows_all(editor, ["! Suivre", `[-Track-]{+Cancel tracking+}`])
  })
}

test "the user decides a clash, and the other answers are taken either way" with scenarios {
  (key, track) = each(("m", "✓ Pister"), ("t", "✓ Suivre"))
  with_files(shop, () => {
    write_file("app/inbox/fr.po", track_answer + pay_answer)
    editor = start_at_track()
    press(editor, right + append("Pister") + "i", "track: clash")
    expect shows_all(editor, ["Mine       Pister", "Theirs     Suivre"])
    press(editor, key, "Took")
    expect shows_all(editor, [track, "✓ Payer maintenant"])
  })
}

test "a late answer clashes with an outdated text, and the winner keeps its wording"
    with scenarios {
  (key, days) = each(("m", 30), ("t", 14))
  with_days(() => {
    answer_in_french("14 days", "14 jours")
    editor = start()
    press(editor, right + "i", "k: late, clash")
    expect shows_all(editor, ["Mine       30 jours", "Theirs     14 jours"])
    press(editor, key, "Took")
    expect row(editor, "k") == "60 days ! {days} jours"
    press(editor, left + retype("{days} days"), "✓ {days} jours")
  })
}

test "taking an inbox again asks before it undoes a correction that was made outside"
    with scenarios {
  (key, cell) = each(("m", "! Salut"), ("t", "✓ Slaut"))
  with_files([("en.json", `{"k": "Hi"}`), ("fr.json", `{}`)], () => {
    answer_in_french("Hi", "Slaut")
    editor = start()
    press(editor, right + "iys", "Saved")
    write_file("app/fr.json", `{"k": "Salut"}`)
    press(editor, "ri", "0 to take, 1 clash")
    expect shows_all(editor, ["Mine       Salut", "Theirs     Slaut"])
    press(editor, key, "Took")
    expect row(editor, "k") == "Hi {cell}"
  })
}

test "quotes, backslashes and line breaks go out and come back, as a tool wrote them"
    with scenarios {
  lines = [
    `# Checked twice`,
    `msgctxt "note"`,
    `msgid ""`,
    `"Say \"hi\"\n"`,
    `"C:\\temp"`,
    `msgstr "Dites « sa"`,
    `"lut »\nC:\\temp"`,
    "",
    `#, no-wrap, fuzzy`,
    `msgctxt "pay"`,
    `msgid "Pay now"`,
    `msgstr "Payez"`,
    "",
    `#~ msgctxt "track"`,
    `#~ msgid "Track"`,
    `#~ msgstr "Suivre"`,
  ]

  with_files(shop, () => {
    write_file("app/en.json", shop_source.replace("}", `, "note": "Say \"hi\"\nC:\\temp"}`))
    editor = start()
    expect hand_out_french(editor).lines().has(`msgid "Say \"hi\"\nC:\\temp"`)

    write_file("app/inbox/fr.po", "\u{feff}" + lines.join("\r\n") + "\r\n")
    press(editor, down.repeat(4) + "i", "1 to take, 0 clashes, 0 unchanged, 0 skipped")
    expect not screen(editor).contains("late")
    press(editor, "ys", "Saved")
    expect shows_all(editor, ["note · fr · current"])
    expect saved("fr") == ["Ajouter au panier", "Bonjour", "Payer", "Dites « salut »\nC:\\temp"]
  })
}

test "a file with a flaw is refused whole, with its name, the line and the reason" with scenarios {
  (rest, reason) = each(
    ("msgctxt \"pay\"\nmsgid \"Pay now\"\nmsgstr \"Payer\n", "7: a string has no closing quote"),
    (track_answer, `5: "track" appears twice`),
    ("msgid \"\"\nmsgstr \"Language: de\\n\"\n", "5: the header says that it's for de, not fr"),
  )
  with_files(shop, () => {
    write_file("app/inbox/fr.po", track_answer + "\n" + rest)
    editor = start_at_track()
    press(editor, right + "i", "inbox/fr.po, line {reason}")
    expect shows_all(editor, ["track · fr · missing"]) and not screen(editor).contains("unsaved")
  })
}

test "taken answers meet an outside change and a hangup as typed texts do" with scenarios {
  with_files(shop, () => {
    write_file("app/inbox/fr.po", track_answer + pay_answer)
    editor = start()
    press(editor, right + "iy", "Took 2 answers.")
    write_file("app/fr.json", shop_french.replace("}", `, "track": "Tracer"}`))
    if each(false, true) { press(editor, "s", "track in fr") }
    hang_up(editor)
    expect saved("fr") == ["Ajouter au panier", "Bonjour", "Payer maintenant", "Tracer"]
    expect shows_all(start(), ["✓ Payer maintenant", "! Tracer"])
    expect read_file("app/unsaved.txt")
      == `The text for "track" in fr: "Suivre" (it was changed in the files too)` + "\n"
  })
}
