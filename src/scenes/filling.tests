// Filling a language's missing messages from their twins.
import server/scenarios { read_file }
import ../main { hang_up, press, row, screen, shows_all, start }
import ./folders {
  handed_out, make_current, read_text, saved, twin_french, with_twins, write_messages,
}
import /test/keys { append, down, enter, escape, home, left, retype, right }

test "f fills the messages whose twins agree, which are then saved and not handed out"
    with scenarios {
  with_twins(() => {
    editor = start()
    press(editor, right + right + "f", "Filled 2 messages, and left 1 whose twins disagree.")
    expect shows_all(editor, ["● unsaved"]) and saved("fr").size == 4
    press(editor, "h", "Wrote outbox/fr.po (2 messages).")
    expect handed_out("fr").lines().filter(line => line.starts_with("msgctxt"))
      == [`msgctxt "tip.cancel"`, `msgctxt "door.open"`]

    press(editor, "s", "Saved")
    expect saved("fr") == ["Annuler", "Ouvrir", "Ouvrir", "Ouvert", "Annuler", "Annuler"]
    expect read_file("app/fr-CA.json") == `{}` and read_file("app/de.json") == `{}`
    expect read_text("app/worklists/fr.txt").lines().filter(line => line.starts_with("\""))
      == [`"tip.cancel"`, `"door.open"`]

    for each in [editor, start()] {
      press(each, right.repeat(3), "fr-CA · inherited")
      expect row(each, "cart.cancel") == "Cancel ✓ Annuler ↑ Annuler"
      expect row(each, "edit.cancel") == "Cancel ✓ Annuler ↑ Annuler"
      expect row(each, "tip.cancel") == "cancel ✗ cancel ✗ cancel"
      expect row(each, "door.open") == "Open ✗ Open ✗ Open"
    }
  })
}

test "a second fill fills nothing, and one u undoes the first" with scenarios {
  with_twins(() => {
    editor = start()
    press(editor, right + right + "ff", "Filled 0 messages, and left 1 whose twins disagree.")
    press(editor, "u", "Undid")
    for key in ["cart.cancel", "edit.cancel"] { expect row(editor, key).ends_with("✗ Cancel") }
    expect not screen(editor).contains("unsaved")
    press(editor, "u", "nothing to undo")
  })
}

test "f goes by the table as it stands, and fills the rows that a search hides" with scenarios {
  with_twins(() => {
    editor = start()
    press(
      editor,
      right + right + down.repeat(6) + "x/tip" + enter + "f",
      "Filled 4 messages, and left 0",
    )
    expect shows_all(editor, ["1 message with"])
    press(editor, escape, "door.open")
    for key in ["cart.cancel", "edit.cancel"] { expect row(editor, key).ends_with("✓ Annuler") }
    for key in ["shop.open", "door.open"] { expect row(editor, key).ends_with("✓ Ouvrir") }
  })
}

test "twins go by today's source, and a filled message has its own approval" with scenarios {
  with_twins(() => {
    editor = start()
    press(editor, down + down + append(" ") + down + retype("Cancel"), "unsaved")
    press(editor, right + right + "f", "Filled 2 messages")
    for key in ["cart.cancel", "tip.cancel"] { expect row(editor, key).ends_with("✓ Annuler") }
    expect row(editor, "edit.cancel").ends_with("✗ Cancel")

    to_source = left + left
    press(editor, to_source + home + append(" order") + right + right, `Cancel{+ order+}`)
    expect row(editor, "cart.cancel").ends_with("! Annuler")
    for key in ["pay.cancel", "tip.cancel"] { expect row(editor, key).ends_with("✓ Annuler") }
    press(editor, to_source + retype("Cancel") + right + right, "fr · current")
    expect row(editor, "cart.cancel").ends_with("✓ Annuler")
  })
}

test "f leaves nothing unsaved on the source, or in a language with no texts" with scenarios {
  (column, notice) = each(
    (0, "The source language has nothing to fill in."),
    (1, "Filled 0 messages, and left 0 whose twins disagree."),
  )
  with_twins(() => {
    editor = start()
    press(editor, right.repeat(column) + "f", notice)
    expect not screen(editor).contains("unsaved")
    press(editor, "u", "nothing to undo")
  })
}

test "f doesn't fill a message that's inherited" with scenarios {
  with_twins(() => {
    write_messages("en", [("a.mail", "Email"), ("b.mail", "Email")])
    write_messages("fr", [("a.mail", "E-mail"), ("b.mail", "E-mail")])
    write_messages("fr-CA", [("a.mail", "Courriel")])
    make_current(["fr", "fr-CA"])
    editor = start()
    press(editor, right.repeat(3) + "f", "Filled 0 messages, and left 0")
    expect row(editor, "b.mail") == "Email ✓ E-mail ↑ E-mail"
    expect not screen(editor).contains("unsaved")
  })
}

test "filled texts meet an outside change and a hangup as typed texts do" with scenarios {
  with_twins(() => {
    editor = start()
    press(editor, right + right + "f", "Filled 2 messages")
    write_messages("fr", twin_french + [("cart.cancel", "Abandonner")])
    if each(false, true) { press(editor, "s", "cart.cancel in fr") }
    hang_up(editor)
    expect saved("fr")[4..] == ["Abandonner", "Annuler"]
    expect read_file("app/unsaved.txt")
      == `The text for "cart.cancel" in fr: "Annuler" (it was changed in the files too)` + "\n"

    again = start()
    expect row(again, "cart.cancel").ends_with("! Abandonner")
    expect row(again, "edit.cancel").ends_with("✓ Annuler")
  })
}

test "two editors that fill and save at once have no conflict" with scenarios {
  with_twins(() => {
    editors = [start(), start()]
    for editor in editors { press(editor, right + right + "f", "Filled 2 messages") }
    for editor in editors { editor.type_text("qs") }
    for editor in editors { expect editor.wait_for_exit(10s) == 0 }
    expect screen(start()).count("✓ Annuler") == 3
  })
}
