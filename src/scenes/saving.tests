// Saves and reloads that have nothing to ask.
import server/scenarios { read_file, read_file_bytes, write_file }
import ../main { press, screen, shows_all, start, with_files }
import ./folders { basket, english, french, letters, letters_and_region, write_messages }
import /test/keys { append, down, retype, right }

test "an approval is remembered from one run to the next, as the source changes" with scenarios {
  with_files(basket, () => {
    first = start()
    press(first, right + "Ay", "✓ Au panier")
    first.type_text("qs")
    expect first.wait_for_exit(5s) == 0
    expect read_file("app/fr.json") == french and read_file("app/fr-CA.json") == `{}`

    write_file("app/en.json", english.replace("basket", "cart"))
    second = start()
    press(second, right, `Add to [-basket-]{+cart+}`)
    press(second, "s", "Saved")
    expect read_file("app/worklists/fr.txt") is some(text) and text.contains("To review (1)")

    write_file("app/en.json", english)
    press(second, "r", "✓ Au panier")
  })
}

test "undo goes back past a reload that found nothing, but not past a save that did"
    with scenarios {
  with_files(letters_and_region, () => {
    editor = start()
    press(editor, right + retype("mine") + "r", "The files haven't changed.")
    press(editor, "u", "✓ fa")
    press(editor, retype("mine"), "✓ mine")
    write_messages("en", [("a", "A"), ("b", "B2"), ("c", "C")])
    press(
      editor,
      "s",
      "Saved the files and the worklists, along with changes that were made elsewhere.",
    )
    expect shows_all(editor, ["✓ mine", "! fb"])
    press(editor, "u", "There's nothing to undo.")
  })
}

test "a text and its approval are kept while its key is away from the source" with scenarios {
  with_files(letters_and_region, () => {
    editor = start()
    write_messages("en", [("a", "A"), ("c", "C")])
    press(editor, "r", "Reloaded.")
    editor.type_text(right + retype("mine") + "sq")
    expect editor.wait_for_exit(5s) == 0

    write_messages("en", [("a", "A"), ("b", "B"), ("c", "C")])
    expect shows_all(start(), ["✓ mine", "✓ fb"])
  })
}

test "a save changes only the bytes of the messages that changed" with scenarios {
  start_of_file = "\u{feff}\{\r\n" + `  "a": "caf\u00e9",` + "\r\n\r\n"
  with_files(letters, () => {
    write_file("app/fr.json", start_of_file + `  "b" : "fb"` + "\r\n}")
    editor = start()
    press(editor, right + down + retype("thé") + "s", "Saved")
    reworded = start_of_file + `  "b" : "thé"` + "\r\n}"
    expect read_file_bytes("app/fr.json") == reworded.bytes

    press(editor, down + append("fc"), "unsaved")
    press(editor, "s", "Saved")
    extended = start_of_file + `  "b" : "thé",` + "\r\n" + `  "c": "fc"` + "\r\n}"
    expect read_file_bytes("app/fr.json") == extended.bytes

    press(editor, "x", "unsaved")
    press(editor, "s", "Saved")
    expect read_file_bytes("app/fr.json") == reworded.bytes
  })
}

test "two editors that save at once keep each other's changes" with scenarios {
  with_files(basket, () => {
    (first, second) = (start(), start())
    press(first, right + append("1"), "✓ Au panier1")
    press(second, right + down + append("2"), "✓ Bonjour2")
    first.type_text("qs")
    second.type_text("qs")
    expect first.wait_for_exit(10s) == 0 and second.wait_for_exit(10s) == 0

    third = screen(start())
    expect third.contains("✓ Au panier1") and third.contains("✓ Bonjour2")
  })
}
