// Saves that meet someone else's change to the same thing, or a file that has been deleted.
import server/scenarios { HostProcess, read_file, write_file }
import ../main { hang_up, press, row, screen, shows_all, start, with_files }
import ./folders { approve_in_french, basket, delete, letters, saved }
import /test/keys { append, down, enter, retype, right }

test "the user decides about a message that was also changed in the file" with scenarios {
  (key, expected) = each(("m", "Au panier!"), ("t", "Acheter"))
  with_files(basket, () => {
    editor = start()
    press(editor, right + append("!"), "unsaved")
    write_file("app/fr.json", `{"cart": "Acheter", "hello": "Salut"}`)
    press(editor, "s", "cart in fr")
    expect saved("fr") == ["Acheter", "Salut"]
    press(editor, key, "Saved")
    expect saved("fr") == [expected, "Salut"]
  })
}

test "a conflict that arises while the box is open is listed before it's decided" with scenarios {
  (key, cart, hello) = each(("m", "Au panier!", "Bonjour!"), ("t", "Acheter", "Salut"))
  with_files(basket, () => {
    editor = start()
    press(editor, right + append("!") + down + append("!"), "Bonjour!")
    write_file("app/fr.json", `{"cart": "Acheter", "hello": "Bonjour"}`)
    press(editor, "s", "cart in fr")
    write_file("app/fr.json", `{"cart": "Acheter", "hello": "Salut"}`)
    press(editor, key, "cart in fr, hello in fr")
    expect screen(editor).contains("choose again") and saved("fr") == ["Acheter", "Salut"]
    press(editor, key, "Saved")
    expect saved("fr") == [cart, hello]
  })
}

// Payer was approved, and then changed outside. The first editor types it again, and the second
// approves the text that's in the file.
fn with_rival_editors(scene: fn(HostProcess, HostProcess)) {
  with_files([("en.json", `{"k": "Pay"}`), ("fr.json", `{"k": "Régler"}`)], () => {
    approve_in_french("Pay", "Payer")
    (first, second) = (start(), start())
    press(first, right + retype("Payer"), "✓ Payer")
    press(second, right + "a", "✓ Régler")
    scene(first, second)
  })
}

test "replacing a text that someone has just approved is a conflict" with scenarios {
  (answer, text) = each<(Str?, Str)>(("m", "Payer"), ("t", "Régler"), (none, "Régler"))
  with_rival_editors((first, second) => {
    press(second, "s", "Saved")
    record = read_file("app/.stale.json")
    if answer is some(key) {
      press(first, "s", "k in fr")
      expect saved("fr") == ["Régler"] and read_file("app/.stale.json") == record
      press(first, key, "Saved")
    } else {
      hang_up(first)
      expect read_file("app/unsaved.txt")
        == `The text for "k" in fr: "Payer" (it was changed in the files too)` + "\n"
    }

    expect row(start(), "k") == "Pay ✓ {text}"
  })
}

test "if I only approved the text that they replaced, theirs stays current" with scenarios {
  with_rival_editors((first, second) => {
    press(first, "s", "Saved")
    if each(false, true) { press(second, "s", "Saved") } else { hang_up(second) }
    expect row(start(), "k") == "Pay ✓ Payer" and read_file("app/unsaved.txt") is none
  })
}

test "a deleted language is put back whole, or its deletion is accepted" with scenarios {
  keeps_mine = each(true, false)
  with_files(letters, () => {
    editor = start()
    press(editor, right + down + down + append("fc"), "✓ fc")
    delete("fr.json")
    record = read_file("app/.stale.json")
    press(editor, "s", "fr.json (deleted)")
    expect read_file("app/fr.json") is none and read_file("app/.stale.json") == record

    press(editor, if keeps_mine { "m" } else { "t" }, "Saved")
    if keeps_mine {
      expect saved("fr") == ["fa", "fb", "fc"] and shows_all(start(), ["✓ fa", "✓ fb", "✓ fc"])
    } else {
      expect read_file("app/fr.json") is none and not screen(editor).lines()[1].contains("fr")
    }
  })
}

test "the source's deletion can't be accepted, and its file is put back whole" with scenarios {
  with_files(letters, () => {
    editor = start()
    press(editor, append("2"), "unsaved")
    delete("en.json")
    press(editor, "s", "en.json (deleted)")
    press(editor, "t", "its deletion can't be accepted")
    expect shows_all(editor, ["A2", "● unsaved"])
    expect read_file("app/en.json") is none and read_file("app/worklists/fr.txt") is none

    press(editor, "s", "en.json (deleted)")
    press(editor, "m", "Saved")
    expect saved("en") == ["A2", "B", "C"]
  })
}

test "a deleted record is put back whole, or keeps only what I changed" with scenarios {
  keeps_mine = each(true, false)
  with_files(letters, () => {
    write_file("app/de.json", `{}`)
    editor = start()
    press(editor, right + "p" + down.repeat(3) + enter, "de→fr")
    press(editor, "s", "Saved")
    press(editor, right + down + down + append("fc"), "✓ fc")
    delete(".stale.json")
    press(editor, "s", ".stale.json (deleted)")
    press(editor, if keeps_mine { "m" } else { "t" }, "Saved")

    expected = if keeps_mine { ["✓ fa", "✓ fb", "✓ fc"] } else { ["! fa", "! fb", "✓ fc"] }
    for each in [editor, start()] {
      expect shows_all(each, expected) and screen(each).contains("de→fr") == keeps_mine
    }
  })
}

test "a conflict on the way out is settled, even if the file was deleted" with scenarios {
  with_files(basket, () => {
    editor = start()
    press(editor, right + append("!"), "unsaved")
    delete("fr.json")
    press(editor, "qs", "fr.json (deleted)")
    editor.type_text("m")
    expect editor.wait_for_exit(5s) == 0 and saved("fr") == ["Au panier!", "Bonjour"]
  })
}
