// Quitting, and the last save when the terminal closes or a signal comes.
import io
import unix { SignalKind }
import server/scenarios { read_file, write_file }
import ../main { hang_up, press, screen, shows_all, start, with_files }
import ./folders { basket, delete, english, letters, letters_and_region, saved, write_messages }
import /test/keys { append, backspace, clear_line, down, enter, retype, right, up }

test "changes are saved if the terminal closes, and not if they're discarded" with scenarios {
  is_discarded = each(false, true)
  with_files(basket, () => {
    editor = start()
    press(editor, right + append("!"), "unsaved")
    if is_discarded { editor.type_text("qd") } else { editor.signal(each(:hup, :term)) }
    expect editor.wait_for_exit(10s) is not none
    expect saved("fr")[0] == if is_discarded { "Au panier" } else { "Au panier!" }
  })
}

test "the last save says whether it saved everything" with scenarios {
  has_conflict = each(false, true)
  with_files(letters_and_region, () => {
    editor = start()
    press(editor, right + retype("mine"), "✓ mine")
    if has_conflict {
      press(editor, down + retype("too"), "✓ too")
      write_messages("fr", [("a", "theirs"), ("b", "fb")])
    }

    editor.signal(:term)
    expect editor.wait_for_exit(10s) is not none
    if has_conflict {
      expect editor.stderr().lines() == [
        "stale: Can't save a in fr, which was changed in the files too",
        "stale: Saved any other changes.",
      ]
      expect saved("fr") == ["theirs", "too"]
    } else {
      expect editor.stderr() == "stale: Saved your changes.\n" and saved("fr") == ["mine", "fb"]
    }
  })
}

test "a hangup writes nothing if nothing is unsaved" with scenarios {
  with_files(basket, () => {
    editor = start()
    hang_up(editor)
    expect read_file("app/.stale.json") is none
  })
}

test "a hangup saves a text even while another file is damaged, or my parent is circular"
    with scenarios {
  (file, text) = each(
    ("app/fr-CA.json", "<<<<<<<"),
    ("app/.stale.json", `{"source": "en", "parents": {"de": "fr"}}`),
  )
  with_files(basket, () => {
    write_file("app/de.json", `{}`)
    editor = start()
    press(editor, right + right + append("!"), "unsaved")
    press(editor, "p" + down + down + enter, "fr→de")
    write_file(file, text)
    hang_up(editor)
    expect saved("fr")[0] == "Au panier!"
  })
}

test "a hangup adds what it can't save to unsaved.txt, and the next start says so" with scenarios {
  with_files(letters, () => {
    first = start()
    expect not screen(first).contains("unsaved.txt")
    press(first, right + retype("mine") + down + down + append("fc"), "✓ fc")
    press(first, up + enter + clear_line + "half typed", "half typed")
    write_file("app/fr.json", `{"a": "theirs", "b": "fb"}`)
    hang_up(first)
    lines = """
      The text for "a" in fr: "mine" (it was changed in the files too)
      The text for "b" in fr: "half typed" (it was still in the edit box)

      """
    expect saved("fr") == ["theirs", "fb", "fc"] and read_file("app/unsaved.txt") == lines

    second = start()
    expect shows_all(second, ["✓ fb", "unsaved.txt"])
    press(second, right + down + retype("again"), "✓ again")
    delete("fr.json")
    hang_up(second)
    expect read_file("app/fr.json") is none
    expect read_file("app/unsaved.txt")
      == lines + `The text for "b" in fr: "again" (fr.json was deleted)` + "\n"
  })
}

test "a hangup makes no unsaved.txt if nothing is dropped" with scenarios {
  (keys, shown) = each(
    (down + down + append("fc"), "✓ fc"),
    (enter, "Enter approves"),
    (down + down + enter, "Enter approves"),
    (enter + "!" + backspace, "Enter approves"),
    ("/some words", "some words"),
  )
  with_files(letters, () => {
    editor = start()
    press(editor, right + keys, shown)
    hang_up(editor)
    expect read_file("app/unsaved.txt") is none
  })
}

test "no further signal cuts the last save short, however slow it is" with scenarios {
  first = each<SignalKind>(:hup, :term, :int)
  second = each<SignalKind>(:hup, :term, :int, :quit)
  with_files(basket, () => {
    editor = start()
    press(editor, right + append("!"), "unsaved")
    _lock = io.lock("app/")
    scenarios.set_disk_fault(:slow(1s))
    editor.signal(first)
    expect editor.wait_for_exit(each(1s, 6s, 8s)) is none
    editor.signal(second)
    expect editor.wait_for_exit(1m) is not none
    expect screen(start()).contains("✓ Au panier!")
      and read_file("app/worklists/fr.txt") is not none
  })
}

test "a signal loses nothing, at whatever point of a slow save, with more keys waiting"
    with scenarios {
  (signal, moment) = (each<SignalKind>(:hup, :term, :int, :quit), each(0..12))
  with_files(basket, () => {
    editor = start()
    press(editor, right + append("!"), "unsaved")
    scenarios.set_disk_fault(:slow(1s))
    editor.type_text("s" + "r".repeat(20))
    expect editor.wait_for_exit(1300ms * moment) is none
    editor.signal(signal)
    expect editor.wait_for_exit(1m) == Int(signal.exit_code())
    expect screen(start()).contains("✓ Au panier!") and read_file("app/unsaved.txt") is none
  })
}

test "two editors whose terminals close at once keep each other's changes" with scenarios {
  with_files(basket, () => {
    (first, second) = (start(), start())
    press(first, right + append("1"), "✓ Au panier1")
    press(second, right + down + append("2"), "✓ Bonjour2")
    first.signal(:hup)
    second.signal(:hup)
    expect first.wait_for_exit(10s) is not none and second.wait_for_exit(10s) is not none

    third = screen(start())
    expect third.contains("✓ Au panier1") and third.contains("✓ Bonjour2")
  })
}

test "two editors whose terminals close at once both keep what was in the edit box" with scenarios {
  with_files(basket, () => {
    (first, second) = (start(), start())
    press(first, enter + ", first", "basket, first")
    press(second, enter + ", second", "basket, second")
    first.signal(:hup)
    second.signal(:term)
    expect first.wait_for_exit(10s) is not none and second.wait_for_exit(10s) is not none

    expect read_file("app/unsaved.txt") is some(text)
      and text.contains(`"Add to basket, first"`)
      and text.contains(`"Add to basket, second"`)
    expect read_file("app/en.json") == english and read_file("app/.stale.json") is none
  })
}
