// Folders in which a language's file is a link to another's.
import file_details
import io
import server/scenarios { read_file, write_file }
import ../main { hang_up, press, row, screen, shows_all, start, with_files }
import ./folders {
  letters, make_current, read_text, saved, shop, track_answer, with_twins, write_messages,
}
import /test/keys { append, down, enter, left, retype, right }

test "a linked file's texts can be approved but not changed, so it blocks no save" with scenarios {
  key = each(enter, "x")
  with_files(letters, () => {
    write_file("app/nb.json", `{"a": "na"}`)
    file_details.make_symlink("nb.json", "app/no.json")
    editor = start()
    press(editor, right.repeat(3) + key, "no.json is a link")
    expect shows_all(editor, ["a · no · outdated"]) and not screen(editor).contains("unsaved")
    press(editor, "a", "a · no · current")

    press(editor, left + left + down + down + append("fc"), "✓ fc")
    press(editor, "s", "Saved")
    expect saved("fr") == ["fa", "fb", "fc"] and saved("nb") == ["na"]
    expect file_details.link_target("app/no.json") == "nb.json".bytes
  })
}

test "an answer can approve a linked file's text, but can't add one" with scenarios {
  with_files(shop, () => {
    write_file("app/nb.json", `{"hi": "Hei"}`)
    file_details.make_symlink("nb.json", "app/no.json")
    hi_answer = "msgctxt \"hi\"\nmsgid \"Hello\"\nmsgstr \"Hei\"\n"
    write_file("app/inbox/no.po", hi_answer + track_answer.replace("Suivre", "Spor"))
    editor = start()
    press(editor, right.repeat(4) + down + "i", "track: skipped, as this language's file is a link")
    press(editor, "ys", "Saved")
    expect shows_all(editor, ["hi · no · current"]) and read_file("app/nb.json") == `{"hi": "Hei"}`
  })
}

test "f refuses a linked file, and fills the one that it leads to" with scenarios {
  with_twins(() => {
    write_messages("nb", [("pay.cancel", "Avbryt")])
    file_details.make_symlink("nb.json", "app/no.json")
    make_current(["fr", "nb", "no"])
    editor = start()
    press(editor, right.repeat(5) + "f", "no.json is a link")
    expect shows_all(editor, ["no · missing"]) and not screen(editor).contains("unsaved")
    press(editor, left + "f", "Filled 2 messages")
    press(editor, "s", "Saved")
    expect saved("nb") == ["Avbryt", "Avbryt", "Avbryt"]
    expect file_details.link_target("app/no.json") == "nb.json".bytes
  })
}

test "x is refused if the source's file or a parent's is a link to this one" with scenarios {
  (link, target, column) = each(("en", "en-US", 1), ("pt", "pt-BR", 2))
  messages = `{"a": "A", "b": "B"}`
  with_files([("{target}.json", messages)], () => {
    if link != "en" { write_file("app/en.json", messages) }
    file_details.make_symlink_below(io.Folder.open_to_edit("app"), "{link}.json", "{target}.json")
    editor = start()
    press(editor, right.repeat(column) + "x", "{link}.json is a link")
    expect not screen(editor).contains("unsaved")
    press(editor, "s", "Saved")
    expect saved(target) == ["A", "B"]
  })
}

// The one message is current in both nb and no, which is a link to it.
fn with_norwegian(scene: fn()) {
  with_files([("en.json", `{"k": "Hi"}`), ("nb.json", `{"k": "Hei"}`)], () => {
    file_details.make_symlink("nb.json", "app/no.json")
    make_current(["nb", "no"])
    scene()
  })
}

test "one save takes a removal to a link's column and its worklist, and ends undo" with scenarios {
  with_norwegian(() => {
    editor = start()
    press(editor, right + "xs", "Saved the files and the worklists.")
    expect row(editor, "k") == "Hi ✗ Hi ✗ Hi" and not screen(editor).contains("unsaved")
    for name in ["nb", "no"] {
      expect read_text("app/worklists/{name}.txt").contains("To translate (1)")
    }

    press(editor, "u", "There's nothing to undo.")
  })
}

test "the last save takes a removal to a link's worklist" with scenarios {
  with_norwegian(() => {
    editor = start()
    press(editor, right + "x", "unsaved")
    hang_up(editor)
    worklist = read_text("app/worklists/no.txt")
    expect worklist.contains("To translate (1)") and worklist.lines().has(`"k"`)
    expect file_details.link_target("app/no.json") == "nb.json".bytes
    expect read_file("app/unsaved.txt") is none
  })
}

test "one save takes a new text to a source that's a link" with scenarios {
  with_files([("en-US.json", `{"k": "Hi"}`), ("fr.json", `{"k": "Salut"}`)], () => {
    file_details.make_symlink("en-US.json", "app/en.json")
    make_current(["fr"])
    editor = start()
    press(editor, right + retype("Hello") + "s", "Saved")
    expect row(editor, "k") == "Hello ! Hello ! Salut"
    expect read_text("app/worklists/fr.txt").contains("To review (1)")
  })
}
