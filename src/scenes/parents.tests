// What becomes of a language's parent when files come and go, or someone else chooses another.
import server/scenarios { read_file, write_file }
import ../main { hang_up, press, row, screen, shows_all, start, with_files }
import ./folders { delete, letters_and_region, recorded_parents, saved }
import /test/keys { append, enter, left, retype, right, up }

fn with_software(language: Str, scene: fn()) {
  with_files([("en.json", `{"k": "Software"}`), ("{language}.json", `{}`)], scene)
}

const simplified = `{"k": "软件"}`

type Arrival = before_saving | after_saving | before_a_hangup

test "my choice of no parent stays when zh arrives" with scenarios {
  (has_saved_parent, arrival) = (each(true, false), each(Arrival.all))
  with_software("zh-TW", () => {
    if has_saved_parent {
      write_file("app/.stale.json", `{"source": "en", "parents": {"zh-TW": "en"}}`)
    }

    editor = start()
    press(editor, right + "p" + up + enter, "unsaved")
    if arrival is :after_saving { press(editor, "s", "Saved") }
    write_file("app/zh.json", simplified)
    if arrival is :before_a_hangup {
      hang_up(editor)
    } else {
      press(editor, "sh", "Wrote outbox/zh-TW.po (1 message).")
      expect row(editor, "k") == "Software ! 软件 ✗ Software"
    }

    again = start()
    press(again, right + right + "h", "Wrote outbox/zh-TW.po (1 message).")
    expect shows_all(again, ["k · zh-TW · missing"]) and not screen(again).contains("→")
    expect read_file("app/unsaved.txt") is none
  })
}

test "my choice of zh stays when zh-Hant arrives" with scenarios {
  with_software("zh-Hant-TW", () => {
    write_file("app/zh.json", simplified)
    editor = start()
    press(editor, right + right + "p" + enter + "s", "Saved")
    write_file("app/zh-Hant.json", `{"k": "軟體"}`)
    press(editor, "r", "Reloaded")
    expect shows_all(editor, ["It comes from zh."])
  })
}

test "a language for which I've never chosen follows its name" with scenarios {
  with_software("zh-TW", () => {
    editor = start()
    press(editor, append("!"), "unsaved")
    write_file("app/zh.json", simplified)
    if each(false, true) { press(editor, "s", "zh-TW→zh") } else { hang_up(editor) }
    expect shows_all(start(), ["zh-TW→zh"]) and read_file("app/unsaved.txt") is none
  })
}

test "choosing what the name implies is one step for undo, even past a save" with scenarios {
  with_software("zh-TW", () => {
    editor = start()
    press(editor, right + ("p" + enter).repeat(2), "unsaved")
    press(editor, "sp" + enter + "h", "Wrote")
    expect not screen(editor).contains("unsaved")
    press(editor, "u", "unsaved")
    press(editor, "u", "nothing to undo")
    write_file("app/zh.json", simplified)
    press(editor, "s", "zh-TW→zh")
  })
}

test "choosing what the name implies conflicts with another editor's choice" with scenarios {
  (answer, parent) = each<(Str?, Text?)>(("m", "fr"), ("t", none), (none, none))
  with_files(letters_and_region, () => {
    (first, second) = (start(), start())
    press(first, right + right + "p" + enter, "unsaved")
    press(second, right + right + "p" + up + up + enter + "s", "Saved")
    if answer is some(key) {
      press(first, "s", "the parent of fr-CA")
      press(first, key, "Saved")
    } else {
      hang_up(first)
      expect read_file("app/unsaved.txt")
        == "The parent of fr-CA: fr (it was changed in the files too)\n"
    }

    expect recorded_parents().get("fr-CA") == some(parent)
  })
}

test "a chosen parent's deletion can't be accepted, and its file is put back whole" with scenarios {
  with_files(letters_and_region, () => {
    editor = start()
    press(editor, right + right + "p" + enter + "s", "Saved")
    press(editor, left + retype("mine"), "✓ mine")
    delete("fr.json")
    press(editor, "s", "fr.json (deleted)")
    press(editor, "t", "Can't save: fr-CA falls back to fr, which has no file")
    expect shows_all(editor, ["✓ mine", "● unsaved"])

    press(editor, "s", "fr.json (deleted)")
    press(editor, "m", "Saved")
    expect saved("fr") == ["mine", "fb"]
  })
}
