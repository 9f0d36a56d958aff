// What becomes of a language's parent when other files arrive.
import server/scenarios { read_file, write_file }
import ../main { hang_up, press, row, screen, shows_all, start, with_files }
import /test/keys { append, enter, right, up }

fn with_software(language: Str, scene: fn()) {
  with_files([("en.json", `{"k": "Software"}`), ("{language}.json", `{}`)], scene)
}

const simplified = `{"k": "软件"}`

type Arrival = before_saving | after_saving | before_a_hangup

test "my choice of no parent stays when zh arrives" with scenarios {
  (has_saved_parent, arrival) = (each(true, false), each(Arrival.all))
  with_software("zh-TW", () => {
    if has_saved_parent {
      write_file("app/.stale.json", `{"source": "en", "parents": {"zh-TW": "en"}}`)
    }

    editor = start()
    press(editor, right + "p" + up + enter, "unsaved")
    if arrival is :after_saving { press(editor, "s", "Saved") }
    write_file("app/zh.json", simplified)
    if arrival is :before_a_hangup {
      hang_up(editor)
    } else {
      press(editor, "sh", "Wrote outbox/zh-TW.po (1 message).")
      expect row(editor, "k") == "Software ! 软件 ✗ Software"
    }

    again = start()
    press(again, right + right + "h", "Wrote outbox/zh-TW.po (1 message).")
    expect shows_all(again, ["k · zh-TW · missing"]) and not screen(again).contains("→")
    expect read_file("app/unsaved.txt") is none
  })
}

test "my choice of zh stays when zh-Hant arrives" with scenarios {
  with_software("zh-Hant-TW", () => {
    write_file("app/zh.json", simplified)
    editor = start()
    press(editor, right + right + "p" + enter + "s", "Saved")
    write_file("app/zh-Hant.json", `{"k": "軟體"}`)
    press(editor, "r", "Reloaded")
    expect shows_all(editor, ["It comes from zh."])
  })
}

test "a language for which I've never chosen follows its name" with scenarios {
  with_software("zh-TW", () => {
    editor = start()
    press(editor, append("!"), "unsaved")
    write_file("app/zh.json", simplified)
    if each(false, true) { press(editor, "s", "zh-TW→zh") } else { hang_up(editor) }
    expect shows_all(start(), ["zh-TW→zh"]) and read_file("app/unsaved.txt") is none
  })
}

test "choosing what the name implies is one step for undo, even past a save" with scenarios {
  with_software("zh-TW", () => {
    editor = start()
    press(editor, right + ("p" + enter).repeat(2), "unsaved")
    press(editor, "sp" + enter + "h", "Wrote")
    expect not screen(editor).contains("unsaved")
    press(editor, "u", "unsaved")
    press(editor, "u", "nothing to undo")
    write_file("app/zh.json", simplified)
    press(editor, "s", "zh-TW→zh")
  })
}
