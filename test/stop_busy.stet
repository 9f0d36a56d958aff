// Stops the built program while it's behind on its keys, which the simulated machine can't show.
import io
import json
import ./keys { append, down, enter }
import ./stopping {
  Approval, Record, Stop, empty_the_folder, expect_current, numbered, start_with_unsaved_text,
  stops,
}

// It has 20,000 messages, which are outdated in each of twenty languages, so each change is slow.
fn write_large_folder() {
  empty_the_folder()
  io.save("app/en.json", json.encode(numbered(20_000, n => "Message number {n}")))
  var record = Record { source: "en" }
  for letter in "abcdefghijklmnopqrst".chars {
    name = "a{letter}"
    io.save("app/{name}.json", json.encode(numbered(20_000, n => "{name} text k{n}")))
    record.approvals[name] =
      numbered(20_000, n => Approval { source: "Old Message number {n}", text: "{name} text k{n}" })
  }

  io.save("app/.stale.json", json.encode(record))
}

fn stop_while_busy(stop: Stop, keys: Str) {
  write_large_folder()
  editor = start_with_unsaved_text(80, 24)
  editor.type_keys(keys)
  stop.apply(editor, is_frozen: false)
  expect_current("aa", "aa text k0Z")
}

fn main() {
  for stop in stops { stop_while_busy(stop, (down + "a").repeat(100)) }

  // Each of these would take minutes to work through. They keep off the row that's checked, since
  // the signal may follow any key, and a removal that isn't undone yet is rightly saved.
  for keys in ["xu", down + append("!"), "/zz" + enter] {
    stop_while_busy(:signal(:term), down + keys.repeat(600))
  }
}
