// Stops the built program while its terminal is frozen, which the simulated machine can't show.
import io
import json
import tasks
import ./keys { page_down }
import ./stopping {
  Stop, empty_the_folder, expect_current, numbered, start_with_unsaved_text, stops,
}

// Its rows all differ, so that a few pages fill the terminal's buffer.
fn write_wordy_folder() {
  empty_the_folder()
  io.save("app/en.json", json.encode(numbered(3000, n => "Hi {n * 7919} ".repeat(5))))
  io.save("app/de.json", `{"k0": "Hallo"}`)
}

fn stop_while_frozen(stop: Stop) {
  write_wordy_folder()
  editor = start_with_unsaved_text(160, 40)

  // Keys that come together are drawn as one frame.
  for _ in 0..20 {
    editor.type_keys(page_down)
    _ = tasks.sleep(20ms)
  }

  stop.apply(editor, is_frozen: true)
  expect_current("de", "HalloZ")
}

fn main() {
  for stop in stops { stop_while_frozen(stop) }
}
