// Types into the built program, PROGRAM, on a terminal of its own, with 20,000 messages in each of
// 21 languages.
import io
import json
import ./driver { Editor }
import ./keys { append, down, end, enter, left, right }

const message_count = 20_000
const a_few_seconds = 5s
const languages: List<Text> = ["de", "es", "fr", "it", "ja", "ko", "nl", "pt", "sv", "zh"]

fn write_language(name: Str, every_nth: Size) {
  require every_nth > 0

  var messages = Map<Text, Text>()
  for number in 0..message_count by every_nth {
    messages["message.{number}"] = "{name} {number}, and enough words for a real message"
  }

  io.save("app/{name}.json", json.encode(messages))
}

fn edit_and_save() {
  var editor = Editor.start()
  editor.press("", "de (20000)")
  editor.press(right + "Ay", "✓ de 0")
  editor.press(left + end, "message.19999 · en")
  editor.press(append("!") + right, `message{+!+}`)
  editor.press("a", "de · current")
  editor.press("u", "de · outdated")
  editor.press("/zh 19999" + enter, "1 message with")
  editor.press("s", "Saved")
  editor.quit()
  if not io.read_text("app/worklists/de.txt").contains("To review (1)") { panic("wrong worklist") }
}

// The last save has to wait for the lock, which takes longer than a signal's grace period. The
// simulated machine of the scenes doesn't enforce that period.
fn stop_while_the_folder_is_locked() {
  var editor = Editor.start()
  editor.press(right + append(", rescued"), "unsaved")
  _lock = io.lock("app/")
  editor.stop_by(:term)
  if not io.read_text("app/de.json").contains("rescued") { panic("the change was lost") }
}

// The file is put back whole, and a hangup then keeps the text that's in the edit box.
fn restore_a_deleted_file() {
  var editor = Editor.start()
  editor.press(right + append(", restored"), "unsaved")
  expected = io.read_text("app/de.json").replace("rescued", "rescued, restored")
  io.remove("app/de.json")
  editor.press("s", "de.json (deleted)")
  editor.press("m", "Saved")
  if io.read_text("app/de.json") != expected { panic("the file wasn't put back as it was") }

  editor.press(down + append("x") + down + enter + ", half typed", "half typed")
  io.remove("app/de.json")
  editor.stop_by(:hup)
  unsaved = io.read_text("app/unsaved.txt")
  if unsaved.lines().size != 2
      or not unsaved.contains("messagex")
      or not unsaved.contains("half typed") {
    panic("unsaved.txt has {unsaved}")
  }
}

fn press_promptly(edit editor: Editor, keys: Str, text: Str) {
  started = Clock.monotonic()
  editor.press(keys, text)
  if Clock.monotonic() - started > a_few_seconds { panic("it was slow to show {text}") }
}

fn answer_everything(text: Str) {
  (_, entries) = io.read_text("app/outbox/de.po").cut_text("\n\n")
  file = (entries else panic("it has only a header")).replace(`msgstr ""`, "msgstr \"{text}\"")
  io.save("app/inbox/de.po", file)
}

// Every message is missing at first. In the second file, every answer is a clash.
fn hand_out_and_take_back() {
  io.save("app/de.json", `{}`)
  io.make_folders("app/inbox")
  var editor = Editor.start()
  editor.press("h", "outbox/zh-XX.po")
  press_promptly(edit editor, right + "h", "Wrote outbox/de.po (20,000 messages).")

  answer_everything("erste")
  press_promptly(edit editor, "i", "20,000 to take")
  press_promptly(edit editor, "y", "✓ erste")
  press_promptly(edit editor, "u", "de (20000)")
  editor.press("iys", "Saved")

  answer_everything("zweite")
  press_promptly(edit editor, "i", "20,000 clashes")
  press_promptly(edit editor, end, "message.19999: clash")
  press_promptly(edit editor, "t", "✓ zweite")
  editor.stop_by(:hup)
  if io.read_text("app/de.json").count("zweite") != message_count { panic("answers were lost") }
}

// The source has this many wordings, and German has the first half of its messages.
fn fill_from_twins(wording_count: Size) {
  require wording_count > 0

  var english = Map<Text, Text>(), german = Map<Text, Text>()
  for number in 0..message_count {
    english["twin.{number}"] = "en {number % wording_count}, and enough words for a real message"
    german["twin.{number}"] = "de {number % wording_count}, and enough words for a real message"
  }

  first_half = Set.of(german.keys().first_items(message_count / 2))
  io.save("app/en.json", json.encode(english))
  io.save("app/de.json", json.encode(german.filter((key, _) => first_half.has(key))))
  io.remove("app/.stale.json")

  var editor = Editor.start()
  editor.press(right + "Ay", "de (10000)")
  press_promptly(edit editor, "f", "Filled 10,000 messages, and left 0")
  press_promptly(edit editor, "u", "de (10000)")
  press_promptly(edit editor, "fs", "Saved")
  editor.quit()
  if json.decode<Map<Text, Text>>(io.read("app/de.json")) != german { panic("wrong texts") }
}

fn main() {
  io.make_folders("app")
  write_language("en", 1)
  for name in languages {
    write_language(name, 1)
    write_language("{name}-XX", 10)
  }

  edit_and_save()
  stop_while_the_folder_is_locked()
  restore_a_deleted_file()
  hand_out_and_take_back()
  fill_from_twins(message_count / 2)
  fill_from_twins(1)
}
