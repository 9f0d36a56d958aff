// Types into the built program, PROGRAM, on a terminal of its own, with 20,000 messages in each of
// 21 languages.
import exec
import io
import json
import net
import extra/tui
import ./driver { press, start, wait_for_end }
import ./keys { append, down, end, enter, left, right }

const message_count = 20_000
const a_few_seconds = 5s
const languages: List<Text> = ["de", "es", "fr", "it", "ja", "ko", "nl", "pt", "sv", "zh"]

fn write_language(name: Str, every_nth: Size) {
  require every_nth > 0

  var messages = Map<Text, Text>()
  for number in 0..message_count by every_nth {
    messages["message.{number}"] = "{name} {number}, and enough words for a real message"
  }

  io.save("app/{name}.json", json.encode(messages))
}

fn edit_and_save() {
  child = start()
  terminal = Exec.stream(child, :input) else panic("it has no terminal")
  var screen = tui.Pane.new(100, 24, 0)
  press(terminal, edit screen, "", "de (20000)")
  press(terminal, edit screen, right + "Ay", "✓ de 0")
  press(terminal, edit screen, left + end, "message.19999 · en")
  press(terminal, edit screen, append("!") + right, `message{+!+}`)
  press(terminal, edit screen, "a", "de · current")
  press(terminal, edit screen, "u", "de · outdated")
  press(terminal, edit screen, "/zh 19999" + enter, "1 message with")
  press(terminal, edit screen, "s", "Saved")
  terminal.add("q".bytes)
  if not wait_for_end(child, terminal) is :exited(0) { panic("it didn't end cleanly") }
  if not io.read_text("app/worklists/de.txt").contains("To review (1)") { panic("wrong worklist") }
}

// The last save has to wait for the lock, which takes longer than a signal's grace period. The
// simulated machine in src/main.tests doesn't enforce that period.
fn stop_while_the_folder_is_locked() {
  child = start()
  terminal = Exec.stream(child, :input) else panic("it has no terminal")
  var screen = tui.Pane.new(100, 24, 0)
  press(terminal, edit screen, "", "en (source)")
  press(terminal, edit screen, right + append(", rescued"), "unsaved")
  _lock = io.lock("app/")
  if Exec.signal(child, :term, false) is not :done { panic("it can't be signaled") }
  if not wait_for_end(child, terminal) is :killed(15) { panic("it didn't end by the signal") }
  if not io.read_text("app/de.json").contains("rescued") { panic("the change was lost") }
}

// The file is put back whole, and a hangup then keeps the text that's in the edit box.
fn restore_a_deleted_file() {
  child = start()
  terminal = Exec.stream(child, :input) else panic("it has no terminal")
  var screen = tui.Pane.new(100, 24, 0)
  press(terminal, edit screen, "", "en (source)")
  press(terminal, edit screen, right + append(", restored"), "unsaved")
  expected = io.read_text("app/de.json").replace("rescued", "rescued, restored")
  io.remove("app/de.json")
  press(terminal, edit screen, "s", "de.json (deleted)")
  press(terminal, edit screen, "m", "Saved")
  if io.read_text("app/de.json") != expected { panic("the file wasn't put back as it was") }

  press(terminal, edit screen, down + append("x") + down + enter + ", half typed", "half typed")
  io.remove("app/de.json")
  if Exec.signal(child, :hup, false) is not :done { panic("it can't be signaled") }
  if not wait_for_end(child, terminal) is :killed(1) { panic("it didn't end by the signal") }
  unsaved = io.read_text("app/unsaved.txt")
  if unsaved.lines().size != 2
      or not unsaved.contains("messagex")
      or not unsaved.contains("half typed") {
    panic("unsaved.txt has {unsaved}")
  }
}

fn press_promptly(terminal: net.Conn, edit screen: tui.Pane, keys: Str, text: Str) {
  started = Clock.monotonic()
  press(terminal, edit screen, keys, text)
  if Clock.monotonic() - started > a_few_seconds { panic("it was slow to show {text}") }
}

fn answer_everything(text: Str) {
  (_, entries) = io.read_text("app/outbox/de.po").cut_text("\n\n")
  file = (entries else panic("it has only a header")).replace(`msgstr ""`, "msgstr \"{text}\"")
  io.save("app/inbox/de.po", file)
}

// Every message is missing at first. In the second file, every answer is a clash.
fn hand_out_and_take_back() {
  io.save("app/de.json", `{}`)
  io.make_folders("app/inbox")
  child = start()
  terminal = Exec.stream(child, :input) else panic("it has no terminal")
  var screen = tui.Pane.new(100, 24, 0)
  press(terminal, edit screen, "", "en (source)")
  press(terminal, edit screen, "h", "outbox/zh-XX.po")
  press_promptly(terminal, edit screen, right + "h", "Wrote outbox/de.po (20,000 messages).")

  answer_everything("erste")
  press_promptly(terminal, edit screen, "i", "20,000 to take")
  press_promptly(terminal, edit screen, "y", "✓ erste")
  press_promptly(terminal, edit screen, "u", "de (20000)")
  press(terminal, edit screen, "iys", "Saved")

  answer_everything("zweite")
  press_promptly(terminal, edit screen, "i", "20,000 clashes")
  press_promptly(terminal, edit screen, end, "message.19999: clash")
  press_promptly(terminal, edit screen, "t", "✓ zweite")
  if Exec.signal(child, :hup, false) is not :done { panic("it can't be signaled") }
  if not wait_for_end(child, terminal) is :killed(1) { panic("it didn't end by the signal") }
  if io.read_text("app/de.json").count("zweite") != message_count { panic("answers were lost") }
}

// The source has this many wordings, and German has the first half of its messages.
fn fill_from_twins(wording_count: Size) {
  require wording_count > 0

  var english = Map<Text, Text>(), german = Map<Text, Text>()
  for number in 0..message_count {
    english["twin.{number}"] = "en {number % wording_count}, and enough words for a real message"
    german["twin.{number}"] = "de {number % wording_count}, and enough words for a real message"
  }

  first_half = Set.of(german.keys().first_items(message_count / 2))
  io.save("app/en.json", json.encode(english))
  io.save("app/de.json", json.encode(german.filter((key, _) => first_half.has(key))))
  io.remove("app/.stale.json")

  child = start()
  terminal = Exec.stream(child, :input) else panic("it has no terminal")
  var screen = tui.Pane.new(100, 24, 0)
  press(terminal, edit screen, "", "en (source)")
  press(terminal, edit screen, right + "Ay", "de (10000)")
  press_promptly(terminal, edit screen, "f", "Filled 10,000 messages, and left 0")
  press_promptly(terminal, edit screen, "u", "de (10000)")
  press_promptly(terminal, edit screen, "fs", "Saved")
  terminal.add("q".bytes)
  if not wait_for_end(child, terminal) is :exited(0) { panic("it didn't end cleanly") }
  if json.decode<Map<Text, Text>>(io.read("app/de.json")) != german { panic("wrong texts") }
}

fn main() {
  io.make_folders("app")
  write_language("en", 1)
  for name in languages {
    write_language(name, 1)
    write_language("{name}-XX", 10)
  }

  edit_and_save()
  stop_while_the_folder_is_locked()
  restore_a_deleted_file()
  hand_out_and_take_back()
  fill_from_twins(message_count / 2)
  fill_from_twins(1)
}
