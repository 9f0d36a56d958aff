// A Session runs the view with no terminal.
import file_details
import io
import json
import system { FakeDisk }
import extra/tui { Frame }
import ./app { Dialog, on_disk, open_app, put_on_disk }
import ./catalog { Approval }
import ./contents { Contents }
import ./intake { Intake }
import ./merge { Conflict }
import ./po
import ./samples { fr, fr_ca, shop, shop_contents }
import ./storage { Reading }
import /test/keys {
  append, backspace, clear_line, ctrl_c, down, enter, escape, left, page_down, retype, right, up,
}

with Fs, Disk, FileInfo, FileControl = FakeDisk.new()

pub type Editor { pub app: App, session: ui.Session }

fn Editor.new(loaded: Contents = shop_contents(), size: (Int, Int) = (100, 24)) -> Editor {
  Editor { app: App.new(Reading.new(loaded)), session: ui.Session.new(size, grid.theme) }
}

fn Editor.frame(edit self) -> Frame {
  @session.render((edit provider) => with ui.View = edit provider { show(edit @app, "app") })
}

// Types the keys, and returns the screen with each run of spaces made into one.
pub fn Editor.press(edit self, keys: Str) -> Text {
  @session.send_keys(keys)
  @frame().text().lines().map(line => line.words().list().join(" ")).join("\n")
}

fn screen_after(keys: Str) -> Text {
  var editor = Editor.new()
  editor.press(keys)
}

pub fn open_folder() -> Editor {
  Editor { app: open_app(), session: ui.Session.new((100, 24), grid.theme) }
}

pub fn open_saved_shop() -> Editor {
  put_on_disk(shop_contents())
  open_folder()
}

pub fn send_back(name: Str, answers: [(Str, Str, Str)]) {
  entries = answers.map(((key, wording, text)) => po.Entry { key, wording, text })
  io.make_folders("app/inbox")
  io.save("app/inbox/{name}.po", po.write(name, entries))
}

// There's one of each outcome for French.
pub const mixed_answers: [(Str, Str, Str)] = [
  ("old", "Old", "Vieux"),
  ("quit", "Exit", "Sortir"),
  ("cart", "Add to basket", "Au panier"),
  ("hello", "Hello", "Salut"),
]

test "each cell shows its mark and what users see" {
  expect screen_after("").lines()[1..5] == [
    "key en (source) de (3) fr (2) fr-CA→fr (2)",
    "cart Add to cart ✗ Add to cart ! Au panier ↑! Au panier",
    "hello Hello ! Hallo ✓ Bonjour ✓ Allô",
    "quit Quit ✗ Quit ✗ Quit ✗ Quit",
  ]
}

test "an empty text and a line break can be seen" {
  var loaded = shop_contents()
  loaded.messages["en"]["quit"] = "Quit\nnow"
  loaded.messages["de"]["quit"] = ""
  var editor = Editor.new(loaded)
  expect editor.press("").contains("quit Quit↵now ! (empty) ✗ Quit↵now")
}

test "the arrows move the selected cell, and stop at the edges" {
  var editor = Editor.new()
  _ = editor.press(left + down + right.repeat(9) + left)
  expect ui.highlighted_text(editor.frame()).trim() == "✓ Bonjour"
}

test "a narrow screen keeps the source beside the selected language" {
  var editor = Editor.new(size: (60, 24))
  expect editor.press("").contains("key en (source) de (3) ›\n")
  expect editor.press(right + right).contains("key en (source) ‹ fr (2) ›\n")
}

test "selecting an outdated cell shows the words that changed in the source" {
  expect not screen_after("").contains("basket")
  screen = screen_after(right + right)
  expect screen.contains("cart · fr · outdated")
  expect screen.contains(`Changes Add to [-basket-]{+cart+}`)
}

test "the words that changed are shown even at the end of a long message" {
  terms = "You agree to each of these terms. ".repeat(8)
  var loaded = shop_contents()
  loaded.record.approvals["fr"]["cart"].source = "{terms}Return it within 14 days."
  loaded.messages["en"]["cart"] = "{terms}Return it within 30 days."
  var editor = Editor.new(loaded, size: (80, 24))
  expect editor.press(right + right).contains(`[-14-]{+30+}`)
}

type WordCount = Int where 0 <= it <= 80

fn filler(count: WordCount) -> Text { List.filled_by(count, n => "word{n} ").join("") }

test "a few changed words are all shown, wherever they are and whatever else the panel has" (
  gaps: [WordCount; 4],
  translation: WordCount,
  is_edited: Bool,
  is_inherited: Bool,
) {
  var loaded = shop_contents(), approved = filler(gaps[0]), today = filler(gaps[0])
  for n in 1..gaps.size {
    approved += "old{n} and so {filler(gaps[n])}"
    today += "new{n} and so {filler(gaps[n])}"
  }

  loaded.messages["en"]["cart"] = today
  loaded.messages["fr"]["cart"] = filler(translation) + if is_edited { "!" } else { "" }
  loaded.record.approvals["fr"]["cart"] = Approval { source: approved, text: filler(translation) }
  var editor = Editor.new(loaded, size: (80, 24))
  screen = editor.press(right.repeat(if is_inherited { fr_ca } else { fr }))
  for n in 1..gaps.size { expect screen.contains("[-old{n}-]\{+new{n}+}") }
}

test "an inherited cell says where it comes from, and what changed there" {
  screen = screen_after(right.repeat(3))
  expect screen.contains("It comes from fr.") and screen.contains("Fallbacks fr-CA → fr")
  expect screen.contains(`[-basket-]{+cart+}`)
}

test "a source cell sums up its translations" {
  expect screen_after(down).contains("outdated: de current: fr fr-CA")
}

test "v shows a message that's too long for the panel" {
  var loaded = shop_contents()
  loaded.messages["en"]["cart"] = "word ".repeat(600) + "finally"
  var editor = Editor.new(loaded)
  expect not editor.press("").contains("finally")
  expect editor.press("v" + page_down.repeat(3)).contains("finally")
}

test "rewording the source outdates its translations, and typing it back restores them" {
  var editor = Editor.new()
  expect editor.press(down + append("!")).contains("hello Hello! ! Hallo ! Bonjour ! Allô")
  expect editor.press(enter + backspace + enter).contains("hello Hello ! Hallo ✓ Bonjour ✓ Allô")
}

test "a missing cell starts empty, and what's typed reaches the children" {
  var editor = Editor.new()
  expect editor.press(down + down + right + right + enter + enter)
    .contains("Users would see nothing.")
  expect editor.press("Quitter" + enter).contains("quit Quit ✗ Quit ✓ Quitter ↑ Quitter")
}

test "Esc drops what was typed" {
  var editor = Editor.new()
  _ = editor.press(enter + "qax")
  expect not editor.press(escape).contains("qax") and editor.app.catalog() == shop()
}

test "an inherited cell becomes the region's own only if its text is changed" {
  var editor = Editor.new()
  expect editor.press(right.repeat(3) + "a").contains("no text of its own")
  expect editor.press(enter + enter).contains("never saved as a language's own")
  expect editor.app.catalog() == shop()
  expect editor.press(clear_line + "Au chariot" + enter).contains("! Au panier ✓ Au chariot")
  expect editor.press("x").contains("! Au panier ↑! Au panier")
}

test "a refusal can be seen even when the message is too long for the box" {
  var loaded = shop_contents()
  loaded.messages["en"]["cart"] = "You agree to each of these terms. ".repeat(20)
  var editor = Editor.new(loaded, size: (80, 24))
  expect editor.press(right.repeat(3) + enter + enter).contains("never saved as a language's own")
}

test "a long source can be paged through while its translation is typed" {
  var loaded = shop_contents()
  loaded.messages["en"]["quit"] = "word ".repeat(600) + "finally"
  var editor = Editor.new(loaded)
  expect not editor.press(down + down + right + enter + "Be").contains("finally")
  screen = editor.press(page_down.repeat(2) + "enden")
  expect screen.contains("finally") and screen.contains("Beenden")
}

test "editing keeps a message's line breaks, tabs and outer spaces" {
  text = each(" a\tb \n\nc\n", "a\r\nb", "a\u{a0}\u{200f}b\x07")
  var loaded = shop_contents()
  loaded.messages["fr"]["cart"] = text
  var editor = Editor.new(loaded)
  _ = editor.press(right + right + append("!"))
  expect editor.app.catalog().own_text(fr, "cart") == text + "!"
}

test "a approves a cell, and u goes back to it and undoes that" {
  var editor = Editor.new()
  expect editor.press(right + right + "a").contains("✓ Au panier ↑ Au panier")
  expect editor.press(down + left + "u").contains("Undid a change to cart in fr.")
  expect ui.highlighted_text(editor.frame()).trim() == "! Au panier"
  expect editor.press("u").contains("nothing to undo")
}

test "A asks before it approves a language for the first time" {
  var editor = Editor.new()
  expect editor.press(right + "A").contains("1 translation has never been approved.")
  expect editor.press("y").contains("✓ Hallo")
  expect editor.press("A").contains("nothing that awaits")
}

test "q asks first only while there's something unsaved" {
  var editor = Editor.new()
  expect editor.press(right + right + "a").contains("● unsaved")
  expect editor.press(each("q", ctrl_c)).contains("aren't saved") and not editor.session.has_quit()
  _ = editor.press(escape)
  expect not editor.press("uq").contains("unsaved") and editor.session.has_quit()
}

test "a save that fails says why, and doesn't quit" {
  Fs.write_file("app/en.json", "oops")
  var editor = Editor.new()
  screen = editor.press(right + right + "aqs")
  expect screen.contains("Can't save: en.json, line 1") and screen.contains("● unsaved")
  expect not editor.session.has_quit()
}

test "p changes where a language's users get their text" {
  var editor = Editor.new()
  screen = editor.press(right.repeat(3) + "p" + up + up + enter)
  expect screen.contains("fr-CA→en") and screen.contains("! Au panier ↑ Add to cart")
  expect editor.press("p" + up + enter).contains("! Au panier ✗ Add to cart")
  expect editor.press("uu").contains("fr-CA→fr") and editor.app.is_saved()
}

test "a circular chain is refused, and spelled out" {
  var editor = Editor.new()
  screen = editor.press(right + right + "p" + down.repeat(4) + enter)
  expect screen.contains("circle: fr → fr-CA → fr") and editor.app.catalog() == shop()
}

test "a long list of parents leaves room for the refusal and the keys" {
  var loaded = shop_contents()
  for n in 0..7 { loaded.messages["de-{n}"] = Map() }
  var editor = Editor.new(loaded, size: (80, 16))
  screen = editor.press(right + "p" + down.repeat(3) + enter)
  expect screen.contains("circle: de → de-0 → de")
    and screen.contains("│ enter choose escape close")
}

test "n skips what's current, wraps around, and says when the language is done" {
  var editor = Editor.new()
  expect editor.press(right + right + "n").contains("quit · fr · missing")
  expect editor.press(append("Quitter") + "n").contains("cart · fr · outdated")
  screen = editor.press("an")
  expect screen.contains("Nothing here is outdated") and screen.contains("de (3) fr fr-CA→fr\n")
}

test "a search looks in every language, and Esc keeps the selected message" {
  var editor = Editor.new()
  screen = editor.press("/ALLÔ" + enter)
  expect screen.contains("1 message with") and not screen.contains("cart")
  restored = editor.press(escape)
  expect restored.contains("Add to cart") and restored.contains("hello · en · source")
}

test "undo brings back a row that the search hides" {
  expect screen_after(append("!") + "/nothing" + enter).contains("Nothing matches.")
  expect screen_after(append("!") + "/nothing" + enter + "u").contains("cart · en · source")
}

test "? lists the keys" {
  expect screen_after("?").contains("p choose this language's parent")
  var editor = Editor.new(size: (80, 24))
  screen = editor.press("?")
  expect screen.contains("f fill in what's missing from messages with the same source")
  expect screen.contains("│ q quit") and screen.contains("the size of its worklist.")
}

type Rows = Int where 16 <= it <= 50

test "whatever a box holds, its warning and its keys can be seen" (words: WordCount, rows: Rows) {
  var loaded = shop_contents()
  loaded.messages["en"]["cart"] = filler(words).repeat(5)
  for n in 0..words { loaded.messages["de-{n}"] = Map() }
  listed = Set.of(List.filled_by(words * 5, n => Conflict.message("fr", "key{n}")))
  var editor = Editor.new(loaded, size: (80, rows))
  answers = List.filled_by(words, n => po.Entry { key: "key{n}", wording: "", text: filler(words) })
  intake = Intake.new(1, answers, false)
  editor.app.move_right()
  editor.app.draft = "first line\nlast line"
  editor.app.dialog = each<Dialog>(
    :details("cart"),
    :write("cart"),
    :adopt(1),
    :parent(none),
    :conflicts(listed, :save),
    :take_back(Frozen.of(intake), Frozen.of(intake.preview(editor.app.catalog()))),
    :search,
    :help,
    :quit,
  )
  _ = editor.frame()
  editor.app.warn("Something went wrong.")

  // The keys are also listed in the screen's last row, which the box may cover.
  lines = editor.frame().text().lines().filter(line => line.contains("│")).join("\n")
  expect lines.contains("Something went wrong.") and lines.contains("escape close")
  if editor.app.dialog is some(:write(_)) {
    expect lines.contains("first line") and lines.contains("last line")
  }
}

test "no keys crash the editor, at any size" (choices: List<u8>, columns: u8, rows: u8) {
  for name, messages in shop_contents().messages {
    Fs.write_file("app/{name}.json", json.encode(messages))
    send_back(name, mixed_answers)
  }

  var editor = Editor.new(size: (columns, Int(rows) % 40))
  _ = editor.frame()
  for choice in choices.first_items(40) {
    events = editor.session.active_events() + [:key(:char('z'), :plain), :key(:enter, :plain)]
    editor.session.send_event(events[choice % events.size])
    _ = editor.frame()
    expect editor.app.key() is not none or editor.app.rows.value.is_empty()
  }
}

test "a source with no messages and no translations can be opened" {
  var loaded = shop_contents()
  loaded.messages = Map.of_pairs([("en", Map<Text, Text>())])
  var editor = Editor.new(loaded)
  expect editor.press(right + "n" + enter + "axvAfphiu").contains("The source has no messages.")
}

test "a reload that fails says why, and keeps the table" {
  Fs.write_file("app/en.json", "oops")
  screen = screen_after("r")
  expect screen.contains("Can't reload: en.json, line 1") and screen.contains("Au panier")
}

test "Ctrl-C in a dialog only closes it" {
  var editor = Editor.new()
  expect not editor.press(enter + "draft" + ctrl_c).contains("draft")
    and not editor.session.has_quit()
}

test "h hands out the table as it stands, and replaces the last file" {
  var editor = open_saved_shop()
  expect editor.press(right + right + "h").contains("Wrote outbox/fr.po (2 messages).")
  screen = editor.press("ah")
  expect screen.contains("Wrote outbox/fr.po (1 message).") and screen.contains("● unsaved")
  expect not io.read_text("app/outbox/fr.po").contains("cart")
  expect on_disk() == shop()
}

test "h doesn't write through a link, and says how far it got" {
  var editor = open_saved_shop()
  before = io.read("app/fr.json")
  io.make_folders("app/outbox")
  file_details.make_symlink("../fr.json", "app/outbox/fr.po")
  screen = editor.press("h").replace("\n", " ")
  expect screen.contains("Can't hand out: app/outbox/fr.po")
  expect screen.contains("Wrote outbox/de.po (3 messages).") and io.read("app/fr.json") == before
}

test "h says so if there's nobody to hand work to" {
  var loaded = shop_contents()
  loaded.messages.retain((name, _) => name == "en")
  var editor = Editor.new(loaded)
  expect editor.press("h").contains("Wrote nothing, as there are no other languages.")
}

test "i counts the answers, and lists the clashes and those that are skipped or late" {
  send_back("fr", mixed_answers)
  screen = screen_after(right + right + "i")
  lines = [
    "1 to take, 1 clash, 1 unchanged, 1 skipped",
    "hello: clash",
    "Mine Bonjour",
    "Theirs Salut",
    "old: skipped, as the source has no such key",
    "quit: late, will be taken as outdated",
    "Made from Exit",
    "cart: late, unchanged",
    "m keep mine t take theirs escape close",
  ]

  places = lines.filter_map(line => screen.find_bytes("│ {line} │"))
  expect places.size == lines.size and places.is_sorted()
}

test "with a clash y does nothing, and Esc changes nothing" {
  send_back("fr", mixed_answers)
  var editor = Editor.new()
  expect editor.press(right + right + "iy").contains("hello: clash")
  expect not editor.press(escape).contains("clash")
  expect editor.app.catalog() == shop() and editor.app.is_saved()
}

test "keeping mine when there are only clashes leaves nothing to save or to undo" {
  send_back("fr", [("hello", "Hello", "Salut")])
  var editor = Editor.new()
  expect not editor.press(right + right + "i").contains("nothing to take")
  expect editor.press("m").contains("Took 0 answers.") and editor.app.is_saved()
  expect editor.press("u").contains("nothing to undo")
}

test "what's taken is what the box showed, even if the file changes while it's open" {
  send_back("fr", [("quit", "Quit", "Quitter")])
  var editor = Editor.new()
  _ = editor.press(right + right + "i")
  send_back("fr", mixed_answers)
  expect editor.press("y").contains("✓ Quitter")
    and editor.app.catalog().shown(fr, "hello") == "Bonjour"
  expect editor.press(left + "u").contains("Undid taking the answers for fr.")
  expect editor.app.column == fr and editor.app.catalog() == shop()
}

test "the list scrolls to the end of a long text, and to the last of many answers" {
  var entries: List<po.Entry> = [
    po.Entry { key: "hello", wording: "Hello", text: "mot ".repeat(600) + "enfin" },
  ]
  for n in 0..100 {
    entries.push(po.Entry { key: "old{n}", wording: "Old", text: "Vieux" })
  }

  Fs.write_file("app/inbox/fr.po", po.write("fr", entries))
  var editor = Editor.new()
  expect not editor.press(right + right + "i").contains("enfin")
  expect editor.press(page_down + down.repeat(5)).contains("enfin")
  screen = editor.press(page_down.repeat(20))
  expect screen.contains("old99: skipped") and screen.contains("│ m keep mine")
}

test "i says why it does nothing" {
  send_back("en", mixed_answers)
  Fs.write_file("app/inbox/fr.po", "\nmsgid")
  (column, reason) = each(
    (0, "The source language has no answers to take back."),
    (1, "Can't take back: there's no inbox/de.po"),
    (2, "Can't take back: inbox/fr.po, line 2: msgid needs a quoted string"),
  )
  var editor = Editor.new()
  expect editor.press(right.repeat(column) + "i").contains(reason) and editor.app.dialog is none
}

// Rewords quit so that it's hello's twin.
const make_twins = down + down + retype("Hello")

test "f fills a message even if no row is shown, and u goes back to that language" {
  var editor = Editor.new()
  screen = editor.press(make_twins + right + right + "/nothing" + enter + "f")
  expect screen.lines().has("Filled 1 message, and left 0 whose twins disagree.")
  expect screen.contains("de (3) fr (1) fr-CA→fr (1)") and editor.app.dialog is none
  expect editor.press(escape).contains("quit Hello ✗ Hello ✓ Bonjour ↑ Bonjour")
  expect editor.press(left + "u").contains("Undid filling in fr.")
  expect editor.app.column == fr and editor.app.catalog().status(fr, "quit") == :missing
}

test "f says that a twin is outdated, and fills from it once it's approved" {
  var editor = Editor.new()
  screen = editor.press(make_twins + right + "f").replace("\n", " ")
  expect screen.contains("Filled 0 messages") and screen.contains("quit · de · missing")
  expect screen.contains("Also left 1 whose twins are outdated or inherited.")
  expect editor.press("Ayf").contains("quit Hello ✓ Hallo")
}

test "f doesn't make a late answer current under another key" {
  send_back("de", [("hello", "Goodbye", "Tschüss")])
  screen = screen_after(make_twins + right + "itf")
  expect screen.contains("hello Hello ! Tschüss") and screen.contains("quit · de · missing")
}

test "f fills a region from its own text, and never from one that it inherits" {
  var editor = Editor.new()
  expect editor.press(make_twins + right.repeat(3) + "f").contains("✗ Hello ✗ Hello ✓ Allô")
  screen = editor.press("u" + up + "xf")
  expect screen.contains("↑ Bonjour") and screen.contains("quit Hello ✗ Hello ✗ Hello ✗ Hello")
}
