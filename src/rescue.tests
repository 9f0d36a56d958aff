import json
import system { FakeDisk }
import ./app { choose_parent, go_to, on_disk, open_app, put_on_disk, type_in }
import ./merge { Conflict }
import ./samples { de, fr, fr_ca, shop_contents }
import ./sync { Decision }
import ./worklist

with Fs, Disk, FileInfo, FileControl = FakeDisk.new()

// Saves the sample shop, opens it, and types a German text that isn't saved.
fn start() -> App {
  put_on_disk(shop_contents())
  var app = open_app()
  type_in(edit app, de, "quit", "Beenden")
  app
}

fn change_record(change: fn(edit contents.Record)) {
  var reading = storage.load("app", none)
  var record = copy reading.contents.record
  change(edit record)
  reading.write_record("app", record)
}

test "with nothing in the way, everything is saved" {
  app = start()
  expect run(app, "app").is_empty() and on_disk() == app.catalog()
  expect not io.read_text("app/worklists/de.txt").contains("quit")
}

test "a conflict loses only that message" {
  var app = start()
  type_in(edit app, fr, "cart", "Dans le chariot")
  Fs.write_file("app/fr.json", `{"cart": "Acheter"}`)
  expect run(app, "app") == ["cart in fr, which was changed in the files too"]
  expect on_disk().status(de, "quit") == :current and on_disk().shown(fr, "cart") == "Acheter"
  expect on_disk().approval(fr, "cart")?.source == "Add to basket"
}

test "a damaged file is left as it is, and the text in another is saved" {
  app = start()
  path: Path = each("app/fr.json", "app/en.json", "app/.stale.json", "app/ja.json")
  sound = io.read_text(path) catch io.Error { reason: :missing, .. } { `{}` }
  io.save(path, "<<<<<<<")
  _ = run(app, "app")
  expect io.read_text(path) == "<<<<<<<"

  io.save(path, sound)
  expect on_disk().own_text(de, "quit") == "Beenden"
  expect (on_disk().status(de, "quit") == :current) == (path.display() != "app/.stale.json")
}

test "of my changes to a language whose file is damaged, only the texts are lost" {
  var app = start()
  type_in(edit app, fr, "hello", "Salut")
  app.approve("cart")
  sound = io.read_text("app/fr.json")
  io.save("app/fr.json", "<<<<<<<")
  report = run(app, "app")
  expect report.size == 1 and report[0].starts_with("the texts in fr: fr.json, line 1")

  io.save("app/fr.json", sound)
  expect on_disk().status(fr, "cart") == :current and on_disk().status(fr, "hello") == :current
}

test "an approval that can't be saved doesn't take its message off the worklist" {
  var app = start()
  go_to(edit app, fr)
  app.approve("cart")
  io.save("app/.stale.json", "<<<<<<<")
  expect run(app, "app").size == 1 and io.read_text("app/worklists/fr.txt").contains(`"cart"`)
}

test "a parent that makes a circle with theirs is dropped, and the rest is saved" {
  var app = start()
  choose_parent(edit app, de, fr)
  choose_parent(edit app, fr_ca, none)
  change_record((edit record) => record.parents["fr"] = "de")
  expect run(app, "app") == ["the parent of de, which would be circular or has no file"]
  expect on_disk().fallbacks.chains == [[0], [de], [fr, de], [fr_ca]]
  expect on_disk().status(de, "quit") == :current
}

test "a parent whose file has gone is dropped, and the rest is saved" {
  var app = start()
  choose_parent(edit app, de, fr)
  io.remove("app/fr.json")
  expect run(app, "app").size == 1
  expect on_disk().fallbacks.parent(de) is none and on_disk().status(de, "quit") == :current
}

test "a parent is kept if the circle that it leads into is all theirs" {
  var app = start()
  choose_parent(edit app, de, fr)
  change_record((edit record) => record.parents["fr"] = "fr-CA")
  _ = run(app, "app")
  expect storage.load("app", none).contents.record.parents.get("de") == some("fr")
}

test "parents that are only sound together are all saved" {
  var app = start()
  choose_parent(edit app, fr_ca, none)
  choose_parent(edit app, fr, fr_ca)
  expect run(app, "app").is_empty() and on_disk() == app.catalog()
}

test "the text is saved even if they've left the folder so that it can't be loaded" {
  app = start()
  match each(0..4) {
    0 => io.remove("app/en.json")
    1 => change_record((edit record) => record.source = "fr")
    2 => change_record((edit record) => record.parents["fr"] = "fr-CA")
    else => change_record((edit record) => record.parents["de"] = "es")
  }

  expect run(app, "app").size == 1 and io.read_text("app/de.json").contains("Beenden")
}

test "everything is saved even if another program won't let go of the folder" {
  app = start()
  _lock = io.lock("app/")
  expect run(app, "app").is_empty() and on_disk() == app.catalog()
}

test "whichever write fails, the other files are saved" {
  var app = start()
  type_in(edit app, fr, "quit", "Quitter")
  Fs.failing_changes = [each(0..40)]
  report = run(app, "app")
  Fs.failing_changes = []

  expect report.size <= 1
  for (language, text) in [(de, "Beenden"), (fr, "Quitter")] {
    expect on_disk().own_text(language, "quit") == text
      or report.any(line => line.starts_with("the texts in {on_disk().name(language)}:"))
  }
}

test "whichever write fails, the worklists are those of the files, or are reported as lost" {
  var app = start()
  type_in(edit app, fr, "quit", "Quitter")
  app.approve("cart")
  choose_parent(edit app, de, fr)
  Fs.failing_changes = [each(0..60)]
  report = run(app, "app")
  Fs.failing_changes = []

  if report.any(line => line.starts_with("the worklists:")) { return }
  for language in [de, fr, fr_ca] {
    expect io.read_text("app/worklists/{on_disk().name(language)}.txt")
      == worklist.text(on_disk(), language)
  }
}

test "whichever write fails, a parent isn't saved without its file" {
  var app = start()
  choose_parent(edit app, fr, de)
  io.remove("app/de.json")
  Fs.failing_changes = [each(0..40)]
  _ = run(app, "app")
  Fs.failing_changes = []
  expect on_disk() succeeds
}

fn unsaved_lines() -> List<Text> {
  text = io.read_text("app/unsaved.txt") catch io.Error { reason: :missing, .. } { "" }
  text.lines().map(line => copy line)
}

type Position = Int where 0 <= it <= 3
type Name = cart | hello | quit

type Mishap =
  | change(Position, Name)
  | delete(Position)
  | damage(Position)
  | deny(Position)
  | delete_record
  | damage_record
  | fail_to_list

fn Mishap.happen(self, names: [Text]) {
  match self {
    :change(language, key) =>
      Fs.write_file("app/{names[language]}.json", json.object().put(key.name, "theirs").finish())
    :delete(language) => _ = Fs.files.swap_remove("app/{names[language]}.json")
    :damage(language) => Fs.write_file("app/{names[language]}.json", "<<<<<<<")
    :deny(language) => Fs.denied.push("app/{names[language]}.json")
    :delete_record => _ = Fs.files.swap_remove("app/.stale.json")
    :damage_record => Fs.write_file("app/.stale.json", "<<<<<<<")
    :fail_to_list => Fs.list.answer_next(:failed(:denied))
  }
}

fn text_in_file(name: Str, key: Str) -> Text? {
  bytes = try Fs.files.get("app/{name}.json")
  messages = try json.try_decode<Map<Text, Text>>(bytes.utf8_lossy())
  messages.get(key)
}

test "whatever has happened to the files, each unsaved text is in its file or else in unsaved.txt" (
  edits: List<(Position, Name, Text)>,
  in_box: (Position, Name, Text)?,
  mishaps: List<Mishap>,
) {
  var app = start(), typed = Map<(Int, Name), Text>()
  typed[(de, :quit)] = "Beenden"
  for at, (language, key, text) in edits {
    typed[(language, key)] = "edit {at}: {text}"
    type_in(edit app, language, key.name, typed[(language, key)])
  }

  names = app.catalog().names([0, de, fr, fr_ca])
  var expected = List<Text>()
  if in_box is some((language, key, text)) {
    go_to(edit app, language)
    app.start_writing(key.name)
    app.draft = "in the box: {text}"
    expected.push("\"{key.name}\" in {names[language]}: {json.quote(app.draft)}")
  }

  for mishap in mishaps { mishap.happen(names) }
  _ = run(app, "app")

  for (language, key), text in typed {
    if text_in_file(names[language], key.name) != text {
      expected.push("\"{key.name}\" in {names[language]}: {json.quote(text)}")
    }
  }

  lines = unsaved_lines().filter(line => line.starts_with("The text for "))
  expect lines.size == expected.size
  for entry in expected {
    expect lines.any(line => line.starts_with("The text for {entry} ("))
  }

  if in_box is some((language, key, _)) {
    record = Fs.files.get("app/.stale.json") else []
    expect text_in_file(names[language], key.name) != app.draft
    expect not record.contains(": {json.quote(app.draft)}")
  }
}

test "a dropped removal, approval and parent each get a line" {
  var app = start()
  go_to(edit app, fr)
  app.remove("hello")
  app.approve("cart")
  choose_parent(edit app, de, fr)
  Fs.write_file("app/fr.json", `{"cart": "Au panier", "hello": "Salut"}`)
  change_record((edit record) => {
    record.approvals["fr"]["cart"].source = "Buy"
    record.parents["de"] = "en"
  })

  _ = run(app, "app")
  expect unsaved_lines() == [
    "The parent of de: fr (it was changed in the files too)",
    `The approval of "cart" in fr (it was changed in the files too)`,
    `The removal of "hello" in fr (it was changed in the files too)`,
  ]
}

test "if the record is damaged, the approval of a text that was saved gets a line" {
  var app = start()
  choose_parent(edit app, fr_ca, none)
  io.save("app/.stale.json", "")
  _ = run(app, "app")
  expect unsaved_lines().map(line => copy line.cut_text(" (.stale.json").0)
    == [`The approval of "quit" in de`, "The parent of fr-CA: none"]
}

test "a choice of the parent that the name implies is saved, or else gets a line" {
  var app = start()
  choose_parent(edit app, fr_ca, fr)
  mishap = each<Mishap?>(none, :delete_record, :damage_record, :delete(fr))
  if mishap is some(each) { each.happen(app.catalog().names([0, de, fr, fr_ca])) }
  _ = run(app, "app")
  if mishap is none | some(:delete_record) {
    expect storage.load("app", none).contents.record.parents.get("fr-CA") == some("fr")
    expect unsaved_lines().is_empty()
  } else {
    expect unsaved_lines().any(line => line.starts_with("The parent of fr-CA: fr ("))
  }
}

test "a parent that would be circular, and a removal from a deleted file, each get a line" {
  var app = start()
  choose_parent(edit app, de, fr)
  go_to(edit app, fr_ca)
  app.remove("hello")
  change_record((edit record) => record.parents["fr"] = "de")
  io.remove("app/fr-CA.json")
  _ = run(app, "app")
  expect unsaved_lines() == [
    "The parent of de: fr (it would be circular or has no file)",
    `The removal of "hello" in fr-CA (fr-CA.json was deleted)`,
  ]
}

test "a deleted record stays forgotten, and costs me none of my own changes" {
  var app = start()
  type_in(edit app, fr, "cart", "Dans le chariot")
  io.remove("app/.stale.json")
  expect run(app, "app").is_empty() and not io.exists("app/unsaved.txt")
  expect on_disk().status(fr, "cart") == :current and on_disk().status(fr, "hello") == :outdated
}

test "what unsaved.txt had is kept, even if its last line has no end" {
  app = start()
  io.save("app/unsaved.txt", "My note")
  io.remove("app/de.json")
  _ = run(app, "app")
  expect unsaved_lines()
    == ["My note", `The text for "quit" in de: "Beenden" (de.json was deleted)`]
}

test "if unsaved.txt can't be written either, the report has the text" {
  app = start()
  Fs.free_bytes = 0
  expect run(app, "app").any(line => line.contains(`"quit" in de: "Beenden"`))
}

test "whichever write fails, a file that I kept at a reload is put back, or is in unsaved.txt" {
  var app = start()
  choose_parent(edit app, fr, de)
  io.remove("app/de.json")
  listed = Set.of([Conflict.deleted(:language("de"))])
  expect sync.run(edit app, "app", :reload, Decision { winner: :mine, listed })
  Fs.failing_changes = [each(0..40)]
  _ = run(app, "app")
  Fs.failing_changes = []

  expect on_disk() succeeds
  for (key, text) in [("hello", "Hallo"), ("quit", "Beenden")] {
    expect text_in_file("de", key) == text or unsaved_lines().any(line => line.contains(text))
  }
}

test "whichever call fails, my text is in its file or in unsaved.txt" {
  app = start()
  Fs.failing_calls = [each(0..120)]
  _ = run(app, "app")
  Fs.failing_calls = []
  expect text_in_file("de", "quit") == "Beenden"
    or unsaved_lines().any(line => line.contains("Beenden"))
}
