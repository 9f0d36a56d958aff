// Sessions on a folder that has links. src/scenes/links.tests has those that run the real main.
import system { FakeDisk }
import ./app { on_disk, put_on_disk }
import ./rescue
import ./samples { fr, fr_ca, shop, shop_contents }
import ./view { Editor, mixed_answers, open_folder, open_saved_shop, send_back }
import ./worklist
import /test/keys { append, down, enter, escape, left, right, up }

with Fs, Disk, FileInfo, FileControl = FakeDisk.new()

type Column = Int where 0 <= it <= 3

type Row = Int where 0 <= it <= 2

table Command | keys: Str {
  write       | append("9")
  remove      | "x"
  approve     | "a"
  adopt       | "Ay"
  fill        | "f"
  take_back   | "iyt"
  undo        | "u"
}

fn Editor.run(edit self, column: Column, row: Row, command: Command) {
  _ = @press(left.repeat(3) + up.repeat(2) + right.repeat(column) + down.repeat(row))
  _ = @press(command.keys)
  if @app.dialog is not none { _ = @press(escape) }
}

fn turn_into_link(name: Str) {
  io.rename("app/{name}.json", "app/shared.txt")
  file_details.make_symlink("shared.txt", "app/{name}.json")
}

// Makes one language's file a link to another's, by way of a link that's no language's.
fn link_language(link: Column, target: Column) {
  (folder, name) = (io.Folder.open_to_edit("app"), copy shop().name(link))
  io.remove("app/{name}.json")
  file_details.make_symlink_below(folder, "{name}.txt", "./{shop().name(target)}.json")
  file_details.make_symlink_below(folder, "{name}.json", "{name}.txt")
}

// Gives every file every message, so that the source can be a link to any of them.
fn save_full_shop() {
  var full = shop_contents()
  for name, edit messages in full.messages {
    for key in shop().keys() { _ = messages.get_or_insert(key, "{key} in {name}") }
  }

  put_on_disk(full)
}

fn expect_whole_source_and_true_worklists() {
  saved = on_disk()
  expect shop().keys().all(key => saved.has(key))
  for language in 1..saved.languages.size {
    expect io.read_text("app/worklists/{saved.name(language)}.txt")
      == worklist.text(saved, language)
  }
}

test "whichever file is a link, whatever the editor lets me do can be saved" (
  linked: Column,
  steps: List<(Column, Row, Command)>,
) {
  var editor = open_saved_shop()
  turn_into_link(shop().name(linked))
  for language in shop().languages { send_back(language.name, mixed_answers) }
  before = io.read("app/shared.txt")
  for (column, row, command) in steps.first_items(10) { editor.run(column, row, command) }

  expect editor.press("s").contains("Saved") and io.read("app/shared.txt") == before
  expect on_disk() == editor.app.catalog()
}

test "if a file becomes a link after I've changed it, a save says so, and I can still undo that" {
  var editor = open_saved_shop()
  _ = editor.press(right + right + append("!") + left + append("Kaufen"))
  turn_into_link("de")
  Fs.write_file("app/shared.txt", `{"quit": "Ende"}`)
  expect editor.press("s").contains("de.json is now a link")
  expect editor.press("us").contains("Saved") and io.read_text("app/fr.json").contains("Au panier!")
}

test "whichever language links to which, a save keeps the source whole and shows the files" (
  link: Column,
  target: Column,
  steps: List<(Column?, Row, Command, Bool)>,
) {
  save_full_shop()
  if link != target { link_language(link, target) }
  var editor = open_folder()
  for (column, row, command, saves) in steps.first_items(6) + [(none, 0, :remove, true)] {
    editor.run(column else target, row, command)
    if not saves { continue }
    expect editor.press("s").contains("Saved the files and the worklists.")
    expect editor.app.catalog() == on_disk() and editor.app.is_saved()
    expect_whole_source_and_true_worklists()
  }
}

test "x is refused exactly if what the cell would fall back to is a link to its file" {
  (link, target) = (each(0..4), each(1..4))
  if link == target { return }
  save_full_shop()
  link_language(link, target)

  // This makes the chain fr-CA → fr → de, so a language falls back on every column to its left.
  var editor = open_folder()
  _ = editor.press(right + right + "p" + down + down + enter + left + left + right.repeat(target))
  is_refused = editor.press("x").contains("{shop().name(link)}.json is a link")
  expect is_refused == (link < target)
  expect is_refused == (editor.app.catalog().own_text(target, "cart") is not none)
}

test "no save removes a source's message through a link that was made after x" {
  save_full_shop()
  var editor = open_folder()
  _ = editor.press(right + right + append("!") + down + "x")
  link_language(0, fr)
  if each(false, true) {
    expect editor.press("s").contains("en.json is now a link to fr.json")
    expect editor.press("us").contains("Saved")
  } else {
    expect rescue.run(editor.app, "app") == ["the removals in fr: the source is a link to its file"]
    expect io.read_text("app/unsaved.txt").lines()
      == [`The removal of "hello" in fr (the source is a link to its file)`]
  }

  expect on_disk().own_text(fr, "cart") == "Au panier!"
  expect on_disk().approval(fr, "hello") == shop().approval(fr, "hello")
  expect_whole_source_and_true_worklists()
}

test "undo goes back past a save that changed no link's column" {
  save_full_shop()
  link_language(1, fr_ca)
  var editor = open_folder()
  expect editor.press(right + right + "xsu").contains("Undid a change to cart in fr.")
}

test "whichever call fails as I save a link's target, the next save shows the files" {
  save_full_shop()
  link_language(1, fr)
  var editor = open_folder()
  _ = editor.press(right + right + "x")
  Fs.failing_calls = [each(0..200)]
  _ = editor.press("s")
  Fs.failing_calls = []
  expect not editor.app.is_saved() or editor.app.catalog() == on_disk()

  expect editor.press("s").contains("Saved") and editor.app.catalog() == on_disk()
  expect on_disk().own_text(1, "cart") is none
  expect_whole_source_and_true_worklists()
}
