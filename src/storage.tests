import system { FakeDisk }
import ./catalog { Catalog }
import ./samples

with Fs, Disk, FileInfo, FileControl = FakeDisk.new()

fn write(name: Str, text: Str) { Fs.write_file("app/{name}", text) }

fn problem_loading(source: Str? = none) -> Text {
  _ = load("app", source).contents.to_catalog() catch Problem(problem) { return problem.message }
  "none"
}

test "each language's file is loaded in its order, and other files are ignored" {
  write("en.json", "\u{feff}" + `{"b": "Two", "a": "One"}`)
  write("fr.json", `{"a": "Un"}`)
  write("package.json", "[]")
  write("de.txt", "")
  loaded = load("app", none).contents
  expect loaded.messages.keys() == ["en", "fr"] and loaded.messages["en"].keys() == ["b", "a"]
}

test "the source is English unless the user or the record names another" {
  write("de.json", `{}`)
  expect problem_loading() == "there's no en.json for the source language"
  expect load("app", "de").contents.record.source == "de"
  write(record_name, `{"source": "de"}`)
  expect load("app", none).contents.record.source == "de"
  expect problem_loading("en") == ".stale.json says that the source is de, not en"
}

test "a source whose name isn't a tag is refused for that, and not said to have no file" {
  write("english.json", `{}`)
  expect problem_loading("english") == "english isn't a language tag, such as en or pt-BR"
}

test "a file that's there is never said to be missing, wherever it's named" {
  name = each("de", "base", "messages_en", "sr@latin", "en.default")
  for file in ["en", "fr", name] { write("{file}.json", `{}`) }
  write(
    record_name,
    each(`{"source": "NAME"}`, `{"source": "en", "parents": {"fr": "NAME"}}`).replace("NAME", name),
  )
  expect problem_loading()
    == if name == "de" { "none" } else { "{name} isn't a language tag, such as en or pt-BR" }
}

test "a file that isn't an object of strings is refused, with its line" {
  write("en.json", `{}`)
  write(
    "fr.json",
    "\{\n" + each(`"a": 1}`, `"a": {"b": "c"}}`, `"a": null}`, `"a": "x", "a": "y"}`, `"a`),
  )
  expect problem_loading().starts_with("fr.json, line 2: ")
}

test "half of a surrogate pair is refused, since saving would replace it" {
  write("en.json", `{}`)
  write("fr.json", "\{\n" + each(`"a": "Un \ud83d"}`, `"\ude00": "Un"}`))
  expect problem_loading().starts_with("fr.json, line 2: ")
}

test "a damaged or newer record is refused, since saving would erase it" {
  write("en.json", `{}`)
  write(record_name, each("", `{"source": "en", "notes": []}`))
  expect problem_loading().starts_with(".stale.json")
}

fn text_of(name: Str) -> Text { io.read_text("app/{name}") }

fn change_and_write(change: fn(edit Catalog) fails catalog.Refusal) {
  var reading = load("app", none)
  var edited = reading.contents.to_catalog()
  change(edit edited)
  reading.write("app", reading.contents.updated(edited))
}

test "a file keeps its order, its indentation and keys that the source lacks" {
  write("en.json", `{"a": "One", "b": "Two", "c": "Three", "d": "Four"}`)
  write("fr.json", "\{\n\t" + `"c": "Trois", "gone": "Parti", "b": "Deux"}`)
  change_and_write((edit edited) => {
    edited.translate(1, "a", "Un é")
    edited.remove(1, "c")
  })

  expect text_of("fr.json").lines()
    == ["\{", "\t\"gone\": \"Parti\", \"b\": \"Deux\",", "\t\"a\": \"Un é\"}"]
  expect text_of("en.json") == `{"a": "One", "b": "Two", "c": "Three", "d": "Four"}`
}

test "a file keeps its indentation even if a blank line comes first" {
  write("en.json", "\{\n\n    " + `"a": "One"` + "\n}\n")
  change_and_write((edit edited) => edited.reword("a", "Two"))
  expect text_of("en.json").lines().has(`    "a": "Two"`)
}

test "however a file is laid out, a message that I didn't change keeps its line" {
  opening = each("\{", "\n\{", "\{\n", "\{\n \n", "\u{feff}\{", "\{ \r")
  indent = each("", " ", "    ", "\t")
  line = indent + `"a": "One",`
  write("en.json", "{opening}\n{line}\n{indent}\"b\": \"Two\"\n}\n")
  change_and_write((edit edited) => edited.reword("b", "Three"))
  expect text_of("en.json").lines().has(line)
}

test "any text is loaded as it was saved, and a region's file doesn't get it" (
  key: Text,
  text: Text,
) {
  write("en.json", "\{{json.quote(key)}: \"One\"}")
  write("fr.json", `{}`)
  write("fr-CA.json", `{}`)
  change_and_write((edit edited) => edited.translate(1, key, text))
  loaded = load("app", none).contents.to_catalog()
  expect loaded.status(1, key) == :current and loaded.shown(2, key) == text
  expect text_of("fr-CA.json") == `{}`
}

test "a file that changes between the reading and the writing is left alone" {
  write("en.json", `{"a": "One"}`)
  expect change_and_write((edit edited) => {
    edited.reword("a", "Mine")
    write("en.json", `{"a": "Theirs"}`)
  }) fails io.Error { reason: :changed, .. }

  expect text_of("en.json") == `{"a": "Theirs"}`
}

test "a power cut during a save never leaves a wrong translation current" {
  write("en.json", `{"a": "One", "b": "Kept"}`)
  write("fr.json", `{"b": "Gardé"}`)
  change_and_write((edit edited) => edited.translate(1, "a", "Un"))
  io.sync_tree("app")

  Disk.power_loss_after = each(0..24)
  var is_saved = true
  change_and_write((edit edited) => {
    edited.reword("a", "Two")
    edited.translate(1, "a", "Deux")
  }) catch _ {
    is_saved = false
  }

  Disk.restart(each(0..4))

  loaded = load("app", none).contents.to_catalog()
  pair = "{loaded.wording("a")} {loaded.shown(1, "a")}"
  is_current = loaded.status(1, "a") is :current
  expect not is_current or pair is "One Un" | "Two Deux"
  expect not is_saved or (is_current and pair == "Two Deux")
  expect loaded.shown(1, "b") == "Gardé"
}

test "each language but the source gets a worklist" {
  write_worklists("app", samples.shop())
  expect io.list_names("app/worklists") == ["de.txt", "fr-CA.txt", "fr.txt"]
  expect io.read_text("app/worklists/de.txt").contains("To translate (2)")
}

test "a damaged file can be passed over, and is then never written" {
  write("en.json", `{"a": "One"}`)
  write("fr.json", `{"a": "Un"}`)
  earlier = load("app", none).contents
  write("en.json", `{"a": "Two"}`)
  write("fr.json", "<<<<<<<")
  write(record_name, "")

  var reading = load_what_it_can("app", earlier)
  expect reading.contents.messages["en"]["a"] == "Two"
  expect reading.contents.messages["fr"]["a"] == "Un" and reading.contents.record == earlier.record
  expect reading.write("app", reading.contents) succeeds
  expect reading.write_language("app", "fr", Map()) fails Problem { .. }
  expect reading.write_record("app", Record { source: "fr" }) fails Problem { .. }
  expect text_of("fr.json") == "<<<<<<<" and text_of(record_name) == ""
}

table LineEnd | text: Str {
  lf          | "\n"
  crlf        | "\r\n"
  cr          | "\r"
}

table Spacing | text: Str {
  nothing     | ""
  space       | " "
  spaces      | "    "
  tab         | "\t"
}

table Spelling | text: Str {
  plain        | `"café"`
  escaped      | `"caf\u00E9 \/ \ud83d\ude00"`
  punctuation  | `"\", \"k0\": } \\"`
  empty        | `""`
}

type Fate = stays | changes | goes

// One message's line, and what the save is to do to it.
data Row {
  follows_blank_line: Bool,
  is_key_escaped: Bool,
  spacing: [Spacing; 4],
  value: Spelling,
  fate: Fate,
}

data Page {
  has_mark: Bool,
  line_end: LineEnd,
  indent: Spacing,
  first: Row,
  others: List<Row>,
  ends_with_blank_line: Bool,
  has_final_newline: Bool,
}

// The file, line by line. After the save, each row has met its fate, and `added` follows them.
fn Page.text(self, is_saved: Bool, added: [Text]) -> Text {
  rows = [@first] + @others
  var lines: List<Text> = [if @has_mark { "\u{feff}\{" } else { "\{" }]
  for at, row in rows {
    if row.follows_blank_line { lines.push(row.spacing[3].text) }
    if is_saved and row.fate is :goes { continue }
    key = if row.is_key_escaped { "\\u006b{at}" } else { "k{at}" }
    value = if is_saved and row.fate is :changes { `"thé"` } else { row.value.text }
    is_last = added.is_empty() and rows[at + 1..].all(later => is_saved and later.fate is :goes)
    comma = if is_last { "" } else { "," }
    gaps = row.spacing.map(each => each.text)
    lines.push("{@indent.text}\"{key}\"{gaps[0]}:{gaps[1]}{value}{comma}{gaps[2]}")
  }

  for at, key in added {
    lines.push("{@indent.text}\"{key}\": \"né\"" + if at + 1 < added.size { "," } else { "" })
  }

  if @ends_with_blank_line { lines.push("") }
  lines.push("}")
  if @has_final_newline { lines.push("") }
  lines.join(@line_end.text)
}

type FewKeys = Int where 0 <= it <= 2

test "in any layout, a save changes only the lines that it must, and as little of them" (
  page: Page,
  new_count: FewKeys,
) {
  write("fr.json", page.text(is_saved: false, []))
  var reading = load("app", none)
  var messages = copy reading.contents.messages["fr"]
  for at, row in [page.first] + page.others {
    if row.fate is :changes { messages["k{at}"] = "thé" }
    if row.fate is :goes { _ = messages.swap_remove("k{at}") }
  }

  added = List.filled_by(new_count, at => "new{at}")
  for key in added { messages[key] = "né" }
  reading.write_language("app", "fr", messages)
  expect io.read("app/fr.json").utf8() == page.text(is_saved: true, added)
}

table Flaw     | written: Str           | reason: Str {
  object       | `KEY: {"x": "\ud83d"}` | "must be a string, and nested messages aren't supported"
  list         | `KEY: ["x"]`           | "must be a string"
  number       | `KEY : -1.5`           | "must be a string"
  flag         | `KEY:true`             | "must be a string"
  null         | `KEY: null`            | "must be a string"
  half_of_pair | `KEY: "Un \ud83d"`     | "has half of a surrogate pair"
  repeated     | `KEY: "x", KEY: "y"`   | "appears twice"
}

test "whatever its key and wherever it is, the first flawed message is named with its line" (
  key: Text,
  flaw: Flaw,
  sound: List<Text>,
  later: Flaw?,
  has_mark: Bool,
) {
  var lines: List<Text> = [if has_mark { "\u{feff}\{" } else { "\{" }]
  for at, text in sound { lines.push("{json.quote("{key}{at}")}: {json.quote(text)},") }
  lines.push(flaw.written.replace("KEY", json.quote(key)))
  if later is some(other) {
    lines.push(", " + other.written.replace("KEY", json.quote("{key}!")))
  }

  write("en.json", lines.join(each("\n", "\r\n")) + "\n}")
  expect problem_loading() == "en.json, line {sound.size + 2}: {json.quote(key)} {flaw.reason}"
}

test "a key that has half of a surrogate pair is named as it's written" {
  write("en.json", "\{\n" + `"a\ude00": "One"}`)
  expect problem_loading() == `en.json, line 2: "a\ude00" has half of a surrogate pair`
}

test "a flaw in the record is named with its path and one line" {
  write("en.json", `{}`)
  write(record_name, `{"source": "en",` + "\n" + `"parents": {"fr": "en", "fr": "de"` + "\n}}")
  expect problem_loading() == `.stale.json, line 2: "parents.fr": appears twice`
}
