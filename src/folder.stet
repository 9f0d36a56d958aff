// Reads and writes the folder that has a JSON file for each language.
import file_changes { Snapshot }
import io
import json { Json }
import scan
import ./catalog { Catalog, Messages }
import ./contents { Contents, Problem, Record }
import ./worklist

// It's hidden so that a product that loads *.json doesn't take it for a language.
const record_name = ".stale.json"
const default_source = "en"
const default_indent = "  "
const blanks = ascii_set(" \t")

// What the folder held at one moment. `snapshots` has each file that was read, by its name.
pub type Reading { pub readonly contents: Contents, snapshots: Map<Text, Snapshot> }

// `source` names the source language, if the user did.
pub fn load(folder: Path, source: Str?) -> Reading fails Problem | io.Error {
  var messages = Map<Text, Messages>(), snapshots = Map<Text, Snapshot>()
  for file_name in io.list_names(folder) {
    name = file_name.strip_suffix(".json") else continue
    if not contents.is_language_name(name) { continue }
    bytes = io.read("{folder}/{file_name}")
    messages[name] = json.decode<Messages>(bytes) catch e { fail invalid(file_name, bytes, e) }
    snapshots[file_name] = Snapshot { bytes }
  }

  snapshots[record_name] = file_changes.snapshot("{folder}/{record_name}")
  record = if snapshots[record_name].bytes is some(bytes) {
    json.decode_saved<Record>(bytes) catch e { fail invalid(record_name, bytes, e) }
  } else {
    Record { source: source else default_source }
  }

  if source is some(name) and name != record.source {
    fail Problem { message: "{record_name} says that the source is {record.source}, not {name}" }
  }

  Reading { contents: Contents { messages, record }, snapshots }
}

fn invalid(file_name: Str, bytes: [u8], error: json.Error) -> Problem {
  offset = error.offset else return Problem { message: "{file_name}: {error}" }
  Problem { message: "{file_name}, line {scan.position(bytes.utf8_lossy(), offset).line}: {error}" }
}

// Writes the files that differ from `wanted`, each whole or not at all. If it's cut short between
// two of them, a text and its approval disagree, so the cell is outdated and not wrongly current.
// The record comes last, so that the wording of the earlier approval is then still there.
pub fn Reading.write(self, folder: Path, wanted: Contents) fails io.Error {
  for name, messages in wanted.messages {
    if @contents.messages.get(name) != messages { @replace(folder, "{name}.json", messages) }
  }

  // The record is written the first time even if it's bare, so that it remembers the source.
  if @contents.record != wanted.record or @snapshots[record_name].bytes is none {
    @replace(folder, record_name, wanted.record)
  }
}

fn Reading.replace<T: Json>(self, folder: Path, file_name: Str, value: T) fails io.Error {
  before = @snapshots.get(file_name) else Snapshot { bytes: none }
  text = json.pretty(json.encode(value), indent_of(before.bytes else []))
  before.replace_if_unchanged("{folder}/{file_name}", text + "\n")
}

// A file keeps its indentation, so that version control shows only the lines that changed.
fn indent_of(file: [u8]) -> Text {
  line = file.split('\n').get(1) else []
  indent = line[..line.skip(0, blanks)]
  if indent.is_empty() { default_indent } else { indent.utf8_lossy() }
}

pub fn write_worklists(folder: Path, saved: Catalog) fails io.Error {
  io.make_folders("{folder}/worklists")
  for language in 1..saved.languages.size {
    path: Path = "{folder}/worklists/{saved.name(language)}.txt"
    text = worklist.text(saved, language)
    if file_changes.snapshot(path).bytes != text.bytes { io.save(path, text) }
  }
}
