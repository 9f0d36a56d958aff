// Reads and writes the folder that has a JSON file for each language.
import file_changes { Snapshot }
import io
import json { Json }
import scan
import ./catalog { Catalog, Messages }
import ./contents { Contents, Problem, Record }
import ./worklist

// It's hidden so that a product that loads *.json doesn't take it for a language.
const record_name = ".stale.json"
const default_source = "en"
const default_indent = "  "
const blanks = ascii_set(" \t")

// What each file held when it was last read or written. `snapshots` has the bytes of each, by its
// name, and `unreadable` says what's wrong with each file that couldn't be read.
pub type Reading {
  pub readonly contents: Contents,
  snapshots: Map<Text, Snapshot> = Map(),
  unreadable: Map<Text, Text> = Map(),
}

// `source` names the source language, if the user did.
pub fn load(folder: Path, source: Str?) -> Reading fails Problem | io.Error {
  var reading = Reading.new(Record { source: source else default_source })
  for name in language_names(folder) { reading.read_language(folder, name) }
  reading.read_record(folder, source)
  reading
}

// Like `load`, but a file that can't be read is taken to be as it was in `last`, and isn't written.
pub fn load_what_it_can(folder: Path, last: Contents) -> Reading fails io.Error {
  var reading = Reading.new(Record { source: last.record.source })
  for name in language_names(folder) {
    if failure_of(() => reading.read_language(folder, name)) is some(reason) {
      reading.unreadable["{name}.json"] = reason
      reading.contents.messages[name] = last.messages.get(name) else Map()
    }
  }

  if failure_of(() => reading.read_record(folder, last.record.source)) is some(reason) {
    reading.unreadable[record_name] = reason
    reading.contents.record = last.record
  }

  reading
}

fn Reading.new(take record: Record) -> Reading {
  Reading { contents: Contents { messages: Map(), record } }
}

fn language_names(folder: Path) -> List<Text> fails io.Error {
  io.list_names(folder)
    .filter_map(file_name => copy try file_name.strip_suffix(".json"))
    .filter(name => contents.is_language_name(name))
}

fn Reading.read_language(edit self, folder: Path, name: Str) fails Problem | io.Error {
  file_name = "{name}.json"
  bytes = io.read("{folder}/{file_name}")
  @contents.messages[name] = json.decode_strict<Messages>(bytes) catch e {
    fail invalid(file_name, bytes, e)
  }

  @snapshots[file_name] = Snapshot { bytes }
}

fn Reading.read_record(edit self, folder: Path, source: Str?) fails Problem | io.Error {
  snapshot = file_changes.snapshot("{folder}/{record_name}")
  if snapshot.bytes is some(bytes) {
    record = json.decode_saved<Record>(bytes) catch e { fail invalid(record_name, bytes, e) }
    if source is some(name) and name != record.source {
      fail Problem { message: "{record_name} says that the source is {record.source}, not {name}" }
    }

    @contents.record = record
  }

  @snapshots[record_name] = snapshot
}

// Does the work, and returns the reason if it fails.
pub fn failure_of(work: fn() fails Problem | io.Error) -> Text? {
  work() catch e {
    return match e {
      Problem(problem) => problem.message
      io.Error(error) => error.unquoted()
    }
  }

  none
}

fn invalid(file_name: Str, bytes: [u8], error: json.Error) -> Problem {
  offset = error.offset else return Problem { message: "{file_name}: {error}" }
  Problem { message: "{file_name}, line {scan.position(bytes.utf8_lossy(), offset).line}: {error}" }
}

// Writes the files that differ from `wanted`, each whole or not at all. If it's cut short between
// two of them, a text and its approval disagree, so the cell is outdated and not wrongly current.
// The record comes last, so that the wording of the earlier approval is then still there.
pub fn Reading.write(edit self, folder: Path, wanted: Contents) fails Problem | io.Error {
  claim before Reading.write_language(_, _, name, messages) {
    wanted.messages.has(name)
      and identical(messages, wanted.messages[name])
      and Reading.write_record never called
  }

  claim before Reading.write_record(_, _, record) {
    identical(record, wanted.record)
      and every name, _ in wanted.messages { Reading.write_language(name: name) returned _ }
  }

  claim if succeeds { Reading.write_record returned _ }

  for name, messages in wanted.messages { @write_language(folder, name, messages) }
  @write_record(folder, wanted.record)
}

pub fn Reading.write_language(edit self, folder: Path, name: Str, messages: Messages)
    fails Problem | io.Error {
  claim if succeeds {
    (old @contents).messages.get(name) == messages or Reading.replace returned _
  }

  if @contents.messages.get(name) == messages { return }
  @replace(folder, "{name}.json", messages)
  @contents.messages[name] = messages
}

// The record is written the first time even if it's bare, so that it remembers the source.
pub fn Reading.write_record(edit self, folder: Path, record: Record) fails Problem | io.Error {
  claim if succeeds {
    (old @contents).record == record or Reading.replace returned _
  }

  is_first = @snapshots.get(record_name) is some(snapshot) and snapshot.bytes is none
  if not is_first and @contents.record == record { return }
  @replace(folder, record_name, record)
  @contents.record = record
}

fn Reading.replace<T: Json>(edit self, folder: Path, file_name: Str, value: T)
    fails Problem | io.Error {
  // The check is against the bytes that were merged, and not those of a later look at the file.
  claim before Snapshot.replace_if_unchanged(checked, _, _, _) {
    not (old @unreadable).has(file_name)
      and if (old @snapshots).get(file_name) is some(known) {
        checked.bytes == known.bytes
      } else {
        checked.bytes is none
      }
  }

  claim if succeeds { Snapshot.replace_if_unchanged returned _ }

  if @unreadable.get(file_name) is some(message) { fail Problem { message } }
  before = @snapshots.get(file_name) else Snapshot { bytes: none }
  text = json.pretty(json.encode(value), indent_of(before.bytes else [])) + "\n"
  before.replace_if_unchanged("{folder}/{file_name}", text)
  @snapshots[file_name] = Snapshot { bytes: text.into_bytes() }
}

// A file keeps its indentation, so that version control shows only the lines that changed. It's
// that of the first key that starts a line.
fn indent_of(file: [u8]) -> Text {
  for line in file.split('\n') {
    start = line.skip(0, blanks)
    if line.get(start) is some('"') { return line[..start].utf8_lossy() }
  }

  default_indent
}

pub fn write_worklists(folder: Path, saved: Catalog) fails io.Error {
  io.make_folders("{folder}/worklists")
  for language in 1..saved.languages.size {
    path: Path = "{folder}/worklists/{saved.name(language)}.txt"
    text = worklist.text(saved, language)
    if file_changes.snapshot(path).bytes != text.bytes { io.save(path, text) }
  }
}
