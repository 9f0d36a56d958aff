// Reads and writes the languages' files and .stale.json, and writes the worklists.
import file_changes { Snapshot }
import io
import json
import ./catalog { Catalog, Messages }
import ./contents { Contents, File, Record, record_name }
import ./layout
import ./problems { Problem, failure_of }
import ./worklist

const default_source = "en"
const lock_wait = 5s

// What each file held when it was last read or written. `snapshots` has the bytes of each, by its
// name, and `unreadable` says what's wrong with each file that couldn't be read.
pub type Reading {
  pub readonly contents: Contents,
  snapshots: Map<Text, Snapshot> = Map(),
  unreadable: Map<Text, Text> = Map(),
  pub readonly has_record: Bool = false,
  // The last bytes of each deleted file that the user chose to keep. It's in `contents` as it was
  // last known, and the next write puts it back.
  pub readonly to_restore: Map<File, List<u8>> = Map(),
}

// Two editors take turns, so that each merges all of what the other saved.
pub fn lock(folder: Path) -> io.Lock fails io.Error { io.lock("{folder}/", lock_wait) }

// `source` names the source language, if the user did.
pub fn load(folder: Path, source: Str?) -> Reading fails Problem | io.Error {
  var reading = Reading.empty(source else default_source)
  for name in language_names(folder) { reading.read_language(folder, name) }
  reading.read_record(folder, source)
  reading
}

// Like `load`, but a file that can't be read is taken to be as it was in `assumed`, and isn't
// written. If the folder can't be listed, it's taken to have the same languages.
pub fn load_what_it_can(folder: Path, assumed: Contents) -> Reading {
  var reading = Reading.empty(assumed.record.source)
  names = language_names(folder) catch _ { assumed.messages.keys() }
  for name in names {
    if failure_of(() => reading.read_language(folder, name)) is some(reason) {
      reading.unreadable["{name}.json"] = reason
      reading.contents.messages[name] = assumed.messages.get(name) else Map()
    }
  }

  if failure_of(() => reading.read_record(folder, assumed.record.source)) is some(reason) {
    reading.unreadable[record_name] = reason
    reading.contents.record = assumed.record
    reading.has_record = true
  }

  reading
}

pub fn Reading.new(take contents: Contents) -> Reading { Reading { contents } }

fn Reading.empty(source: Str) -> Reading {
  Reading.new(Contents { messages: Map(), record: Record { source } })
}

// Whether the file was there, or is to be put back.
pub fn Reading.has(self, file: File) -> Bool {
  match file {
    :language(name) => @contents.messages.has(name)
    :record => @has_record
  }
}

// Takes those of the files that are missing here to be as they were in `known`.
pub fn Reading.put_back(edit self, known: Reading, files: Set<File>) {
  claim @adds_to(old self, known)
  claim every file: File {
    @has(file) == ((old self).has(file) or (files.has(file) and known.has(file)))
  }

  for file in files {
    invariant @adds_to(old self, known)
    invariant every each: File {
      @has(each)
        == ((old self).has(each) or (files.has(each) and not _rest.has(each) and known.has(each)))
    }

    if @has(file) or not known.has(file) { continue }
    @copy_contents(known, file)
    @to_restore[file] = known.last_bytes(file)
  }
}

// Whether this is `found`, apart from missing files that are put back as they were in `known`.
pub spec fn Reading.adds_to(self, found: Reading, known: Reading) -> Bool {
  identical(@snapshots, found.snapshots)
    and identical(@unreadable, found.unreadable)
    and every file: File {
      @to_restore.has(file) == (found.to_restore.has(file) or (@has(file) and not found.has(file)))
    }
    and every name: Text {
      spec origin = if @has(:language(name)) and not found.has(:language(name)) {
        known
      } else {
        found
      }

      identical(@contents.messages.get(name), origin.contents.messages.get(name))
    }
    and (@has_record or not found.has_record)
    and identical(
      @contents.record,
      if @has_record and not found.has_record {
        known.contents.record
      } else {
        found.contents.record
      },
    )
}

// Takes the file to be as `later` found it.
pub fn Reading.catch_up(edit self, later: Reading, file: File) {
  if not later.has(file) { return }
  @copy_contents(later, file)
  @remember(file, later.last_bytes(file))
}

fn Reading.copy_contents(edit self, other: Reading, file: File) {
  require other.has(file)

  match file {
    :language(name) => @contents.messages[name] = other.contents.messages[name]
    :record => (@contents.record, @has_record) = (other.contents.record, true)
  }
}

// It's empty for a file that was never read or written.
fn Reading.last_bytes(self, file: File) -> [u8] {
  if @to_restore.get(file) is some(bytes) { return bytes }
  @snapshots.get(file.name())?.bytes else []
}

fn Reading.last_text(self, file: File) -> Text {
  bytes = @last_bytes(file)
  if bytes.is_empty() { "\{}\n" } else { bytes.utf8() else panic("it was valid when it was read") }
}

fn Reading.remember(edit self, file: File, take bytes: List<u8>) {
  @snapshots[file.name()] = Snapshot { bytes }
  _ = @to_restore.swap_remove(file)
}

fn language_names(folder: Path) -> List<Text> fails io.Error {
  io.list_names(folder)
    .filter_map(file_name => copy try file_name.strip_suffix(".json"))
    .filter(name => contents.is_language_name(name))
}

fn Reading.read_language(edit self, folder: Path, name: Str) fails Problem | io.Error {
  file_name = "{name}.json"
  bytes = io.read("{folder}/{file_name}")
  @contents.messages[name] = json.decode_strict<Messages>(bytes) catch e {
    flaw = layout.first_flaw(bytes.utf8_lossy()) else fail Problem.of_json(file_name, bytes, e)
    fail Problem.at(file_name, bytes, flaw.offset, flaw.description)
  }

  @snapshots[file_name] = Snapshot { bytes }
}

fn Reading.read_record(edit self, folder: Path, source: Str?) fails Problem | io.Error {
  snapshot = file_changes.snapshot("{folder}/{record_name}")
  if snapshot.bytes is some(bytes) {
    record = json.decode_saved<Record>(bytes) catch e {
      fail Problem.of_json(record_name, bytes, e)
    }

    if source is some(name) and name != record.source {
      fail Problem { message: "{record_name} says that the source is {record.source}, not {name}" }
    }

    (@contents.record, @has_record) = (record, true)
  }

  @snapshots[record_name] = snapshot
}

// Writes the files that differ from `wanted`, each whole or not at all. If it's cut short between
// two of them, a text and its approval disagree, so the cell is outdated and not wrongly current.
// The record comes last, so that the wording of the earlier approval is then still there.
pub fn Reading.write(edit self, folder: Path, wanted: Contents) fails Problem | io.Error {
  claim before Reading.write_language(_, _, name, messages) {
    wanted.messages.has(name)
      and identical(messages, wanted.messages[name])
      and Reading.write_record never called
  }

  claim before Reading.write_record(_, _, record) {
    identical(record, wanted.record)
      and every name, _ in wanted.messages { Reading.write_language(name: name) returned _ }
  }

  claim if succeeds { Reading.write_record returned _ }

  for name, messages in wanted.messages { @write_language(folder, name, messages) }
  @write_record(folder, wanted.record)
}

pub fn Reading.write_language(edit self, folder: Path, name: Str, messages: Messages)
    fails Problem | io.Error {
  claim if succeeds {
    ((old @contents).messages.get(name) == messages and not (old @to_restore).has(:language(name)))
      or Reading.replace returned _
  }

  if @contents.messages.get(name) == messages and not @to_restore.has(:language(name)) { return }
  @replace(folder, :language(name), layout.with_messages(@last_text(:language(name)), messages))
  @contents.messages[name] = messages
}

// The record is written the first time even if it's bare, so that it remembers the source.
pub fn Reading.write_record(edit self, folder: Path, record: Record) fails Problem | io.Error {
  claim if succeeds {
    ((old @contents).record == record and not (old @to_restore).has(:record))
      or Reading.replace returned _
  }

  if @has_record and @contents.record == record and not @to_restore.has(:record) { return }
  indent = layout.indent_of(@last_text(:record))
  @replace(folder, :record, json.pretty(json.encode(record), indent) + "\n")
  (@contents.record, @has_record) = (record, true)
}

fn Reading.replace(edit self, folder: Path, file: File, take text: Text) fails Problem | io.Error {
  // The check is against the bytes that were merged, and not those of a later look at the file.
  claim before Snapshot.replace_if_unchanged(checked, _, _, _) {
    not (old @unreadable).has(file.name())
      and if (old @snapshots).get(file.name()) is some(known) {
        checked.bytes == known.bytes
      } else {
        checked.bytes is none
      }
  }

  claim if succeeds { Snapshot.replace_if_unchanged returned _ }

  file_name = file.name()
  if @unreadable.get(file_name) is some(message) { fail Problem { message } }
  before = @snapshots.get(file_name) else Snapshot { bytes: none }
  before.replace_if_unchanged("{folder}/{file_name}", text)
  @remember(file, text.into_bytes())
}

// Reads some of the languages again, or none of them if it fails, and returns whether any had
// changed.
pub fn Reading.reread(edit self, folder: Path, includes: fn(Str) -> Bool fails io.Error) -> Bool
    fails Problem | io.Error {
  var fresh = Reading.empty(@contents.record.source)
  for name, _ in @contents.messages {
    if includes(name) { fresh.read_language(folder, name) }
  }

  has_changed = fresh.contents.messages.any((name, now) => @contents.messages.get(name) != now)
  for name, _ in fresh.contents.messages { @catch_up(fresh, :language(name)) }
  has_changed
}

pub fn write_worklists(folder: Path, saved: Catalog) fails io.Error {
  io.make_folders("{folder}/worklists")
  for language in 1..saved.languages.size {
    path: Path = "{folder}/worklists/{saved.name(language)}.txt"
    text = worklist.text(saved, language)
    if file_changes.snapshot(path).bytes != text.bytes { io.save(path, text) }
  }
}
