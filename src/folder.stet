// Reads the folder that has a JSON file for each language.
import io
import json
import scan
import ./catalog { Messages }
import ./contents { Contents, Problem, Record }

// It's hidden so that a product that loads *.json doesn't take it for a language.
const record_name = ".stale.json"
const default_source = "en"

// `source` names the source language, if the user did.
pub fn load(folder: Path, source: Str?) -> Contents fails Problem | io.Error {
  var messages = Map<Text, Messages>()
  for file_name in io.list_names(folder) {
    name = file_name.strip_suffix(".json") else continue
    if not contents.is_language_name(name) { continue }
    bytes = io.read("{folder}/{file_name}")
    messages[name] = json.decode<Messages>(bytes) catch e { fail invalid(file_name, bytes, e) }
  }

  record = load_record(folder) else Record { source: source else default_source }
  if source is some(name) and name != record.source {
    fail Problem { message: "{record_name} says that the source is {record.source}, not {name}" }
  }

  Contents { messages, record }
}

fn load_record(folder: Path) -> Record? {
  bytes = io.read("{folder}/{record_name}") catch io.Error { reason: :missing, .. } { return none }
  json.decode_saved<Record>(bytes) catch e { fail invalid(record_name, bytes, e) }
}

fn invalid(file_name: Str, bytes: [u8], error: json.Error) -> Problem {
  offset = error.offset else return Problem { message: "{file_name}: {error}" }
  Problem { message: "{file_name}, line {scan.position(bytes.utf8_lossy(), offset).line}: {error}" }
}
