// The sample folders that several scenes start from, and ways to read and change their files.
import io
import json
import server/scenarios { read_file, write_file }
import ../catalog { Approval }
import ../contents

pub const english = `{"cart": "Add to basket", "hello": "Hello"}`
pub const french = `{"cart": "Au panier", "hello": "Bonjour"}`

// Neither French text has been approved.
pub const basket: [(Str, Str)] = [("en.json", english), ("fr.json", french), ("fr-CA.json", `{}`)]

// Two of the three messages have a current French text.
pub const letters: [(Str, Str)] = [
  ("en.json", `{"a": "A", "b": "B", "c": "C"}`),
  ("fr.json", `{"a": "fa", "b": "fb"}`),
  (".stale.json", letters_record),
]

const letters_record = """
  \{"source": "en", "approvals": \{"fr": \{
    "a": \{"source": "A", "text": "fa"},
    "b": \{"source": "B", "text": "fb"}
  }}}
  """

pub fn read_text(path: Str) -> Text { read_file(path) else panic("there's no {path}") }

// The texts in a language's file, in their order.
pub fn saved(name: Str) -> List<Text> {
  json.decode<Map<Text, Text>>(read_text("app/{name}.json")).values()
}

pub fn delete(name: Str) {
  scenarios.main_host().edit_disk(disk => _ = disk.files.swap_remove("app/{name}"))
}

pub fn write_messages(name: Str, messages: [(Str, Str)]) {
  write_file("app/{name}.json", json.encode(Map.of(messages, x => (copy x.0, copy x.1))))
}

// Writes a record by which all of these languages' texts are current.
pub fn make_current(names: [Str]) {
  wordings = json.decode<Map<Text, Text>>(io.read("app/en.json"))
  var record = contents.Record { source: "en" }
  for name in names {
    edit approvals = record.approvals.get_or_insert(name, Map())
    for key, text in json.decode<Map<Text, Text>>(io.read("app/{name}.json")) {
      approvals[key] = Approval { source: wordings[key], text }
    }
  }

  write_file("app/.stale.json", json.encode(record))
}

// Writes a record whose one approval is for the key k.
pub fn approve_in_french(source: Str, text: Str) {
  var record = contents.Record { source: "en" }
  record.approvals["fr"] = Map.of_pairs([("k", Approval { source, text })])
  write_file("app/.stale.json", json.encode(record))
}
