// The sample folders that several scenes start from, and ways to read and change their files.
import io
import json
import server/scenarios { read_file, write_file }
import ../catalog { Approval }
import ../contents
import ../main { with_files }

pub const english = `{"cart": "Add to basket", "hello": "Hello"}`
pub const french = `{"cart": "Au panier", "hello": "Bonjour"}`

// Neither French text has been approved.
pub const basket: [(Str, Str)] = [("en.json", english), ("fr.json", french), ("fr-CA.json", `{}`)]

// Two of the three messages have a current French text.
pub const letters: [(Str, Str)] = [
  ("en.json", `{"a": "A", "b": "B", "c": "C"}`),
  ("fr.json", `{"a": "fa", "b": "fb"}`),
  (".stale.json", letters_record),
]

// The same, with a region for which no parent has been chosen.
pub const letters_and_region = letters + [("fr-CA.json", `{}`)]

const letters_record = """
  \{"source": "en", "approvals": \{"fr": \{
    "a": \{"source": "A", "text": "fa"},
    "b": \{"source": "B", "text": "fb"}
  }}}
  """

pub const shop_source = `{"cart": "Add to cart", "hi": "Hello", "pay": "Pay now", "track": "Track"}`
pub const shop_french = `{"cart": "Ajouter au panier", "hi": "Bonjour", "pay": "Payer"}`
const shop_record = """
  \{"source": "en", "approvals": \{"fr": \{
    "cart": \{"source": "Add to basket", "text": "Ajouter au panier"},
    "hi": \{"source": "Hello", "text": "Bonjour"}
  }}}
  """

// In French, cart is outdated, hi is current, pay was never approved and track is missing.
pub const shop: [(Str, Str)] = [
  ("en.json", shop_source),
  ("fr.json", shop_french),
  ("fr-CA.json", `{}`),
  (".stale.json", shop_record),
]

pub const track_answer = "msgctxt \"track\"\nmsgid \"Track\"\nmsgstr \"Suivre\"\n"

const twin_source: [(Str, Str)] = [
  ("cart.cancel", "Cancel"),
  ("pay.cancel", "Cancel"),
  ("edit.cancel", "Cancel"),
  ("tip.cancel", "cancel"),
  ("file.open", "Open"),
  ("menu.open", "Open"),
  ("shop.open", "Open"),
  ("door.open", "Open"),
]

pub const twin_french: [(Str, Str)] = [
  ("pay.cancel", "Annuler"),
  ("file.open", "Ouvrir"),
  ("menu.open", "Ouvrir"),
  ("shop.open", "Ouvert"),
]

// For filling from twins. The columns are en, de, fr and fr-CA.
pub fn with_twins(scene: fn()) {
  with_files([("de.json", `{}`), ("fr-CA.json", `{}`)], () => {
    write_messages("en", twin_source)
    write_messages("fr", twin_french)
    make_current(["fr"])
    scene()
  })
}

pub fn read_text(path: Str) -> Text { read_file(path) else panic("there's no {path}") }

// The texts in a language's file, in their order.
pub fn saved(name: Str) -> List<Text> {
  json.decode<Map<Text, Text>>(read_text("app/{name}.json")).values()
}

// What follows the header of a file in the outbox.
pub fn handed_out(name: Str) -> Text {
  read_text("app/outbox/{name}.po").cut_text("\n\n").1 else ""
}

pub fn recorded_parents() -> Map<Text, Text?> {
  json.decode_saved<contents.Record>(read_text("app/.stale.json")).parents
}

pub fn delete(name: Str) {
  scenarios.main_host().edit_disk(disk => _ = disk.files.swap_remove("app/{name}"))
}

pub fn write_messages(name: Str, messages: [(Str, Str)]) {
  write_file("app/{name}.json", json.encode(Map.of(messages, x => (copy x.0, copy x.1))))
}

// Writes a record by which all of these languages' texts are current.
pub fn make_current(names: [Str]) {
  wordings = json.decode<Map<Text, Text>>(io.read("app/en.json"))
  var record = contents.Record { source: "en" }
  for name in names {
    edit approvals = record.approvals.get_or_insert(name, Map())
    for key, text in json.decode<Map<Text, Text>>(io.read("app/{name}.json")) {
      approvals[key] = Approval { source: wordings[key], text }
    }
  }

  write_file("app/.stale.json", json.encode(record))
}

// Writes a record whose one approval is for the key k.
pub fn approve_in_french(source: Str, text: Str) {
  var record = contents.Record { source: "en" }
  record.approvals["fr"] = Map.of_pairs([("k", Approval { source, text })])
  write_file("app/.stale.json", json.encode(record))
}
