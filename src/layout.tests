// src/folder.tests has files with a line for each message. These have other shapes.
fn edited(file: Str, wanted: Str) -> Text {
  with_messages(file.replace("|", "\r\n"), json.decode<Messages>(wanted)).replace("\r\n", "|")
}

// In these files, | is a CRLF.
test "a new key follows the file's shape, and removing it puts the file back" {
  (before, after) = each(
    (`{"a":"A"}`, `{"a":"A", "n": "N"}`),
    (`{ "a": "A" }|`, `{ "a": "A", "n": "N" }|`),
    (`{|   "a": "A"}`, `{|   "a": "A",|   "n": "N"}`),
    (`{|"a": "A"  ||}`, `{|"a": "A",  |"n": "N"||}`),
  )
  expect edited(before, `{"n": "N", "a": "A"}`) == after and edited(after, `{"a": "A"}`) == before
}

test "the first key gets a line of its own" {
  expect edited(each(`{}|`, `{ }|`, `{|}|`), `{"n": "N"}`) == `{|  "n": "N"|}|`
  expect with_messages(`{}`, Map.of_pairs([("n", "N")])) == "\{\n  \"n\": \"N\"\n}"
}

test "a message that shares its line takes only itself and a comma" {
  (file, wanted, after) = each(
    (`{"a": "A", "b": "B", "c": "C"}`, `{"b": "B"}`, `{"b": "B"}`),
    (`{"a": "A", "b": "B", "c": "C"}`, `{"a": "A", "c": "C"}`, `{"a": "A", "c": "C"}`),
    (`{"a": "A"}`, `{}`, `{}`),
    (`{|  "a": "A", "b": "B",|  "c": "C"|}`, `{"b": "B"}`, `{|  "b": "B"|}`),
    (`{|  "a": "A", "b": "B",|  "c": "C"|}`, `{"a": "A", "c": "C"}`, `{|  "a": "A",|  "c": "C"|}`),
  )
  expect edited(file, wanted) == after
}

test "where commas come first, a message takes its own line and comma" {
  file = `{ "a": "A"|, "b": "B"| , "c": "C"|}`
  expect edited(file, `{"a": "A", "c": "C"}`) == `{ "a": "A"| , "c": "C"|}`
  expect edited(file, `{"a": "A", "b": "B"}`) == `{ "a": "A"|, "b": "B"|}`
}

table Blank | text: Str {
  space     | " "
  tab       | "\t"
  lf        | "\n"
  cr        | "\r"
}

// `wanted` is none for a message that's removed.
data Sample { key: Text, text: Text, spaces: [List<Blank>; 4], stays: Bool, wanted: Text? }

test "however it's spaced, a file holds what's wanted, and the other messages as they were written" (
  samples: List<Sample>,
  added: List<Text>,
) {
  var parts = List<Text>(), staying = List<Text>(), wanted = Messages()
  for at, sample in samples {
    key = "{sample.key} {at}"
    spaces = sample.spaces.map(blanks => blanks.map(blank => blank.text).join(""))
    value = json.quote(sample.text).replace(" ", "\\u0020")
    written = "{json.quote(key)}{spaces[1]}:{spaces[2]}{value}"
    parts.push(spaces[0] + written + spaces[3])
    if sample.stays {
      staying.push(written)
      wanted[key] = sample.text
    } else if sample.wanted is some(text) {
      wanted[key] = text
    }
  }

  file = "\{{parts.join(",")}}"
  expect with_messages(file, json.decode_strict<Messages>(file)) == file

  for key in added { wanted["{key} new"] = key }
  after = with_messages(file, wanted)
  expect json.decode_strict<Messages>(after).entry_list() == wanted.entry_list()
  expect staying.all(written => after.contains(written))
}
