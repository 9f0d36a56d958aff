test "a file has a header that gives its language and its charset" {
  expect write("fr-CA", []).lines() == [
    `msgid ""`,
    `msgstr ""`,
    `"Language: fr-CA\n"`,
    `"MIME-Version: 1.0\n"`,
    `"Content-Type: text/plain; charset=UTF-8\n"`,
    `"Content-Transfer-Encoding: 8bit\n"`,
  ]
}

expect quote("Say \"hi\"\nC:\\temp") == `"Say \"hi\"\nC:\\temp"`
expect quote("\r\t\x07\x08\x0b\x0c\x001 « é »") == `"\r\t\a\b\v\f\0001 « é »"`

fn read_lines(lines: [Str]) -> List<Entry> { read(lines.join("\n"), "fr-CA") }

// Returns the line and the reason.
fn refusal(bytes: [u8]) -> (Int, Text) {
  _ = read(bytes, "fr-CA") catch e {
    return (bytes[..e.offset].count(b => b == '\n') + 1, e.reason)
  }

  panic("it was accepted")
}

const track = Entry { key: "track", wording: "Track", text: "Suivre" }
const track_lines = "msgctxt \"track\"\nmsgid \"Track\"\nmsgstr \"Suivre\"\n"

fn as_read(entries: [Entry]) -> List<Entry> {
  entries.map(entry => Entry { ..entry, previous_wording: none })
}

test "any entries are read as they were written" (drawn: List<Entry>) {
  entries = Map.of(drawn, entry => (entry.key, entry)).values()
  expect read(write("fr", entries), "fr") == as_read(entries)
}

test "every character survives, in every field" {
  var text = ""
  for code in 0..=0x10ffff {
    if Char.of(u32(code)) is some(character) { text.push_char(character) }
  }

  entries = [Entry { key: text, wording: text, text, previous_wording: text }]
  is_same = read(write("fr", entries), "fr") == as_read(entries)
  expect is_same
}

test "an empty key or wording doesn't make an entry a header" {
  entries = [Entry { key: each("", "a"), wording: "", text: "Language: de\n" }]
  expect read(write("fr", entries), "fr") == entries
}

test "a string may be continued anywhere, with either line end" (text: Text, cuts: List<Bool>) {
  line_end = each("\n", "\r\n")
  var file = `msgctxt "a"` + line_end + `msgid "A"` + line_end + `msgstr ""`, piece = ""
  for at, character in text.char_list() {
    piece.push_char(character)
    if cuts.get(at) == true { file += line_end + quote(replace(edit piece, "")) }
  }

  file += line_end + quote(piece)
  expect read(each("", "\u{feff}") + file, "fr") == [Entry { key: "a", wording: "A", text }]
}

test "an escape may give a byte in octal or hex" {
  expect read_lines([`msgctxt "a" msgid "\101\0601" msgstr "\303" "\251\xC3\xa9\7"`])
    == [Entry { key: "a", wording: "A01", text: "éé\x07" }]
}

test "only the flag fuzzy makes an entry fuzzy" {
  (comments, is_fuzzy) = each(
    ("#, fuzzy", true),
    ("#,fuzzy\r", true),
    ("#, no-wrap, fuzzy, c-format", true),
    ("#, fuzzy\n#, no-wrap\n#| msgid \"Old\"\n#| \"er\"\n", true),
    ("#, no-wrap, not-fuzzy", false),
    ("# fuzzy\n#. fuzzy\n#: fuzzy\n#", false),
    ("#, fuzzy\n#~| msgid \"A\"\n#~ msgctxt \"track\"\n#~ msgid \"B\"\n#~ msgstr \"b\"\n", false),
    ("#, fuzzy\nmsgid \"\"\nmsgstr \"\"", false),
  )
  expect read_lines([comments, track_lines, "#, fuzzy"]) == [Entry { ..track, is_fuzzy }]
}

test "a header may be anywhere, and may spell the language another way, or not name one" {
  field = each("Language: fr_CA", "language:FR-ca ", "Language: ", "Language-Team: German")
  header = "msgid \"\"\nmsgstr \"{field}\\n\"\n"
  expect read(each(header + track_lines, track_lines + header), "fr-CA") == [track]
}

expect read(each("", "\u{feff}", "\n# Nothing yet"), "fr").is_empty()

test "a refusal has the line and the reason" {
  (rest, line, reason) = each(
    ("msgctxt \"a\"\nmsgid \"A\"\nmsgstr \"a\n\"", 7, "a string has no closing quote"),
    ("msgctxt \"a\"\nmsgid \"A\"\nmsgstr \"a", 7, "a string has no closing quote"),
    ("msgctxt \"a\"\nmsgid \"A\"\nmsgstr \"a\" b", 7, "expected msgid"),
    ("msgctxt \"a\"\nmsgid \"A\"\nmsgstr\n\n", 7, "msgstr needs a quoted string"),
    ("msgctxt \"a\"\nmsgid \"A\"\n", 5, "this entry has no msgstr"),
    ("msgctxt \"a\"\nmsgid \"A\"\n#, fuzzy\nmsgstr \"a\"", 7, "expected msgstr"),
    ("msgctxt \"a\"\nmsgstr \"a\"", 6, "expected msgid"),
    ("msgstr \"again\"", 5, "expected msgid"),
    ("<<<<<<<", 5, "expected msgid"),
    (`msgctxt "C:\q"`, 5, "an escape isn't valid"),
    (`msgctxt "\400"`, 5, "an escape isn't valid"),
    (`msgctxt "\xg"`, 5, "an escape isn't valid"),
    (`msgctxt "\`, 5, "an escape isn't valid"),
    (`msgctxt "\351"`, 5, "the escapes in msgctxt aren't UTF-8"),
    ("#, fuzzy\nmsgctxt \"track\"\nmsgid \"T\"\nmsgstr \"\"", 6, `"track" appears twice`),
    ("msgctxt \"a\"\nmsgid \"A\"\nmsgid_plural \"As\"", 7, "plural entries aren't supported"),
    ("msgctxt \"a\"\nmsgid \"A\"\nmsgstr[0] \"a\"", 7, "plural entries aren't supported"),
    ("msgid \"A\"\nmsgstr \"\"", 5, `"A" has no msgctxt to give its key`),
    ("msgid \"\"\nmsgstr \"\"\nmsgid \"\"\nmsgstr \"\"", 7, "there's a second header"),
    (`msgid "" msgstr "Language: fr\n"`, 5, "the header says that it's for fr, not fr-CA"),
  )
  file = "{each("", "\u{feff}")}{track_lines}\n{rest}"
  expect refusal(file.replace("\n", each("\n", "\r\n"))) == (line, copy reason)
}

expect refusal(concat([track_lines, "# caf", [0xe9], "\n"])) == (4, "it isn't UTF-8")

test "a damaged file is read or refused, and never gives a key twice" (changes: List<(u8, u8)>) {
  var bytes =
    write("fr", [track, Entry { ..track, key: "trace", text: "\"é\"\n\x00" }]).into_bytes()
  for (at, byte) in changes.first_items(3) { bytes[bytes.size - 1 - at % bytes.size] = byte }
  entries = read(bytes, "fr") catch e {
    // It points to a line that's there. A string that's left open ends where the last one does.
    expect e.offset < bytes.size or (e.offset == bytes.size and not bytes.ends_with("\n"))
    return
  }

  expect Set.of(entries.map(entry => entry.key)).size == entries.size
}
