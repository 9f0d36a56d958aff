// Gettext's PO format, as far as a flat list of keyed messages needs it.
import json
import scan { Scanner }

// `key` is the msgctxt, `wording` the msgid and `text` the msgstr.
pub data Entry {
  key: Text,
  wording: Text,
  text: Text = "",
  is_fuzzy: Bool = false,
  // The wording that a fuzzy text was made from, if it's another. It's a comment, so it isn't read.
  previous_wording: Text? = none,
}

// Why a file is refused. `offset` counts bytes from its start.
pub data Flaw { offset: Size, reason: Text }

// Each character that's escaped, and the letter that follows its backslash.
const escapes: [(u8, u8)] = [
  ('"', '"'),
  ('\\', '\\'),
  ('\n', 'n'),
  ('\r', 'r'),
  ('\t', 't'),
  (0x07, 'a'),
  (0x08, 'b'),
  (0x0b, 'v'),
  (0x0c, 'f'),
]

pub fn write(language: Str, entries: [Entry]) -> Text {
  var file = """
    msgid ""
    msgstr ""
    "Language: {language}\\n"
    "MIME-Version: 1.0\\n"
    "Content-Type: text/plain; charset=UTF-8\\n"
    "Content-Transfer-Encoding: 8bit\\n"

    """

  for entry in entries {
    file += "\n"
    if entry.is_fuzzy { file += "#, fuzzy\n" }
    if entry.previous_wording is some(wording) { file += "#| msgid {quote(wording)}\n" }
    file += "msgctxt {quote(entry.key)}\n"
    file += "msgid {quote(entry.wording)}\n"
    file += "msgstr {quote(entry.text)}\n"
  }

  file
}

// Other control characters stay as they are, as gettext leaves them, since some tools don't read
// octal escapes. A zero byte would make the file pass for a binary one.
fn quote(text: Str) -> Text {
  var quoted: List<u8> = ['"']
  for byte in text.bytes {
    if escapes.first_where(escape => escape.0 == byte) is some((_, letter)) {
      quoted.extend(['\\', letter])
    } else if byte == 0 {
      quoted.extend(`\000`)
    } else {
      quoted.push(byte)
    }
  }

  quoted.push('"')
  quoted.into_text() else panic("only ASCII was replaced")
}

const blanks = ascii_set(" \t\r\n")
const letters = ascii_set_where(c => c is 'a'..='z' | 'A'..='Z' | '_')
const string_breaks = ascii_set("\"\\\n")

// Returns the messages, without the header and the obsolete ones. No two have the same key.
pub fn read(bytes: [u8], language: Str) -> List<Entry> fails Flaw {
  if bytes.find_invalid_utf8() is some(offset) { fail Flaw { offset, reason: "it isn't UTF-8" } }
  var input = scan.new(bytes.utf8() else panic("it has no invalid byte"))
  _ = input.eat("\u{feff}")

  var entries = List<Entry>(), keys = Set<Text>(), has_header = false
  loop {
    is_fuzzy = read_comments(edit input)
    if input.is_at_end() { return entries }

    offset = input.offset()
    (context, wording, text) = read_fields(edit input)
    if context is some(key) {
      if keys.has(key) {
        fail Flaw { offset, reason: "{json.quote(key)} appears twice" }
      }

      keys.add(key)
      entries.push(Entry { key, wording, text, is_fuzzy })
    } else if not wording.is_empty() {
      fail Flaw { offset, reason: "{json.quote(wording)} has no msgctxt to give its key" }
    } else if has_header {
      fail Flaw { offset, reason: "there's a second header" }
    } else if other_language(text, language) is some(other) {
      fail Flaw { offset, reason: "the header says that it's for {other}, not {language}" }
    } else {
      has_header = true
    }
  }
}

// Moves to the next entry, and returns whether its flags include fuzzy.
fn read_comments(edit input: Scanner) -> Bool {
  var is_fuzzy = false
  loop {
    input.skip_while(blanks)
    if not input.eat("#") { return is_fuzzy }
    comment = input.eat_until('\n')
    if comment.strip_prefix(",") is some(flags) and flags.replace(",", " ").words().has("fuzzy") {
      is_fuzzy = true
    }

    // An obsolete entry ends here, and the flags so far were its own.
    if comment.strip_prefix("~") is some(rest) and rest.trim().starts_with("msgstr") {
      is_fuzzy = false
    }
  }
}

// Returns an entry's msgctxt, msgid and msgstr.
fn read_fields(edit input: Scanner) -> (Text?, Text, Text) fails Flaw {
  start = input.offset()
  context = read_field(edit input, "msgctxt")
  wording = read_field(edit input, "msgid") else fail lacking(input, start, "msgid")
  text = read_field(edit input, "msgstr") else fail lacking(input, start, "msgstr")
  (context, wording, text)
}

// The end of the file has no line to point to, so that's blamed on the entry.
fn lacking(input: Scanner, entry_start: Size, keyword: Str) -> Flaw {
  if input.is_at_end() {
    return Flaw { offset: entry_start, reason: "this entry has no {keyword}" }
  }

  Flaw { offset: input.offset(), reason: "expected {keyword}" }
}

// Joins the strings after the keyword. It returns none, and doesn't move, if that doesn't come
// next.
fn read_field(edit input: Scanner, keyword: Str) -> Text? fails Flaw {
  offset = input.offset()
  if input.eat("msgid_plural") or input.eat("msgstr[") {
    fail Flaw { offset, reason: "plural entries aren't supported" }
  }

  if not input.eat_keyword(keyword, letters) { return none }
  input.skip_while(blanks)
  if input.peek_byte() != '"' {
    fail Flaw { offset, reason: "{keyword} needs a quoted string" }
  }

  var bytes = List<u8>()
  while input.eat("\"") {
    read_string(edit input, edit bytes)
    input.skip_while(blanks)
  }

  bytes.into_text() else fail Flaw { offset, reason: "the escapes in {keyword} aren't UTF-8" }
}

// Starts after the opening quote.
fn read_string(edit input: Scanner, edit bytes: List<u8>) fails Flaw {
  loop {
    bytes.extend(input.eat_until_one_of(string_breaks))
    offset = input.offset()
    if input.eat("\"") { return }
    if not input.eat("\\") {
      fail Flaw { offset, reason: "a string has no closing quote" }
    }

    bytes.push(read_escape(edit input) else fail Flaw { offset, reason: "an escape isn't valid" })
  }
}

// Starts after the backslash. As in C, a number stands for a byte, and not for a character.
fn read_escape(edit input: Scanner) -> u8? {
  if input.eat("x") { return read_byte(edit input, radix: 16, max_digits: 2) }
  letter = try input.peek_byte()
  (byte, _) = escapes.first_where(escape => escape.1 == letter)
    else return read_byte(edit input, radix: 8, max_digits: 3)

  _ = input.next()
  byte
}

fn read_byte(edit input: Scanner, radix: Int, max_digits: Size) -> u8? {
  start = input.offset()
  while input.offset() - start < max_digits and input.peek_byte()?.to_digit(radix) is not none {
    _ = input.next()
  }

  u8.of(try input.text_since(start).parse_digits(radix))
}

// Tools leave `Language` empty if they don't know it.
fn other_language(header: Str, language: Str) -> Text? {
  for line in header.lines() {
    (field, some(value)) = line.cut(':') else continue
    if field.trim().equals_no_case_ascii("Language")
        and not value.is_blank()
        and plain_tag(value.trim()) != plain_tag(language) {
      return value.trim()
    }
  }

  none
}

fn plain_tag(language: Str) -> Text { language.lower_ascii().replace("_", "-") }
