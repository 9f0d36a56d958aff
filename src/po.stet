// Gettext's PO format, as far as a flat list of keyed messages needs it.

// `key` is the msgctxt, `wording` the msgid and `text` the msgstr.
pub data Entry {
  key: Text,
  wording: Text,
  text: Text = "",
  is_fuzzy: Bool = false,
  // The wording that a fuzzy text was made from, if it's another.
  previous_wording: Text? = none,
}

// Each character that's escaped, and the letter that follows its backslash.
const escapes: [(u8, u8)] = [
  ('"', '"'),
  ('\\', '\\'),
  ('\n', 'n'),
  ('\r', 'r'),
  ('\t', 't'),
  (0x07, 'a'),
  (0x08, 'b'),
  (0x0b, 'v'),
  (0x0c, 'f'),
]

pub fn write(language: Str, entries: [Entry]) -> Text {
  var file = """
    msgid ""
    msgstr ""
    "Language: {language}\\n"
    "MIME-Version: 1.0\\n"
    "Content-Type: text/plain; charset=UTF-8\\n"
    "Content-Transfer-Encoding: 8bit\\n"

    """

  for entry in entries {
    file += "\n"
    if entry.is_fuzzy { file += "#, fuzzy\n" }
    if entry.previous_wording is some(wording) { file += "#| msgid {quote(wording)}\n" }
    file += "msgctxt {quote(entry.key)}\n"
    file += "msgid {quote(entry.wording)}\n"
    file += "msgstr {quote(entry.text)}\n"
  }

  file
}

// Other control characters stay as they are, as gettext leaves them, since some tools don't read
// octal escapes. A zero byte would make the file pass for a binary one.
fn quote(text: Str) -> Text {
  var quoted: List<u8> = ['"']
  for byte in text.bytes {
    if escapes.first_where(escape => escape.0 == byte) is some((_, letter)) {
      quoted.extend(['\\', letter])
    } else if byte == 0 {
      quoted.extend(`\000`)
    } else {
      quoted.push(byte)
    }
  }

  quoted.push('"')
  quoted.into_text() else panic("only ASCII was replaced")
}
