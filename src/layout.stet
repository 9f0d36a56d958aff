// A language's file as it's written. This changes its messages and keeps every other byte, and
// finds the message that a file is refused for.
import json
import scan { Scanner }
import ./catalog { Messages }

const default_indent = "  "
const half_pair = "has half of a surrogate pair"
const blanks = ascii_set(" \t")
const line_ends = ascii_set("\r\n")
const between_messages = ascii_set(" \t\r\n,")
const string_stops = ascii_set("\"\\")

// A message as it's written. `gap` is the white space and any comma before it, and `label` runs
// from its key's opening quote up to its value's.
data Entry { gap: Text, key: Text, label: Text, value: Text }

// A file is these parts in order. `opening` ends with its first brace, and `closing` starts with
// its last.
data Layout { opening: Str, entries: List<Entry>, last_gap: Text, closing: Str }

// What a new message copies from its file. Finding these can take a pass over all of it, so that's
// done once, however many messages are added.
data Habits { line_end: Text, indent: Text, is_one_line: Bool }

// Returns the file as it has to be to hold `wanted`. It has to be a valid object of strings.
pub fn with_messages(file: Str, wanted: Messages) -> Text {
  var layout = Layout.of(file)
  keys = Set.of(layout.entries.map(entry => entry.key))
  habits = Habits {
    line_end: first_line_end(file) else "\n",
    indent: indent_of(file),
    is_one_line: layout.entries.all(entry => entry.gap.find_in(line_ends) is none),
  }

  for key, text in wanted {
    if not keys.has(key) { layout.add(habits, key, text) }
  }

  var edited = copy layout.opening, gap_of_removed: Text? = none
  for entry in layout.entries {
    gap = if gap_of_removed.take() is some(left) { joined(left, entry.gap) } else { entry.gap }
    text = wanted.get(entry.key) else {
      gap_of_removed = gap
      continue
    }

    edited += gap + entry.label
    edited += if json.unquote(entry.value) == text { entry.value } else { json.quote(text) }
  }

  edited += if gap_of_removed is some(left) {
    joined(left, layout.last_gap, is_last: true)
  } else {
    layout.last_gap
  }

  edited + layout.closing
}

fn Layout.of(file: Str) -> Layout {
  var scanner = scan.new(file), entries = List<Entry>()
  _ = scanner.eat_until('{')
  _ = scanner.eat("\{")
  opening = scanner.text_since(0)
  loop {
    gap = scanner.eat_while(between_messages)
    start = scanner.offset()
    key = eat_string(edit scanner)
      else return Layout { opening, entries, last_gap: gap, closing: scanner.rest }
    _ = scanner.eat_until('"')
    label = scanner.text_since(start)
    value = eat_string(edit scanner) else panic("each value is a string")
    entries.push(Entry {
      gap,
      key: json.unquote(key) else panic("each key is valid"),
      label,
      value,
    })
  }
}

// `offset` is where the message's key starts.
pub data Flaw { offset: Size, description: Text }

// Returns the first message that isn't allowed, or none if the JSON itself is broken before that.
pub fn first_flaw(file: Str) -> Flaw? {
  var scanner = scan.new(file), keys = Set<Text>()
  _ = scanner.eat("\u{feff}")
  while scanner.eat_token(if keys.is_empty() { "\{" } else { "," }) {
    _ = scanner.skip_to_token()
    offset = scanner.offset()
    written = try eat_string(edit scanner)
    if json.has_lone_surrogate(written) {
      return Flaw { offset, description: "{written} {half_pair}" }
    }

    key = try json.unquote(written)
    if not scanner.eat_token(":") { return none }

    first = try scanner.skip_to_token()
    reason = if keys.has(key) {
      "appears twice"
    } else if first == '{' {
      "must be a string, and nested messages aren't supported"
    } else if first != '"' {
      "must be a string"
    } else if json.has_lone_surrogate(try eat_string(edit scanner)) {
      half_pair
    } else {
      keys.add(key)
      continue
    }

    return Flaw { offset, description: "{json.quote(key)} {reason}" }
  }

  none
}

// Returns the string that comes next as it's written, with its quotes.
fn eat_string(edit scanner: Scanner) -> Str? {
  start = scanner.offset()
  if not scanner.eat("\"") { return none }
  loop {
    _ = scanner.eat_until_one_of(string_stops)
    if try scanner.next() == '"' { return scanner.text_since(start) }
    _ = scanner.next()
  }
}

// The new message gets a line right after the last one's, unless the messages are all on one line.
fn Layout.add(edit self, habits: Habits, key: Str, text: Str) {
  line_end = first_line_end(@last_gap) else habits.line_end
  var gap = if @entries.is_empty() { "" } else { "," }
  if @last_gap.find_in(line_ends) is some(at) {
    gap += @last_gap[..at] + line_end + habits.indent
    @last_gap = copy @last_gap[at..]
  } else if @entries.is_empty() {
    gap += line_end + default_indent
    @last_gap = line_end
  } else if not habits.is_one_line {
    gap += line_end + habits.indent
  } else {
    gap += " "
  }

  @entries.push(Entry { gap, key, label: "{json.quote(key)}: ", value: json.quote(text) })
}

// Returns what's left of the gaps around a message that's removed. It takes one comma with it, and
// its line if it shares that with nothing else.
fn joined(take left: Text, take right: Text, is_last: Bool = false) -> Text {
  is_comma_first =
    left.trim_chars(blanks).ends_with(",") and not right.trim_chars(blanks).starts_with(",")
  if is_last or is_comma_first {
    left = left.replace(",", "")
  } else {
    right = right.replace(",", "")
  }

  before = left[..end_of_text(left)]
  after = right[right.skip(0, blanks)..]
  if first_line_end(after) is some(line_end) and after.starts_with(line_end) {
    starts_line = before.ends_with("\n") or before.ends_with("\r")
    before + if starts_line { after[line_end.size..] } else { right[..] }
  } else if is_last {
    before.trim_suffix("\n").trim_suffix("\r") + right
  } else {
    left + after
  }
}

// Where the blanks at the end of a gap begin.
fn end_of_text(gap: Str) -> Size {
  if gap.bytes.find_last_where(byte => not blanks.has(byte)) is some(at) { at + 1 } else { 0 }
}

fn first_line_end(text: Str) -> Text? {
  at = try text.find_in(line_ends)
  copy if text[at..].starts_with("\r\n") { "\r\n" } else { text[at..at + 1] }
}

// A file's indentation is that of its first key that starts a line.
pub fn indent_of(file: Str) -> Text {
  for line in file.split_in(line_ends) {
    start = line.skip(0, blanks)
    if line.get(start) is some('"') { return line[..start] }
  }

  default_indent
}
