// What a terminal sends for each key that has no character, for these scripts and the tests in src.
pub const up = "\x1b[A"
pub const down = "\x1b[B"
pub const right = "\x1b[C"
pub const left = "\x1b[D"
pub const home = "\x1b[H"
pub const end = "\x1b[F"
pub const page_down = "\x1b[6~"
pub const enter = "\r"
pub const escape = "\x1b"
pub const backspace = "\x7f"
pub const ctrl_c = "\x03"
pub const clear_line = "\x15"

// The keys that open the edit box, add to the text that it starts with, and confirm that.
pub fn append(text: Str) -> Text { enter + text + enter }

// The same, but `text` replaces what the box starts with.
pub fn retype(text: Str) -> Text { append(clear_line + text) }
