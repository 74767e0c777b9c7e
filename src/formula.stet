// Keeps a spreadsheet from taking text for a formula, by the usual mark of an apostrophe before it.

const risky_characters = ascii_set("=+-@\t\r")

// Returns whether a spreadsheet may take a cell with this text for a formula.
pub fn is_risky(text: Str) -> Bool {
  claim result == could_run(text)

  text.get(0) is some(first) and risky_characters.has(first)
}

pub spec fn could_run(cell: [u8]) -> Bool { cell is ['=' | '+' | '-' | '@' | '\t' | '\r', ..] }

// An apostrophe before anything else, as in `'Tis` or `'007`, is part of the text.
pub fn has_mark(text: Str) -> Bool { text.strip_prefix("'") is some(rest) and is_risky(rest) }

pub fn marked(text: Str) -> Text {
  if is_risky(text) { "'{text}" } else { text }
}

pub fn unmarked(text: Str) -> Str {
  if has_mark(text) { text[1..] } else { text }
}
