// Keeps a spreadsheet from taking text for a formula.

const risky_characters = ascii_set("=+-@\t\r")

// Returns whether a spreadsheet may take a cell with this text for a formula.
pub fn is_risky(text: Str) -> Bool {
  claim result == could_run(text)

  text.get(0) is some(first) and risky_characters.has(first)
}

pub spec fn could_run(cell: [u8]) -> Bool { cell is ['=' | '+' | '-' | '@' | '\t' | '\r', ..] }
