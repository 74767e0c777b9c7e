// Reads and writes CSV (RFC 4180) in UTF-8.

pub type Row = List<Text>

pub table Mistake  | message: Str {
  unclosed_quote   | "this cell has no closing quote"
  text_after_quote | "this cell goes on after its closing quote"
  not_utf8         | "this cell isn't UTF-8, so save the sheet as \"CSV UTF-8\""
}

// Rows and columns count from 0. A row is a spreadsheet's row, which may take several lines.
pub data ParseError { row: Int, column: Int, mistake: Mistake }

const byte_order_mark = "\u{feff}"
const cell_end = ascii_set(",\r\n")
const needs_quotes = ascii_set(",\"\r\n")

// Rows may end with CR LF, LF or CR, and needn't all have the same number of cells.
pub fn parse(file: [u8]) -> List<Row> {
  var rest = file.strip_prefix(byte_order_mark) else file
  var rows = List<Row>()
  while not rest.is_empty() {
    var row = List<Text>()
    loop {
      (cell, size) = read_cell(rest) catch mistake {
        fail ParseError { row: rows.size, column: row.size, mistake }
      }

      row.push(cell)
      rest = rest[size..]
      rest = rest.strip_prefix(",") else break
    }

    rest = rest.strip_prefix("\r") else rest
    rest = rest.strip_prefix("\n") else rest
    rows.push(row)
  }

  rows
}

// Returns the cell at the start of `input`, and how many bytes it takes up.
fn read_cell(input: [u8]) -> (Text, Int) {
  if input.first() != '"' {
    size = input.find_in(cell_end) else input.size
    return (input[..size].utf8() else fail Mistake.not_utf8, size)
  }

  var cell = List<u8>(), at = 1
  loop {
    byte = input.get(at) else fail Mistake.unclosed_quote
    at += 1
    if byte == '"' {
      if input.get(at) != '"' { break }
      at += 1
    }

    cell.push(byte)
  }

  if input.get(at) is some(next) and not cell_end.has(next) { fail Mistake.text_after_quote }

  (cell.into_text() else fail Mistake.not_utf8, at)
}

pub fn write_row(edit output: Text, cells: [Text]) {
  for column, cell in cells {
    if column > 0 { output.push(',') }

    // Without quotes, a mark at the start of the file would be taken for the file's own.
    if cell.find_in(needs_quotes) is none and not cell.starts_with(byte_order_mark) {
      output.add(cell)
    } else {
      output.add("\"{cell.replace("\"", "\"\"")}\"")
    }
  }

  output.add("\r\n")
}

// Returns a column's name in a spreadsheet: A for column 0, and AA after Z.
pub fn column_letters(column: Int) -> Text {
  require column >= 0

  letter = Char('A' + u8(column % 26))
  if column < 26 { "{letter}" } else { "{column_letters(column / 26 - 1)}{letter}" }
}
