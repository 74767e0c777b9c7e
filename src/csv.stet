// Reads and writes CSV (RFC 4180) in UTF-8.

part proofs/csv

pub type Row = List<Text>

pub table Mistake  | message: Str {
  unclosed_quote   | "this cell has no closing quote"
  text_after_quote | "this cell goes on after its closing quote"
  not_utf8         | "this cell isn't UTF-8, so save the sheet as \"CSV UTF-8\""
}

// Rows and columns count from 0. A row is a spreadsheet's row, which may take several lines.
pub data ParseError { row: Int, column: Int, mistake: Mistake }

const byte_order_mark = "\u{feff}"
const cell_end = ascii_set(",\r\n")
const needs_quotes = ascii_set(",\"\r\n")

// Rows may end with CR LF, LF or CR, and needn't all have the same number of cells.
pub fn parse(file: [u8]) -> List<Row> {
  // The rows that `write_row` wrote are read back, whatever is in their cells.
  claim every wanted: List<Row> {
    if is_file_of(file, wanted) { succeeds and result == wanted }
  }

  var rest = file.strip_prefix(byte_order_mark) else file
  prove every wanted: List<Row> {
    if is_file_of(file, wanted) { rest == file }
  } by {
    has_no_mark(wanted)
  }

  var rows = List<Row>()
  while not rest.is_empty() {
    invariant every wanted: List<Row> {
      if is_file_of(file, wanted) {
        rows.is_prefix_of(wanted) and rest == rows_from(wanted, rows.size)
      }
    }

    (row, size) = read_row(rest, rows.size)
    rest = rest[size..]
    rows.push(row)
  }

  rows
}

// Returns the row at the start of `input`, and how many bytes it takes up with its line ending.
fn read_row(input: [u8], number: Int) -> (Row, Int) {
  claim every wanted: Row {
    if is_row_next(wanted, input) {
      succeeds and result.0 == wanted and result.1 == cells_from(wanted, 0).size
    }
  }

  var row = List<Text>(), rest = input
  loop {
    invariant every wanted: Row {
      if is_row_next(wanted, input) {
        row.size < wanted.size
          and row.is_prefix_of(wanted)
          and comma_before(row.size) + rest
            == cells_from(wanted, row.size) + input[cells_from(wanted, 0).size..]
      }
    }

    prove every wanted: Row {
      if is_row_next(wanted, input) { is_cell_next(wanted[row.size], rest) }
    }

    (cell, size) = read_cell(rest) catch mistake {
      fail ParseError { row: number, column: row.size, mistake }
    }

    row.push(cell)
    rest = rest[size..]
    rest = rest.strip_prefix(",") else break
  }

  rest = rest.strip_prefix("\r") else rest
  rest = rest.strip_prefix("\n") else rest
  (row, input.size - rest.size)
}

// Returns the cell at the start of `input`, and how many bytes it takes up.
fn read_cell(input: [u8]) -> (Text, Int) {
  claim every wanted: Text {
    if is_cell_next(wanted, input) {
      succeeds and result.0 == wanted and result.1 == cell_bytes(wanted).size
    }
  }

  if input.first() != '"' {
    size = input.find_in(cell_end) else input.size
    return (input[..size].utf8() else fail Mistake.not_utf8, size)
  }

  var cell = List<u8>(), at = 1
  loop {
    invariant every wanted: Text {
      if is_cell_next(wanted, input) {
        cell.is_prefix_of(wanted.bytes)
          and at <= input.size
          and input[at..]
            == doubled(wanted.bytes[cell.size..]) + ['"'] + input[cell_bytes(wanted).size..]
      }
    }

    byte = input.get(at) else fail Mistake.unclosed_quote
    at += 1
    if byte == '"' {
      if input.get(at) != '"' { break }
      at += 1
    }

    cell.push(byte)
  }

  if input.get(at) is some(next) and not cell_end.has(next) { fail Mistake.text_after_quote }

  (cell.into_text() else fail Mistake.not_utf8, at)
}

// Rows read back as they were written.
pub proof fn reads_back(file: [u8], rows: List<Row>) {
  require is_file_of(file, rows)
  claim parse(file) == rows
}

// Says that a file is just these rows, as they're written. Each has at least one cell.
pub spec fn is_file_of(file: [u8], rows: [Row]) -> Bool {
  file == rows_from(rows, 0) and every row in rows { not row.is_empty() }
}

pub spec fn rows_from(rows: [Row], at: Int) -> [u8] {
  claim at < 0 or result.size >= rows.size - at

  if 0 <= at < rows.size { cells_from(rows[at], 0) + rows_from(rows, at + 1) } else { [] }
}

// A row's cells from `at` on, and its line ending.
pub spec fn cells_from(cells: [Text], at: Int) -> [u8] {
  claim result.size >= 2

  if 0 <= at < cells.size {
    comma_before(at) + cell_bytes(cells[at]) + cells_from(cells, at + 1)
  } else {
    "\r\n".bytes
  }
}

spec fn comma_before(at: Int) -> [u8] {
  if at > 0 { [','] } else { [] }
}

spec fn cell_bytes(cell: [u8]) -> [u8] {
  is_plain = not cell.starts_with(byte_order_mark)
    and every byte in cell { not needs_quotes.has(byte) }
  if is_plain { cell } else { ['"'] + doubled(cell) + ['"'] }
}

spec fn doubled(cell: [u8]) -> [u8] {
  first = cell.first() else return []
  if first == '"' { [first, first] + doubled(cell[1..]) } else { [first] + doubled(cell[1..]) }
}

pub fn write_row(edit output: Text, cells: [Text]) {
  claim output.bytes == (old output).bytes + cells_from(cells, 0)

  for column, cell in cells {
    invariant output.bytes + cells_from(cells, column) == (old output).bytes + cells_from(cells, 0)

    proof replace_doubles(cell)
    if column > 0 { output.push(',') }

    // Without quotes, a mark at the start of the file would be taken for the file's own.
    if cell.find_in(needs_quotes) is none and not cell.starts_with(byte_order_mark) {
      output.add(cell)
    } else {
      output.add("\"{cell.replace("\"", "\"\"")}\"")
    }
  }

  output.add("\r\n")
}

// Returns a column's name in a spreadsheet: A for column 0, and AA after Z.
pub fn column_letters(column: Int) -> Text {
  require column >= 0

  letter = Char('A' + u8(column % 26))
  if column < 26 { "{letter}" } else { "{column_letters(column / 26 - 1)}{letter}" }
}
