test "quoted cells hold commas, quotes and line breaks" {
  expect parse("a,\"b,\"\"c\"\"\r\nd\",,\"\"\r\n007, x \r\n")
    == [["a", "b,\"c\"\r\nd", "", ""], ["007", " x "]]
}

test "rows end as any spreadsheet ends them" {
  end = each("\n", "\r\n", "\r")
  expect parse("a,b{end}{end}c,{each("", end)}") == [["a", "b"], [""], ["c", ""]]
}

expect parse("").is_empty()
expect parse("\u{feff}id\n") == [["id"]]
expect parse(`5" pipe`) == [[`5" pipe`]]

test "a mistake is reported with its row and column" {
  expect parse("\"a\nb\"\nc,\"d") fails ParseError { row: 1, column: 1, mistake: :unclosed_quote }
  expect parse("\"a\"b") fails ParseError { row: 0, column: 0, mistake: :text_after_quote }
  expect parse(['a', ',', 0xa3]) fails ParseError { row: 0, column: 1, mistake: :not_utf8 }
  expect parse(['"', 0xa3, '"']) fails ParseError { row: 0, column: 0, mistake: :not_utf8 }
}

// The characters that matter to CSV, so that generated cells are full of them.
table Piece       | text: Str {
  letter          | "é"
  space           | " "
  comma           | ","
  quote           | "\""
  carriage_return | "\r"
  line_feed       | "\n"
  mark            | "\u{feff}"
}

type PiecesOfRow = List<List<Piece>> where it.size > 0

test "rows read back as they were written" (generated: List<PiecesOfRow>) {
  rows = generated.map(row => row.map(cell => cell.map(piece => piece.text).join("")))
  var file = ""
  for row in rows { write_row(edit file, row) }
  expect parse(file) == rows
}

test "any bytes are read or refused" (file: List<u8>) {
  _ = parse(file) catch _ { return }
}

test "columns are named as in a spreadsheet" {
  expect [0, 25, 26, 51, 701, 702].map(column_letters) == ["A", "Z", "AA", "AZ", "ZZ", "AAA"]
}
