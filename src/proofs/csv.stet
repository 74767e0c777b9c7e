// Why CSV that this program writes is read back as it was.
part of csv

spec fn is_row_next(row: [Text], input: [u8]) -> Bool {
  not row.is_empty() and input.starts_with(cells_from(row, 0))
}

spec fn is_cell_next(cell: [u8], input: [u8]) -> Bool {
  input.starts_with(cell_bytes(cell)) and input.get(cell_bytes(cell).size) is some(',' | '\r')
}

proof fn has_no_mark(rows: [Row]) { claim not rows_from(rows, 0).starts_with(byte_order_mark) }

proof fn replace_doubles(cell: [u8]) {
  decreases cell.size
  claim cell.replace("\"", "\"\"") == doubled(cell)

  if cell.find_bytes("\"") is some(at) { replace_doubles(cell[at + 1..]) }
}

pub proof fn one_more_row(rows: [Row], next: Row, at: Int) {
  require 0 <= at <= rows.size
  decreases rows.size - at
  claim rows_from(rows + [next], at) == rows_from(rows, at) + cells_from(next, 0)

  if at < rows.size { one_more_row(rows, next, at + 1) }
}
