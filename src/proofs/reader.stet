// Terms and lemmas that only the steps of the proofs in reader.stet need.
part of reader

// Says that reading has only added to what was known earlier.
spec fn Reader.keeps(self, earlier: Reader) -> Bool {
  @sheet_names == earlier.sheet_names
    and @ledger.keeps_shapes(earlier.ledger)
    and (every statement: Statement {
      if earlier.ledger.has(statement) { @ledger.has(statement) }
    })
    and every source: Source {
      if earlier.has_refused(source) { @has_refused(source) }
    }
}

spec fn Reader.has_read_column(self, line: Line, column: Column) -> Bool {
  if line.is_filled(column.position) {
    @has_read_value(line.source(column.position), column, line.cells[column.position])
  }
}

spec fn Reader.has_read_branch(self, line: Line, branch: Branch) -> Bool {
  every column: Column {
    if branch.reaches(column) { @has_read_column(line, column) }
  }
}

// Says that what's been read of this row has been mentioned in its turn, but for the `open` item.
spec fn Reader.has_mentioned(self, earlier: Reader, line: Line, open: Address?) -> Bool {
  here = (line.sheet, line.row)
  @ledger.keeps_mentioned(earlier.ledger, open, here)
    and if earlier.ledger.is_read_up_to(here) { @ledger.is_read_up_to(here) } else { true }
}
