// A column of a sheet, and what its cells may hold. This is what keeps the rebuilt JSON within the
// limit on nesting.
import ./cell { Kind, Refusal }
import ./heading { Heading, Step }
import ./json { Value }
import ./sheet

// `levels` is how deep a cell may go, counting its own value, before the JSON is over its limit.
pub data Column { position: Int, kind: Kind, levels: Int }

// The heading's path is from the top of the JSON. Each step takes up a level, apart from a `#`,
// which isn't in the JSON.
pub fn Column.new(position: Int, from_top: Heading) -> Column {
  steps = if from_top.path.last() == Step.key { from_top.path.size - 1 } else { from_top.path.size }
  Column { position, kind: from_top.kind, levels: json.max_nesting - steps }
}

// Each part of a heading takes up a level. Outside package.csv, so do `grants` and the grant.
pub spec fn column_under(sheet_name: Str, position: Int, parsed: Heading) -> Column {
  above = if sheet.is_package_name(sheet_name) { 0 } else { 2 }
  Column { position, kind: parsed.kind, levels: json.max_nesting - above - parsed.path.size }
}

// Returns a filled cell's value, or fails with the reason that it's refused.
pub fn Column.value_of(self, text: Str) -> Value {
  claim succeeds == (cell.decode(@kind, text) returns value and value.is_within(@levels))
  claim if succeeds {
    cell.decode(@kind, text) returns value and identical(result, value)
  }

  value = cell.decode(@kind, text)
  @check_depth(value)
  value
}

const empty_item: Value = :object(Map())

// Fails if a filled cell of a `#` column is refused. It makes its item, if only as an empty object.
pub fn Column.check_key(self) { @check_depth(empty_item) }

fn Column.check_depth(self, value: Value) {
  if not value.fits_in(@levels) { fail Refusal.too_deep }
}

// The ledger keeps a value as text. That loses nothing, so different values never seem to agree.
pub proof fn survives_as_text(column: Column, text: Str) {
  claim if column.value_of(text) returns value and json.parse(value.compact()) returns parsed {
    identical(value, parsed)
  }
}
