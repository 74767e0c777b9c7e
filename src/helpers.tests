// What the tests on generated data share.
import random { Rng }
import ./csv { Row }
import ./json { Value }
import ./sheet { Sheet }

pub fn pick(edit rng: Rng, among: [Text]) -> Text { among[rng.below(among.size)] }

pub fn sheet_of(name: Str, rows: [Row]) -> Sheet {
  var contents = ""
  for row in rows { csv.write_row(edit contents, row) }
  Sheet { name, contents: contents.into_bytes() }
}

// `text` is the sheet's name and then its rows, with | between them.
pub fn sheet_from(text: Text) -> Sheet {
  (name, rows) = text.cut('|')
  Sheet { name, contents: (rows else "").replace("|", "\n").into_bytes() }
}

// Returns text that's the same for values that differ only in the order of fields or items.
pub fn without_order(value: Value) -> Text {
  match value {
    :list(items) => "[{items.map(without_order).sorted().join(",")}]"
    :object(fields) =>
      "({fields.map((name, inner) => json.quote(name) + without_order(inner)).sorted().join(",")})"
    else => value.compact()
  }
}
