// What the tests share: ways to write sheets, and to draw packages.
import random { Rng }
import ./comparison { Side }
import ./csv { Row }
import ./flatten
import ./json { Value }
import ./origins { Origins }
import ./rebuild
import ./sheet { Sheet }

pub fn pick(edit rng: Rng, among: [Text]) -> Text { among[rng.below(among.size)] }

pub fn sheet_of(name: Str, rows: [Row]) -> Sheet {
  var contents = ""
  for row in rows { csv.write_row(edit contents, row) }
  Sheet { name, contents: contents.into_bytes() }
}

// `text` is the sheet's name and then its rows, with | between them.
pub fn sheet_from(text: Text) -> Sheet {
  (name, rows) = text.cut('|')
  Sheet { name, contents: (rows else "").replace("|", "\n").into_bytes() }
}

pub fn package_from(sheets: [Sheet]) -> Value { rebuild.from_sheets(sheets).package }

pub fn side_from(sheets: [Sheet]) -> Side {
  rebuilt = rebuild.from_sheets(sheets)
  Side(take rebuilt.package, Origins(take rebuilt.reader))
}

pub fn grants_in(package: Value) -> List<Value> {
  :object(fields) = package else panic("a package is an object")
  :list(grants) = fields["grants"] else panic("its grants are a list")
  grants
}

// Returns text that's the same for values that differ only in the order of fields or items.
pub fn without_order(value: Value) -> Text {
  match value {
    :list(items) => "[{items.map(without_order).sorted().join(",")}]"
    :object(fields) =>
      "({fields.map((name, inner) => json.quote(name) + without_order(inner)).sorted().join(",")})"
    else => value.compact()
  }
}

// There are few of each, so that names clash and identifiers repeat.
const names: List<Text> = [
  "id",
  "id",
  "id",
  "a",
  "a",
  "A",
  "b",
  "amountAwarded",
  "grants",
  "package",
  "",
  "0",
  "#",
  "a/0",
  "a:json",
  "@a",
  "'@a",
  "a\u{202e}",
]

const plain_values: List<Text> = [
  `"1"`,
  `"01"`,
  `"G"`,
  "1",
  "1.0",
  "-0.10e400",
  `"-0.10e400"`,
  `"'-0.10e400"`,
  `"''=1"`,
  `"\r@"`,
  `"\u009d"`,
  `"G\u2066\u007f"`,
  `""`,
  `" "`,
  `"null"`,
  `"\ufeffé,\"\r\n\u0000"`,
  "true",
  "null",
  "[]",
  "\{}",
]

pub fn any_fields(edit rng: Rng, depth: Int) -> Map<Text, Value> {
  var fields = Map<Text, Value>()
  for _ in 0..rng.below(5) {
    name = pick(edit rng, names)
    fields[name] = any_value(edit rng, if name == "id" and rng.chance(0.8) { 0 } else { depth })
  }

  fields
}

pub fn any_objects(edit rng: Rng, depth: Int) -> Value {
  :list(List.filled_by(rng.below(5), _ => Value.object(any_fields(edit rng, depth))))
}

pub fn any_value(edit rng: Rng, depth: Int) -> Value {
  match if depth == 0 { 0 } else { rng.below(6) } {
    0..=1 => json.parse(pick(edit rng, plain_values))
    2 => :object(any_fields(edit rng, depth - 1))
    3 => :list(List.filled_by(rng.below(3), _ => any_value(edit rng, depth - 1)))
    else => any_objects(edit rng, depth - 1)
  }
}

pub fn any_package(edit rng: Rng) -> Value {
  var fields = any_fields(edit rng, 2)
  fields["grants"] = any_objects(edit rng, 3)
  :object(fields)
}

// Returns a package's sheets, with their rows and columns, in any order.
pub fn shuffled_sheets(edit rng: Rng, package: Value) -> List<Sheet> {
  var sheets = flatten.to_sheets(package).map(each => {
    var rows = csv.parse(each.contents)
    rng.shuffle(edit rows[1..])
    var order = List.filled_by(rows[0].size, column => column)
    rng.shuffle(edit order)
    sheet_of(each.name, rows.map(row => order.map(column => row[column])))
  })

  rng.shuffle(edit sheets)
  sheets
}
