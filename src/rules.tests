// Tries the rules in NOTES.md on generated data, through both directions of the conversion.
import random { Rng }
import ./csv { Row }
import ./flatten
import ./helpers {
  any_fields, any_objects, any_package, any_value, package_from, pick, sheet_from, sheet_of,
  shuffled_sheets, without_order,
}
import ./json { Value }
import ./problem { Refused }
import ./sheet { Sheet }

// ## The round trip

fn round_trip(package: Value) -> Value {
  sheets = flatten.to_sheets(package).sorted_by(each => each.name[..])
  json.parse(package_from(sheets).indented())
}

test "a round trip keeps every value, and the order of every list" (seed: u64) {
  var rng = random.new(seed)
  package = any_package(edit rng)
  expect round_trip(package) == package
}

// Whether an item needs a `#` depends on its neighbours, so this tries every small list.
test "every pair of small items makes the round trip, as grants or inside one" {
  ids = ["", `"id":"1"`, `"id":1`, `"id":"2"`, `"id":""`, `"id":true`, `"id":{"a":1}`, `"id":[{}]`]
  bodies = ["", `"x":1`, `"x":{}`, `"x":[{"y":1}]`, `"x":{"y":[{}]}`]
  items = ids.flat_map(id => {
    bodies.map(body => "\{{[id, body].filter(part => part != "").join(",")}}")
  })

  (open, close) = each(("", ""), (`{"a":[`, "]}"))
  for first in items {
    for second in items {
      package = json.parse("\{\"grants\":[{open}{first},{second}{close}]}")
      expect round_trip(package) == package
    }
  }
}

test "ids that differ by an apostrophe or a type each keep their own rows" {
  ids = ["-1", `"-1"`, `"'-1"`, `"''-1"`, `"\"'-1\""`]
  items =
    `{"id":A,"x":[{"y":1}]},{"id":B,"x":[{"y":2}]}`.replace("A", each(ids)).replace("B", each(ids))
  (open, close) = each(("", ""), (`{"a":[`, "]}"))
  package = json.parse("\{\"grants\":[{open}{items}{close}]}")
  expect round_trip(package) == package
}

test "lists whose sheet names clash make the round trip" {
  long = "x".repeat(200)
  (first, second) = each(("a", "A"), ("a-b", "a_b"), ("grants", "package"), ("{long}1", "{long}2"))
  items = `[{"id":"1","b":[{"id":"1"},{}]},{"id":"1","b":[2]},{"b":[{"c":[{}]}]},{"x":1}]`
  package = json.parse("\{\"grants\":[\{\"{first}\":{each("[\{}]", items)},\"{second}\":{items}}]}")
  expect round_trip(package) == package
}

test "a list makes the round trip even if its exact name is one that to-csv gives another sheet" {
  stem = each("a", "x".repeat(200))
  items = `[{"id":"1"},{"id":"2","b":[{"id":"1"}]}]`
  before = each("", "\"{stem.upper_ascii()}\":{items},", "\"{stem.upper_ascii()}\":[\{}],")
  package = json.parse("\{\"grants\":[\{{before}\"{stem}-{each(2..=4)}\":{items}}]}")
  expect round_trip(package) == package
}

// ## Formulas

// Returns the cells that start with a risky character, other than numbers in columns of numbers.
fn formulas_in(package: Value) -> List<Text> {
  var found = List<Text>()
  for file in flatten.to_sheets(package) {
    rows = csv.parse(file.contents)
    for at, row in rows {
      for column, text in row {
        title = rows[0][column]
        has_numbers = at > 0 and (title == "amountAwarded" or title.ends_with(":number"))
        is_risky = text.bytes is ['=' | '+' | '-' | '@' | '\t' | '\r', ..]
        if is_risky and not (has_numbers and json.is_number(text)) { found.push(text) }
      }
    }
  }

  found
}

test "no cell or heading starts like a formula" (seed: u64) {
  var rng = random.new(seed)
  expect formulas_in(any_package(edit rng)) == []
}

test "text with apostrophes and risky characters is safe and kept, as a name, an id or a value" {
  start = each("", "'", "''") + each("", "=", "+", "-", "@", "\t", "\r")
  shape = `{T:T,"grants":[{"id":T,"amountAwarded":T,T:[{"id":T,T:[{T:T,"x":[T]}]}]}]}`
  package = json.parse(shape.replace("T", json.quote(start + each("", "1"))))
  expect formulas_in(package) == []
  expect round_trip(package) == package
}

// ## Parents and homes

test "every row keeps its parent when rows, columns and sheets are shuffled" (seed: u64) {
  var rng = random.new(seed)
  package = any_package(edit rng)
  sheets = shuffled_sheets(edit rng, package)
  expect without_order(package_from(sheets)) == without_order(package)
}

test "a twin's row that's copied without its # is refused, in any sheet" (seed: u64) {
  var rng = random.new(seed)
  twins = List.filled_by(2, _ => {
    var fields = any_fields(edit rng, 2)
    fields["id"] = :text("G")
    Value.object(fields)
  })

  (open, close) = each(("", ""), (`[{"id":"1","a":`, "}]"))
  package = json.parse("\{\"grants\":{open}{Value.list(twins).compact()}{close}}")
  sheets = flatten.to_sheets(package)
  for at, file in sheets {
    rows = csv.parse(file.contents)
    column = rows[0].find(if open == "" { "#" } else { "a/0/#" }) else continue
    var edited_rows = copy rows, edited = copy sheets
    edited_rows.push(rows[1 + rng.below(rows.size - 1)])
    edited_rows[rows.size][column] = ""
    edited[at] = sheet_of(file.name, edited_rows)
    expect package_from(edited) fails Refused { .. }
  }
}

test "a list has its homes' rows in order, from the outermost home" (seed: u64) {
  var rng = random.new(seed)
  var ids = List.filled_by(6, n => "{n}")
  rng.shuffle(edit ids)

  parts: List<(Text, List<Text>)> = [
    ("grants.csv", ids[..2]),
    ("r.csv", ids[2..4]),
    ("r.l.csv", ids[4..] + rng.sample(ids, 2)),
    ("changes.csv", rng.sample(ids, 3)),
  ]

  var sheets = parts.map(((name, own_ids)) => {
    unrelated = List.filled_by(rng.below(4), n => "a{n}/0/b/0/x")
    var rows: List<Row> = [["id", "r/0/id", "r/0/l/0/id"] + unrelated]
    for id in own_ids { rows.push(["G", "R", id]) }
    sheet_of(name, rows)
  })

  rng.shuffle(edit sheets)
  items = ids.map(id => "\{\"id\":\"{id}\"}").join(",")
  expect package_from(sheets).compact()
    == `{"grants":[{"id":"G","r":[{"id":"R","l":[` + items + "]}]}]}"
}

fn count_items(value: Value) -> Int {
  match value {
    :list(items) => items.size + items.sum(count_items)
    :object(fields) => fields.values().sum(count_items)
    else => 0
  }
}

// A grant's lists r, r/l and r/t, in each arrangement of homes that they can have.
const homes: List<List<Text>> = [
  ["grants.csv|id,r/1/id,r/1/l/0/id,r/1/t/0|1,1,1,1"],
  ["grants.csv|id|1", "R.csv|id,r/0/id,r/0/l/2/id,r/0/t/0|1,1,1,1"],
  ["grants.csv|id,r/0/id|1,1", "r.l.csv|id,r/0/id,r/0/l/0/id|1,1,1", "r.t.csv|id,r/0/id,r/0/t/0"],
]

test "another sheet's row never adds an item to a list that has a home" (seed: u64) {
  var rng = random.new(seed)
  var sheets = homes[each(0..homes.size)].map(text => sheet_from(text))
  items_at_home = count_items(package_from(sheets))

  columns: Row = [
    "r/0", "r/0/#", "r/0/x", "r/1/id", "r/0/l/0/id", "r/0/l/0/x", "r/0/t/1", "r/0/t:json",
  ]
  titles: Row = ["id", "r/0/id"] + rng.sample(columns, rng.below(3))
  row = titles.map(_ => pick(edit rng, ["1", "1", "1", "1", "2", "[2]", ""]))
  sheets.push(sheet_of(pick(edit rng, ["changes.csv", "l.csv", "r-2.csv"]), [titles, row]))
  rng.shuffle(edit sheets)

  package = package_from(sheets) catch _ { return }
  expect count_items(package) == items_at_home
}

// ## Conflicts and the report

// Returns the value with each object's fields in another order. Now and then it also changes a
// number's spelling, or reorders a list.
fn rewritten(edit rng: Rng, value: Value) -> Value {
  match value {
    :number("1") if rng.chance(0.2) => :number("1.0")
    :list(items) => {
      var inner = items.map(item => rewritten(edit rng, item))
      if rng.chance(0.1) { rng.shuffle(edit inner) }
      :list(inner)
    }
    :object(fields) => {
      var order = fields.keys()
      rng.shuffle(edit order)
      :object(Map.of(order, name => (name, rewritten(edit rng, fields[name]))))
    }
    else => value
  }
}

fn with_sorted_fields(value: Value) -> Value {
  match value {
    :list(items) => :list(items.map(with_sorted_fields))
    :object(fields) =>
      :object(Map.of(fields.keys().sorted(), name => (name, with_sorted_fields(fields[name]))))
    else => value
  }
}

test "two :json cells agree just when all but the order of their fields is the same" (seed: u64) {
  var rng = random.new(seed)
  first = any_objects(edit rng, 2)
  second = rewritten(edit rng, first)
  cells: Row = [first.compact(), second.compact()]
  are_same = with_sorted_fields(first).compact() == with_sorted_fields(second).compact()

  sheet = sheet_of("grants.csv", [["#", "x:json"], ["1", cells[0]], ["1", cells[1]]])
  package = package_from([sheet]) catch e {
    expect not are_same
    expect e.problems is [:conflict(_, versions)] and versions.map(version => version.says) == cells
    return
  }

  expect are_same
  expect package.compact() == "\{\"grants\":[\{\"x\":{cells[0]}}]}"
}

type Letter = a | b | c

// A row of the sheet of grants, of recipients or of locations. Each sheet has as many of the
// identifiers as it needs, and then a name, which may be blank.
type Entry { level: Level, ids: [Letter; 3], name: Letter? }

table Level | sheet: Str   | headings: Str                       | id_count: Int {
  grant     | "grants.csv" | "id,name"                           | 1
  recipient | "r.csv"      | "id,r/0/id,r/0/name"                | 2
  location  | "r.l.csv"    | "id,r/0/id,r/0/l/0/id,r/0/l/0/name" | 3
}

fn Entry.path(self) -> List<Text> { @ids[..@level.id_count].map(id => "{id.name}") }

test "the report is what a plain model says it should be" (entries: List<Entry>) {
  sheets = Level.all.map(level => {
    rows = entries
      .filter(entry => entry.level == level)
      .map(entry => "{entry.path().join(",")},{entry.name?.name else ""}|")
    sheet_from("{level.sheet}|{level.headings}|{rows.join("")}")
  })

  var expected = List<Text>()
  for index, entry in entries {
    row = entries[..=index].count(earlier => earlier.level == entry.level)
    path = entry.path()
    has_parents = every size in 1..path.size { entries.any(other => other.path() == path[..size]) }
    if not has_parents { expected.push("orphan {entry.level.sheet} {row}") }

    if entry.name is some(name)
        and entries.any(
          other => other.path() == path and other.name is some(rival) and rival != name
        ) {
      expected.push("version {entry.level.sheet} {row} {path.size} \"{name.name}\"")
    }
  }

  var reported = List<Text>()
  _ = package_from(sheets) catch e {
    reported = e.problems.flat_map(problem => match problem {
      :no_parent(cell, _) => ["orphan {cell.sheet} {cell.row}"]
      :conflict(_, versions) => versions.map(
        each => "version {each.cell.sheet} {each.cell.row} {each.cell.column} {each.says}"
      )
      else => [problem.text()]
    })
  }

  expect reported.sorted() == expected.sorted()
}

// Headings that overlap in every way that a hand-made sheet's might.
const headings: List<Text> = [
  "", "x", "x/y", "#", "a", "a/x", "a/0", "a/0/0", "a/0/id", "a/0/id", "a/0/#", "a/0/x", "a/1/id",
  "a/1/x", "a/0/b/0/id", "a/0/b/0/x", "a/0/id/x", "b/0/x",
]

test "a cell that's filled in is in the JSON, unless the sheets are refused" (seed: u64) {
  var rng = random.new(seed)
  var sheets = List<Sheet>(), values = List<Text>()
  for name in ["grants.csv", pick(edit rng, ["a.csv", "a.b.csv", "package.csv"])] {
    var rows: List<Row> = [["id"] + List.filled_by(rng.below(5), _ => pick(edit rng, headings))]
    for _ in 0..rng.below(3) {
      row = rows[0].map(column => {
        if column.ends_with("id") or column.ends_with("#") {
          return pick(edit rng, ["1", "1", "1", "2", ""])
        }

        if rng.chance(0.4) { return "" }

        values.push("<{values.size}>")
        values[values.size - 1]
      })

      rows.push(row)
    }

    sheets.push(sheet_of(name, rows))
  }

  text = package_from(sheets).compact() catch e {
    expect not e.problems.is_empty()
    return
  }

  for value in values { expect text.count(value) == 1 }
}

// ## The limit on nesting

test "the deepest JSON that's allowed makes the round trip" {
  (open, close, levels) = each((`{"a":`, "}", 197), (`{"a":[`, "]}", 98))
  package = json.parse("\{\"grants\":[{open.repeat(levels)}1{close.repeat(levels)}]}")
  expect package_from(flatten.to_sheets(package)) == package
}

// Returns the JSON of a value that's `levels` deep, and the end of its heading.
fn draw_leaf(edit rng: Rng, levels: Int) -> (Text, Text) {
  if levels == 1 and rng.chance(0.5) {
    leaves: List<(Text, Text)> = [(`"x"`, ""), ("1", ":number"), ("true", ":boolean")]
    return leaves[rng.below(leaves.size)]
  }

  var text = pick(edit rng, ["1", `"[["`, "null", "[]", "\{}"])
  for _ in 1..levels {
    text = pick(edit rng, ["[{text}]", "[0,{text},0]", "\{\"z\":0,\"y\":{text}}"])
  }

  (text, ":json")
}

// Returns a heading, a cell, and the JSON that they give to the object that the heading starts in.
fn draw_deep_cell(edit rng: Rng, parts: Int, levels: Int) -> (Text, Text, Text) {
  steps = List.filled_by(parts, at => match at {
    0 => "a"
    1 => "0"
    else => pick(edit rng, ["a", "a", "0"])
  })

  (leaf, suffix) = draw_leaf(edit rng, levels)
  is_key = levels == 1 and steps.last() == "0" and rng.chance(0.5)
  var text: Text = if is_key { "\{}" } else { leaf }
  for step in reverse steps {
    text = if step == "0" { "[{text}]" } else { "\{\"a\":{text}}" }
  }

  if is_key { return ("{steps.join("/")}/#", "1", text) }

  (steps.join("/") + suffix, if suffix == "" { "x" } else { leaf }, text)
}

// Expects one problem, in the first sheet's cell B2.
fn expect_too_deep(sheets: [Sheet]) {
  line = "{sheets[0].name}, row 2, column B: this cell would nest the JSON more than 200 deep"
  expect package_from(sheets) fails Refused { problems }
    and problems.map(problem => problem.text()) == [line]
}

test "a cell is refused just when to-csv would refuse the JSON that it gives" (seed: u64) {
  var rng = random.new(seed)
  name = pick(edit rng, ["grants.csv", "a.csv", "package.csv"])
  parts = if rng.chance(0.5) { 195 + rng.below(5) } else { 1 + rng.below(6) }
  (title, text, object) = draw_deep_cell(edit rng, parts, max(195 + rng.below(9) - parts, 1))

  var sheets: List<Sheet> = [sheet_of(name, [["id", title], ["G", text]])]
  if name != "grants.csv" { sheets.push(sheet_of("grants.csv", [["id"], ["G"]])) }

  with_id = `{"id":"G",` + object[1..]
  whole = if name == "package.csv" {
    `{"grants":[{"id":"G"}],` + with_id[1..]
  } else {
    `{"grants":[` + with_id + "]}"
  }

  package = json.parse(whole) catch e {
    expect e.message == "values are nested more than 200 deep"
    expect_too_deep(sheets)
    return
  }

  expect package_from(sheets) == package
  expect round_trip(package) == package
}

test "a # is refused just when its item would be too deep, even with nothing else in it" {
  (name, parts) = (each("grants.csv", "package.csv"), each(196..=199))
  var sheets: List<Sheet> = [sheet_of(name, [["id", "{"a/".repeat(parts - 1)}0/#"], ["G", "1"]])]
  if name != "grants.csv" { sheets.push(sheet_of("grants.csv", [["id"]])) }

  if name == "grants.csv" and parts > 197 {
    expect_too_deep(sheets)
  } else {
    package = package_from(sheets)
    expect round_trip(package) == package
  }
}
