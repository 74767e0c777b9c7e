// Compares to-json with a slow, plain model of README.md's rules, on hand-made sheets of any shape.
// The model works out each cell's place on its own, and uses none of the program's logic.
import random { Rng }
import ./csv { Row }
import ./helpers { grants_in, pick, sheet_of }
import ./json { Hop, Value }
import ./origins { Origins }
import ./problem { CellName, Problem }
import ./rebuild

type Drawn { name: Text, rows: List<Row> }

// ## The model

// A field or an item. Items with no identifier have the same label, but differ in `origin`.
type Part { label: Text, is_item: Bool = false, origin: Text = "" }

// What some cells of one row say about one place. A value has one cell, and a shape has all those
// that are inside the place.
type Fact {
  place: List<Part>,
  says: Text,
  sheet: Text,
  row: Int,
  columns: List<Int>,
  is_created: Bool,
  id_column: Int?,  // of the cell that identifies it, if it's an item
  turn: List<Int>,  // an item's earliest turn gives its position in its list
}

const has_field = "a field inside it"
const has_item = "an item inside it"

fn is_index(step: Str) -> Bool { step is "0" | "1" }

// Returns the steps from the top of the JSON to a column's cells.
fn Drawn.steps(self, column: Int) -> List<Text> {
  heading = @rows[0].get(column) else ""
  if heading.is_empty() { return [] }

  path = heading.cut(':').0
  full = if @name == "package.csv" { "{path}" } else { "grants/0/{path}" }
  full.split('/').map(step => "{step}")
}

fn Drawn.kind(self, column: Int) -> Text {
  (path, suffix) = @rows[0][column].cut(':')
  "{suffix else if path.starts_with("amount") { "number" } else { "text" }}"
}

fn Drawn.filled(self, row: Int) -> List<Int> {
  List.filled_by(@rows[row].size, column => column).filter(column => @rows[row][column] != "")
}

// Returns what one of the cells that are drawn would call an item, if it's text or a number.
table name_in(kind: Str, text: Str) -> Text? {
  "text"             | "'-1"                       => `"-1"`
  "text" or "number" | _                           => json.quote(text)
  "json"             | "1" or "2" or "1.0" or "-1" => "\"{text}\""
  "json"             | `"1"` or `"2"`              => "{text}"
  _                  | _                           => none
}

// Returns the column of a row's first cell that gives `item` its `id` or its `#`.
fn Drawn.naming_column(self, row: Int, item: [Text], name: Text) -> Int? {
  @filled(row).first_where(column => {
    @steps(column) == item + [name] and name_in(@kind(column), @rows[row][column]) is not none
  })
}

fn Drawn.identifier(self, row: Int, item: [Text], name: Text) -> Text? {
  column = try @naming_column(row, item, name)
  "{name} {try name_in(@kind(column), @rows[row][column])}"
}

fn Drawn.place(self, row: Int, steps: [Text]) -> List<Part> {
  List.filled_by(steps.size, at => {
    if not is_index(steps[at]) { return Part { label: steps[at] } }

    item = steps[..=at]
    names: List<Text> = ["id", "#"]
    label = names.filter_map(name => @identifier(row, item, name)).join(", ")
    if label != "" { return Part { label, is_item: true } }

    Part { label: "no id", is_item: true, origin: "{@name} {row} {item}" }
  })
}

// Returns whether this sheet is named after a list that `steps` goes through.
fn Drawn.is_named_after(self, steps: [Text]) -> Bool {
  @name is "grants.csv" | "package.csv" or any end in 3..=steps.size {
    is_index(steps[end - 1])
      and names_for(steps[2..end].filter(step => not is_index(step))).has(@name.lower_ascii())
  }
}

// Returns the names that a list's sheet may have, in lower case: as spelled, and as to-csv has it.
fn names_for(fields: [Text]) -> List<Text> {
  [fields.join("."), fields.map(field => underscored(field)).join(".")].map(stem => {
    "{stem.lower_ascii()}.csv"
  })
}

fn underscored(field: Str) -> Text {
  var name = ""
  for c in field.chars {
    name.push_char(if c.lower_ascii() is 'a'..='z' | '0'..='9' { c } else { '_' })
  }

  name
}

// Returns whether this sheet has the name and a column to be a home of the items at `steps`.
fn Drawn.is_home_of(self, steps: [Text]) -> Bool {
  is_index(steps[steps.size - 1]) and @is_named_after(steps) and any column in 0..@rows[0].size {
    unnumbered(@steps(column).first_items(steps.size)) == unnumbered(steps)
  }
}

fn Drawn.visits(self, steps: [Text], folder: [Drawn]) -> Bool {
  not @is_home_of(steps) and folder.any(other => other.is_home_of(steps))
}

fn unnumbered(steps: [Text]) -> List<Text> {
  steps.map(step => if is_index(step) { "0" } else { step })
}

// Returns whether this sheet would create what's at `steps`, if no other were its home.
fn Drawn.creates(self, steps: [Text]) -> Bool {
  if @is_named_after(steps) or not is_index(steps[steps.size - 1]) { return true }
  if steps.size == 2 { return false }

  has_inner_list = any column in 0..@rows[0].size {
    inner = @steps(column)
    inner.first_items(steps.size) == steps and inner[steps.size..].any(step => is_index(step))
  }

  not has_inner_list
}

// A value that is an item, or a list with one, can't put it in a list that has a home elsewhere.
// But the sheet that creates an item may give any of its fields whole.
fn Drawn.may_give(self, value: Str, steps: [Text], folder: [Drawn]) -> Bool {
  if @visits(steps, folder) { return false }
  if value != "[1]" or not @visits(steps + ["0"], folder) { return true }

  item = steps[..=(steps.find_last_where(step => is_index(step)) else panic("it's in a grant"))]
  @creates(item) and not @visits(item, folder)
}

fn Drawn.count_parents(self) -> Int {
  var parents = Set<List<Text>>()
  for column in 0..@rows[0].size {
    steps = @steps(column)
    for end in 1..=steps.size {
      if not @creates(steps[..end]) { parents.add(copy steps[..end]) }
    }
  }

  parents.size
}

// A list's homes come first, from the outermost. Then come sheets that create its items, and then
// those that name them.
fn Drawn.turn(self, position: Int, row: Int, steps: [Text]) -> List<Int> {
  standing = if @is_named_after(steps) { 0 } else if @creates(steps) { 1 } else { 2 }
  depth = List.filled_by(steps.size, end => end).count(end => not @is_named_after(steps[..end]))
  [standing, depth, position, row, steps[steps.size - 1].to_int() else 0]
}

// Returns the JSON for one of the cells that are drawn, or none if it's of the wrong type.
table json_for(kind: Str, text: Str) -> Text? {
  "text"    | "'-1"                         => `"-1"`
  "text"    | _                             => json.quote(text)
  "number"  | "1" or "2" or "1.0" or "-1"   => "{text}"
  "boolean" | "true" or "TRUE"              => "true"
  "boolean" | "false"                       => "false"
  "json"    | "1" or "2" or "1.0" or "true" => "{text}"
  "json"    | "false" or "null" or "[]"     => "{text}"
  "json"    | `{"p":1,"q":2}`               => "{text}"
  "json"    | `{"q":2,"p":1}`               => "{text}"
  "json"    | "[1]" or "-1"                 => "{text}"
  "json"    | `"1"` or `"2"` or `""`        => "{text}"
  _         | _                             => none
}

// A line of the report, by each of the ways that it may be given.
type Finding = List<Text>

type Model {
  facts: List<Fact> = [],
  bad_cells: List<Finding> = [],
  without_id: Map<(Text, Int), Finding> = Map(),  // by sheet and row
}

fn Model.read_row(edit self, folder: [Drawn], position: Int, row: Int) {
  sheet = folder[position]
  is_nameless = sheet.name == "grants.csv" and sheet.place(row, ["grants", "0"])[1].label == "no id"
  if is_nameless and sheet.filled(row).first() is some(column) {
    @without_id[(sheet.name, row)] = ["nameless {sheet.name} {row} {column}"]
  }

  width = sheet.rows[0].size
  if sheet.rows[row].size > width and sheet.filled(row).last() is some(last) and last < width {
    @bad_cells.push(["long {sheet.name} {row} {width}"])
  }

  var inside = Map<(List<Text>, Text), List<Int>>()
  for column in sheet.filled(row) {
    steps = sheet.steps(column)
    for end in 1..steps.size {
      shape: Text = if is_index(steps[end]) { has_item } else { has_field }
      inside.get_or_insert((copy steps[..end], shape), []).push(column)
    }

    if steps.last() == "#" { continue }

    value = if steps.is_empty() {
      none
    } else {
      json_for(sheet.kind(column), sheet.rows[row][column])
    }

    says = value else {
      @bad_cells.push(["bad {sheet.name} {row} {column}"])
      continue
    }

    place = sheet.place(row, steps)
    turn = sheet.turn(position, row, steps)
    @facts.push(Fact {
      place,
      says,
      sheet: sheet.name,
      row,
      columns: [column],
      is_created: sheet.may_give(says, steps, folder),
      id_column: sheet.naming_column(row, steps, "id"),
      turn,
    })
  }

  for (steps, says), columns in inside {
    place = sheet.place(row, steps)
    is_created = sheet.creates(steps) and not sheet.visits(steps, folder)
    turn = sheet.turn(position, row, steps)
    id_column = sheet.naming_column(row, steps, "id")
    @facts.push(Fact { place, says, sheet: sheet.name, row, columns, is_created, id_column, turn })
  }
}

fn describe(place: [Part]) -> Text {
  parts = place.map(part => if part.is_item { "[{part.label}]" } else { "/{part.label}" })
  parts.join("").trim_prefix("/")
}

// Two of the cells that are drawn have the same value.
fn Fact.means(self) -> Str {
  if @says == `{"q":2,"p":1}` { `{"p":1,"q":2}` } else { @says }
}

fn Fact.ways(self, kind: Str, detail: Str) -> Finding {
  @columns.map(column => "{kind} {@sheet} {@row} {column} {detail}")
}

fn Model.is_missing(self, place: [Part]) -> Bool {
  not @facts.any(fact => fact.place == place and fact.is_created)
}

// Returns whether an item has no `#`, though one beside it is created with the same id and a `#`.
fn Model.lacks_key(self, place: [Part]) -> Bool {
  end = place.size - 1
  @facts.any(fact => {
    fact.is_created
      and fact.place[..fact.place.size - 1] == place[..end]
      and fact.place[end].label.starts_with("{place[end].label}, #")
  })
}

fn Model.is_stray(self, place: [Part]) -> Bool { @lacks_key(place) or @is_missing(place) }

fn Model.findings(self) -> List<Finding> {
  var versions = List<Finding>(), orphans = Map<(Text, Int), Finding>()
  for fact in @facts {
    place = fact.place
    if @facts.any(other => other.place == place and other.means() != fact.means()) {
      versions.push(fact.ways("version", "{describe(place)} {fact.says}"))
    }

    // A row is reported once, for any stray item that isn't inside another.
    if @is_stray(place) and not any end in 1..place.size { @is_stray(place[..end]) } {
      ways: Finding = if @lacks_key(place) {
        ["keyless {fact.sheet} {fact.row} {fact.id_column else panic("it has an id")}"]
      } else if place[place.size - 1].label == "no id" {
        fact.ways("blank", describe(place[..place.size - 1]))
      } else {
        fact.ways("orphan", describe(place))
      }

      orphans.get_or_insert((fact.sheet, fact.row), []).append(ways)
    }
  }

  // A grant is outside all else in its row.
  for row, finding in @without_id { orphans[row] = finding }

  @bad_cells + versions + orphans.values()
}

fn Model.parts_in(self, place: [Part]) -> List<Part> {
  var parts = List<Part>()
  for fact in @facts.sorted_by(each => each.turn[..]) {
    if fact.place[..fact.place.size - 1] == place { parts.push_unique(fact.place[place.size]) }
  }

  parts
}

fn Model.fields_at(self, place: [Part]) -> Map<Text, Value> {
  Map.of(@parts_in(place), part => (part.label, @value_at(place + [part])))
}

fn Model.value_at(self, place: [Part]) -> Value {
  fact = @facts.first_where(fact => fact.place == place) else panic("a place has a fact")
  if fact.says == has_field { return :object(@fields_at(place)) }
  if fact.says == has_item {
    return :list(@parts_in(place).map(part => @value_at(place + [part])))
  }

  json.parse(fact.says)
}

fn Model.package(self) -> Value {
  var fields = @fields_at([])
  if not fields.has("grants") { fields["grants"] = :list([]) }
  :object(fields)
}

// Returns the cell that `compare` should give for what's at a place, or in its `:json` cell.
fn Model.first_cell(self, place: [Part], is_item: Bool) -> CellName {
  facts = @facts.filter(fact => fact.place == place)
  creating_rows = facts.filter(fact => fact.is_created).map(fact => (fact.sheet, fact.row))
  counted = facts.filter(fact => not is_item or creating_rows.has((fact.sheet, fact.row)))
  cells = counted.flat_map(fact => {
    fact.columns.map(column => CellName { sheet: fact.sheet, row: fact.row, column })
  })

  cells.sorted_by(cell => (cell.sheet != "grants.csv", cell.sheet[..], cell.row, cell.column))[0]
}

// Returns the path and the cell of every value that's inside a place.
fn Model.cells_in(self, place: [Part], path: [Hop]) -> List<(List<Hop>, CellName)> {
  var found = List<(List<Hop>, CellName)>()
  for at, part in @parts_in(place) {
    inner = path + [if part.is_item { Hop.item(at) } else { Hop.field(part.label) }]
    found.push((inner, @first_cell(place + [part], part.is_item)))
    found.append(@cells_in(place + [part], inner))
  }

  match @facts.first_where(fact => fact.place == place)?.means() {
    some("[1]") => found.push((path + [:item(0)], @first_cell(place, is_item: true)))
    some(`{"p":1,"q":2}`) => found.push((path + [:field("q")], @first_cell(place, is_item: false)))
    else => {}
  }

  found
}

// ## Drawing sheets

const sheet_names: List<Text> = ["a.csv", "a.b.csv", "b.csv", "notes.csv", "package.csv"]

// Columns that go together. A sheet has a few of these groups, which overlap in many ways.
const column_groups: List<Text> = [
  "x", "x,y", "x/y", "x:number", "x:boolean", "y:boolean", "y:json", "amountAwarded",
  "amountAppliedFor", "amountDisbursed:text", "", "id", "id:number", "id:json", "a:json", "a/x",
  "a/0", "a/0/0", "b/0,b/1", "a/0/x", "a/0/id", "a/0/id,a/0/x", "a/0/id,a/0/x:number",
  "a/0/id,a/1/id,a/1/x", "a/0/id:number", "a/0/id/x", "a/0/#", "a/0/id,a/0/#", "a/0/id,a/0/b/0/x",
  "a/0/id,a/0/b/0/id,a/0/b/0/y:json", "a/0/#,a/0/b/0/#", "a/0/id,a/0/b/0/id,a/0/b/0/c/0/x",
  "a/b/0/id,a/b/0/c/0/x", "b/0/id,b/0/x", "b/0/id,b/0/c/0/x", "a/0/id:json,a/0/x",
  "a/0/id,a/0/b:json",
]

const any_cells: List<Text> = [
  "1", "2", "1.0", "01", "true", "TRUE", "null", "[]", "£1", " ", "'1", "''-1",
]

// `untidiness` is the chance that a cell is drawn with no regard to its column.
fn draw_cell(edit rng: Rng, heading: Str, untidiness: F64) -> Text {
  if rng.chance(untidiness) { return pick(edit rng, any_cells) }
  if heading.is_empty() { return "" }

  if heading.ends_with("id:json") {
    return pick(edit rng, [`"1"`, `"1"`, `"2"`, "1", "2", "null", `""`, ""])
  }

  name = heading.cut(':').0
  if name.ends_with("id") or name.ends_with("#") {
    return pick(edit rng, ["1", "1", "1", "1", "2", "2", ""])
  }

  if rng.chance(0.4) { return "" }
  if heading.ends_with(":boolean") { return pick(edit rng, ["true", "TRUE", "false"]) }
  if heading.ends_with(":json") {
    return pick(edit rng, ["null", "[]", "[1]", "1", `{"p":1,"q":2}`, `{"q":2,"p":1}`])
  }

  pick(edit rng, ["1", "1", "1", "2", "1.0"])
}

fn draw_sheet(edit rng: Rng, name: Str, links: Str, untidiness: F64) -> Drawn {
  groups = List.filled_by(1 + rng.below(3), _ => pick(edit rng, column_groups))
  var headings: Row = []
  for heading in "{if name == "package.csv" { "x" } else { links }},{groups.join(",")}".split(',') {
    if not (heading.ends_with("#") and headings.has("{heading}")) { headings.push("{heading}") }
  }

  rng.shuffle(edit headings)
  var rows: List<Row> = [headings]
  for _ in 0..rng.below(5) {
    var row = headings.map(heading => draw_cell(edit rng, heading, untidiness))
    if rng.chance(untidiness) { row.truncate(1 + rng.below(row.size)) }
    if rng.chance(untidiness) { row.grow_to(headings.size + 2, pick(edit rng, ["", "1"])) }
    if rng.chance(untidiness) { row.insert(rng.below(row.size + 1), "") }  // a stray comma
    rows.push(row)
  }

  Drawn { name, rows }
}

fn draw_folder(edit rng: Rng) -> List<Drawn> {
  links = pick(edit rng, ["id", "id", "id", "id,#", "#", "id:number"])
  untidiness = if rng.chance(0.3) { 0.15 } else { 0.0 }
  var names = rng.sample(sheet_names, rng.below(4)) + ["grants.csv"]
  rng.shuffle(edit names)
  var folder = names.map(name => draw_sheet(edit rng, name, links, untidiness))
  if rng.chance(0.2) {
    for edit sheet in folder { sheet.make_risky(edit rng) }
  }

  if rng.chance(0.3) {
    spellings: Map<Text, Text> =
      Map.of_pairs([("a", pick(edit rng, odd_fields)), ("b", "b" + pick(edit rng, odd_fields))])
    for edit sheet in folder { sheet.respell(edit rng, spellings) }
  }

  folder
}

const odd_fields: List<Text> = ["a-z", "a z", "Aé", "É", "a.z", "a_z", "a-2", "a&(z)", "名"]

// Gives fields other names. The sheet's own name follows, in a right way or a nearly right one.
fn Drawn.respell(edit self, edit rng: Rng, spellings: Map<Text, Text>) {
  for edit heading in @rows[0] {
    (path, suffix) = heading.cut(':')
    steps = path.split('/').map(step => spellings.get(step) else "{step}")
    heading = steps.join("/") + (suffix.map(kind => ":{kind}") else "")
  }

  if @name is "grants.csv" | "package.csv" { return }

  fields = @name.trim_suffix(".csv").split('.').map(field => spellings.get(field) else "{field}")
  stem = fields.map(field => if rng.chance(0.3) { underscored(field) } else { field }).join(".")
  @name = pick(edit rng, [stem, stem, stem.upper_ascii(), stem.replace("É", "é")]) + ".csv"
}

// Turns each 1 into -1, with or without an apostrophe.
fn Drawn.make_risky(edit self, edit rng: Rng) {
  for edit row in @rows {
    for edit text in row {
      if text == "1" { text = pick(edit rng, ["-1", "'-1"]) }
    }
  }
}

// ## Checking to-json against the model

fn position(cell: CellName) -> Text { "{cell.sheet} {cell.row} {cell.column}" }

fn lines_of(problem: Problem) -> List<Text> {
  match problem {
    :no_main_sheet => ["no main sheet"]
    :bad_cell(cell, "this row has more cells than there are headings") => ["long {position(cell)}"]
    :bad_cell(cell, _) => ["bad {position(cell)}"]
    :no_id(cell) => ["nameless {position(cell)}"]
    :no_key(cell) => ["keyless {position(cell)}"]
    :no_parent(cell, parent) => ["orphan {position(cell)} {parent}"]
    :blank_parent(cell, list) => ["blank {position(cell)} {list}"]
    :conflict(place, versions) =>
      versions.map(version => "version {position(version.cell)} {place} {version.says}")
  }
}

fn id_of(item: Value) -> Text? {
  :object(fields) = item else return none
  match try fields.get("id") {
    :text(id) if not id.is_empty() => "{id}"
    :number(id) => "{id}"
    else => none
  }
}

// Returns whether two items of one list, anywhere in `value`, have the same identifier.
fn has_twins(value: Value) -> Bool {
  if value is :object(fields) { return fields.any((_, inner) => has_twins(inner)) }

  :list(items) = value else return false
  ids = items.filter_map(id_of)
  Set.of(ids).size < ids.size or items.any(has_twins)
}

// Expects the program to do just what the model does, and returns the kinds of outcome.
fn check_against_model(folder: [Drawn]) -> List<Text> {
  var model = Model {}
  in_order = folder.sorted_by(each => each.count_parents())
  for position, sheet in in_order {
    for row in 1..sheet.rows.size { model.read_row(in_order, position, row) }
  }

  findings = model.findings()
  sheets = folder.map(each => sheet_of(each.name, each.rows))
  rebuilt = rebuild.from_sheets(sheets) catch e {
    reported = e.problems.flat_map(lines_of)
    expect not findings.is_empty()
    expect findings.filter(ways => reported.count(line => ways.has(line)) != 1) == []
    expect reported.size == findings.size
    return reported.map(line => "{line.cut(' ').0}")
  }

  // Whatever the model says, only a `#` may keep rows with the same identifier apart.
  has_key = folder.any(sheet => sheet.rows[0].any(heading => heading.ends_with("#")))
  expect has_key or not has_twins(rebuilt.package)

  // Nor may there be a grant that nothing identifies.
  expect has_key or grants_in(rebuilt.package).all(grant => id_of(grant) is not none)

  expect findings == []
  expect rebuilt.package == model.package()

  origins = Origins(take rebuilt.reader)
  for (path, cell) in model.cells_in([], []) { expect origins.first_cell(path) == cell }

  if folder.count(sheet => sheet.rows.size > 1) > 1 { ["joined"] } else { [] }
}

test "any sheets give the model's JSON, or else just the model's report" (seed: u64) {
  var rng = random.new(seed)
  _ = check_against_model(draw_folder(edit rng))
}

test "the model is matched on many folders, which have every kind of outcome" {
  set_time_limit(120s)
  var rng = random.new(1), folders_with = Map<Text, Int>()
  for _ in 0..15_000 {
    for kind in Set.of(check_against_model(draw_folder(edit rng))) { folders_with.increment(kind) }
  }

  for kind in ["joined", "bad", "long", "nameless", "keyless", "orphan", "blank", "version"] {
    expect folders_with[kind] >= 200
  }
}
