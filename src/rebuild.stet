// Turns sheets back into a 360Giving package, or says what stands in the way.
import ./cell
import ./csv { Row }
import ./heading { Step }
import ./json { Value }
import ./layout { Branch }
import ./ledger { Address, Content, Identity, Ledger, Link, Place, Source, Statement }
import ./problem { CellName, Problem, Version }
import ./sheet { Sheet }
import ./standard

pub data Refused { problems: List<Problem> }

// A sheet whose headings have been understood. They're still its first row.
type Table { name: Text, branches: List<Branch>, rows: List<Row> }

// The row that's being read.
type Line { sheet: Int, row: Int, cells: [Text] }

type Reader { sheet_names: List<Text>, ledger: Ledger, problems: List<Problem> }

pub fn from_sheets(sheets: [Sheet]) -> Value {
  // It only succeeds by way of `assemble`, which can't be given a conflict or a missing parent.
  claim if succeeds { Ledger.assemble returned _ }

  tables = parse_tables(sheets)
  var reader = Reader {
    sheet_names: tables.map(table => table.name),
    ledger: Ledger(),
    problems: [],
  }

  for index, table in take tables { reader.read_table(index, table) }

  missing_parents = reader.ledger.missing_parents()
  conflicts = reader.ledger.conflicts()
  if not (reader.problems.is_empty() and missing_parents.is_empty() and conflicts.is_empty()) {
    fail Refused {
      problems: reader.problems
        + reader.orphans(missing_parents)
        + conflicts.map(place => reader.conflict_at(place)),
    }
  }

  var package = reader.ledger.assemble()
  if not package.has(standard.grants) { package[standard.grants] = :list([]) }

  :object(package)
}

// No rows are read unless every sheet can be, or the rows of one that was left out would have their
// children wrongly reported.
fn parse_tables(sheets: [Sheet]) -> List<Table> {
  var tables = List<Table>(), problems = List<Problem>()
  if not sheets.any(each => sheet.is_main_name(each.name)) { problems.push(:no_main_sheet) }

  for each in sheets {
    table = parse_table(each) catch problem {
      problems.push(problem)
      continue
    }

    tables.push(table)
  }

  if not problems.is_empty() { fail Refused { problems } }

  // Items come out in the order of their first mention, so that has to be the row that creates
  // them.
  tables.sort_by(table => {
    (layout.count_references(table.branches), not sheet.is_package_name(table.name))
  })

  tables
}

fn parse_table(file: Sheet) -> Table {
  name = file.name
  rows = csv.parse(file.contents) catch e {
    fail Problem.bad_cell(CellName { sheet: name, row: e.row, column: e.column }, e.mistake.message)
  }

  // Spreadsheets often have a spare tab.
  is_spare = not sheet.is_main_name(name) and rows.all(row => row.all(text => text.is_empty()))
  if is_spare { return Table { name, branches: [], rows: [] } }

  branches = layout.of(name, rows.first() else []) catch e {
    cell = CellName { sheet: name, row: 0, column: e.position }
    fail Problem.bad_cell(cell, "this heading can't be used: {e.message}")
  }

  Table { name, branches, rows }
}

// A row may stop short of the headings.
fn Line.is_filled(self, column: Int) -> Bool {
  @cells.get(column) is some(text) and not text.is_empty()
}

fn Line.source(self, column: Int) -> Source { Source { sheet: @sheet, row: @row, column } }

fn Line.first_filled(self, branch: Branch) -> Source? {
  @source(try branch.positions.first_where(column => @is_filled(column)))
}

// Returns what this row's cells call an item. If two of them give different identifiers, the first
// is used, and the ledger then has them as a conflict.
fn Line.identity(self, item: Branch, first_cell: Source) -> Identity {
  var id = "", key = ""
  for child in item.children {
    column = child.columns.first_where(column => {
      layout.identifies(child.step, column.kind) and @is_filled(column.position)
    }) else continue

    if child.step is :key { key = @cells[column.position] } else { id = @cells[column.position] }
  }

  if id.is_empty() and key.is_empty() { :unnamed(first_cell) } else { :named(id, key) }
}

fn Reader.read_table(edit self, index: Int, table: Table) {
  for row in 1..table.rows.size {
    line = Line { sheet: index, row, cells: table.rows[row] }
    for column in 0..line.cells.size {
      has_heading = table.rows[0].get(column) is some(text) and not text.is_empty()
      if line.is_filled(column) and not has_heading {
        @refuse(line.source(column), "this cell's column has no heading")
      }
    }

    for branch in table.branches { @read_branch(line, branch, parent: none) }
  }
}

// Records what a row's cells say about the place that a branch stands for, and those inside it.
fn Reader.read_branch(edit self, line: Line, branch: Branch, parent: Place?) {
  first_cell = line.first_filled(branch) else return
  link: Link = match branch.step {
    :field(name) => :field(name)
    :index(_) => :item(line.identity(branch, first_cell))
    :key => return
  }

  address = Address { parent, link }
  for column in branch.columns {
    if not line.is_filled(column.position) { continue }

    source = line.source(column.position)
    text = line.cells[column.position]
    match cell.decode(column.kind, text) {
      some(value) =>
        _ = @ledger.record(address, Statement { source, content: :value(value.compact()) })
      none => @refuse(source, "expected {column.kind.expected}, but found {json.quote(text)}")
    }
  }

  // One statement of each shape is enough for a row.
  var stated: (Content, Place)? = none
  for child in branch.children {
    source = line.first_filled(child) else continue
    shape: Content = if child.step is :index(_) { :list } else { :object }
    place = match stated {
      some((content, known)) if content == shape => known
      else => @ledger.record(address, Statement {
        source,
        content: shape,
        is_reference: branch.is_reference,
      })
    }

    stated = (shape, place)
    @read_branch(line, child, place)
  }
}

fn Reader.refuse(edit self, source: Source, message: Str) {
  @problems.push(:bad_cell(@name_of(source), message))
}

fn Reader.name_of(self, source: Source) -> CellName {
  CellName { sheet: @sheet_names[source.sheet], row: source.row, column: source.column }
}

// Reports each row that names a missing parent. It's reported once, for the outermost of them.
fn Reader.orphans(self, missing_parents: [Place]) -> List<Problem> {
  var references = missing_parents.flat_map(place => {
    @ledger.statements(place).map(statement => (statement.source, place))
  })

  references.sort_by(((source, _)) => (source.sheet, source.row))
  references.dedup_by(((source, _)) => (source.sheet, source.row))
  references.map(((source, place)) => match @ledger.places.key_at(place) {
    Address { parent: some(list), link: :item(:unnamed(_)) } =>
      Problem.blank_parent(@name_of(source), @describe(list))
    else => Problem.no_parent(@name_of(source), @describe(place))
  })
}

fn Reader.conflict_at(self, place: Place) -> Problem {
  // Each statement about the place is listed, with its own value, sheet, row and column.
  spec statements = @ledger.statements(place)
  claim result is :conflict(_, listed)
    and listed.size == statements.size
    and every i, statement in statements {
      listed[i].cell.sheet == @sheet_names[statement.source.sheet]
        and listed[i].cell.row == statement.source.row
        and listed[i].cell.column == statement.source.column
        and if statement.content is :value(text) { listed[i].says == text } else { true }
    }

  versions = @ledger.statements(place).map(statement => Version {
    cell: @name_of(statement.source),
    says: match statement.content {
      :value(text) => text
      :object => "a field inside it"
      :list => "an item inside it"
    },
  })

  :conflict(@describe(place), versions)
}

// Returns a path such as grants[id "G1"]/recipientOrganization[id "R1"]/name.
fn Reader.describe(self, place: Place) -> Text {
  address = @ledger.places.key_at(place)
  outer = address.parent.map(parent => @describe(parent))
  match address.link {
    :field(name) => "{outer.map(path => path + "/") else ""}{Step.field(name).text()}"
    :item(identity) => "{outer else panic("an item is in a list")}[{describe_item(identity)}]"
  }
}

fn describe_item(identity: Identity) -> Text {
  match identity {
    :unnamed(_) => "no id"
    :named(id, "") => "id {json.quote(id)}"
    :named("", key) => "# {json.quote(key)}"
    :named(id, key) => "id {json.quote(id)}, # {json.quote(key)}"
  }
}
