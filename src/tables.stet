// Prepares a folder's sheets to be read: parses their CSV and headings, and puts them in order.
import ./csv { Row }
import ./homes { Homes, SheetItems }
import ./layout { Branch, Placed }
import ./problem { CellName, Problem, Refused }
import ./sheet { Sheet }

// A sheet whose headings have been understood. They're still its first row.
pub type Table {
  pub readonly name: Text,
  pub readonly branches: List<Branch>,
  pub readonly rows: List<Row>,
}
  claim if @rows.first() is some(headings) {
    every position, text in headings {
      text.is_empty() or layout.has_heading(@name, @branches, position, text)
    }
  }

pub spec fn Table.is_from(self, file: Sheet) -> Bool {
  @name == file.name and csv.parse(file.contents) returns rows and @rows == rows
}

// A sheet as far as it's understood by itself, before the other sheets' homes are known.
type Draft { name: Text, columns: List<Placed>, items: SheetItems, rows: List<Row> }
  claim if @rows.first() is some(headings) { layout.are_placed(@name, @columns, headings) }

spec fn Draft.is_from(self, file: Sheet) -> Bool {
  @name == file.name and csv.parse(file.contents) returns rows and @rows == rows
}

pub fn of(sheets: [Sheet]) -> List<Table> {
  claim if succeeds {
    every file in sheets { result.any(table => table.is_from(file)) }
  }

  claim if can_be_read(sheets) { succeeds }

  var drafts = parse_all(sheets)

  // Outer sheets are read first, so their fields, items and cells come before those of inner ones.
  drafts.sort_by(draft => (draft.items.count_parents(), not sheet.is_package_name(draft.name)))

  var all_homes = Homes()
  for draft in drafts { all_homes.add(draft.items) }

  var tables = List<Table>()
  for draft in take drafts {
    branches = layout.tree(draft.columns, draft.items, all_homes)
    tables.push(Table { name: take draft.name, branches, rows: take draft.rows })
  }

  tables
}

// No rows are read unless every sheet can be, or the rows of one that was left out would have their
// children wrongly reported.
fn parse_all(sheets: [Sheet]) -> List<Draft> {
  claim if succeeds {
    every file in sheets { result.any(draft => draft.is_from(file)) }
  }

  claim if can_be_read(sheets) { succeeds }

  var drafts = List<Draft>(), problems = List<Problem>()
  if not sheets.any(each => sheet.is_main_name(each.name)) { problems.push(:no_main_sheet) }

  for index, each in sheets {
    invariant not problems.is_empty()
      or every file in sheets[..index] { drafts.any(draft => draft.is_from(file)) }

    draft = parse(each) catch problem {
      problems.push(problem)
      continue
    }

    drafts.push(draft)
  }

  if not problems.is_empty() { fail Refused { problems } }

  drafts
}

// Says that there's a main sheet, and that each sheet's CSV and headings can be used.
pub spec fn can_be_read(sheets: [Sheet]) -> Bool {
  sheets.any(file => sheet.is_main_name(file.name)) and every file in sheets { is_usable(file) }
}

spec fn is_usable(file: Sheet) -> Bool {
  csv.parse(file.contents) returns rows and layout.place(file.name, rows.first() else []) returns _
}

fn parse(file: Sheet) -> Draft {
  claim if succeeds { result.is_from(file) }
  claim if is_usable(file) { succeeds }

  name = file.name
  rows = csv.parse(file.contents) catch e {
    fail Problem.bad_cell(CellName { sheet: name, row: e.row, column: e.column }, e.mistake.message)
  }

  // Spreadsheets often have a spare tab.
  is_spare = not sheet.is_main_name(name) and rows.all(row => row.all(text => text.is_empty()))
  if is_spare {
    return Draft { name, columns: [], items: SheetItems(name, []), rows }
  }

  columns = layout.place(name, rows.first() else []) catch e {
    cell = CellName { sheet: name, row: 0, column: e.position }
    fail Problem.bad_cell(cell, "this heading can't be used: {e.message}")
  }

  items = SheetItems(name, columns.map(column => column.heading.path[..]))
  Draft { name, columns, items, rows }
}
