// Turns a 360Giving package into sheets: one for the grants, and one for each list of objects in
// them. Each row starts with the identifiers of the items that it's in.
import ./cell
import ./csv { Row }
import ./formula
import ./heading { Heading, Step }
import ./json { Value }
import ./sheet { Sheet }
import ./standard { Package }

type Fields = Map<Text, Value>

// A value that isn't split up any further within its row.
type Leaf { path: List<Step>, value: read Value }

type Cell { heading: Heading, text: Text }
  claim cell.is_safe(@heading.kind, @text)

// A sheet that's being filled. A row has only the cells that aren't blank, by column.
type Table { columns: Map<Heading, ()> = Map(), rows: List<List<(Int, Text)>> = [] }
  claim every row in @rows { is_safe_under(@columns.keys(), row) }

spec fn is_safe_under(headings: [Heading], row: [(Int, Text)]) -> Bool {
  every (column, text) in row {
    headings.get(column) is some(above) and cell.is_safe(above.kind, text)
  }
}

// Each list's table, by the path from a grant to the list's items.
type Tables = Map<List<Step>, Table>

pub fn to_sheets(package: Value) -> List<Sheet> {
  claim if succeeds {
    every each in result { has_no_formula(each.contents) }
  }

  Package { fields, grants } = standard.as_package(package)
  var tables = Tables()
  tables[[]] = empty_main_table()
  add_rows(edit tables, [], grants, parent_links: [])

  var sheets = List<Sheet>(), taken = Set<Text>()
  taken.add(sheet.package_name)
  for (path, table) in tables.into_list() {
    sheets.push(Sheet { name: sheet.claim_name(edit taken, path), contents: table.to_csv() })
  }

  if fields.size > 1 {
    sheets.push(Sheet { name: sheet.package_name, contents: package_table(fields).to_csv() })
  }

  sheets
}

// Says that no cell or heading in a CSV file starts with a risky character, unless it's a number in
// a column of numbers.
pub spec fn has_no_formula(file: [u8]) -> Bool {
  any lines: List<Row> { file == csv.rows_from(lines, 0) and are_safe(lines) }
}

spec fn are_safe(lines: [Row]) -> Bool {
  every at, line in lines {
    every column, text in line {
      if formula.could_run(text) {
        at > 0
          and json.is_number(text)
          and lines[0].get(column) is some(title)
          and heading.is_for_numbers(title)
      } else {
        true
      }
    }
  }
}

fn empty_main_table() -> Table {
  var table = Table {}
  for name in standard.core_fields {
    path: List<Step> = [:field(name)]
    table.columns[Heading { kind: heading.usual_kind(path), path }] = ()
  }

  table
}

// The package has one row, so its lists stay in cells.
fn package_table(fields: Fields) -> Table {
  var table = Table {}
  beside_grants = leaves([], fields).filter(leaf => leaf.path[0] != :field(standard.grants))
  table.add_row(beside_grants.map(leaf => cell_for(leaf.path, leaf.value)))
  table
}

// Adds a row for each of a list's items, and for those of the lists inside them. `parent_links` are
// the cells that tie a row to the item that has this list.
fn add_rows(edit tables: Tables, path: [Step], items: [Value], parent_links: [Cell]) {
  var uses_of_id = Map<Text, Int>()
  for item in items {
    if standard.id_of(item) is some(id) { uses_of_id.increment(id.name) }
  }

  for index, item in items {
    :object(fields) = item else panic("only lists of objects have rows")
    parts = leaves(copy path, fields)
    id = standard.id_of(item)

    // Without a key, items that share an identifier would merge, inner rows couldn't name an item
    // that has none, an empty item would be a blank row, and a grant would be taken for a slip.
    needs_key = match id {
      some(shared) => uses_of_id[shared.name] > 1
      none =>
        path.is_empty() or parts.is_empty() or parts.any(part => rows_in(part.value) is not none)
    }

    var links = copy parent_links
    id_cell = id.map(found => cell_for(path + [:field(standard.identifier)], found.value))
    if id_cell is some(link) {
      // A sheet is refused if `id:json` is its only column for the grant.
      if path.is_empty() and not link.heading.kind.can_identify() {
        links.push(Cell { heading: Heading { ..link.heading, kind: :text }, text: "" })
      }

      links.push(link)
    }

    if needs_key {
      links.push(Cell {
        heading: Heading { path: path + [:key], kind: :text },
        text: "{index + 1}",
      })
    }

    var row = copy links
    for part in parts {
      if rows_in(part.value) is none and part.path != id_cell?.heading.path {
        row.push(cell_for(part.path, part.value))
      }
    }

    tables.get_or_insert(path, Table {}).add_row(row)
    for part in parts {
      if rows_in(part.value) is some(inner) {
        add_rows(edit tables, part.path + [:index(0)], inner, links)
      }
    }
  }
}

// Returns the values in an object, and in the objects that are nested in it.
fn leaves(take path: List<Step>, fields: Fields) -> List<Leaf> {
  var found = List<Leaf>()
  for name, value in fields {
    inner_path = path + [:field(name)]
    if value is :object(inner) and not inner.is_empty() {
      found.append(leaves(inner_path, inner))
    } else {
      found.push(Leaf { path: inner_path, value })
    }
  }

  found
}

// Returns a list's items if they get rows of their own. Any other list stays in one cell, and so
// does an empty one, which no row would show.
fn rows_in(value: Value) -> [Value]? {
  items = try value.objects()
  if items.is_empty() { none } else { items }
}

fn cell_for(path: [Step], value: Value) -> Cell {
  (kind, text) = cell.encode(value)
  Cell { heading: Heading { path, kind }, text }
}

fn Table.add_row(edit self, take cells: List<Cell>) {
  // The new row has each cell, in the column for its heading. Earlier rows and columns stay put.
  claim (old @rows).is_prefix_of(@rows) and @rows.size == old @rows.size + 1
  claim (old @columns).keys().is_prefix_of(@columns.keys())
  claim @has_cells(@rows[old @rows.size], old cells)

  var row = List<(Int, Text)>()
  for each in take cells {
    row.push((@columns.position_or_insert(each.heading, ()), take each.text))
  }

  @rows.push(row)
}

spec fn Table.has_cells(self, row: [(Int, Text)], cells: [Cell]) -> Bool {
  row.size == cells.size and every at, each in cells {
    @columns.keys().get(row[at].0) == each.heading and row[at].1 == each.text
  }
}

fn Table.to_csv(self) -> List<u8> {
  // The file reads back as the headings and then the rows, with each cell in its own column.
  claim if not @columns.is_empty() {
    csv.parse(result).size == @rows.size + 1 and @starts_as(csv.parse(result))
  }

  claim has_no_formula(result)

  var output = ""
  headings = @columns.keys().map(column => column.text())
  csv.write_row(edit output, headings)
  spec var lines: List<Row> = [headings]
  for at, row in @rows {
    invariant lines.size == at + 1 and @starts_as(lines)
    invariant output.bytes == csv.rows_from(lines, 0) and are_safe(lines)
    invariant every line in lines {
      every text in line { text.size <= Size.max_items() and is_utf8(text) }
    }

    cells = spread(row, @columns.size)
    csv.write_row(edit output, cells)
    proof csv.one_more_row(lines, cells, 0)
    spec lines = lines + [cells]
  }

  output.into_bytes()
}

// Says that `lines` are this table's headings and its first rows.
spec fn Table.starts_as(self, lines: [Row]) -> Bool {
  1 <= lines.size <= @rows.size + 1
    and (every line in lines { line.size == @columns.size })
    and (every at, column in @columns.keys() { lines[0][at] == column.text() })
    and every at in 1..lines.size { is_spread(@rows[at - 1], lines[at]) }
}

spec fn is_spread(row: [(Int, Text)], cells: [Text]) -> Bool {
  every (column, text) in row { text.is_empty() or cells.get(column) == text }
}

// Returns all of a row's cells, including the blank ones.
fn spread(row: [(Int, Text)], width: Size) -> Row {
  claim result.size == width and is_spread(row, result)
  claim every column, text in result { text.is_empty() or row.has((column, text)) }

  var cells: Row = List.filled(width, "")
  for (column, text) in row {
    if not cells[column].is_empty() { panic("a row has one value for each heading") }
    cells[column] = text
  }

  cells
}
