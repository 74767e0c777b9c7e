// Reads the rows of a folder's sheets into a ledger, and notes the cells and rows that it refuses.
import ./cell
import ./column { Column, column_under }
import ./csv { Row }
import ./heading { Step }
import ./homes { Route }
import ./layout { Branch }
import ./ledger {
  Address, Content, Identity, Ledger, Link, Place, Source, Statement, has_room_for, has_shape,
}
import ./sheet { Sheet }
import ./standard
import ./tables { Table }

part proofs/reader

// The row that's being read.
type Line { sheet: Int, row: Int, cells: [Text] }

// A cell that's filled in but can't go in the ledger, or that makes its row too long.
pub data BadCell { source: Source, message: Text }

pub type Reader {
  pub readonly sheet_names: List<Text>,
  pub readonly ledger: Ledger,
  pub readonly bad_cells: List<BadCell>,

  // Rows of the main sheet, each by its leftmost filled cell.
  pub readonly rows_without_id: List<Source>,

  // Each item's `#` cells, which state no value.
  pub readonly key_cells: Map<Place, List<Source>> = Map(),
}

pub fn read_all(sheets: [Sheet]) -> Reader {
  // No cell that's filled in is passed over, in any row of any sheet.
  claim if succeeds {
    every file in sheets {
      csv.parse(file.contents) returns rows and any index, name in result.sheet_names {
        name == file.name and result.has_read_rows(index, name, rows, rows.size)
      }
    }
  }

  // Each row mentions all of its items, and does so before the rows below it.
  claim if succeeds {
    result.ledger.has_all_mentions() and result.ledger.is_read_up_to((result.sheet_names.size, 0))
  }

  // Only a missing main sheet, or a sheet's CSV or headings, can keep the rows from being read.
  claim if tables.can_be_read(sheets) { succeeds }

  in_order = tables.of(sheets)
  var reader = Reader {
    sheet_names: in_order.map(table => table.name),
    ledger: Ledger(),
    bad_cells: [],
    rows_without_id: [],
  }

  spec parsed = in_order
  for index, table in take in_order {
    invariant every done in 0..index {
      reader.has_read_rows(done, parsed[done].name, parsed[done].rows, parsed[done].rows.size)
    }

    reader.read_table(index, table)
  }

  reader
}

// Says that each row below the headings and before `end` has been dealt with, in every filled cell.
spec fn Reader.has_read_rows(self, index: Int, name: Str, rows: [Row], end: Int) -> Bool {
  every row in 1..min(end, rows.size) {
    @has_checked_width(index, row, rows[row], rows[0]) and every column, text in rows[row] {
      text.is_empty()
        or @has_read_cell(
          name,
          Source { sheet: index, row, column },
          rows[0].get(column) else "",
          text,
        )
    }
  }
}

// Says that a row has more cells than there are headings, and isn't wholly blank.
pub spec fn overruns(cells: [Text], headings: [Text]) -> Bool {
  cells.size > headings.size and any text in cells { not text.is_empty() }
}

// A row that's too long is refused at one of its extra cells.
spec fn Reader.has_checked_width(
  self,
  index: Int,
  row: Int,
  cells: [Text],
  headings: [Text],
) -> Bool {
  not overruns(cells, headings) or any column in headings.size..cells.size {
    @has_refused(Source { sheet: index, row, column })
  }
}

// A cell with no heading is refused, and a `#` isn't a value. Any other has its heading's type.
spec fn Reader.has_read_cell(self, name: Str, source: Source, title: Str, text: Str) -> Bool {
  if title.is_empty() { return @has_refused(source) }

  heading.parse(title) returns parsed
    and (parsed.path.last() == Step.key
      or @has_read_value(source, column_under(name, source.column, parsed), text))
}

// A cell's value is in the ledger, unless it's of the wrong type or too deep. Then it's refused.
spec fn Reader.has_read_value(self, source: Source, column: Column, text: Str) -> Bool {
  if column.value_of(text) returns value {
    any only_names: Bool {
      @ledger.has(Statement { source, content: :value(value.compact()), only_names })
    }
  } else {
    @has_refused(source)
  }
}

pub spec fn Reader.is_sound(self) -> Bool {
  @bad_cells.is_empty() and @rows_without_id.is_empty() and @ledger.is_sound()
}

spec fn Reader.has_refused(self, source: Source) -> Bool {
  any bad in @bad_cells { bad.source == source }
}

// A row may stop short of the headings.
fn Line.is_filled(self, column: Int) -> Bool {
  @cells.get(column) is some(text) and not text.is_empty()
}

fn Line.source(self, column: Int) -> Source { Source { sheet: @sheet, row: @row, column } }

fn Line.first_filled(self, branch: Branch) -> Source? {
  @source(try branch.positions.first_where(column => @is_filled(column)))
}

// Returns what this row's cells call an item, and the cell that gives its id, or else `first_cell`.
// If two of them give different identifiers, the first is used, and the ledger then has them as a
// conflict.
fn Line.identity(self, item: Branch, first_cell: Source) -> (Identity, Source) {
  claim result.1 == first_cell or result.1.line() == (@sheet, @row)

  var id = "", key = "", id_cell = first_cell
  for child in item.children {
    for column in child.columns {
      if not @is_filled(column.position) { continue }

      text = @cells[column.position]
      match child.step {
        :key => key = cell.unmarked(column.kind, text)
        :field(name) if name == standard.identifier and id.is_empty() => {
          id = cell.identifier(column.kind, text) else continue
          id_cell = @source(column.position)
        }
        else => {}
      }
    }
  }

  (if id.is_empty() and key.is_empty() { :unnamed(first_cell) } else { :named(id, key) }, id_cell)
}

fn Reader.read_table(edit self, index: Int, table: Table) {
  claim @keeps(old self)
  claim @has_read_rows(index, table.name, table.rows, table.rows.size)
  claim if (old @ledger).has_all_mentions() { @ledger.has_all_mentions() }
  claim if (old @ledger).is_read_up_to((index, 0)) {
    @ledger.is_read_up_to((index, table.rows.size))
  }

  is_main = sheet.is_main_name(table.name)
  for row in 1..table.rows.size {
    invariant @has_read_rows(index, table.name, table.rows, row)
    invariant if (old @ledger).is_read_up_to((index, 0)) { @ledger.is_read_up_to((index, row - 1)) }

    line = Line { sheet: index, row, cells: table.rows[row] }
    @read_row(line, table)
    if is_main { @check_id(line, layout.grant_in(table.branches)) }
  }
}

// A row that doesn't say which grant it's about is likely to be a total or a note.
fn Reader.check_id(edit self, line: Line, grant: Branch) {
  leftmost = line.source(line.cells.find_where(text => not text.is_empty()) else return)
  if line.identity(grant, leftmost) is (:unnamed(_), _) { @rows_without_id.push(leftmost) }
}

fn Reader.read_row(edit self, line: Line, table: Table) {
  proved require not table.rows.is_empty()
  claim @keeps(old self)
  claim @has_mentioned(old self, line, none)
  claim @has_checked_width(line.sheet, line.row, line.cells, table.rows[0])
  claim every column, text in line.cells {
    text.is_empty()
      or @has_read_cell(table.name, line.source(column), table.rows[0].get(column) else "", text)
  }

  @check_width(line, table.rows[0])
  for at, branch in table.branches {
    invariant every done in 0..at { @has_read_branch(line, table.branches[done]) }

    @read_branch(line, branch, parent: none)
  }
}

// Refuses each filled cell that has no heading, and a row that runs past the headings in blanks.
fn Reader.check_width(edit self, line: Line, headings: [Text]) {
  claim @keeps(old self) and identical(@ledger, old @ledger)
  claim @has_checked_width(line.sheet, line.row, line.cells, headings)
  claim every column in 0..line.cells.size {
    if line.is_filled(column) and (headings.get(column) else "").is_empty() {
      @has_refused(line.source(column))
    }
  }

  for column in 0..line.cells.size {
    has_heading = headings.get(column) is some(text) and not text.is_empty()
    if line.is_filled(column) and not has_heading {
      @refuse(line.source(column), "this cell's column has no heading")
    }
  }

  // A stray comma moves the cells after it under the wrong headings, and may push out only a blank.
  if line.cells.size > headings.size
      and line.cells.find_last_where(text => not text.is_empty()) is some(last_filled)
      and last_filled < headings.size {
    @refuse(line.source(headings.size), "this row has more cells than there are headings")
  }
}

// Records what a row's cells say about the place that a branch stands for, and those inside it.
fn Reader.read_branch(edit self, line: Line, branch: Branch, parent: Place?) {
  proved require if parent is some(place) { has_shape(@ledger.places, place, shape_around(branch)) }
  claim @keeps(old self)
  claim @has_read_branch(line, branch)
  claim @has_mentioned(old self, line, none)

  var own_cell = line.first_filled(branch) else return
  link: Link = match branch.step {
    :field(name) => :field(name)
    :index(_) => {
      (identity, id_cell) = line.identity(branch, own_cell)
      own_cell = id_cell
      :item(identity)
    }
    :key => {
      branch.columns[0].check_key() catch refusal {
        @refuse(own_cell, refusal.message(line.cells[own_cell.column]))
      }

      @key_cells.get_or_insert(parent else panic("a # is in an item"), []).push(own_cell)
      return
    }
  }

  address = Address { parent, link }
  for at, column in branch.columns {
    invariant every done in 0..at { @has_read_column(line, branch.columns[done]) }

    @read_cell(line, column, address, branch.named_inside)
  }

  // One statement of each shape is enough for a row.
  var stated: (Content, Place)? = none
  spec before = self
  for at, child in branch.children {
    invariant @keeps(before)
    invariant @has_mentioned(old self, line, address)
    invariant every done in 0..at { @has_read_branch(line, branch.children[done]) }
    invariant if stated is some((content, known)) { has_shape(@ledger.places, known, content) }

    source = line.first_filled(child) else continue
    shape = shape_around(child)
    place = match stated {
      some((content, known)) if content == shape => known
      else => @ledger.record(address, Statement {
        source,
        content: shape,
        only_names: branch.role is :names,
      })
    }

    stated = (shape, place)
    @read_branch(line, child, place)
  }

  if branch.step is :index(_) { @ledger.mention(address, branch.role, own_cell) }
}

fn shape_around(branch: Branch) -> Content {
  if branch.step is :index(_) { :list } else { :object }
}

fn Reader.read_cell(
  edit self,
  line: Line,
  column: Column,
  address: Address,
  named_inside: [Route],
) {
  proved require has_room_for(@ledger.places, address, @ledger.places.size)
  claim @keeps(old self)
  claim @has_read_column(line, column)
  claim @has_mentioned(old self, line, address)

  if not line.is_filled(column.position) { return }

  source = line.source(column.position)
  text = line.cells[column.position]
  value = column.value_of(text) catch refusal {
    @refuse(source, refusal.message(text))
    return
  }

  only_names = named_inside.any(route => homes.has_part_at(value, route))
  _ = @ledger.record(address, Statement { source, content: :value(value.compact()), only_names })
}

fn Reader.refuse(edit self, source: Source, message: Str) {
  @bad_cells.push(BadCell { source, message })
}
