// Lists the problems in sheets that have been read: bad cells, stray rows and conflicts.
import ./ledger { Address, Place, Source, Statement, all_agree, is_created }
import ./problem { CellName, Problem, Version }
import ./reader { Reader }
import ./wording { Part, Style }

// Returns all that stands in the way of the JSON.
pub fn of(reader: Reader) -> List<Problem> {
  // Every cell that was refused is reported.
  claim every bad in reader.bad_cells {
    any problem in result {
      problem is :bad_cell(cell, _) and is_name_of(reader, cell, bad.source)
    }
  }

  // So is every row that lacks a `#`, an id or a parent, and every disagreement.
  claim every each in reader.ledger.mentions {
    if reader.ledger.lacks_key(each.place) {
      any problem in result { reports_row(reader, problem, each.cell) }
    }
  }

  claim every source in reader.rows_without_id {
    any problem in result { reports_row(reader, problem, source) }
  }

  claim every place in 0..reader.ledger.places.size {
    if not is_created(reader.ledger.places.value_at(place)) {
      every statement in reader.ledger.places.value_at(place) {
        any problem in result { reports_row(reader, problem, statement.source) }
      }
    }
  }

  claim every place in 0..reader.ledger.places.size {
    if not all_agree(reader.ledger.places.value_at(place)) {
      any problem in result {
        reports_conflict(reader, problem, reader.ledger.places.value_at(place))
      }
    }
  }

  // Sheets that have none of those aren't refused.
  claim result.is_empty() == reader.is_sound()

  reader.bad_cells.map(bad => Problem.bad_cell(name_of(reader, bad.source), bad.message))
    + stray_rows(reader)
    + reader.ledger.conflicts().map(place => conflict_at(reader, place))
}

spec fn is_in_row_of(reader: Reader, cell: CellName, source: Source) -> Bool {
  reader.sheet_names.get(source.sheet) == cell.sheet and cell.row == source.row
}

spec fn is_name_of(reader: Reader, cell: CellName, source: Source) -> Bool {
  is_in_row_of(reader, cell, source) and cell.column == source.column
}

spec fn reports_row(reader: Reader, problem: Problem, source: Source) -> Bool {
  problem is :no_id(cell) | :no_key(cell) | :no_parent(cell, _) | :blank_parent(cell, _)
    and is_in_row_of(reader, cell, source)
}

// Each statement is listed, with its own value, sheet, row and column.
spec fn reports_conflict(reader: Reader, problem: Problem, statements: [Statement]) -> Bool {
  problem is :conflict(_, listed)
    and listed.size == statements.size
    and every i, statement in statements {
      is_name_of(reader, listed[i].cell, statement.source)
        and if statement.content is :value(text) { listed[i].says == text } else { true }
    }
}

fn name_of(reader: Reader, source: Source) -> CellName {
  CellName { sheet: reader.sheet_names[source.sheet], row: source.row, column: source.column }
}

// Reports each row that lacks an id, a `#` or a parent. It's reported once, for its outermost item.
fn stray_rows(reader: Reader) -> List<Problem> {
  claim every source in reader.rows_without_id {
    any problem in result { reports_row(reader, problem, source) }
  }

  claim every each in reader.ledger.missing_keys() {
    any problem in result { reports_row(reader, problem, each.cell) }
  }

  claim every place in reader.ledger.missing_parents() {
    every statement in reader.ledger.statements(place) {
      any problem in result { reports_row(reader, problem, statement.source) }
    }
  }

  claim if reader.rows_without_id.is_empty() and reader.ledger.is_sound() { result.is_empty() }

  prove if reader.ledger.missing_keys().first() is some(each) {
    reader.ledger.mentions.has(each) and reader.ledger.lacks_key(each.place)
  }

  nameless = reader.rows_without_id.map(source => Stray { source, slip: :no_id })
  keyless =
    reader.ledger.missing_keys().map(each => Stray { source: each.cell, slip: :no_key(each.place) })
  parentless = orphans(reader, reader.ledger.missing_parents())

  // If an item isn't found because its `#` is missing, that's what its row is told.
  one_for_each_row(nameless + keyless + parentless).map(stray => problem_for(reader, stray))
}

fn orphans(reader: Reader, missing_parents: [Place]) -> List<Stray> {
  claim every place in missing_parents {
    every statement in reader.ledger.statements(place) {
      any stray in result { stray.source == statement.source }
    }
  }

  claim if missing_parents.is_empty() { result.is_empty() }

  missing_parents.flat_map(place => {
    reader.ledger.statements(place)
      .map(each => Stray { source: each.source, slip: :no_parent(place) })
  })
}

// A cell that shows why its row has no place in the JSON.
type Stray { source: Source, slip: Slip }

type Slip = no_id | no_key(Place) | no_parent(Place)

// A grant is outside all else in its row, and a place comes before those inside it.
fn Slip.rank(self) -> Int {
  match self {
    :no_id => -1
    :no_key(place) | :no_parent(place) => place
  }
}

// Returns each row's outermost slip, in the order of the rows.
fn one_for_each_row(take strays: List<Stray>) -> List<Stray> {
  claim every given in old strays {
    result.any(kept => kept.source.line() == given.source.line())
  }

  claim result.size <= (old strays).size

  strays.sort_by(stray => (stray.source.line(), stray.slip.rank()))
  strays.dedup_by(stray => stray.source.line())
  strays
}

fn problem_for(reader: Reader, stray: Stray) -> Problem {
  claim reports_row(reader, result, stray.source)

  cell = name_of(reader, stray.source)
  match stray.slip {
    :no_id => :no_id(cell)
    :no_key(_) => :no_key(cell)
    :no_parent(place) => match reader.ledger.places.key_at(place) {
      Address { parent: some(list), link: :item(:unnamed(_)) } =>
        :blank_parent(cell, place_name(reader, list))
      else => :no_parent(cell, place_name(reader, place))
    }
  }
}

fn conflict_at(reader: Reader, place: Place) -> Problem {
  claim reports_conflict(reader, result, reader.ledger.statements(place))

  versions = reader.ledger.statements(place).map(statement => Version {
    cell: name_of(reader, statement.source),
    says: match statement.content {
      :value(text) => text
      :object => "a field inside it"
      :list => "an item inside it"
    },
  })

  :conflict(place_name(reader, place), versions)
}

fn place_name(reader: Reader, place: Place) -> Text { Style.plain.place(parts_to(reader, place)) }

fn parts_to(reader: Reader, place: Place) -> List<Part> {
  address = reader.ledger.places.key_at(place)
  var parts: List<Part> = if address.parent is some(outer) { parts_to(reader, outer) } else { [] }
  parts.push(match address.link {
    :field(name) => :field(name)
    :item(:named(id, key)) => :item(id, key)
    :item(:unnamed(_)) => :item("", "")
  })

  parts
}
