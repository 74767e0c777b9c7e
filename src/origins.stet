// Finds the cell that a part of the rebuilt JSON came from.
import ./json { Hop }
import ./ledger { Address, Place, Source }
import ./problem { CellName }
import ./reader { Reader }
import ./sheet

pub type Origins { reader: Reader, children: List<List<Place>> }

pub fn Origins.new(take reader: Reader) -> Origins {
  children = reader.ledger.children()
  Origins { reader, children }
}

// Returns the first cell that gives the value at `path` or a part of it, or holds it in `:json`.
// For an item, only rows that create it count.
pub fn Origins.first_cell(self, path: [Hop]) -> CellName {
  place = @place_for(path) else panic("some cell gave the value")
  is_item = path.last() is some(:item(_))

  // Each row that has a cell inside a place also has a statement about the place itself.
  sources = @reader.ledger.statements(place).filter_map(statement => {
    if is_item and statement.only_names { none } else { statement.source }
  })

  in_first_row = sources.min_by(source => @row_order(source)) else panic("each place is created")
  cell = @leftmost(place, in_first_row)
  CellName { sheet: @reader.sheet_names[cell.sheet], row: cell.row, column: cell.column }
}

// Returns the place of the value at `path`, or else of the `:json` cell that holds it.
fn Origins.place_for(self, path: [Hop]) -> Place? {
  hop = try path.last()
  parent = @place_for(path[..path.size - 1])
  if parent is some(outer) and @reader.ledger.statements(outer)[0].content is :value(_) {
    return outer
  }

  match hop {
    :field(name) => @reader.ledger.places.position(Address { parent, link: :field(name) })
      else panic("each field has a place")
    :item(position) => @children[parent else panic("an item is in a list")][position]
  }
}

fn Origins.row_order(self, source: Source) -> (Bool, Str, Int) {
  name = @reader.sheet_names[source.sheet]
  (not sheet.is_main_name(name), name, source.row)
}

// Returns the leftmost cell of a place, or of those inside it, in the row of the `known` cell.
fn Origins.leftmost(self, place: Place, known: Source) -> Source {
  var best = known
  for statement in @reader.ledger.statements(place) { best = further_left(best, statement.source) }
  if @reader.key_cells.get(place) is some(cells) {
    for cell in cells { best = further_left(best, cell) }
  }

  for child in @children[place] { best = @leftmost(child, best) }

  best
}

fn further_left(best: Source, other: Source) -> Source {
  if other.line() == best.line() and other.column < best.column { other } else { best }
}
