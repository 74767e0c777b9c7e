// What can be wrong with a folder of sheets, and how that's put to the user.
import ./csv
import ./json
import ./sheet

// Rows and columns count from 0 here, and are shown as a spreadsheet shows them.
pub data CellName { sheet: Text, row: Int, column: Int }

pub data Version { cell: CellName, says: Text }

pub type Problem =
  | no_main_sheet
  | bad_cell(CellName, message: Text)
  | no_id(CellName)
  | no_key(CellName)
  | no_parent(CellName, parent: Text)
  | blank_parent(CellName, list: Text)
  | conflict(place: Text, versions: List<Version>)

// The failure for sheets that have problems.
pub data Refused { problems: List<Problem> }

pub fn CellName.text(self) -> Text { "{sheet.shown_name(@sheet)}, {@position()}" }

pub fn CellName.position(self) -> Text { "row {@row + 1}, column {csv.column_letters(@column)}" }

// Returns what an item is called in a message. Its id or its `#` is blank if it has none.
pub fn item_name(id: Str, key: Str = "") -> Text {
  match (id, key) {
    ("", "") => "no id"
    (_, "") => "id {json.quote(id)}"
    ("", _) => "# {json.quote(key)}"
    else => "id {json.quote(id)}, # {json.quote(key)}"
  }
}

pub fn Problem.text(self) -> Text {
  // A conflict has a line for each version, with its cell. Any other problem starts with its cell.
  claim if self is :conflict(_, versions) {
    every version in versions { result.contains("\n  {version.cell.text()}: {version.says}") }
  }

  claim if self is :bad_cell(cell, _)
      | :no_id(cell)
      | :no_key(cell)
      | :no_parent(cell, _)
      | :blank_parent(cell, _) {
    result.starts_with("{cell.text()}: ")
  }

  match self {
    :no_main_sheet => "the folder has no {sheet.main_name}"
    :bad_cell(cell, message) => "{cell.text()}: {message}"
    :no_id(cell) => "{cell.text()}: this row has no id"
    :no_key(cell) => "{cell.text()}: this id needs its #"
    :no_parent(cell, parent) => "{cell.text()}: this row has no parent: there is no {parent}"
    :blank_parent(cell, list) => "{cell.text()}: this row has no parent: its id in {list} is blank"
    :conflict(place, versions) => {
      lines = versions.map(version => "\n  {version.cell.text()}: {version.says}")
      "cells disagree about {place}:{lines.join("")}"
    }
  }
}
