// What can be wrong with a folder of sheets, and how that's put to the user.
import ./csv
import ./sheet
import ./wording { Style }

// Rows and columns count from 0 here, and are shown as a spreadsheet shows them.
pub data CellName { sheet: Text, row: Int, column: Int }

pub data Version { cell: CellName, says: Text }

pub type Problem =
  | no_main_sheet
  | bad_cell(CellName, message: Text)
  | no_id(CellName)
  | no_key(CellName)
  | no_parent(CellName, parent: Text)
  | blank_parent(CellName, list: Text)
  | conflict(place: Text, versions: List<Version>)

// The failure for sheets that have problems.
pub data Refused { problems: List<Problem> }

pub fn CellName.text(self, style: Style = :plain) -> Text {
  "{style.file_name(@sheet)}, row {@row + 1}, column {csv.column_letters(@column)}"
}

pub fn Problem.text(self) -> Text {
  // A conflict has a line for each version, with its cell. Any other problem starts with its cell.
  claim if self is :conflict(_, versions) {
    every version in versions { result.contains("\n  {version.cell.text()}: {version.says}") }
  }

  claim if self is :bad_cell(cell, _)
      | :no_id(cell)
      | :no_key(cell)
      | :no_parent(cell, _)
      | :blank_parent(cell, _) {
    result.starts_with("{cell.text()}: ")
  }

  match self {
    :no_main_sheet => "the folder has no {sheet.main_name}"
    :bad_cell(cell, message) => "{cell.text()}: {message}"
    :no_id(cell) => "{cell.text()}: this row has no id"
    :no_key(cell) => "{cell.text()}: this id needs its #"
    :no_parent(cell, parent) => "{cell.text()}: this row has no parent: there is no {parent}"
    :blank_parent(cell, list) => "{cell.text()}: this row has no parent: its id in {list} is blank"
    :conflict(place, versions) => {
      lines = versions.map(version => "\n  {version.cell.text()}: {version.says}")
      "cells disagree about {place}:{lines.join("")}"
    }
  }
}
