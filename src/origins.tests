import ./csv
import ./helpers { sheet_from }
import ./rebuild

// Returns the cell for a path such as grants/0/id, as in "grants.csv A2".
fn cell_for(path: Text, sheets: [Text]) -> Text {
  hops = path.split('/').map(hop => hop.to_int().map(at => Hop.item(at)) else Hop.field(hop))
  found = Origins(rebuild.from_sheets(sheets.map(text => sheet_from(text))).reader)
  cell = found.first_cell(hops)
  "{cell.sheet} {csv.column_letters(cell.column)}{cell.row + 1}"
}

test "the main sheet is first, then the others by name, and then it goes by row and column" {
  sheets: List<Text> = [
    "Z.csv|id,x,y,y,a/0/id,a/0/b/0/c|G1,1,,,1|G1,,,2,1|G1,,2,2,1",
    "a.csv|id,x,y,a/0/id,z,z|G1,1,2,1,3,3",
    "grants.CSV|id,x|G1,|G1,1",
  ]
  expect cell_for("grants/0/x", sheets) == "grants.CSV B3"
  expect cell_for("grants/0/y", sheets) == "Z.csv D3"
  expect cell_for("grants/0/z", sheets) == "a.csv E2"
}

test "a value with parts has the leftmost of their cells, and a # is part of its item" {
  sheets: List<Text> = ["grants.csv|a/0/#,x/q/r,#,x/p,id,a/0/id|1,1,1,1,A,1|,1,1,1,B|,,1,1,C|,,,,D"]
  expect cell_for(each("grants/0", "grants/0/a", "grants/0/a/0"), sheets) == "grants.csv A2"
  expect cell_for(each("grants/1", "grants/1/x"), sheets) == "grants.csv B3"
  expect cell_for("grants/2", sheets) == "grants.csv C4"
  expect cell_for("grants/2/x", sheets) == "grants.csv D4"
  expect cell_for("grants/3", sheets) == "grants.csv E5"
}

test "a row that only names an item counts for its id and its list, but not for the item" {
  sheets: List<Text> = [
    "changes.csv|id,r/0/id|G1,R2", "grants.csv|id|G1", "r.csv|id,r/0/id|G1,R1|G1,R2",
  ]
  expect cell_for("grants/0/r/1", sheets) == "r.csv B3"
  expect cell_for(each("grants/0/r", "grants/0/r/1/id"), sheets) == "changes.csv B2"
}

test "a row that both names an item and creates it counts with all of the item's cells" {
  sheets: List<Text> = ["grants.csv|id|G1", "notes.csv|a/0/id,a/0/b/0/id,id,a/1/id|1,1,G1,1"]
  expect cell_for("grants/0/a/0", sheets) == "notes.csv A2"
}

test "a :json cell is the cell of all that it holds" {
  sheets: List<Text> = ["grants.csv|id", `package.csv|title,a:json|T,"[{},{""title"":1}]"`]
  expect cell_for(each("a", "a/1", "a/1/title"), sheets) == "package.csv B2"
}

test "a :json cell that only repeats an item from its home doesn't create it" {
  sheets: List<Text> = [
    `a.csv|id,r:json|G1,[{}]`,
    `grants.csv|id|G1`,
    `r.csv|id,r:json,r/0/id|G1,[{}]`,
  ]
  expect cell_for("grants/0/r", sheets) == "a.csv B2"
  expect cell_for("grants/0/r/0", sheets) == "r.csv B2"
}
