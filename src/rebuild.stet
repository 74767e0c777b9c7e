// Turns sheets back into a 360Giving package, or says what stands in the way. tables.stet prepares
// the sheets, reader.stet reads their rows into a ledger, and report.stet lists their problems.
import ./csv
import ./json { Value }
import ./ledger
import ./problem { Refused }
import ./reader { Reader, overruns, read_all }
import ./report
import ./sheet { Sheet }
import ./standard

// `reader` knows which cells each value came from.
pub data Rebuilt { package: Value, reader: Reader }

// Drops the reader at once. Keeping it while the JSON is written makes to-json slower.
pub fn Rebuilt.into_package(take self) -> Value { take @package }

pub fn from_sheets(sheets: [Sheet]) -> Rebuilt {
  // Success means that no cell or row was refused, no cells disagree, and no parent or `#` is
  // missing.
  claim if succeeds { read_all(sheets) returns found and found.is_sound() }

  // A row with more cells than headings never reaches the JSON.
  claim if succeeds {
    every file in sheets {
      csv.parse(file.contents) returns rows and every row in rows { not overruns(row, rows[0]) }
    }
  }

  // The JSON then has every value that was read.
  claim if succeeds {
    read_all(sheets) returns found
      and result.package is :object(top)
      and found.ledger.is_all_in(top)
  }

  // Its lists are in the order of their rows.
  claim if succeeds {
    read_all(sheets) returns found and found.ledger.has_lists_in_order()
  }

  // It succeeds just when there's nothing to report, and otherwise gives the whole report.
  claim if read_all(sheets) returns found {
    if report.of(found).is_empty() {
      succeeds
    } else {
      fails refused and refused.problems == report.of(found)
    }
  }

  reader = read_all(sheets)
  problems = report.of(reader)
  if not problems.is_empty() { fail Refused { problems } }

  var package = reader.ledger.assemble()
  spec assembled = package
  if not package.has(standard.grants) { package[standard.grants] = :list([]) }
  proof ledger.stays_in(reader.ledger, assembled, package)

  Rebuilt { package: :object(package), reader }
}
