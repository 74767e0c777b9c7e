// A sheet's headings, arranged as a tree with the shape of the JSON.
import ./column { Column, column_under }
import ./heading { Heading, Step, path_to_grant }
import ./homes { Homes, Route, SheetItems }
import ./ledger { Role }
import ./sheet
import ./standard

// The columns whose paths start in the same way.
pub data Branch {
  step: Step,
  columns: List<Column>,   // those whose paths end here
  children: List<Branch>,  // in order of their `Turn`
  positions: List<Int>,    // of `columns`, and then of the children's
  role: Role,              // what the sheet does for this place

  // The routes from here to items that a cell of `columns` could hold, but can only name.
  named_inside: List<Route>,
}

// Says that a walk down from this branch comes to the column, and isn't stopped by a `#`.
pub spec fn Branch.reaches(self, column: Column) -> Bool {
  @step != :key
    and @positions.has(column.position)
    and (@columns.has(column) or any child in @children { child.reaches(column) })
}

pub spec fn reaches(among: [Branch], column: Column) -> Bool {
  any branch in among { branch.reaches(column) }
}

// Says that the tree has the column with this heading, and with its type. Only a `#` is let off.
pub spec fn has_heading(sheet_name: Str, among: [Branch], position: Int, text: Str) -> Bool {
  heading.parse(text) returns parsed
    and (parsed.path.last() == Step.key
      or reaches(among, column_under(sheet_name, position, parsed)))
}

pub data BadHeading { position: Int, message: Text }

// A column, with its path from the top of the JSON.
pub data Placed { position: Int, heading: Heading }

// Returns a sheet's columns, apart from those with blank headings.
pub fn place(sheet_name: Str, headings: [Text]) -> List<Placed> {
  claim if succeeds { are_placed(sheet_name, result, headings) }

  is_package = sheet.is_package_name(sheet_name)
  var placed = List<Placed>()
  for position, text in headings {
    invariant every at in 0..position {
      headings[at].is_empty() or is_placed(sheet_name, placed, at, headings[at])
    }

    if text.is_empty() { continue }

    parsed = heading.parse(text) catch e { fail BadHeading { position, message: e.message } }
    if is_package and parsed.path[0] == :field(standard.grants) {
      fail BadHeading { position, message: "grants belong in {sheet.main_name}" }
    }

    path = if is_package { parsed.path } else { path_to_grant + parsed.path }
    if parsed.path[0] is :index(_) {
      fail BadHeading { position, message: "it has to start with a field's name" }
    }

    if not has_key_in_place(path) {
      fail BadHeading { position, message: "# has to come last, and straight after an item" }
    }

    if path.last() == Step.key and placed.any(earlier => earlier.heading.path == path) {
      fail BadHeading { position, message: "this item already has a # column" }
    }

    placed.push(Placed { position, heading: Heading { path, kind: parsed.kind } })
  }

  if not is_package and not placed.any(column => names_grant(column.heading)) {
    fail BadHeading { position: 0, message: "the sheet needs an id column, for the grant's id" }
  }

  placed
}

pub spec fn are_placed(sheet_name: Str, placed: [Placed], headings: [Text]) -> Bool {
  every position, text in headings {
    text.is_empty() or is_placed(sheet_name, placed, position, text)
  }
}

spec fn is_placed(sheet_name: Str, placed: [Placed], position: Int, text: Str) -> Bool {
  heading.parse(text) returns parsed
    and (parsed.path.last() == Step.key or any column in placed {
      column.column() == column_under(sheet_name, position, parsed) and not column.has_key()
    })
}

fn Placed.column(self) -> Column { Column(@position, @heading) }

spec fn Placed.has_key(self) -> Bool { @heading.path.has(:key) }

fn has_key_in_place(path: [Step]) -> Bool {
  at = path.find(:key) else return true
  at == path.size - 1 and path.get(at - 1) is some(:index(_))
}

fn names_grant(column: Heading) -> Bool {
  [_, _, step] = column.path else return false
  step is :key or (step == :field(standard.identifier) and column.kind.can_identify())
}

// Returns the branches for the top of the JSON.
pub fn tree(columns: [Placed], items: SheetItems, all_homes: Homes) -> List<Branch> {
  // Every column that has a heading is in the tree.
  claim every column in columns { column.has_key() or reaches(result, column.column()) }

  branches(columns, 0, items, all_homes)
}

// Returns the grant's branch, from the tree of any sheet but the package's.
pub fn grant_in(top: [Branch]) -> read Branch { top[0].children[0] }

// Groups columns by their step at `depth`.
fn branches(columns: [Placed], depth: Int, items: SheetItems, all_homes: Homes) -> List<Branch> {
  require depth >= 0, every column in columns { depth < column.heading.path.size }
  claim every column in columns { column.has_key() or reaches(result, column.column()) }

  groups = columns.group_by(column => column.heading.path[depth])
  var found = List<Branch>()
  for at in 0..groups.size {
    invariant found.size == at
    invariant every done in 0..at {
      every column in groups.value_at(done) {
        column.has_key() or found[done].reaches(column.column())
      }
    }

    prove every column in groups.value_at(at) {
      column.heading.path.get(depth) == groups.key_at(at)
    }

    found.push(branch_for(groups.value_at(at), depth, items, all_homes))
  }

  found.sorted_by(branch => reading_order(branch.step))
}

// Returns the branch for columns that have the same steps as far as `depth`.
fn branch_for(group: [Placed], depth: Int, items: SheetItems, all_homes: Homes) -> Branch {
  claim every column in group {
    if column.heading.path.get(depth) == result.step and not column.has_key() {
      result.reaches(column.column())
    }
  }

  claim group[0].heading.path.get(depth) == result.step

  path = group[0].heading.path[..=depth]
  ending = group.filter(column => column.heading.path.size == path.size)
  inner = group.filter(column => column.heading.path.size > path.size)
  children = branches(inner, depth + 1, items, all_homes)
  Branch {
    step: path[depth],
    columns: ending.map(column => column.column()),
    positions: ending.map(column => column.position) + children.flat_map(child => child.positions),
    children,
    role: all_homes.role(items, path),
    named_inside: if ending.is_empty() { [] } else { all_homes.named_inside(items, path) },
  }
}

// The order in which a branch's children are read. It makes `id` an item's first field in the JSON,
// and has a report point at an item's `id`, or else at its `#`.
type Turn = identifier | key | other_field | item

// Items go by their numbers, and other fields keep the order of their columns.
fn reading_order(step: Step) -> (Int, Int) {
  match step {
    :field(name) if name == standard.identifier => (Int(Turn.identifier), 0)
    :key => (Int(Turn.key), 0)
    :field(_) => (Int(Turn.other_field), 0)
    :index(number) => (Int(Turn.item), number)
  }
}
