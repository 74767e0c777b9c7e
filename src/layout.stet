// A sheet's headings, arranged as a tree with the shape of the JSON.
import ./cell { Kind }
import ./heading { Heading, Step }
import ./json
import ./ledger { Role }
import ./sheet
import ./standard

// `levels` is how deep a cell's value may be, counting itself, before the JSON is over its limit.
pub data Column { position: Int, kind: Kind, levels: Int }

// Each part of a heading takes up a level. Outside package.csv, so do `grants` and the grant.
pub spec fn column_under(sheet_name: Str, position: Int, parsed: Heading) -> Column {
  above = if sheet.is_package_name(sheet_name) { 0 } else { 2 }
  Column { position, kind: parsed.kind, levels: json.max_nesting - above - parsed.path.size }
}

// The columns whose paths start in the same way.
pub data Branch {
  step: Step,
  columns: List<Column>,   // those whose paths end here
  children: List<Branch>,  // in order of their `Turn`
  positions: List<Int>,    // of `columns`, and then of the children's
  role: Role,              // what the sheet does for it, if it's an item

  // The paths from here to items that a cell of `columns` could hold, but may not create.
  kept_elsewhere: List<List<Step>> = [],
}

// Says that a walk down from this branch comes to the column, and isn't stopped by a `#`.
pub spec fn Branch.reaches(self, column: Column) -> Bool {
  @step != :key
    and @positions.has(column.position)
    and (@columns.has(column) or any child in @children { child.reaches(column) })
}

pub spec fn reaches(among: [Branch], column: Column) -> Bool {
  any branch in among { branch.reaches(column) }
}

// Says that the tree has the column with this heading, and with its type. Only a `#` is let off.
pub spec fn has_heading(sheet_name: Str, among: [Branch], position: Int, text: Str) -> Bool {
  heading.parse(text) returns parsed
    and (parsed.path.last() == Step.key
      or reaches(among, column_under(sheet_name, position, parsed)))
}

pub data BadHeading { position: Int, message: Text }

// Every sheet but the package's has paths that start inside a grant.
const path_to_grant: List<Step> = [:field(standard.grants), :index(0)]

type Placed { position: Int, heading: Heading }

// Returns the branches for the top of the JSON. A column with a blank heading isn't in any.
pub fn of(sheet_name: Str, headings: [Text]) -> List<Branch> {
  // Every column that has a heading is in the tree.
  claim if succeeds {
    every position, text in headings {
      text.is_empty() or has_heading(sheet_name, result, position, text)
    }
  }

  is_package = sheet.is_package_name(sheet_name)
  var placed = List<Placed>()
  for position, text in headings {
    invariant every at in 0..position {
      headings[at].is_empty() or is_placed(sheet_name, placed, at, headings[at])
    }

    if text.is_empty() { continue }

    parsed = heading.parse(text) catch e { fail BadHeading { position, message: e.message } }
    if is_package and parsed.path[0] == :field(standard.grants) {
      fail BadHeading { position, message: "grants belong in {sheet.main_name}" }
    }

    path = if is_package { parsed.path } else { path_to_grant + parsed.path }
    if parsed.path[0] is :index(_) {
      fail BadHeading { position, message: "it has to start with a field's name" }
    }

    if not has_key_in_place(path) {
      fail BadHeading { position, message: "# has to come last, and straight after an item" }
    }

    if path.last() == Step.key and placed.any(earlier => earlier.heading.path == path) {
      fail BadHeading { position, message: "this item already has a # column" }
    }

    placed.push(Placed { position, heading: Heading { path, kind: parsed.kind } })
  }

  if not is_package and not placed.any(column => names_grant(column.heading)) {
    fail BadHeading { position: 0, message: "the sheet needs an id column, for the grant's id" }
  }

  branches(sheet_name, placed, depth: 0, held_from: if is_package { 0 } else { none })
}

// Returns the grant's branch, from those that `of` gave for any sheet but the package's.
pub fn grant_in(top: [Branch]) -> read Branch { top[0].children[0] }

spec fn is_placed(sheet_name: Str, placed: [Placed], position: Int, text: Str) -> Bool {
  heading.parse(text) returns parsed
    and (parsed.path.last() == Step.key or any column in placed {
      column.column() == column_under(sheet_name, position, parsed) and not column.has_key()
    })
}

fn Placed.column(self) -> Column {
  Column { position: @position, kind: @heading.kind, levels: json.max_nesting - @heading.path.size }
}

spec fn Placed.has_key(self) -> Bool { @heading.path.has(:key) }

fn has_key_in_place(path: [Step]) -> Bool {
  at = path.find(:key) else return true
  at == path.size - 1 and path.get(at - 1) is some(:index(_))
}

fn names_grant(column: Heading) -> Bool {
  [_, _, step] = column.path else return false
  step is :key or (step == :field(standard.identifier) and column.kind.can_identify())
}

// Groups columns by their step at `depth`.
//
// A sheet creates the items of the list that it's named after, with everything in them, and
// `held_from` is that list's depth once it's reached. Whatever its name, it also creates the items
// of its innermost lists, but never grants. Any other item has to be created by some other sheet.
// That's as far as its own headings tell, and `defer_to_homes` then allows for the other sheets'.
fn branches(sheet_name: Str, columns: [Placed], depth: Int, held_from: Int?) -> List<Branch> {
  require depth >= 0, every column in columns { depth < column.heading.path.size }
  claim every column in columns { column.has_key() or reaches(result, column.column()) }

  groups = columns.group_by(column => column.heading.path[depth])
  var found = List<Branch>()
  for at in 0..groups.size {
    invariant found.size == at
    invariant every done in 0..at {
      every column in groups.value_at(done) {
        column.has_key() or found[done].reaches(column.column())
      }
    }

    prove every column in groups.value_at(at) {
      column.heading.path.get(depth) == groups.key_at(at)
    }

    found.push(branch_for(sheet_name, groups.value_at(at), depth, held_from))
  }

  found.sorted_by(branch => reading_order(branch.step))
}

// Returns the branch for columns that have the same steps as far as `depth`.
fn branch_for(sheet_name: Str, group: [Placed], depth: Int, held_from: Int?) -> Branch {
  claim every column in group {
    if column.heading.path.get(depth) == result.step and not column.has_key() {
      result.reaches(column.column())
    }
  }

  claim group[0].heading.path.get(depth) == result.step

  path = group[0].heading.path[..=depth]
  step = path[depth]
  ending = group.filter(column => column.heading.path.size == path.size)
  inner = group.filter(column => column.heading.path.size > path.size)

  is_item = step is :index(_)
  has_inner_list = inner.any(column => column.heading.path[path.size..].any(s => s is :index(_)))

  is_own_list = held_from is none
    and is_item
    and sheet.is_named_after(sheet_name, path[path_to_grant.size..], has_inner_list)
  home_depth: Int? = if is_own_list { depth } else { held_from }
  is_parent = is_item and (has_inner_list or path == path_to_grant)
  children = branches(sheet_name, inner, depth + 1, home_depth)
  Branch {
    step,
    columns: ending.map(column => column.column()),
    positions: ending.map(column => column.position) + children.flat_map(child => child.positions),
    children,
    role: if home_depth is some(outer) {
      :home(depth - outer)
    } else if is_parent {
      :names
    } else {
      :creates
    },
  }
}

// The order in which a branch's children are read. It makes `id` an item's first field in the JSON,
// and has a report point at an item's `id`, or else at its `#`.
type Turn = identifier | key | other_field | item

// Items go by their numbers, and other fields keep the order of their columns.
fn reading_order(step: Step) -> (Int, Int) {
  match step {
    :field(name) if name == standard.identifier => (Int(Turn.identifier), 0)
    :key => (Int(Turn.key), 0)
    :field(_) => (Int(Turn.other_field), 0)
    :index(number) => (Int(Turn.item), number)
  }
}

// Returns how many parents a row may name below these branches.
pub fn count_references(among: [Branch]) -> Int {
  among.sum(branch => count_references(branch.children) + if branch.role is :names { 1 } else { 0 })
}

// A path from the top of the JSON, with 0 for every index.
type Route = List<Step>

// For each place, the routes from it to the items of lists that have a home. Such an item itself
// has the empty route.
pub type Homes = Map<Route, Set<Route>>

fn Branch.route_from(self, around: [Step]) -> Route {
  around + [if @step is :index(_) { Step.index(0) } else { @step }]
}

// Returns the routes to the items that the sheet with these branches is a home of.
fn held_items(among: [Branch], around: [Step] = []) -> List<Route> {
  among.flat_map(branch => {
    route = branch.route_from(around)
    var found = held_items(branch.children, route)
    if branch.step is :index(_) and branch.role is :home(_) { found.push(route) }
    found
  })
}

pub fn add_homes(edit homes: Homes, top: [Branch]) {
  for route in held_items(top) {
    for end in 1..=route.size { homes.get_or_insert(route[..end], Set()).add(route[end..]) }
  }
}

// Returns a sheet's branches, changed so that it only names the items whose home is another sheet.
pub fn defer_to_homes(top: [Branch], homes: Homes) -> List<Branch> {
  claim every column: Column {
    if reaches(top, column) { reaches(result, column) }
  }

  own = Set.of(held_items(top))
  top.map(branch => branch.deferring(homes, own, around: [], is_in_named: false))
}

fn Branch.deferring(
  self,
  homes: Homes,
  own: Set<Route>,
  around: [Step],
  is_in_named: Bool,
) -> Branch {
  claim every column: Column {
    if @reaches(column) { result.reaches(column) }
  }

  route = @route_from(around)
  has_home = homes.get(route) is some(routes) and routes.has([])
  role = if has_home and not own.has(route) { Role.names } else { @role }

  // A sheet that creates an item may give it whole lists, as to-csv does where names clash.
  is_named = if @step is :index(_) { role is :names } else { is_in_named }
  Branch {
    step: @step,
    columns: @columns,
    positions: @positions,
    children: @children.map(child => child.deferring(homes, own, route, is_named)),
    role,
    kept_elsewhere: if is_named and not @columns.is_empty() {
      held_by_others(route, homes, own)
    } else {
      []
    },
  }
}

// Returns the routes from a place to the items whose homes are all other sheets.
fn held_by_others(from: [Step], homes: Homes, own: Set<Route>) -> List<Route> {
  routes = homes.get(from) else return []
  routes.keys().filter(rest => not own.has(from + rest))
}
