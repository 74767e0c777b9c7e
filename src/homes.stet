// Decides what each sheet does for the items in its rows: whether it's a home of their list,
// creates them without being one, or only names them.
import ./heading { Step, path_to_grant }
import ./json { Value }
import ./ledger { Role }
import ./sheet

// A path with 0 for every index, so that it stands for any item of each list on its way.
pub type Route = List<Step>

fn route_of(path: [Step]) -> Route {
  path.map(step => if step is :index(_) { Step.index(0) } else { step })
}

// Returns the start of a path, as far as its last item.
fn innermost_item(path: [Step]) -> [Step]? {
  path[..=try path.find_last_where(step => step is :index(_))]
}

// ## One sheet

// What a sheet's own name and headings say about an item that it has columns for.
type Item {
  // The steps out to the list that the sheet is named after. It's none if the sheet isn't a home.
  steps_out: Size?,

  // It's a grant, or the sheet has columns for a list inside it.
  is_parent: Bool,
}

pub type SheetItems {
  by_path: Map<List<Step>, Item>,
  at_home: Set<Route>,  // those whose lists this sheet is a home of
}

// `paths` are those of the sheet's columns, from the top of the JSON.
pub fn SheetItems.new(sheet_name: Str, paths: [[Step]]) -> SheetItems {
  var items = SheetItems { by_path: Map(), at_home: Set() }
  for path, has_inner_list in items_on(paths) {
    steps_out = items.steps_out(sheet_name, path, has_inner_list)
    items.by_path[path] = Item { steps_out, is_parent: has_inner_list or path == path_to_grant }
    if steps_out is not none { items.at_home.add(route_of(path)) }
  }

  items
}

// Returns each item on these paths, after those around it, and whether any has a list inside it.
fn items_on(paths: [[Step]]) -> Map<List<Step>, Bool> {
  var found = Map<List<Step>, Bool>()
  for path in paths { add_items_on(edit found, path, has_inner_list: false) }
  found
}

fn add_items_on(edit found: Map<List<Step>, Bool>, path: [Step], has_inner_list: Bool) {
  item = innermost_item(path) else return
  if not found.has(item) {
    add_items_on(edit found, item[..item.size - 1], has_inner_list: true)
    found[item] = false
  }

  if has_inner_list { found[item] = true }
}

// A sheet is a home of the list that it's named after, and of every list inside that one. For
// package.csv, that's all of them. The items around this one have to be known already.
fn SheetItems.steps_out(self, sheet_name: Str, item: [Step], has_inner_list: Bool) -> Size? {
  list = item[..item.size - 1]
  if sheet.is_package_name(sheet_name) { return list.size }
  if innermost_item(list) is some(outer) and @by_path[outer].steps_out is some(steps) {
    return steps + item.size - outer.size
  }

  in_grant = item[path_to_grant.size..]
  if sheet.is_named_after(sheet_name, in_grant, has_inner_list) { 0 } else { none }
}

// Returns how many parents a row may name, whatever the other sheets are.
pub fn SheetItems.count_parents(self) -> Int {
  @by_path.count((_, item) => item.is_parent and item.steps_out is none)
}

// ## The whole folder

// For each place, the routes from it to the items of lists that have a home. Such an item itself
// has the empty route.
pub type Homes { routes_from: Map<Route, Set<Route>> }

pub fn Homes.new() -> Homes { Homes { routes_from: Map() } }

pub fn Homes.add(edit self, items: SheetItems) {
  for route in items.at_home {
    for end in 1..=route.size {
      @routes_from.get_or_insert(route[..end], Set()).add(route[end..])
    }
  }
}

// Returns what a sheet does for the place at `path`. Away from home, it creates any field, but only
// the items of innermost lists that have no home.
pub fn Homes.role(self, items: SheetItems, path: [Step]) -> Role {
  if path.last() is not some(:index(_)) { return :creates }

  item = items.by_path[path]
  if item.steps_out is some(steps) { return :home(steps) }

  has_home = @routes_from.get(route_of(path)) is some(routes) and routes.has([])
  if has_home or item.is_parent { :names } else { :creates }
}

// A `:json` cell may have items in it. This returns the routes, from a sheet's cell at `path`, to
// those that it can only name, since their homes are all other sheets.
pub fn Homes.named_inside(self, items: SheetItems, path: [Step]) -> List<Route> {
  // A sheet that creates an item may give it whole lists, as to-csv does where names clash.
  owner = innermost_item(path) else return []
  if @role(items, owner) is not :names { return [] }

  start = route_of(path)
  routes = @routes_from.get(start) else return []
  routes.keys().filter(rest => not items.at_home.has(start[..] + rest))
}

// Returns whether a value has anything at the end of a route.
pub fn has_part_at(value: Value, route: [Step]) -> Bool {
  step = route.first() else return true
  match step {
    :field(name) => value is :object(fields)
      and fields.get(name) is some(inner)
      and has_part_at(inner, route[1..])
    :index(_) => value is :list(items) and items.any(item => has_part_at(item, route[1..]))
    :key => false
  }
}
