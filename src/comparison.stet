// Puts what differs between two packages into words.
import ./damage
import ./difference { Difference }
import ./json { Hop, Value }
import ./origins { Origins }
import ./standard
import ./wording { Part, Style }

pub type Side { pub readonly package: Value, grant_count: Int, origins: Origins? }

// Fails unless the package has a list of grants. Only a folder of sheets has origins.
pub fn Side.new(take package: Value, take origins: Origins? = none) -> Side {
  grant_count = standard.as_package(package).grants.size
  Side { package, grant_count, origins }
}

pub data Outcome { differs: Bool, text: Text }

pub fn of(old_side: Side, new_side: Side) -> Outcome {
  // I'm never told "no differences" if the sides have different values.
  claim result.differs
    or difference.are_alike_but_for([], old_side.package, new_side.package, [], [])
  claim result.differs == (result.text != "no differences\n")

  // Every difference has its line.
  claim every each in difference.between(old_side.package, new_side.package) {
    result.text.contains(line_for(each, old_side, new_side))
  }

  found = difference.between(old_side.package, new_side.package)
  if found.is_empty() { return Outcome { differs: false, text: "no differences\n" } }

  var lines = found.map(each => line_for(each, old_side, new_side))
  lines.sort()
  lines.push(summary(found, old_side.grant_count))
  Outcome { differs: true, text: text_of(lines) }
}

fn text_of(lines: [Text]) -> Text {
  claim every line in lines { result.contains(line) }

  lines.join("\n") + "\n"
}

fn line_for(found: Difference, old_side: Side, new_side: Side) -> Text {
  in_old = found.paths.in_old
  in_new = found.paths.in_new
  match found.change {
    :added => "{new_side.place_name(in_new)}: added {new_side.show(in_new)}"
    :removed => "{old_side.place_name(in_old)}: removed {old_side.show(in_old)}"
    :changed => {
      harm = damage.in_change(old_side.value_at(in_old), new_side.value_at(in_new))
      "{old_side.place_name(in_old)}: changed {old_side.show(in_old)} to {new_side.show(in_new)}"
        + (harm.map(kind => " [{kind.mark}]") else "")
    }
  }
}

fn Side.value_at(self, path: [Hop]) -> read Value {
  from self

  @package.at(path) else panic("the path was found in this package")
}

// The JSON has no `#`, so an item goes by its id alone.
fn Side.place_name(self, path: [Hop]) -> Text {
  Style.escaped.place(List.filled_by(path.size, depth => match path[depth] {
    :field(name) => Part.field(name)
    :item(_) => Part.item(standard.id_of(@value_at(path[..=depth]))?.name else "", "")
  }))
}

fn Side.show(self, path: [Hop]) -> Text {
  value = Style.escaped.value(@value_at(path).with_sorted_fields())
  if @origins is some(cells) { "{value} ({cells.first_cell(path).text(:escaped)})" } else { value }
}

fn summary(found: [Difference], old_grants: Int) -> Text {
  var added = 0, removed = 0, changed = Set<Int>()
  for each in found {
    match (grant_on(each.paths.in_old), grant_on(each.paths.in_new)) {
      (none, some(_)) => added += 1
      (some(_), none) => removed += 1
      (some(position), some(_)) => changed.add(position)
      (none, none) => {}
    }
  }

  noun = if found.size == 1 { "difference" } else { "differences" }
  "{found.size} {noun}; grants: {added} added, {removed} removed, {changed.size} changed, "
    + "{old_grants - removed - changed.size} unchanged"
}

// Returns the position of the grant that a path leads to or through.
fn grant_on(path: [Hop]) -> Int? {
  [:field(name), :item(position), ..] = path else return none
  if name == standard.grants { position } else { none }
}
