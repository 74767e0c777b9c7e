// Puts what differs between two packages into words.
import ./damage
import ./difference { Difference }
import ./heading { Step }
import ./json { Hop, Value }
import ./origins { Origins }
import ./problem { CellName }
import ./standard

// Only a folder of sheets has origins.
pub data Side { package: Value, origins: Origins? = none }

pub data Outcome { differs: Bool, text: Text }

pub fn of(old_side: Side, new_side: Side) -> Outcome {
  // I'm never told "no differences" if the sides have different values.
  claim result.differs
    or difference.are_alike_but_for([], old_side.package, new_side.package, [], [])
  claim result.differs == (result.text != "no differences\n")

  // Every difference has its line.
  claim every each in difference.between(old_side.package, new_side.package) {
    result.text.contains(line_for(each, old_side, new_side))
  }

  found = difference.between(old_side.package, new_side.package)
  if found.is_empty() { return Outcome { differs: false, text: "no differences\n" } }

  var lines = found.map(each => line_for(each, old_side, new_side))
  lines.sort()
  lines.push(summary(found, old_side.count_grants()))
  Outcome { differs: true, text: text_of(lines) }
}

fn text_of(lines: [Text]) -> Text {
  claim every line in lines { result.contains(line) }

  lines.join("\n") + "\n"
}

fn line_for(found: Difference, old_side: Side, new_side: Side) -> Text {
  in_old = found.paths.in_old
  in_new = found.paths.in_new
  line = match found.change {
    :added => "{new_side.describe(in_new)}: added {new_side.show(in_new)}"
    :removed => "{old_side.describe(in_old)}: removed {old_side.show(in_old)}"
    :changed => {
      harm = damage.in_change(old_side.value_at(in_old), new_side.value_at(in_new))
      "{old_side.describe(in_old)}: changed {old_side.show(in_old)} to {new_side.show(in_new)}"
        + (harm.map(kind => " [{kind.mark}]") else "")
    }
  }

  escaped(line)
}

// Returns whether a character could hide or disguise a line, though JSON doesn't have to escape it.
fn can_mislead(c: Char) -> Bool {
  Int(c) is 0x7f..=0x9f | 0x61c | 0x200e | 0x200f | 0x2028..=0x202e | 0x2066..=0x2069
}

// A name that has such a character goes in quotes, so that its escape reads as one.
fn needs_escapes(text: Str) -> Bool { text.chars.any(can_mislead) }

fn escaped(take line: Text) -> Text {
  if not needs_escapes(line) { return line }

  var shown = ""
  for c in line.chars {
    if can_mislead(c) { shown.add("\\u{Int(c).hex(4)}") } else { shown.push_char(c) }
  }

  shown
}

fn Side.value_at(self, path: [Hop]) -> read Value {
  from self

  @package.at(path) else panic("the path was found in this package")
}

// Returns a place as it's given in a conflict.
fn Side.describe(self, path: [Hop]) -> Text {
  var place = ""
  for depth, hop in path {
    place.add(match hop {
      :field(name) => "{if depth == 0 { "" } else { "/" }}{field_name(name)}"
      :item(_) => "[{problem.item_name(difference.id_of(@value_at(path[..=depth])) else "")}]"
    })
  }

  place
}

fn field_name(name: Str) -> Text {
  if needs_escapes(name) { json.quote(name) } else { Step.field(name).text() }
}

fn Side.show(self, path: [Hop]) -> Text {
  value = @value_at(path).with_sorted_fields().compact()
  if @origins is some(cells) { "{value} ({cell_name(cells.first_cell(path))})" } else { value }
}

fn cell_name(cell: CellName) -> Text {
  if needs_escapes(cell.sheet) {
    "{json.quote(cell.sheet)}, {cell.position()}"
  } else {
    cell.text()
  }
}

fn Side.count_grants(self) -> Int {
  :list(grants) = @value_at([:field(standard.grants)]) else panic("a package has a list of grants")
  grants.size
}

fn summary(found: [Difference], old_grants: Int) -> Text {
  var added = 0, removed = 0, changed = Set<Int>()
  for each in found {
    match (grant_on(each.paths.in_old), grant_on(each.paths.in_new)) {
      (none, some(_)) => added += 1
      (some(_), none) => removed += 1
      (some(position), some(_)) => changed.add(position)
      (none, none) => {}
    }
  }

  noun = if found.size == 1 { "difference" } else { "differences" }
  "{found.size} {noun}; grants: {added} added, {removed} removed, {changed.size} changed, "
    + "{old_grants - removed - changed.size} unchanged"
}

// Returns the position of the grant that a path leads to or through.
fn grant_on(path: [Hop]) -> Int? {
  [:field(name), :item(position), ..] = path else return none
  if name == standard.grants { position } else { none }
}
