// Finds what differs between two values, whatever the order of their fields and lists of objects.
import ./cell
import ./json { Hop, Value }
import ./pairing { Item }
import ./standard

pub type Change = added | removed | changed

// An item may have moved, so a place has a path on each side.
pub data Paths { in_old: List<Hop>, in_new: List<Hop> }

// If a side lacks the value, its path leads to the object or the list that lacks it.
pub data Difference { change: Change, paths: Paths }

type Fields = Map<Text, Value>

pub fn between(old_value: Value, new_value: Value) -> List<Difference> {
  in_values(old_value, new_value, Paths { in_old: [], in_new: [] })
}

fn Paths.inside(self, old_hops: [Hop], new_hops: [Hop]) -> Paths {
  Paths { in_old: @in_old + old_hops, in_new: @in_new + new_hops }
}

fn Paths.removal(self, hop: Hop) -> Difference {
  Difference { change: :removed, paths: @inside([hop], []) }
}

fn Paths.addition(self, hop: Hop) -> Difference {
  Difference { change: :added, paths: @inside([], [hop]) }
}

fn in_values(old_value: Value, new_value: Value, paths: Paths) -> List<Difference> {
  if old_value.equals(new_value) { return [] }

  if old_value is :object(old_fields) and new_value is :object(new_fields) {
    return in_fields(old_fields, new_fields, paths)
  }

  if objects_in(old_value) is some(old_items) and objects_in(new_value) is some(new_items) {
    return in_items(old_items, new_items, paths)
  }

  [Difference { change: :changed, paths }]
}

fn in_fields(old_fields: Fields, new_fields: Fields, paths: Paths) -> List<Difference> {
  var found = List<Difference>()
  for name, old_value in old_fields {
    hop = Hop.field(name)
    match new_fields.get(name) {
      some(new_value) => found.append(in_values(old_value, new_value, paths.inside([hop], [hop])))
      none => found.push(paths.removal(hop))
    }
  }

  for name, _ in new_fields {
    if not old_fields.has(name) { found.push(paths.addition(:field(name))) }
  }

  found
}

fn in_items(old_items: [Value], new_items: [Value], paths: Paths) -> List<Difference> {
  partners = pairing.of(old_items.map(as_item), new_items.map(as_item))
  var found = List<Difference>()
  for at, partner in partners.of_old {
    match partner {
      some(new_at) => {
        inner = paths.inside([:item(at)], [:item(new_at)])
        found.append(in_values(old_items[at], new_items[new_at], inner))
      }
      none => found.push(paths.removal(:item(at)))
    }
  }

  for at, partner in partners.of_new {
    if partner is none { found.push(paths.addition(:item(at))) }
  }

  found
}

// Returns the items of a list that has nothing but objects, or is empty.
fn objects_in(value: Value) -> [Value]? {
  :list(items) = value else return none
  if items.all(item => item is :object(_)) { items[..] } else { none }
}

fn as_item(value: Value) -> Item { Item { fingerprint: fingerprint(value), id: id_of(value) } }

// Returns what an item is called when rows join.
pub fn id_of(item: Value) -> Text? {
  :object(fields) = item else return none
  cell.as_identifier(try fields.get(standard.identifier))
}

// Returns text that two values share just when there's no difference between them.
fn fingerprint(value: Value) -> Text {
  if value is :object(fields) {
    parts = fields.map((name, inner) => json.quote(name) + fingerprint(inner))
    return "\{{parts.sorted().join(",")}}"
  }

  if objects_in(value) is some(items) { return "[{items.map(fingerprint).sorted().join(",")}]" }

  value.with_sorted_fields().compact()
}
