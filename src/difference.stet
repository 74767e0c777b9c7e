// Finds what differs between two values, whatever the order of their fields and lists of objects.
import ./json { Hop, Value }
import ./pairing { Item, Pairing }
import ./standard

part proofs/difference

pub type Change = added | removed | changed

// An item may have moved, so a place has a path on each side.
pub data Paths { in_old: List<Hop>, in_new: List<Hop> }

// If a side lacks the value, its path leads to the object or the list that lacks it.
pub data Difference { change: Change, paths: Paths }

type Fields = Map<Text, Value>

pub fn between(old_value: Value, new_value: Value) -> List<Difference> {
  // Nothing is missed. So if nothing is listed, the two have the same values.
  claim are_alike_but_for(result, old_value, new_value, [], [])

  // No change is made up, and nor is a field that's added or removed.
  claim every each in result { each.is_real(old_value, new_value) }

  in_values(old_value, new_value, Paths { in_old: [], in_new: [] })
}

// Says that the values at these paths are the same, apart from the `listed` differences and the
// order of fields and of lists of objects.
pub spec fn are_alike_but_for(
  listed: [Difference],
  was: Value,
  now: Value,
  in_old: [Hop],
  in_new: [Hop],
) -> Bool {
  if was.equals(now) or is_listed(listed, :changed, in_old, in_new) { return true }

  if was is :object(old_fields) and now is :object(new_fields) {
    return (every at in 0..old_fields.size {
      hop = Hop.field(old_fields.key_at(at))
      match new_fields.get(old_fields.key_at(at)) {
        some(inner) =>
          are_alike_but_for(listed, old_fields.value_at(at), inner, in_old + [hop], in_new + [hop])
        none => is_listed(listed, :removed, in_old + [hop], in_new)
      }
    })
      and every name, _ in new_fields {
        old_fields.has(name) or is_listed(listed, :added, in_old, in_new + [Hop.field(name)])
      }
  }

  was is :list(old_items)
    and are_objects(old_items)
    and now is :list(new_items)
    and are_objects(new_items)
    and any pairs: Pairing {
      pairs.fits(old_items.size, new_items.size)
        and (every at, item in old_items {
          match pairs.of_old[at] {
            some(partner) => 0 <= partner < new_items.size
              and are_alike_but_for(
                listed,
                item,
                new_items[partner],
                in_old + [Hop.item(at)],
                in_new + [Hop.item(partner)],
              )
            none => is_listed(listed, :removed, in_old + [Hop.item(at)], in_new)
          }
        })
        and every at, partner in pairs.of_new {
          partner is not none or is_listed(listed, :added, in_old, in_new + [Hop.item(at)])
        }
    }
}

spec fn are_objects(items: [Value]) -> Bool {
  every item in items { item is :object(_) }
}

spec fn is_listed(listed: [Difference], change: Change, in_old: [Hop], in_new: [Hop]) -> Bool {
  any each in listed {
    each.change == change and each.paths.in_old == in_old and each.paths.in_new == in_new
  }
}

// Says that both of a difference's paths lead somewhere, and that what's there bears it out.
pub spec fn Difference.is_real(self, old_top: Value, new_top: Value) -> Bool {
  old_top.part_at(@paths.in_old) is some(was)
    and new_top.part_at(@paths.in_new) is some(now)
    and match @change {
      :added => may_lack(was, @paths.in_new.last())
      :removed => may_lack(now, @paths.in_old.last())
      :changed => not was.equals(now)
    }
}

spec fn may_lack(outer: Value, hop: Hop?) -> Bool {
  match hop {
    some(:field(name)) => outer is :object(fields) and not fields.has(name)
    some(:item(_)) => outer is :list(items) and are_objects(items)
    none => false
  }
}

fn Paths.inside(self, old_hops: [Hop], new_hops: [Hop]) -> Paths {
  Paths { in_old: @in_old + old_hops, in_new: @in_new + new_hops }
}

fn Paths.removal(self, hop: Hop) -> Difference {
  Difference { change: :removed, paths: @inside([hop], []) }
}

fn Paths.addition(self, hop: Hop) -> Difference {
  Difference { change: :added, paths: @inside([], [hop]) }
}

fn in_values(old_value: Value, new_value: Value, paths: Paths) -> List<Difference> {
  claim are_real(result, old_value, new_value, paths)
  claim every listed: List<Difference> {
    if is_part_of(result, listed) {
      are_alike_but_for(listed, old_value, new_value, paths.in_old, paths.in_new)
    }
  }

  if old_value.equals(new_value) { return [] }

  if old_value is :object(old_fields) and new_value is :object(new_fields) {
    return in_fields(old_fields, new_fields, paths)
  }

  if old_value.objects() is some(old_items) and new_value.objects() is some(new_items) {
    return in_items(old_items, new_items, paths)
  }

  [Difference { change: :changed, paths }]
}

fn in_fields(old_fields: Fields, new_fields: Fields, paths: Paths) -> List<Difference> {
  claim are_real(result, :object(old_fields), :object(new_fields), paths)
  claim every listed: List<Difference> {
    if is_part_of(result, listed) {
      are_alike_but_for(
        listed,
        :object(old_fields),
        :object(new_fields),
        paths.in_old,
        paths.in_new,
      )
    }
  }

  var found = List<Difference>()
  for name, old_value in old_fields {
    invariant every done, _ in old_fields {
      _rest.has(done) or has_old_field(found, done, old_fields, new_fields, paths)
    }

    hop = Hop.field(name)
    match new_fields.get(name) {
      some(new_value) => found.append(in_values(old_value, new_value, paths.inside([hop], [hop])))
      none => found.push(paths.removal(hop))
    }
  }

  for name, _ in new_fields {
    invariant every done, _ in old_fields {
      has_old_field(found, done, old_fields, new_fields, paths)
    }

    invariant every done, _ in new_fields {
      _rest.has(done)
        or old_fields.has(done)
        or is_listed(found, :added, paths.in_old, paths.in_new + [Hop.field(done)])
    }

    if not old_fields.has(name) { found.push(paths.addition(:field(name))) }
  }

  found
}

fn in_items(old_items: [Value], new_items: [Value], paths: Paths) -> List<Difference> {
  proved require are_objects(old_items) and are_objects(new_items)
  claim are_real(result, :list(old_items), :list(new_items), paths)
  claim every listed: List<Difference> {
    if is_part_of(result, listed) {
      are_alike_but_for(listed, :list(old_items), :list(new_items), paths.in_old, paths.in_new)
    }
  }

  partners = pairing.of(old_items.map(as_item), new_items.map(as_item))
  var found = List<Difference>()
  for at, partner in partners.of_old {
    invariant has_old_items(found, partners, old_items, new_items, paths, at)

    match partner {
      some(new_at) => {
        inner = paths.inside([:item(at)], [:item(new_at)])
        found.append(in_values(old_items[at], new_items[new_at], inner))
      }
      none => found.push(paths.removal(:item(at)))
    }
  }

  for at, partner in partners.of_new {
    invariant has_old_items(found, partners, old_items, new_items, paths, old_items.size)
    invariant has_new_items(found, partners, paths, at)

    if partner is none { found.push(paths.addition(:item(at))) }
  }

  found
}

fn as_item(value: Value) -> Item {
  Item { fingerprint: fingerprint(value), id: standard.id_of(value)?.name }
}

// Returns text that two values share just when there's no difference between them.
fn fingerprint(value: Value) -> Text {
  if value is :object(fields) {
    parts = fields.map((name, inner) => json.quote(name) + fingerprint(inner))
    return "\{{parts.sorted().join(",")}}"
  }

  if value.objects() is some(items) { return "[{items.map(fingerprint).sorted().join(",")}]" }

  value.with_sorted_fields().compact()
}
