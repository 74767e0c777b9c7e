// Terms that only the steps of the proofs in difference.stet need.
part of difference

spec fn is_part_of(found: [Difference], listed: [Difference]) -> Bool {
  every each in found { listed.has(each) }
}

// Says that what was found is real in any two values that have `was` and `now` at these paths.
spec fn are_real(found: [Difference], was: Value, now: Value, paths: Paths) -> Bool {
  every old_top: Value {
    every new_top: Value {
      if identical(old_top.part_at(paths.in_old), was)
          and identical(new_top.part_at(paths.in_new), now) {
        every each in found { each.is_real(old_top, new_top) }
      }
    }
  }
}

// Says that what was found accounts for this field of the old object.
spec fn has_old_field(
  found: [Difference],
  name: Text,
  old_fields: Fields,
  new_fields: Fields,
  paths: Paths,
) -> Bool {
  hop = Hop.field(name)
  old_fields.get(name) is some(was) and every listed: List<Difference> {
    if is_part_of(found, listed) {
      match new_fields.get(name) {
        some(now) => are_alike_but_for(listed, was, now, paths.in_old + [hop], paths.in_new + [hop])
        none => is_listed(listed, :removed, paths.in_old + [hop], paths.in_new)
      }
    }
  }
}

// Says that what was found accounts for the old items before `end`.
spec fn has_old_items(
  found: [Difference],
  pairs: Pairing,
  old_items: [Value],
  new_items: [Value],
  paths: Paths,
  end: Int,
) -> Bool {
  pairs.fits(old_items.size, new_items.size) and every listed: List<Difference> {
    if is_part_of(found, listed) {
      every at in 0..min(end, old_items.size) {
        match pairs.of_old[at] {
          some(partner) => 0 <= partner < new_items.size
            and are_alike_but_for(
              listed,
              old_items[at],
              new_items[partner],
              paths.in_old + [Hop.item(at)],
              paths.in_new + [Hop.item(partner)],
            )
          none => is_listed(listed, :removed, paths.in_old + [Hop.item(at)], paths.in_new)
        }
      }
    }
  }
}

spec fn has_new_items(found: [Difference], pairs: Pairing, paths: Paths, end: Int) -> Bool {
  every at, partner in pairs.of_new {
    if at < end and partner is none {
      is_listed(found, :added, paths.in_old, paths.in_new + [Hop.item(at)])
    }
  }
}
