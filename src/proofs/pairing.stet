// What each of the two rounds of pairing has done so far.
part of pairing

// Says that `waiting` has just the items from `start` on that have no partner, latest first.
spec fn are_waiting(
  waiting: Map<Text, List<Int>>,
  items: [Item],
  partners: [Int?],
  start: Int,
) -> Bool {
  0 <= start
    and partners.size == items.size
    and (every fingerprint: Text {
      if waiting.get(fingerprint) is some(positions) {
        every turn, at in positions {
          start <= at < items.size
            and partners[at] is none
            and items[at].fingerprint == fingerprint
            and every earlier in 0..turn { positions[earlier] > at }
        }
      }
    })
    and every at in start..items.size {
      if partners[at] is none {
        waiting.get(items[at].fingerprint) is some(positions) and positions.has(at)
      }
    }
}

// Says that just the old items before `end` have taken a partner with their fingerprint, if one was
// free.
spec fn Pairing.has_paired_unchanged(self, old_items: [Item], new_items: [Item], end: Int) -> Bool {
  @fits(old_items.size, new_items.size) and every at, was in old_items {
    if @of_old[at] is not none {
      at < end and is_unchanged(at, old_items, @of_old, new_items)
    } else {
      at >= end or every other, now in new_items {
        now.fingerprint != was.fingerprint or @of_new[other] is not none
      }
    }
  }
}

spec fn is_left(at: Int, id: Text?, items: [Item], partners: [Int?]) -> Bool {
  0 <= at < min(items.size, partners.size) and partners[at] is none and items[at].id == id
}

// Says that of the items before `end`, just this one has the id and no partner.
spec fn is_alone(at: Int, id: Text?, items: [Item], partners: [Int?], end: Int) -> Bool {
  at < end
    and is_left(at, id, items, partners)
    and every rival in 0..end { rival == at or not is_left(rival, id, items, partners) }
}

spec fn are_left(left: Map<Text?, Left>, items: [Item], partners: [Int?], end: Int) -> Bool {
  every id: Text? {
    match left.get(id) {
      none => every at in 0..end { not is_left(at, id, items, partners) }
      some(:one(at)) => is_alone(at, id, items, partners, end)
      some(:several) => any at in 0..end {
        is_left(at, id, items, partners)
          and any rival in 0..at { is_left(rival, id, items, partners) }
      }
    }
  }
}

// Says that the only pairs since `first` are those by id of the old items before `end`.
spec fn Pairing.has_paired_by_id(
  self,
  first: Pairing,
  old_items: [Item],
  new_items: [Item],
  end: Int,
) -> Bool {
  @fits(old_items.size, new_items.size)
    and first.fits(old_items.size, new_items.size)
    and every at, was in old_items {
      every other in 0..new_items.size {
        (@of_old[at] == other)
          == (first.of_old[at] == other
            or (at < end
              and is_alone(at, was.id, old_items, first.of_old, old_items.size)
              and is_alone(other, was.id, new_items, first.of_new, new_items.size)))
      }
    }
}
