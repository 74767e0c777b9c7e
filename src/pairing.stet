// Decides which item of an old list is which item of a new one, and never guesses.

// What an item is known by. Items with no difference between them have the same fingerprint.
pub data Item { fingerprint: Text, id: Text? }

// For each list's items, the position of the partner in the other list.
pub type Pairing { pub readonly of_old: List<Int?>, pub readonly of_new: List<Int?> }

pub fn of(old_items: [Item], new_items: [Item]) -> Pairing {
  var pairing = Pairing {
    of_old: List.filled(old_items.size, none),
    of_new: List.filled(new_items.size, none),
  }

  pairing.pair_unchanged(old_items, new_items)
  pairing.pair_by_id(old_items, new_items)
  pairing
}

fn Pairing.pair(edit self, old_at: Int, new_at: Int) {
  @of_old[old_at] = new_at
  @of_new[new_at] = old_at
}

fn Pairing.pair_unchanged(edit self, old_items: [Item], new_items: [Item]) {
  // Each list has its earliest position last.
  var waiting = Map<Text, List<Int>>()
  for at, item in reverse new_items { waiting.get_or_insert(item.fingerprint, []).push(at) }

  for at, item in old_items {
    edit positions = waiting.get(item.fingerprint) else continue
    if positions.pop() is some(partner) { @pair(at, partner) }
  }
}

fn Pairing.pair_by_id(edit self, old_items: [Item], new_items: [Item]) {
  old_left = left_by_id(old_items, @of_old)
  new_left = left_by_id(new_items, @of_new)
  for id, positions in old_left {
    if positions is [at] and new_left.get(id) is some([partner]) { @pair(at, partner) }
  }
}

// Returns the positions of the items that have no partner yet.
fn left_by_id(items: [Item], partners: [Int?]) -> Map<Text?, List<Int>> {
  var left = Map<Text?, List<Int>>()
  for at, item in items {
    if partners[at] is none { left.get_or_insert(item.id, []).push(at) }
  }

  left
}
