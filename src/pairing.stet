// Decides which item of an old list is which item of a new one, and never guesses.
part proofs/pairing

// What an item is known by. Items with no difference between them have the same fingerprint.
pub data Item { fingerprint: Text, id: Text? }

// For each list's items, the position of the partner in the other list.
pub type Pairing { pub readonly of_old: List<Int?>, pub readonly of_new: List<Int?> }
  // No item is in two pairs.
  claim is_mutual(@of_old, @of_new) and is_mutual(@of_new, @of_old)

spec fn is_mutual(partners: [Int?], theirs: [Int?]) -> Bool {
  every at, partner in partners {
    if partner is some(other) { 0 <= other < theirs.size and theirs[other] == at }
  }
}

pub spec fn Pairing.fits(self, old_size: Int, new_size: Int) -> Bool {
  @of_old.size == old_size and @of_new.size == new_size
}

// Says that an item has a partner with the same fingerprint.
spec fn is_unchanged(at: Int, items: [Item], partners: [Int?], others: [Item]) -> Bool {
  0 <= at < min(items.size, partners.size)
    and partners[at] is some(partner)
    and 0 <= partner < others.size
    and others[partner].fingerprint == items[at].fingerprint
}

// Says that an item is the only one with its id that isn't unchanged.
spec fn is_only_one_left(at: Int, items: [Item], partners: [Int?], others: [Item]) -> Bool {
  0 <= at < items.size
    and not is_unchanged(at, items, partners, others)
    and every rival in 0..items.size {
      if rival != at and items[rival].id == items[at].id {
        is_unchanged(rival, items, partners, others)
      }
    }
}

pub fn of(old_items: [Item], new_items: [Item]) -> Pairing {
  claim result.fits(old_items.size, new_items.size)

  // Items with the same fingerprint pair off, until one list has no more of them.
  claim every old_at, was in old_items {
    every new_at, now in new_items {
      if was.fingerprint == now.fingerprint {
        is_unchanged(old_at, old_items, result.of_old, new_items)
          or is_unchanged(new_at, new_items, result.of_new, old_items)
      }
    }
  }

  // Two others pair just if each is the only one left with their id.
  claim every old_at, was in old_items {
    every new_at, now in new_items {
      if was.fingerprint != now.fingerprint {
        (result.of_old[old_at] == new_at)
          == (was.id == now.id
            and is_only_one_left(old_at, old_items, result.of_old, new_items)
            and is_only_one_left(new_at, new_items, result.of_new, old_items))
      }
    }
  }

  var pairing = Pairing {
    of_old: List.filled(old_items.size, none),
    of_new: List.filled(new_items.size, none),
  }

  pairing.pair_unchanged(old_items, new_items)
  pairing.pair_by_id(old_items, new_items)
  pairing
}

fn Pairing.pair(edit self, old_at: Int, new_at: Int) {
  proved require 0 <= old_at < @of_old.size and @of_old[old_at] is none
  proved require 0 <= new_at < @of_new.size and @of_new[new_at] is none

  @of_old[old_at] = new_at
  @of_new[new_at] = old_at
}

fn Pairing.pair_unchanged(edit self, old_items: [Item], new_items: [Item]) {
  proved require @fits(old_items.size, new_items.size)
  proved require @of_old.all(partner => partner is none) and @of_new.all(partner => partner is none)
  claim @fits(old_items.size, new_items.size)
  claim @has_paired_unchanged(old_items, new_items, old_items.size)

  // Each list has its earliest position last.
  var waiting = Map<Text, List<Int>>()
  for at, item in reverse new_items {
    invariant are_waiting(waiting, new_items, @of_new, at)

    waiting.get_or_insert(item.fingerprint, []).push(at)
  }

  for at, item in old_items {
    invariant @fits(old_items.size, new_items.size)
    invariant are_waiting(waiting, new_items, @of_new, 0)
    invariant @has_paired_unchanged(old_items, new_items, at)

    edit positions = waiting.get(item.fingerprint) else continue
    if positions.pop() is some(partner) { @pair(at, partner) }
  }
}

fn Pairing.pair_by_id(edit self, old_items: [Item], new_items: [Item]) {
  proved require @fits(old_items.size, new_items.size)
  claim @fits(old_items.size, new_items.size)
  claim @has_paired_by_id(old self, old_items, new_items, old_items.size)

  old_left = left_by_id(old_items, @of_old)
  new_left = left_by_id(new_items, @of_new)
  for at, item in old_items {
    invariant @fits(old_items.size, new_items.size)
    invariant @has_paired_by_id(old self, old_items, new_items, at)

    if old_left.get(item.id) is some(:one(only))
        and only == at
        and new_left.get(item.id) is some(:one(partner)) {
      @pair(at, partner)
    }
  }
}

type Left = one(position: Int) | several

// Returns the items that have no partner yet, by id.
fn left_by_id(items: [Item], partners: [Int?]) -> Map<Text?, Left> {
  proved require partners.size == items.size
  claim are_left(result, items, partners, items.size)

  var left = Map<Text?, Left>()
  for at, item in items {
    if partners[at] is none {
      left[item.id] = if left.has(item.id) { :several } else { :one(at) }
    }
  }

  left
}
