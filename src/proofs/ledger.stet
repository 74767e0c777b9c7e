// Why the JSON that a ledger assembles has all of its values, in order.
part of ledger

// Says that `listed` is the places before `end` that have this parent, once each.
spec fn Ledger.are_children(self, listed: [Place], parent: Place?, end: Int) -> Bool {
  end <= @places.size
    and listed.size == @count_children(parent, end)
    and (every child in listed { 0 <= child < end and @places.key_at(child).parent == parent })
    and every child in 0..end {
      if @places.key_at(child).parent == parent { listed.has(child) }
    }
}

spec fn Ledger.are_all_children(self, children: [List<Place>]) -> Bool {
  children.size == @places.size
    and every parent in 0..@places.size { @are_children(children[parent], parent, @places.size) }
}

// Says that each place has the best rank of its mentions before `end`, if it has any.
spec fn Ledger.are_ranks(self, ranks: [(Int, Int)], end: Int) -> Bool {
  ranks.size == @places.size
    and (every turn, each in @mentions {
      if turn < end {
        0 <= each.place < ranks.size and ranks[each.place] <= (each.role.standing(), turn)
      }
    })
    and every place, rank in ranks {
      rank.0 == Int.max_value()
        or (@mentions.get(rank.1) is some(best)
          and best.place == place
          and best.role.standing() == rank.0)
    }
}

spec fn Ledger.are_in_order(self, places: [Place]) -> Bool {
  every later, other in places {
    every at in 0..later { places[at] == other or @goes_before(places[at], other) }
  }
}

// Says that no mention has gone missing, unless it's of the item that's still being read.
pub spec fn Ledger.keeps_mentioned(
  self,
  earlier: Ledger,
  open: Address?,
  open_line: (Int, Int),
) -> Bool {
  every address: Address {
    every line: (Int, Int) {
      if @is_unmentioned(address, line) {
        earlier.is_unmentioned(address, line) or (open == address and open_line == line)
      }
    }
  }
}

// Says that `value` is what the ledger has at a place, with all that's inside it.
spec fn Ledger.shows(self, value: Value, place: Int) -> Bool {
  decreases max(@places.size - place, 0)

  if not 0 <= place < @places.size { return false }

  match @statements(place)[0].content {
    :value(text) => is_spelled(value, text)
    :object => value is :object(fields) and every child in place + 1..@places.size {
      if @places.key_at(child).parent == place {
        @places.key_at(child).link is :field(name)
          and fields.get(name) is some(inner)
          and @shows(inner, child)
      }
    }
    :list => value is :list(items) and every child in place + 1..@places.size {
      if @places.key_at(child).parent == place {
        @position_in(place, child) is some(at)
          and items.get(at) is some(inner)
          and @shows(inner, child)
      }
    }
  }
}

spec fn Ledger.has_field_for(self, fields: Map<Text, Value>, place: Int) -> Bool {
  0 <= place < @places.size
    and @places.key_at(place).link is :field(name)
    and fields.get(name) is some(inner)
    and @shows(inner, place)
}

// Adding a field at the top of the JSON hides nothing.
pub proof fn stays_in(ledger: Ledger, top: Map<Text, Value>, larger: Map<Text, Value>) {
  require ledger.is_all_in(top)
  require every name: Text {
    if top.has(name) { identical(larger.get(name), top.get(name)) }
  }

  claim ledger.is_all_in(larger)

  prove every place in 0..ledger.places.size {
    if ledger.look_up(top, place) is not none {
      identical(ledger.look_up(larger, place), ledger.look_up(top, place))
    }
  }
}
