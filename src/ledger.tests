fn says(row: Int, content: Content, only_names: Bool = false) -> Statement {
  Statement { source: Source { sheet: 0, row, column: 0 }, content, only_names }
}

fn item(list: Place, id: Str) -> Address { Address { parent: list, link: :item(:named(id, "")) } }

const list_address = Address { parent: none, link: :field("list") }

test "a parent may be named before it's created" {
  var ledger = Ledger()
  list = ledger.record(list_address, says(1, :list))
  parent = ledger.record(item(list, "A"), says(1, :object, only_names: true))
  _ = ledger.record(Address { parent, link: :field("x") }, says(1, :value("null")))
  expect ledger.missing_parents() == [parent]

  _ = ledger.record(item(list, "B"), says(2, :object))
  expect ledger.missing_parents() == [parent]

  expect ledger.record(item(list, "A"), says(3, :object)) == parent
  expect ledger.missing_parents().is_empty() and ledger.conflicts().is_empty()
  expect Value.object(ledger.assemble()).compact() == `{"list":[{"x":null},{}]}`
}

test "cells conflict unless they have the same value, type and spelling" {
  var ledger = Ledger()
  place = ledger.record(list_address, says(1, :value("1")))
  _ = ledger.record(list_address, says(2, :value("1")))
  expect ledger.conflicts().is_empty()

  other: Content = each(:value("2"), :value("1.0"), :value(`"1"`), :list)
  _ = ledger.record(list_address, says(3, other))
  expect ledger.conflicts() == [place]
  expect ledger.statements(place).map(statement => statement.source.row) == [1, 2, 3]
}
