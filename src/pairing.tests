// An item is a word such as G1:a, or just a if it has no id.
fn items_in(words: Str) -> List<Item> {
  words.words().map(word => {
    (id, rest) = word.cut(':')
    Item { fingerprint: word, id: rest.map(_ => "{id}") }
  })
}

// Returns the position of each old item's partner, or - if it has none.
fn partners(old_words: Text, new_words: Text) -> Text {
  pairing = of(items_in(old_words), items_in(new_words))
  pairing.of_old.map(partner => partner.map(at => "{at}") else "-").join(" ")
}

test "items with no difference pair off, earliest first" {
  expect partners("a b c", "c a b") == "1 2 0"
  expect partners("a a a", "a a") == "0 1 -"
  expect partners("b a", "a b b a") == "1 0"
  expect partners("", "a") == ""
  expect partners("a", "") == "-"
}

test "two changed items pair if they're the only ones left with their id, or with none" {
  expect partners("G1:a G2:a a", "b G2:b G1:b") == "2 1 0"
  expect partners("G1:a G1:b", "G1:b G1:c") == "1 0"
  expect partners("a b", "b c") == "1 0"
}

test "no pair is guessed" {
  expect partners("G1:a", each("G2:a", "g1:a", "a", "G1:b G1:c", "G1:b G1:b")) == "-"
  expect partners("a b", each("c", "c d")) == "- -"
}
