import ./heading

// Returns the column for a heading that's below this many fields.
fn column_at(depth: Int, title: Str) -> Column {
  Column(0, heading.parse("a/".repeat(depth) + title))
}

test "a cell that's refused fails with its reason" {
  column = column_at(197, "b:json")
  expect column.value_of("[1]") == json.parse("[1]")
  expect column.value_of(each("[[1]]", "[".repeat(201))) fails Refusal.too_deep
  expect column.value_of(each("[1", "[[[1")) fails Refusal.wrong_type(:json)
}

test "a # needs room for its item, and none for itself" {
  expect column_at(198, "0/#").check_key() succeeds
  too_far = Heading { path: List.filled(199, Step.field("a")) + [:index(0), :key], kind: :text }
  expect Column(0, too_far).check_key() fails Refusal.too_deep
}
