fn path_text(path: [Hop]) -> Text {
  hops = path.map(hop => match hop {
    :field(name) => "{name}"
    :item(at) => "{at}"
  })

  "/{hops.join("/")}"
}

// Returns each difference, with its old path and then its new one.
fn found(old_json: Text, new_json: Text) -> List<Text> {
  between(json.parse(old_json), json.parse(new_json)).map(each => {
    "{each.change.name} {path_text(each.paths.in_old)} {path_text(each.paths.in_new)}"
  })
}

test "objects are compared field by field, and a field on one side is added or removed whole" {
  expect found(`{"a":{"x":1},"b":{"x":1,"y":2}}`, `{"c":[{}],"b":{"y":2,"x":2}}`)
    == ["removed /a /", "changed /b/x /b/x", "added / /c"]
}

test "the order of a list of objects doesn't count, at any depth" {
  expect found(
    `[{"a":[{"x":1},{"x":2}],"b":[1,{"p":1,"q":2}]},{"a":[{"x":3},{}]}]`,
    `[{"a":[{},{"x":3}]},{"b":[1,{"q":2,"p":1}],"a":[{"x":2},{"x":1}]}]`,
  ) == []
}

test "an empty list counts as a list of objects, and copies of an item count" {
  expect found("[]", `[{}]`) == ["added / /0"]
  expect found(`[{},{}]`, `[{}]`) == ["removed /1 /"]
}

test "what isn't two objects or two lists of objects is compared whole" {
  (one, other) = each(
    ("1", "1.0"),
    ("1", `"1"`),
    ("[]", `{}`),
    ("[]", "[1]"),
    ("[1,2]", "[2,1]"),
    (`[{}]`, `[{},null]`),
    (`[[{"a":1},{"a":2}]]`, `[[{"a":2},{"a":1}]]`),
  )
  expect found(one, other) == ["changed / /"]
  expect found(other, one) == ["changed / /"]
}

test "inside a list of not only objects, the order of objects counts, but never that of fields" {
  (open, close) = each(("[1,", "]"), ("[", "]"), (`[null,{"y":`, "}]"), (`[[{"y":`, "}]]"))
  items = [`[{"a":1,"b":2},{}]`, `[{"b":2,"a":1},{}]`, `[{},{"a":1,"b":2}]`].map(list => {
    "\{\"x\":{open}{list}{close}}"
  })

  (item, fields_swapped, objects_swapped) = (items[0], items[1], items[2])
  expect found(item, fields_swapped) == []
  expect found(item, objects_swapped) == ["changed /x /x"]

  // Twins pair off only if they have no difference.
  twins = "[{item},{item}]"
  expect found(twins, "[{fields_swapped},{fields_swapped}]") == []
  expect found(twins, "[{objects_swapped},{item}]") == ["changed /1/x /0/x"]
}

test "ids match as when rows join" {
  expect found(`[{},{"id":7}]`, `[{"id":"7"},{}]`) == ["changed /1/id /0/id"]
  expect found(`[{"id":7}]`, each(`[{"id":7.0}]`, `[{"id":"07"}]`, `[{"id":"7 "}]`))
    == ["removed /0 /", "added / /0"]
  expect found(`[{"id":-7}]`, `[{"id":"-7"}]`) == ["changed /0/id /0/id"]
  expect found(`[{"id":"'-7"}]`, each(`[{"id":"-7"}]`, `[{}]`)) == ["removed /0 /", "added / /0"]
  expect found(`[{"id":null}]`, each(`[{"id":""}]`, `[{"id":true}]`, `[{"id":[7]}]`))
    == ["changed /0/id /0/id"]
}
