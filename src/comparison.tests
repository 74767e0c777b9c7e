fn file(text: Str) -> Side { Side { package: json.parse(text) } }

fn lines(old_side: Side, new_side: Side) -> List<Text> {
  of(old_side, new_side).text.lines().map(line => "{line}")
}

test "lines and fields are in byte order, and only grants are counted as grants" {
  expect lines(
    file(`{"grants":[{"id":"b"},{"id":"c","x":1,"y":1},{"id":"d"}],"z":[{"id":1}]}`),
    file(`{"grants":[{"id":"d"},{"z":[{"b":1},{}],"id":"B"},{"id":"c"}],"z":[],"a/\n":0}`),
  )
    == [
      `"a/\n": added 0`,
      `grants[id "B"]: added {"id":"B","z":[{"b":1},{}]}`,
      `grants[id "b"]: removed {"id":"b"}`,
      `grants[id "c"]/x: removed 1`,
      `grants[id "c"]/y: removed 1`,
      `z[id "1"]: removed {"id":1}`,
      "6 differences; grants: 1 added, 1 removed, 1 changed, 1 unchanged",
    ]
}

test "counts are plain numbers, and each copy of an item has a line" {
  copies = List.filled(1001, "\{}").join(",")
  expect lines(file(`{"grants":[]}`), file(`{"grants":[{}]}`)).last()
    == "1 difference; grants: 1 added, 0 removed, 0 changed, 0 unchanged"
  expect lines(file("\{\"grants\":[{copies}]}"), file(`{"grants":[{}]}`))
    == List<Text>.filled(1000, "grants[no id]: removed \{}")
      + ["1000 differences; grants: 0 added, 1000 removed, 0 changed, 1 unchanged"]
}
