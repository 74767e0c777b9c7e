import ./helpers { sheet_of, side_from }

fn file(text: Str) -> Side { Side(json.parse(text)) }

fn lines(old_side: Side, new_side: Side) -> List<Text> {
  of(old_side, new_side).text.lines().map(line => "{line}")
}

test "lines and fields are in byte order, and only grants are counted as grants" {
  expect lines(
    file(`{"grants":[{"id":"b"},{"id":"c","x":1,"y":1},{"id":"d"}],"z":[{"id":1}]}`),
    file(`{"grants":[{"id":"d"},{"z":[{"b":1},{}],"id":"B"},{"id":"c"}],"z":[],"a/\n":0}`),
  )
    == [
      `"a/\n": added 0`,
      `grants[id "B"]: added {"id":"B","z":[{"b":1},{}]}`,
      `grants[id "b"]: removed {"id":"b"}`,
      `grants[id "c"]/x: removed 1`,
      `grants[id "c"]/y: removed 1`,
      `z[id "1"]: removed {"id":1}`,
      "6 differences; grants: 1 added, 1 removed, 1 changed, 1 unchanged",
    ]
}

test "counts are plain numbers, and each copy of an item has a line" {
  copies = List.filled(1001, "\{}").join(",")
  expect lines(file(`{"grants":[]}`), file(`{"grants":[{}]}`)).last()
    == "1 difference; grants: 1 added, 0 removed, 0 changed, 0 unchanged"
  expect lines(file("\{\"grants\":[{copies}]}"), file(`{"grants":[{}]}`))
    == List<Text>.filled(1000, "grants[no id]: removed \{}")
      + ["1000 differences; grants: 0 added, 1000 removed, 0 changed, 1 unchanged"]
}

// Returns the lines for a folder that has this text in a sheet's name, an id, names and values.
fn lines_with(text: Str) -> List<Text> {
  quoted = json.quote(text)
  folder = side_from([
    sheet_of("grants.csv", [["id"], [text]]),
    sheet_of("{text}.csv", [["id", "{quoted}:json"], [text, "[\{{quoted}:{quoted}}]"]]),
  ])

  lines(file("\{\"grants\":[\{\"id\":{quoted}}]}"), folder)
}

test "just the codes that could hide or disguise a line are escaped, wherever they are" {
  var codes = List<Int>()
  for (first, last) in [(0x7b, 0x700), (0x1ff0, 0x2100), (0xfef0, 0xff00), (0x1200e, 0x1202e)] {
    for code in first..=last { codes.push(code) }
  }

  for code in codes {
    text = "a{Char.of(u32(code)) else panic("it's a character")}z"
    is_escaped = code is 0x7f..=0x9f | 0x61c | 0x200e | 0x200f | 0x2028..=0x202e | 0x2066..=0x2069
    quoted = if is_escaped { "\"a\\u{code.hex(4)}z\"" } else { "\"{text}\"" }
    name = if is_escaped { quoted } else { text }
    sheet = if is_escaped { quoted.replace("z", "z.csv") } else { "{text}.csv" }
    expect lines_with(text)[0]
      == "grants[id {quoted}]/{name}: added [\{{quoted}:{quoted}}] ({sheet}, row 2, column B)"
  }
}
