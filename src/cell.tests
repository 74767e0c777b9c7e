test "a value's cell isn't blank, and reads back" {
  value = json.parse(
    each(`"007"`, `"true"`, `" "`, `""`, "1500.50", "true", "false", "null", "[]", "\{}", `[1,"a"]`)
  )
  (kind, text) = encode(value)
  expect not text.is_empty()
  expect decode(kind, text) == value
}

expect encode(:text("007")) == (:text, "007")
expect encode(:text("")) == (:json, `""`)
expect decode(:boolean, "TRUE") == Value.boolean(true)

test "a cell of the wrong kind has no value" {
  expect decode(:number, each("£5", "1,000", "007", "5 ")) is none
  expect decode(:boolean, each("yes", "1")) is none
  expect decode(:json, "[1") is none
}
