test "a value's cell isn't blank, and reads back" {
  value = json.parse(
    each(`"007"`, `"true"`, `" "`, `""`, "1500.50", "true", "false", "null", "[]", "\{}", `[1,"a"]`)
  )
  (kind, text) = encode(value)
  expect not text.is_empty()
  expect decode(kind, text) == value
}

expect encode(:text("007")) == (:text, "007")
expect encode(:text("")) == (:json, `""`)
expect decode(:boolean, "TRUE") == Value.boolean(true)

test "a cell of the wrong kind has no value" {
  expect decode(:number, each("£5", "1,000", "007", "5 ")) fails Refusal.wrong_type(:number)
  expect decode(:boolean, each("yes", "1")) fails Refusal.wrong_type(:boolean)
  expect decode(:json, "[1") fails Refusal.wrong_type(:json)
}

test "text that starts with a risky character gets an apostrophe, and is read with or without it" {
  text = each("=", "+", "-", "@", "\t", "\r") + each("", "250", "é")
  expect encode(:text(text)) == (:text, "'{text}")
  expect decode(:text, each("'{text}", text)) == Value.text(text)
}

test "text with no risky start and no mark is written and read as it stands" {
  text = each("'", "''", "'Tis", "'007", "'é", "''=1", " =1", "' =1", "\n=1", "a=1")
  expect encode(:text(text)) == (:text, text)
  expect decode(:text, text) == Value.text(text)
}

test "text whose own apostrophe would come off is kept as JSON" {
  expect encode(:text("'=1")) == (:json, `"'=1"`)
  expect decode(:json, `"'=1"`) == Value.text("'=1")
}

test "only a text cell has an apostrophe" {
  expect encode(:number("-250")) == (:number, "-250")
  expect decode(each(:number, :json), "'-250") fails Refusal.wrong_type(_)
}
