fn error_in(text: Str) -> Text {
  _ = parse(text) catch e { return "{e.line}:{e.column} {e.message}" }
  "no error"
}

test "a number keeps every digit" {
  number = each("0", "-0", "1500.50", "0.10", "1E+400", "2e-7", "12345678901234567890123.000")
  expect parse(number) == :number(number)
  expect parse(number).compact() == number
}

test "only JSON's own numbers are numbers" {
  text = each("", "-", "007", "+1", "1.", ".5", "1e", "1e+-2", "1,000", " 1", "1 ", "NaN")
  expect not is_number(text)
}

test "escapes are read and written" {
  expect parse(`"\"\\\/\b\f\n\r\t\u00e9\ud83d\ude00"`) == :text("\"\\/\u{8}\u{c}\n\r\té😀")
  expect quote("\"\\/\n\u{1}é") == `"\"\\/\n\u0001é"`
}

test "any text reads back" (text: Text) { expect parse(quote(text)) == :text(text) }

test "values are written on one line or indented" {
  value = parse(` { "a" : [ 1 , true , null ] , "b" : { } , "c" : [ ] } `)
  expect value.compact() == `{"a":[1,true,null],"b":{},"c":[]}`
  expect value.indented()
    == "\{\n  \"a\": [\n    1,\n    true,\n    null\n  ],\n  \"b\": \{},\n  \"c\": []\n}\n"
}

test "a mistake is reported with its line and column" {
  expect error_in("") == "1:1 expected a JSON value"
  expect error_in("[1,\n 02]") == "2:2 expected a JSON value"
  expect error_in("[1,]") == "1:4 expected a JSON value"
  expect error_in("[1 2]") == "1:4 expected , or ]"
  expect error_in("[] x") == "1:4 expected the end of the JSON"
  expect error_in(`{"a":1,}`) == "1:8 expected a name in double quotes"
  expect error_in(`{"a" 1}`) == "1:6 expected :"
  expect error_in(`{"a":1`) == "1:7 expected , or }"
  expect error_in(`{"a":1,"\u0061":2}`) == `1:8 this object already has "a"`
  expect error_in(`["a`) == "1:2 this string has no closing quote"
  expect error_in("\"a\nb\"") == "1:3 a control character has to be escaped"
  expect error_in(each(`"\x"`, `"\ud83d"`, `"\u12"`, `"\`)) == "1:2 invalid escape"
}

test "nesting is limited" {
  deepest = "[".repeat(200) + "]".repeat(200)
  expect parse(deepest).compact() == deepest
  expect error_in("[".repeat(5000)) == "1:201 values are nested more than 200 deep"
}

test "damaged JSON is refused, or else reads back" (position: u8, replacement: Text) {
  sample = `{"a":[-1.5e3,true,null,"x\n\u00e9"],"b":{"c":false}}`
  at = Int(position) % sample.size
  value = parse("{sample[..at]}{replacement}{sample[at + 1..]}") catch _ { return }
  expect parse(value.compact()) == value
  expect parse(value.indented()) == value
}

test "a path leads to a part of a value, or to nothing" {
  value = parse(`{"a":[1,{"b":2}]}`)
  expect value.at([:field("a"), :item(1), :field("b")])?.compact() == "2"
  expect value.at([:field("a"), each(Hop.item(2), Hop.field("b"))]) is none
  expect value.at([each(Hop.item(0), Hop.field("b")), :item(0)]) is none
}

test "fields are sorted by the bytes of their names, and not as they're written" {
  value = parse(`{"é":0,"a b":0,"a":[2,1,{"#":0,"\"":0,"\n":0}],"Z":0}`)
  expect value.with_sorted_fields().compact()
    == `{"Z":0,"a":[2,1,{"\n":0,"\"":0,"#":0}],"a b":0,"é":0}`
}
