fn error_in(text: Str) -> Text {
  _ = parse(text) catch e { return e.message }
  "no error"
}

test "a heading is a path, and perhaps a type" {
  expect parse("recipientOrganization/0/name")
    == Heading { path: [:field("recipientOrganization"), :index(0), :field("name")], kind: :text }
  expect parse("a b/12/#") == Heading { path: [:field("a b"), :index(12), :key], kind: :text }
  expect parse(`"a/b"/"2024":json`)
    == Heading { path: [:field("a/b"), :field("2024")], kind: :json }
}

test "a grant's amounts are numbers unless the heading says otherwise" {
  name = each("amountAwarded", "amountAppliedFor", "amountDisbursed")
  expect parse(name).kind == :number
  expect parse("{name}:text").kind == :text
  expect parse("extra/{name}").kind == :text
  expect parse("{name}/extra").kind == :text
  expect Heading { path: [:field(name)], kind: :number }.text() == name
  expect Heading { path: [:field(name)], kind: :text }.text() == "{name}:text"
}

test "a name that could be misread is quoted" {
  name = each("", "0", "#", "a/b", "a:text", `"`, " a", "a ", "a\nb")
  heading = Heading { path: [:field(name)], kind: :text }
  expect heading.text() == json.quote(name)
  expect parse(heading.text()) == heading
}

test "a name that starts with a risky character is quoted, wherever it is in the path" {
  name = each("=", "=a", "+a", "-1", "@context", "\ta", "\ra")
  heading = Heading { path: [:field(name), :index(0), :field(name)], kind: :number }
  expect heading.text() == "{json.quote(name)}/0/{json.quote(name)}:number"
  expect parse(heading.text()) == heading
}

test "a name that starts with a risky character is also read without quotes" {
  name = each("=", "=a", "+a", "-1", "@context")
  expect parse("{name}/{name}") == Heading { path: [:field(name), :field(name)], kind: :text }
}

test "an apostrophe, or a risky character further on, is just part of a name" {
  name = each("'@context", "e-mail")
  heading = Heading { path: [:field(name)], kind: :text }
  expect heading.text() == name
  expect parse(name) == heading
}

test "any heading reads back" (first: Text, index: u16, last: Text, kind: Kind) {
  heading = Heading { path: [:field(first), :index(index), :field(last)], kind }
  expect parse(heading.text()) == heading
}

test "a malformed heading is refused" {
  expect error_in(each("", "/a", "a/", "a//b", ":text")) == "a name is missing"
  expect error_in(each("id ", "a/ 0")) == "a name has stray spaces or control characters"
  expect error_in(each(`a"b"`, `"a"b`)) == "quotes have to go around a whole name"
  expect error_in("Recipient Org:Name")
    == "the type after : has to be text, number, boolean or json"
  expect error_in("a/99999999999999999999") == "the item's number is too large"
  expect error_in("a/".repeat(200) + "a") == "it has more than 200 parts"
}
