// Reads and writes JSON (RFC 8259). A number is kept as it was written, so no digit is ever lost.
import scan

pub type Value =
  | null
  | boolean(Bool)
  | number(Text)
  | text(Text)
  | list(List<Value>)
  | object(Map<Text, Value>)

// Deeper input is refused. It could overflow the stack, and since a sheet has a column for each
// list around it, the headings grow with the cube of the depth.
pub const max_nesting = 200

const whitespace = ascii_set(" \t\r\n")
const digits = ascii_set("0123456789")
const number_characters = ascii_set("0123456789+-.eE")
const needs_escape = ascii_set_where(c => c < ' ' or c == '"' or c == '\\')

// The escapes that are a backslash and one character, and what each stands for.
const escape_letters = "\"\\/bfnrt"
const escaped_characters = "\"\\/\u{8}\u{c}\n\r\t"

pub fn parse(text: Str) -> Value {
  var input = scan.new(text)
  value = read_value(edit input) catch TooDeep(_) {
    fail input.error("values are nested more than {max_nesting} deep")
  }

  input.skip_while(whitespace)
  if not input.is_at_end() { fail input.error("expected the end of the JSON") }

  value
}

// Returns whether all of `text` is a number as JSON spells them.
pub fn is_number(text: Str) -> Bool {
  var input = scan.new(text)
  _ = input.eat("-")
  if not input.eat("0") and input.eat_while(digits).is_empty() { return false }
  if input.eat(".") and input.eat_while(digits).is_empty() { return false }
  if input.eat("e") or input.eat("E") {
    _ = input.eat("+") or input.eat("-")
    if input.eat_while(digits).is_empty() { return false }
  }

  input.is_at_end()
}

fn eat_mark(edit input: scan.Scanner, mark: Str) -> Bool {
  input.skip_while(whitespace)
  input.eat(mark)
}

fn read_value(edit input: scan.Scanner) -> Value {
  max_depth max_nesting

  if eat_mark(edit input, "\{") { return :object(read_fields(edit input)) }
  if input.eat("[") { return :list(read_items(edit input)) }
  if input.peek_byte() == '"' { return :text(read_string(edit input)) }
  if input.eat("true") { return :boolean(true) }
  if input.eat("false") { return :boolean(false) }
  if input.eat("null") { return :null }

  start = input.offset()
  number = input.eat_while(number_characters)
  if not is_number(number) { fail input.error_at(start, "expected a JSON value") }

  :number(number)
}

fn read_items(edit input: scan.Scanner) -> List<Value> {
  var items = List<Value>()
  if eat_mark(edit input, "]") { return items }

  loop {
    items.push(read_value(edit input))
    if eat_mark(edit input, "]") { return items }
    if not input.eat(",") { fail input.error("expected , or ]") }
  }
}

fn read_fields(edit input: scan.Scanner) -> Map<Text, Value> {
  var fields = Map<Text, Value>()
  if eat_mark(edit input, "}") { return fields }

  loop {
    input.skip_while(whitespace)
    start = input.offset()
    name = read_string(edit input)

    // Most readers keep the last of two such fields, which silently loses the first.
    if fields.has(name) {
      fail input.error_at(start, "this object already has {quote(name)}")
    }

    if not eat_mark(edit input, ":") { fail input.error("expected :") }

    fields[name] = read_value(edit input)
    if eat_mark(edit input, "}") { return fields }
    if not input.eat(",") { fail input.error("expected , or }") }
  }
}

// Reads a string, with its quotes.
pub fn read_string(edit input: scan.Scanner) -> Text {
  start = input.offset()
  if not input.eat("\"") { fail input.error("expected a name in double quotes") }

  var text = ""
  loop {
    text.add(input.eat_until_one_of(needs_escape))
    if input.eat("\"") { return text }
    if input.is_at_end() {
      fail input.error_at(start, "this string has no closing quote")
    }

    if input.peek_byte() != '\\' { fail input.error("a control character has to be escaped") }

    rest = input.rest
    (character, size) = escape_at_start(rest.bytes) else fail input.error("invalid escape")
    text.push_char(character)
    _ = input.eat(rest[..size])
  }
}

// Returns the character that an escape stands for, and the escape's size.
fn escape_at_start(rest: [u8]) -> (Char, Size)? {
  index = escape_letters.find(try rest.get(1)) else return scan.unicode_escape(rest)
  (Char(escaped_characters[index]), 2)
}

// Returns `text` as a JSON string.
pub fn quote(text: Str) -> Text {
  var output = ""
  write_string(edit output, text)
  output
}

// Returns the JSON on one line.
pub fn Value.compact(self) -> Text {
  var output = ""
  write_value(edit output, self, none)
  output
}

// Returns the JSON as an indented document.
pub fn Value.indented(self) -> Text {
  var output = ""
  write_value(edit output, self, 0)
  output.push('\n')
  output
}

fn write_string(edit output: Text, text: Str) {
  var input = scan.new(text)
  output.push('"')
  loop {
    output.add(input.eat_until_one_of(needs_escape))
    character = input.next() else break
    output.push('\\')
    match escaped_characters.find(u8(Int(character))) {
      some(index) => output.push_char(Char(escape_letters[index]))
      none => output.add("u{Int(character).hex(4)}")
    }
  }

  output.push('"')
}

// `depth` is how far the value is indented, or none to write it on one line.
fn write_value(edit output: Text, value: Value, depth: Int?) {
  inner = depth.map(outer => outer + 1)
  match value {
    :null => output.add("null")
    :boolean(is_true) => output.add("{is_true}")
    :number(number) => output.add(number)
    :text(text) => write_string(edit output, text)
    :list(items) => {
      output.push('[')
      for index, item in items {
        if index > 0 { output.push(',') }
        start_line(edit output, inner)
        write_value(edit output, item, inner)
      }

      if not items.is_empty() { start_line(edit output, depth) }
      output.push(']')
    }
    :object(fields) => {
      output.push('{')
      for index in 0..fields.size {
        if index > 0 { output.push(',') }
        start_line(edit output, inner)
        write_string(edit output, fields.key_at(index))
        output.add(if depth is none { ":" } else { ": " })
        write_value(edit output, fields.value_at(index), inner)
      }

      if not fields.is_empty() { start_line(edit output, depth) }
      output.push('}')
    }
  }
}

fn start_line(edit output: Text, depth: Int?) {
  levels = depth else return
  output.push('\n')
  for _ in 0..levels { output.add("  ") }
}
