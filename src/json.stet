// Reads and writes JSON (RFC 8259). A number is kept as it was written, so no digit is ever lost.
import scan

part proofs/json

pub type Number = Text where is_number(it)

pub type Value =
  | null
  | boolean(Bool)
  | number(Number)
  | text(Text)
  | list(List<Value>)
  | object(Map<Text, Value>)

// A step from a value to one that's inside it.
pub type Hop = field(Text) | item(position: Int)

// Deeper input is refused. It could overflow the stack, and since a sheet has a column for each
// list around it, the headings grow with the cube of the depth.
pub const max_nesting = 200

// `is_too_deep` says that the text went over that limit before it had any other mistake.
pub data ParseError { line: Int, column: Int, message: Text, is_too_deep: Bool }

type TooDeep { at: scan.Position }

const whitespace = ascii_set(" \t\r\n")
const digits = ascii_set("0123456789")
const number_characters = ascii_set("0123456789+-.eE")
const needs_escape = ascii_set_where(c => c < ' ' or c == '"' or c == '\\')

// The escapes that are a backslash and one character, and what each stands for.
const escape_letters = "\"\\/bfnrt"
const escaped_characters = "\"\\/\u{8}\u{c}\n\r\t"

pub fn parse(text: Str) -> Value {
  // What `compact` wrote is read back as just the same value, unless it's nested too deeply.
  claim every wanted: Value {
    if text.bytes == spelling(wanted) and wanted.is_within(max_nesting) {
      succeeds and identical(result, wanted)
    }
  }

  claim if succeeds { result.is_within(max_nesting) }

  read_document(text) catch e {
    fail match e {
      scan.ParseError(at) => ParseError {
        line: at.line,
        column: at.column,
        message: at.message,
        is_too_deep: false,
      }
      TooDeep { at } => ParseError {
        line: at.line,
        column: at.column,
        message: "values are nested more than {max_nesting} deep",
        is_too_deep: true,
      }
    }
  }
}

fn read_document(text: Str) -> Value {
  var input = scan.new(text)
  value = read_value(edit input, max_nesting)
  input.skip_while(whitespace)
  if not input.is_at_end() { fail input.error("expected the end of the JSON") }

  value
}

// Returns whether a value is nested at most this deep, counting itself.
pub fn Value.fits_in(self, levels: Int) -> Bool {
  claim result == @is_within(levels)

  levels > 0 and match self {
    :list(items) => items.all(item => item.fits_in(levels - 1))
    :object(fields) => fields.all((_, inner) => inner.fits_in(levels - 1))
    else => true
  }
}

// The order of an object's fields doesn't count, but a list's order and a number's spelling do.
// This has a name so that the prover can match a claim's comparison with the code's.
pub fn Value.equals(self, other: Value) -> Bool { self == other }

// Returns the part of a value that a path leads to.
pub fn Value.at(self, path: [Hop]) -> read Value? {
  from self
  claim identical(result, @part_at(path))

  hop = path.last() else return self
  outer = try @at(path[..path.size - 1])
  match hop {
    :field(name) => if outer is :object(fields) { fields.get(name) } else { none }
    :item(position) => if outer is :list(items) { items.get(position) } else { none }
  }
}

pub spec fn Value.part_at(self, path: [Hop]) -> Value? {
  hop = path.last() else return self
  match (try @part_at(path[..path.size - 1]), hop) {
    (:object(fields), :field(name)) => fields.get(name)
    (:list(items), :item(position)) => items.get(position)
    else => none
  }
}

// Returns the items of a list that has nothing but objects, or is empty.
pub fn Value.objects(self) -> [Value]? {
  :list(items) = self else return none
  if items.all(item => item is :object(_)) { items[..] } else { none }
}

// Returns the value with each object's fields in byte order of name.
pub fn Value.with_sorted_fields(self) -> Value {
  match self {
    :list(items) => :list(items.map(item => item.with_sorted_fields()))
    :object(fields) =>
      :object(Map.of(fields.keys().sorted(), name => (name, fields[name].with_sorted_fields())))
    else => self
  }
}

// Returns whether all of `text` is a number as JSON spells them.
pub fn is_number(text: Str) -> Bool {
  claim if result {
    not text.is_empty() and every byte in text.bytes { number_characters.has(byte) }
  }

  var input = scan.new(text)
  _ = input.eat("-")
  if not input.eat("0") and input.eat_while(digits).is_empty() { return false }
  prove has_passed_number(text, input.rest)
  if input.eat(".") and input.eat_while(digits).is_empty() { return false }
  prove has_passed_number(text, input.rest)
  if input.eat("e") or input.eat("E") {
    _ = input.eat("+") or input.eat("-")
    if input.eat_while(digits).is_empty() { return false }
  }

  prove has_passed_number(text, input.rest)

  input.is_at_end()
}

fn eat_mark(edit input: scan.Scanner, mark: Str) -> Bool {
  spec unread = (old input.rest).bytes
  claim if unread.first() is some(byte) and not whitespace.has(byte) {
    result == unread.starts_with(mark)
      and input.rest.bytes == if result { unread[mark.size..] } else { unread }
  }

  input.skip_while(whitespace)
  input.eat(mark)
}

// `levels` is how deep the value may be, counting itself.
fn read_value(edit input: scan.Scanner, levels: Int) -> Value {
  claim every wanted: Value {
    if is_next(wanted, old input.rest, levels) {
      succeeds
        and identical(result, wanted)
        and (old input.rest).bytes == spelling(wanted) + input.rest.bytes
    }
  }

  claim if succeeds { result.is_within(levels) }

  if levels <= 0 {
    fail TooDeep { at: scan.position(input.text, input.offset()) }
  }

  if eat_mark(edit input, "\{") { return :object(read_fields(edit input, levels - 1)) }
  if input.eat("[") { return :list(read_items(edit input, levels - 1)) }
  if input.peek_byte() == '"' { return :text(read_string(edit input)) }
  if input.eat("true") { return :boolean(true) }
  if input.eat("false") { return :boolean(false) }
  if input.eat("null") { return :null }

  start = input.offset()
  number = input.eat_while(number_characters)
  if not is_number(number) { fail input.error_at(start, "expected a JSON value") }

  :number(number)
}

fn read_items(edit input: scan.Scanner, levels: Int) -> List<Value> {
  claim every wanted: List<Value> {
    if are_items_next(wanted, old input.rest, levels) {
      succeeds
        and identical(result, wanted)
        and (old input.rest).bytes == items_from(wanted, 0) + input.rest.bytes
    }
  }

  claim if succeeds {
    every item in result { item.is_within(levels) }
  }

  spec whole = input.rest.bytes
  var items = List<Value>()
  if eat_mark(edit input, "]") { return items }

  loop {
    invariant every wanted: List<Value> {
      if are_items_next(wanted, whole, levels) {
        items.size < wanted.size
          and identical(items, wanted[..items.size])
          and comma_before(items.size) + input.rest.bytes
            == items_from(wanted, items.size) + whole[items_from(wanted, 0).size..]
      }
    }

    prove every wanted: List<Value> {
      if are_items_next(wanted, whole, levels) { is_next(wanted[items.size], input.rest, levels) }
    }

    items.push(read_value(edit input, levels))
    if eat_mark(edit input, "]") { return items }
    if not input.eat(",") { fail input.error("expected , or ]") }
  }
}

fn read_fields(edit input: scan.Scanner, levels: Int) -> Map<Text, Value> {
  claim every wanted: Map<Text, Value> {
    if are_fields_next(wanted, old input.rest, levels) {
      succeeds
        and identical(result, wanted)
        and (old input.rest).bytes == fields_from(wanted, 0) + input.rest.bytes
    }
  }

  claim if succeeds {
    every at in 0..result.size { result.value_at(at).is_within(levels) }
  }

  proof maps_go_by_entries()
  spec whole = input.rest.bytes
  prove every wanted: Map<Text, Value> {
    if are_fields_next(wanted, whole, levels) {
      whole.first() == if wanted.size == 0 { '}' } else { '"' }
    }
  }

  var fields = Map<Text, Value>()
  if eat_mark(edit input, "}") { return fields }

  loop {
    invariant every at in 0..fields.size { fields.value_at(at).is_within(levels) }
    invariant every wanted: Map<Text, Value> {
      if are_fields_next(wanted, whole, levels) {
        fields.size < wanted.size
          and identical(fields.entry_list(), wanted.entry_list()[..fields.size])
          and comma_before(fields.size) + input.rest.bytes
            == fields_from(wanted, fields.size) + whole[fields_from(wanted, 0).size..]
      }
    }

    input.skip_while(whitespace)
    start = input.offset()
    prove every wanted: Map<Text, Value> {
      if are_fields_next(wanted, whole, levels) {
        input.rest.bytes
          == quoted(wanted.key_at(fields.size))
            + [':']
            + spelling(wanted.value_at(fields.size))
            + fields_from(wanted, fields.size + 1)
            + whole[fields_from(wanted, 0).size..]
      }
    }

    name = read_string(edit input)
    prove every wanted: Map<Text, Value> {
      if are_fields_next(wanted, whole, levels) {
        name == wanted.key_at(fields.size)
          and not fields.has(name)
          and input.rest.bytes
            == [':']
              + spelling(wanted.value_at(fields.size))
              + fields_from(wanted, fields.size + 1)
              + whole[fields_from(wanted, 0).size..]
      }
    }

    // Most readers keep the last of two such fields, which silently loses the first.
    if fields.has(name) {
      fail input.error_at(start, "this object already has {quote(name)}")
    }

    if not eat_mark(edit input, ":") { fail input.error("expected :") }

    prove every wanted: Map<Text, Value> {
      if are_fields_next(wanted, whole, levels) {
        is_next(wanted.value_at(fields.size), input.rest, levels)
      }
    }

    fields[name] = read_value(edit input, levels)
    if eat_mark(edit input, "}") { return fields }
    if not input.eat(",") { fail input.error("expected , or }") }
  }
}

// Reads a string, with its quotes.
pub fn read_string(edit input: scan.Scanner) -> Text {
  // What `write_string` wrote is read back, whatever follows it.
  claim every wanted: Text {
    if (old input.rest).bytes.starts_with(quoted(wanted)) {
      succeeds and result == wanted and (old input.rest).bytes == quoted(wanted) + input.rest.bytes
    }
  }

  spec whole = input.rest.bytes
  start = input.offset()
  if not input.eat("\"") { fail input.error("expected a name in double quotes") }

  var text = ""
  loop {
    invariant every wanted: Text {
      if whole.starts_with(quoted(wanted)) { is_partly_read(whole, wanted, text, input.rest) }
    }

    spec (read, unread) = (text.bytes, input.rest.bytes)
    text.add(input.eat_until_one_of(needs_escape))
    prove every wanted: Text {
      if whole.starts_with(quoted(wanted)) {
        is_partly_read(whole, wanted, text, input.rest)
          and is_at_stop(wanted.bytes[text.size..], input.rest)
      }
    } by {
      reads_run(whole, wanted, read, unread)
    }

    if input.eat("\"") { return text }
    if input.is_at_end() {
      fail input.error_at(start, "this string has no closing quote")
    }

    if input.peek_byte() != '\\' { fail input.error("a control character has to be escaped") }

    rest = input.rest
    (character, size) = escape_at_start(rest.bytes) else fail input.error("invalid escape")
    text.push_char(character)
    _ = input.eat(rest[..size])
  }
}

// Returns the character that an escape stands for, and the escape's size.
fn escape_at_start(rest: [u8]) -> (Char, Size)? {
  claim every byte: u8 {
    if needs_escape.has(byte) and rest.starts_with(escaped(byte)) {
      result is some((character, size)) and Int(character) == byte and size == escaped(byte).size
    }
  }

  index = escape_letters.find(try rest.get(1)) else return scan.unicode_escape(rest)
  (Char(escaped_characters[index]), 2)
}

// A value as it's written on one line.
pub spec fn spelling(value: Value) -> [u8] {
  claim not result.is_empty()

  match value {
    :null => "null".bytes
    :boolean(is_true) => if is_true { "true".bytes } else { "false".bytes }
    :number(number) => number.bytes
    :text(text) => quoted(text)
    :list(items) => ['['] + items_from(items, 0)
    :object(fields) => ['{'] + fields_from(fields, 0)
  }
}

// The items from `at` on, and the closing bracket.
spec fn items_from(items: [Value], at: Int) -> [u8] {
  if 0 <= at < items.size {
    comma_before(at) + spelling(items[at]) + items_from(items, at + 1)
  } else {
    [']']
  }
}

spec fn fields_from(fields: Map<Text, Value>, at: Int) -> [u8] {
  if 0 <= at < fields.size {
    comma_before(at)
      + quoted(fields.key_at(at))
      + [':']
      + spelling(fields.value_at(at))
      + fields_from(fields, at + 1)
  } else {
    ['}']
  }
}

spec fn comma_before(at: Int) -> [u8] {
  if at > 0 { [','] } else { [] }
}

// Says that a value is nested at most this deep, counting itself.
pub spec fn Value.is_within(self, levels: Int) -> Bool {
  decreases max(levels, 0)

  levels > 0 and match self {
    :list(items) => every item in items { item.is_within(levels - 1) }
    :object(fields) => every at in 0..fields.size { fields.value_at(at).is_within(levels - 1) }
    else => true
  }
}

// A string as it's written, with its quotes.
pub spec fn quoted(text: [u8]) -> [u8] { ['"'] + string_end(text) }

// The rest of a string, with its closing quote.
spec fn string_end(text: [u8]) -> [u8] {
  claim result.size > text.size

  first = text.first() else return ['"']
  escaped(first) + string_end(text[1..])
}

spec fn escaped(byte: u8) -> [u8] {
  match byte {
    '"' | '\\' => ['\\', byte]
    0x08 => `\b`.bytes
    0x0c => `\f`.bytes
    '\n' => `\n`.bytes
    '\r' => `\r`.bytes
    '\t' => `\t`.bytes
    _ if byte < ' ' => `\u00`.bytes + [hex_digit(byte / 16), hex_digit(byte % 16)]
    else => [byte]
  }
}

spec fn hex_digit(digit: Int) -> u8 {
  u8.wrap(if digit < 10 { '0' + digit } else { 'a' + digit - 10 })
}

// Returns `text` as a JSON string.
pub fn quote(text: Str) -> Text {
  claim result.bytes == quoted(text)

  var output = ""
  write_string(edit output, text)
  output
}

// Returns the JSON on one line.
pub fn Value.compact(self) -> Text {
  claim result.bytes == spelling(self)

  var output = ""
  write_value(edit output, self, none)
  output
}

// Returns the JSON as an indented document.
pub fn Value.indented(self) -> Text {
  var output = ""
  write_value(edit output, self, 0)
  output.push('\n')
  output
}

fn write_string(edit output: Text, text: Str) {
  claim output.bytes == (old output).bytes + quoted(text)

  var input = scan.new(text)
  output.push('"')
  loop {
    invariant output.bytes + string_end(input.rest) == (old output).bytes + quoted(text)

    proof plain_run(input.rest, input.rest.bytes.find_in_or_end(needs_escape))
    output.add(input.eat_until_one_of(needs_escape))
    character = input.next() else break
    write_escape(edit output, u8(Int(character)))
  }

  output.push('"')
}

fn write_escape(edit output: Text, byte: u8) {
  proved require needs_escape.has(byte)
  claim output.bytes == (old output).bytes + escaped(byte)

  output.push('\\')
  match escaped_characters.find(byte) {
    some(index) => output.push_char(Char(escape_letters[index]))
    none => output.add("u{Int(byte).hex(4)}")
  }
}

// `depth` is how far the value is indented, or none to write it on one line.
fn write_value(edit output: Text, value: Value, depth: Int?) {
  claim if depth is none { output.bytes == (old output).bytes + spelling(value) }

  inner = depth.map(outer => outer + 1)
  match value {
    :null => output.add("null")
    :boolean(is_true) => output.add("{is_true}")
    :number(number) => output.add(number)
    :text(text) => write_string(edit output, text)
    :list(items) => {
      output.push('[')
      for index, item in items {
        invariant if depth is none {
          output.bytes + items_from(items, index) == (old output).bytes + spelling(value)
        }

        if index > 0 { output.push(',') }
        start_line(edit output, inner)
        write_value(edit output, item, inner)
      }

      if not items.is_empty() { start_line(edit output, depth) }
      output.push(']')
    }
    :object(fields) => {
      output.push('{')
      for index in 0..fields.size {
        invariant if depth is none {
          output.bytes + fields_from(fields, index) == (old output).bytes + spelling(value)
        }

        if index > 0 { output.push(',') }
        start_line(edit output, inner)
        write_string(edit output, fields.key_at(index))
        output.add(if depth is none { ":" } else { ": " })
        write_value(edit output, fields.value_at(index), inner)
      }

      if not fields.is_empty() { start_line(edit output, depth) }
      output.push('}')
    }
  }
}

fn start_line(edit output: Text, depth: Int?) {
  levels = depth else return
  output.push('\n')
  for _ in 0..levels { output.add("  ") }
}
