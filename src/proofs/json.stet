// Why JSON that this program writes is read back as it was.
part of json

// Says that `read` is the start of the string that's `wanted`, and `unread` has the rest of it.
spec fn is_partly_read(whole: [u8], wanted: [u8], read: [u8], unread: [u8]) -> Bool {
  read.is_prefix_of(wanted)
    and quoted(wanted).size <= whole.size
    and unread == string_end(wanted[read.size..]) + whole[quoted(wanted).size..]
}

// Says that the closing quote or an escape comes next.
spec fn is_at_stop(left: [u8], unread: [u8]) -> Bool {
  if left.first() is some(byte) {
    needs_escape.has(byte) and unread.starts_with(escaped(byte)) and unread[0] == '\\'
  } else {
    unread.first() == '"'
  }
}

// Bytes that need no escape are written as they are.
proof fn plain_run(text: [u8], size: Int) {
  require 0 <= size <= text.size, every at in 0..size { not needs_escape.has(text[at]) }
  decreases size
  claim string_end(text) == text[..size] + string_end(text[size..])

  if size > 0 { plain_run(text[1..], size - 1) }
}

proof fn reads_run(whole: [u8], wanted: [u8], read: [u8], unread: [u8]) {
  require is_partly_read(whole, wanted, read, unread)

  spec size = unread.find_in_or_end(needs_escape)
  claim is_partly_read(whole, wanted, read + unread[..size], unread[size..])
  claim is_at_stop(wanted[read.size + size..], unread[size..])

  left = wanted[read.size..]
  run = left.find_in_or_end(needs_escape)
  plain_run(left, run)
  prove needs_escape.has(unread[run])
}

// Says that the input starts with this value, and that a number there wouldn't run on.
spec fn is_next(value: Value, input: [u8], levels: Int) -> Bool {
  value.is_within(levels)
    and input.starts_with(spelling(value))
    and if input.get(spelling(value).size) is some(next) {
      not number_characters.has(next)
    } else {
      true
    }
}

spec fn are_items_next(items: [Value], input: [u8], levels: Int) -> Bool {
  input.starts_with(items_from(items, 0)) and every item in items { item.is_within(levels) }
}

spec fn are_fields_next(fields: Map<Text, Value>, input: [u8], levels: Int) -> Bool {
  input.starts_with(fields_from(fields, 0))
    and every at in 0..fields.size { fields.value_at(at).is_within(levels) }
}

// Says that all of `text` before `rest` is characters that a number may have.
spec fn has_passed_number(text: [u8], rest: [u8]) -> Bool {
  rest.size <= text.size
    and rest == text[text.size - rest.size..]
    and every at in 0..text.size - rest.size { number_characters.has(text[at]) }
}
