// How one JSON value is kept in one cell. A blank cell means that there's no value, and a column's
// heading gives the type of its cells, so nothing is guessed from how a cell looks.
import ./formula
import ./json { Value }

pub table Kind | expected: Str {
  text         | "text"
  number       | "a number such as 1500.50, with no symbols, commas or leading zeros"
  boolean      | "true or false"
  json         | "valid JSON"
}

// Returns whether every `id` of this kind identifies its item. One such as null is only a value.
pub fn Kind.can_identify(self) -> Bool { self is :text | :number }

// Returns the kind of column that a value goes in, and what its cell holds.
pub fn encode(value: Value) -> (Kind, Text) {
  // A blank cell would mean that there's no value.
  claim not result.1.is_empty()

  // Text that starts with a risky character gets an apostrophe, and a number gets none.
  claim if value is :text(text) and formula.could_run(text) {
    result.0 == :text and result.1.bytes == ['\''] + text.bytes
  }

  claim if value is :number(number) { result.0 == :number and result.1 == number }
  claim is_safe(result.0, result.1)

  match value {
    // Text that seems to have a mark already would lose its own apostrophe in a text cell.
    :text(text) if not text.is_empty() and not formula.has_mark(text) =>
      (:text, formula.marked(text))
    :number(number) => (:number, number)
    :boolean(is_true) => (:boolean, "{is_true}")
    :text(_) | :null | :list(_) | :object(_) => (:json, value.compact())
  }
}

// Says that a cell doesn't start with a risky character, unless it's a number and is typed as one.
pub spec fn is_safe(kind: Kind, text: Str) -> Bool {
  not formula.could_run(text) or (kind == :number and json.is_number(text))
}

// Why a filled cell gives no value.
pub type Refusal = wrong_type(Kind) | too_deep

pub fn Refusal.message(self, text: Str) -> Text {
  match self {
    :wrong_type(kind) => "expected {kind.expected}, but found {json.quote(text)}"
    :too_deep => "this cell would nest the JSON more than {json.max_nesting} deep"
  }
}

// Returns the value in a cell that isn't blank, or fails with a Refusal.
pub fn decode(kind: Kind, text: Str) -> Value {
  // Text and numbers are taken exactly as they're written, but for an apostrophe that starts a text
  // cell and has a risky character next.
  spec is_marked = text.bytes.first() == '\'' and formula.could_run(text.bytes[1..])
  claim if kind == :text {
    succeeds
      and result is :text(found)
      and found.bytes == if is_marked { text.bytes[1..] } else { text.bytes }
  }

  claim if kind == :number and succeeds { result == Value.number(text) }

  match kind {
    :text => Value.text(formula.unmarked(text))
    :number => if json.is_number(text) { Value.number(text) } else { fail Refusal.wrong_type(kind) }

    // Spreadsheets rewrite true and false in capitals.
    :boolean => match text.lower_ascii() {
      "true" => Value.boolean(true)
      "false" => Value.boolean(false)
      else => fail Refusal.wrong_type(kind)
    }
    :json => json.parse(text) catch e {
      fail if e.is_too_deep { Refusal.too_deep } else { Refusal.wrong_type(kind) }
    }
  }
}

// Returns a cell's text without its mark. Only a text cell can have one.
pub fn unmarked(kind: Kind, text: Str) -> Str {
  if kind == :text { formula.unmarked(text) } else { text }
}

// Returns what a filled cell in an `id` column calls its item. A `:json` cell goes by its value, so
// `"G1"` there is the same as `G1` in a column of text.
pub fn identifier(kind: Kind, text: Str) -> Text? {
  // It goes by the cell's value, so rows join with or without an apostrophe.
  claim if not text.is_empty() and decode(kind, text) returns id { result == as_identifier(id) }

  if kind.can_identify() { return "{unmarked(kind, text)}" }

  as_identifier(decode(kind, text) catch _ { return none })
}

// Returns what an item is called if its `id` has this value.
pub fn as_identifier(id: Value) -> Text? {
  match id {
    :text(text) if not text.is_empty() => text
    :number(number) => number
    else => none
  }
}

// Any value reads back from its cell just as it was. Deeper ones are refused when JSON is read.
pub proof fn reads_back(value: Value) {
  require value.is_within(json.max_nesting)

  written = encode(value)
  claim decode(written.0, written.1) returns found and identical(found, value)
}
