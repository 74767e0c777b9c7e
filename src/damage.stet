// Recognizes the changes that a spreadsheet makes without being asked.
import scan
import ./json { Value }

pub table Damage | mark: Str {
  zeros_lost     | "zeros lost"
  digits_lost    | "digits lost"
  date_rewritten | "date rewritten"
}

const digits = ascii_set("0123456789")
const long_number_size = 12  // Spreadsheets show a number of this many digits as 1.23457E+11.

// Returns the first kind of damage that a change looks like.
pub fn in_change(old_value: Value, new_value: Value) -> Damage? {
  was = try text_of(old_value)
  now = try text_of(new_value)
  if now.size < was.size and decimal(was) is some(number) and decimal(now) == number {
    :zeros_lost
  } else if was.size >= long_number_size and is_digits(was) and now.contains("E+") {
    :digits_lost
  } else if starts_with_iso_date(was) and starts_with_slashed_date(now) {
    :date_rewritten
  } else {
    none
  }
}

fn text_of(value: Value) -> Str? {
  match value {
    :text(text) => text[..]
    :number(number) => number[..]
    else => none
  }
}

fn is_digits(text: Str) -> Bool {
  not text.is_empty() and text.bytes.all(byte => byte.is_digit())
}

// A number of any length, without the zeros or the sign that make no difference to it.
type Exact { is_negative: Bool, whole: Str, fraction: Str }

fn decimal(text: Str) -> Exact? {
  (before_point, after_point) = text.trim_prefix("-").cut('.')
  var whole = before_point, fraction = after_point else "0"
  if not is_digits(whole) or not is_digits(fraction) { return none }

  while whole.strip_prefix("0") is some(rest) { whole = rest }
  while fraction.strip_suffix("0") is some(rest) { fraction = rest }

  is_zero = whole.is_empty() and fraction.is_empty()
  Exact { is_negative: text.starts_with("-") and not is_zero, whole, fraction }
}

fn starts_with_iso_date(text: Str) -> Bool {
  shape = "2026-03-01"
  text.size >= shape.size and every at in 0..shape.size {
    if shape[at] == '-' { text[at] == '-' } else { text[at].is_digit() }
  }
}

fn starts_with_slashed_date(text: Str) -> Bool {
  var input = scan.new(text)
  for _ in 0..2 {
    if input.eat_while(digits).is_empty() or not input.eat("/") { return false }
  }

  not input.eat_while(digits).is_empty()
}
