// Puts places, values and files' names into words, for reports and for `compare`.
import ./heading { Step }
import ./json { Value }

// A report is `plain`. The lines of `compare` are `escaped`: they give each code that could hide or
// disguise a line as a JSON escape, and any name that has one goes in quotes.
pub type Style = plain | escaped

// A step on the way to a place. An item's id or its `#` is blank if it has none.
pub type Part = field(Text) | item(id: Text, key: Text)

// Returns a place such as grants[id "G1"]/recipientOrganization[id "R1"]/name.
pub fn Style.place(self, parts: [Part]) -> Text {
  var text = ""
  for depth, part in parts {
    match part {
      :field(name) => {
        if depth > 0 { text.push('/') }
        text.add(@field_name(name))
      }
      :item(id, key) => text.add("[{@item_name(id, key)}]")
    }
  }

  text
}

fn Style.field_name(self, name: Str) -> Text {
  if @needs_escapes(name) { @quote(name) } else { Step.field(name).text() }
}

fn Style.item_name(self, id: Str, key: Str) -> Text {
  match (id, key) {
    ("", "") => "no id"
    (_, "") => "id {@quote(id)}"
    ("", _) => "# {@quote(key)}"
    else => "id {@quote(id)}, # {@quote(key)}"
  }
}

// In either style, a control character in a file's name mustn't add a line or hide one.
pub fn Style.file_name(self, name: Str) -> Text {
  if name.has_controls() or @needs_escapes(name) { @quote(name) } else { name }
}

pub fn Style.value(self, value: Value) -> Text { @with_escapes(value.compact()) }

fn Style.quote(self, text: Str) -> Text { @with_escapes(json.quote(text)) }

// In JSON, such codes can only be inside strings, where an escape means the same.
fn Style.with_escapes(self, take json_text: Text) -> Text {
  if not @needs_escapes(json_text) { return json_text }

  var shown = ""
  for c in json_text.chars {
    if can_mislead(c) { shown.add("\\u{Int(c).hex(4)}") } else { shown.push_char(c) }
  }

  shown
}

fn Style.needs_escapes(self, text: Str) -> Bool { self == :escaped and text.chars.any(can_mislead) }

// Returns whether a character could hide or disguise a line, though JSON doesn't have to escape it.
fn can_mislead(c: Char) -> Bool {
  Int(c) is 0x7f..=0x9f | 0x61c | 0x200e | 0x200f | 0x2028..=0x202e | 0x2066..=0x2069
}
