// Column headings, which are paths into the JSON, such as `beneficiaryLocation/0/latitude:number`.
import scan
import ./cell { Kind }
import ./formula
import ./json
import ./standard

part proofs/heading

pub type Step =
  | field(Text)
  | index(Index)  // an item of a list
  | key           // `#`, which isn't in the JSON, and tells items apart where their ids can't

pub type Index = Int where it >= 0

pub data Heading { path: List<Step>, kind: Kind }

// Every sheet but the package's has paths that start inside a grant.
pub const path_to_grant: List<Step> = [:field(standard.grants), :index(0)]

const key_mark = "#"
const step_end = ascii_set("/:\"")

// Returns the kind of a column whose heading doesn't name one.
pub fn usual_kind(path: [Step]) -> Kind {
  // People's own sheets rely on these three names. A round trip wouldn't notice if they changed.
  claim result == match path {
    [:field("amountAwarded" | "amountAppliedFor" | "amountDisbursed")] => Kind.number
    else => Kind.text
  }

  if path is [:field(name)] and standard.amount_fields.has(name) { :number } else { :text }
}

// A heading reads back as the same path and type, whatever its fields are called.
pub proof fn reads_back(heading: Heading) {
  require heading.is_valid()
  claim parse(heading.text()) == heading
}

pub spec fn Heading.is_valid(self) -> Bool { 1 <= @path.size <= json.max_nesting }

// Says that a heading is spelled as that of a column of numbers.
pub spec fn is_for_numbers(text: Str) -> Bool {
  text.ends_with(":number") or text is "amountAwarded" | "amountAppliedFor" | "amountDisbursed"
}

pub fn Heading.text(self) -> Text {
  claim result.bytes == steps_from(@path, 0) + suffix(self)
  claim not formula.could_run(result)
  claim if @kind == :number { is_for_numbers(result) }

  var path = ""
  for at, step in @path {
    invariant path.bytes + steps_from(@path, at) == steps_from(@path, 0)

    if at > 0 { path.push('/') }
    path.add(step.text())
  }

  proof amounts_are_plain(@path)
  if @kind == usual_kind(@path) { path } else { "{path}:{@kind.name}" }
}

pub fn Step.text(self) -> Text {
  claim result.bytes == step_bytes(self)

  match self {
    :field(name) => if is_plain_name(name) and not formula.is_risky(name) {
      name
    } else {
      json.quote(name)
    }
    :index(index) => "{index}"
    :key => key_mark
  }
}

// Returns whether a field's name can be read from a heading without quotes.
fn is_plain_name(name: Str) -> Bool {
  not name.bytes.all(byte => byte.is_digit())
    and name != key_mark
    and name == name.trim()
    and name.find_in(step_end) is none
    and not name.has_controls()
}

pub fn parse(text: Str) -> Heading {
  claim every wanted: Heading {
    if is_text_of(text, wanted) { succeeds and result == wanted }
  }

  var input = scan.new(text), path = List<Step>()
  loop {
    invariant every wanted: Heading {
      if is_text_of(text, wanted) {
        path.size < wanted.path.size
          and path.is_prefix_of(wanted.path)
          and slash_before(path.size) + input.rest.bytes
            == steps_from(wanted.path, path.size) + suffix(wanted)
      }
    }

    prove every wanted: Heading {
      if is_text_of(text, wanted) { is_step_next(wanted.path[path.size], input.rest) }
    }

    path.push(read_step(edit input))
    if not input.eat("/") { break }
  }

  prove every wanted: Heading {
    if is_text_of(text, wanted) { path == wanted.path and input.rest.bytes == suffix(wanted) }
  }

  if path.size > json.max_nesting {
    fail input.error("it has more than {json.max_nesting} parts")
  }

  if input.is_at_end() { return Heading { kind: usual_kind(path), path } }
  if not input.eat(":") { fail input.error("quotes have to go around a whole name") }

  kind = Kind.from_name(input.rest)
    else fail input.error("the type after : has to be text, number, boolean or json")
  Heading { path, kind }
}

fn read_step(edit input: scan.Scanner) -> Step {
  claim every wanted: Step {
    if is_step_next(wanted, old input.rest) {
      succeeds
        and result == wanted
        and (old input.rest).bytes == step_bytes(wanted) + input.rest.bytes
    }
  }

  spec whole = input.rest.bytes
  if input.peek_byte() == '"' { return :field(json.read_string(edit input)) }

  word = input.eat_until_one_of(step_end)
  prove every wanted: Step {
    if is_step_next(wanted, whole) { word.bytes == step_bytes(wanted) }
  }

  if word == key_mark { return :key }
  if is_plain_name(word) { return :field(word) }
  if word.is_empty() { fail input.error("a name is missing") }
  if word.bytes.all(byte => byte.is_digit()) {
    return :index(word.to_int() else fail input.error("the item's number is too large"))
  }

  fail input.error("a name has stray spaces or control characters")
}
