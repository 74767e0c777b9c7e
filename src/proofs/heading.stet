// How a heading is spelled, for the proof that it reads back.
part of heading

spec fn step_bytes(step: Step) -> [u8] {
  match step {
    :field(name) => if is_plain_name(name) and not formula.could_run(name) {
      name.bytes
    } else {
      json.quoted(name)
    }
    :index(index) => signed_decimal(index)
    :key => key_mark.bytes
  }
}

spec fn steps_from(path: [Step], at: Int) -> [u8] {
  if 0 <= at < path.size {
    slash_before(at) + step_bytes(path[at]) + steps_from(path, at + 1)
  } else {
    []
  }
}

spec fn slash_before(at: Int) -> [u8] {
  if at > 0 { ['/'] } else { [] }
}

spec fn suffix(heading: Heading) -> [u8] {
  if heading.kind == usual_kind(heading.path) { [] } else { [':'] + heading.kind.name.bytes }
}

spec fn is_text_of(text: [u8], heading: Heading) -> Bool {
  heading.is_valid() and text == steps_from(heading.path, 0) + suffix(heading)
}

spec fn is_step_next(step: Step, input: [u8]) -> Bool {
  input.starts_with(step_bytes(step)) and input.get(step_bytes(step).size) is none | some('/' | ':')
}

// A column of numbers that has no suffix is headed by just its name, with no quotes.
proof fn amounts_are_plain(path: [Step]) {
  claim if usual_kind(path) == :number {
    path is [:field(name)] and steps_from(path, 0) == name.bytes
  }

  prove is_plain_name("amountAwarded")
  prove is_plain_name("amountAppliedFor")
  prove is_plain_name("amountDisbursed")
}
