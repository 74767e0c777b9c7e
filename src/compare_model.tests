// Tries `compare` on generated packages: against a slow, plain model of README.md's rules, and by
// making the changes that it lists.
import random { Rng }
import ./comparison { Side }
import ./difference { Difference }
import ./helpers { any_fields, any_package, any_value, grants_in, shuffled_sheets, side_from }
import ./json { Hop, Value }

// ## The model

fn has_only_objects(items: [Value]) -> Bool { items.all(item => item is :object(_)) }

fn label(item: Value) -> Text {
  :object(fields) = item else panic("an item is an object")
  match fields.get("id") {
    some(:text(id)) if id != "" => "[id {json.quote(id)}]"
    some(:number(id)) => "[id \"{id}\"]"
    else => "[no id]"
  }
}

fn written(value: Value) -> Text {
  match value {
    :list(items) => "[{items.map(written).join(",")}]"
    :object(fields) => {
      parts = fields.keys().sorted().map(name => "{json.quote(name)}:{written(fields[name])}")
      "\{{parts.join(",")}}"
    }
    else => value.compact()
  }
}

type Sorted {
  unchanged: Int,
  changed: List<(Value, Value)>,
  removed: List<Value>,
  added: List<Value>,
}

fn sort_out(was: [Value], now: [Value]) -> Sorted {
  var old_left = List<Value>(), new_left = copy now
  for item in was {
    match new_left.find_where(other => model_lines("", item, other).is_empty()) {
      some(at) => _ = new_left.remove(at)
      none => old_left.push(item)
    }
  }

  paired = old_left.map(label).filter(id => {
    old_left.count(item => label(item) == id) == 1
      and new_left.count(item => label(item) == id) == 1
  })

  Sorted {
    unchanged: was.size - old_left.size,
    changed: paired.map(id => (with_label(old_left, id), with_label(new_left, id))),
    removed: old_left.filter(item => not paired.has(label(item))),
    added: new_left.filter(item => not paired.has(label(item))),
  }
}

fn with_label(items: [Value], id: Str) -> Value { items.filter(item => label(item) == id)[0] }

fn model_lines(place: Str, was: Value, now: Value) -> List<Text> {
  if was is :object(before) and now is :object(after) {
    return Set.of(before.keys() + after.keys()).keys().flat_map(name => {
      is_quoted = name is "" | "0" | "#" | "a/0" | "a:json" | "@a" | "a\u{202e}"
      inner = "{place}/{if is_quoted { json.quote(name) } else { name }}"
      if not after.has(name) { return ["{inner}: removed {written(before[name])}"] }
      if not before.has(name) { return ["{inner}: added {written(after[name])}"] }

      model_lines(inner, before[name], after[name])
    })
  }

  if was is :list(before) and now is :list(after) and has_only_objects(before + after) {
    items = sort_out(before, after)
    return items.removed.map(item => "{place}{label(item)}: removed {written(item)}")
      + items.added.map(item => "{place}{label(item)}: added {written(item)}")
      + items.changed.flat_map(((one, other)) => model_lines("{place}{label(other)}", one, other))
  }

  if written(was) == written(now) { return [] }

  // This is all the damage that the drawn values can show.
  has_lost_zeros = (written(was), written(now)) is (`"01"` | "1.0", `"1"` | "1") | ("1.0", `"01"`)
  mark = if has_lost_zeros { " [zeros lost]" } else { "" }
  ["{place}: changed {written(was)} to {written(now)}{mark}"]
}

// These are all the codes in the drawn values that have to be escaped.
fn printed(line: Str) -> Text {
  line
    .replace("\u{7f}", `\u007f`)
    .replace("\u{9d}", `\u009d`)
    .replace("\u{202e}", `\u202e`)
    .replace("\u{2066}", `\u2066`)
}

fn model_output(was: Value, now: Value) -> Text {
  lines = model_lines("", was, now).map(line => printed("{line[1..]}\n")).sorted()
  if lines.is_empty() { return "no differences\n" }

  grants = sort_out(grants_in(was), grants_in(now))
  "{lines.join("")}{lines.size} difference{if lines.size > 1 { "s" } else { "" }}; "
    + "grants: {grants.added.size} added, {grants.removed.size} removed, "
    + "{grants.changed.size} changed, {grants.unchanged} unchanged\n"
}

// ## Drawing two sides

// Reorders all that may be reordered. `rate` is the chance of each kind of edit to each part.
fn edited(edit rng: Rng, value: Value, rate: F64) -> Value {
  if rng.chance(rate) { return any_value(edit rng, rng.below(2)) }

  match value {
    :object(fields) => :object(edited_fields(edit rng, fields, rate))
    :list(items) if has_only_objects(items) => :list(edited_items(edit rng, items, rate))
    :list(items) if rng.chance(rate) => :list(items.reversed())
    :list(items) if rng.chance(rate) => :list(items.map(item => edited(edit rng, item, 0.0)))
    else => value
  }
}

fn edited_fields(edit rng: Rng, fields: Map<Text, Value>, rate: F64) -> Map<Text, Value> {
  var kept = if rng.chance(rate) { any_fields(edit rng, 1) } else { Map<Text, Value>() }
  for name in rng.sample(fields.keys(), fields.size) {
    if not rng.chance(rate) { kept[name] = edited(edit rng, fields[name], rate) }
  }

  kept
}

fn edited_items(edit rng: Rng, items: [Value], rate: F64) -> List<Value> {
  var kept = List<Value>()
  for item in items {
    :object(fields) = item else panic("an item is an object")
    copies = if rng.chance(rate) { rng.below(3) } else { 1 }
    for _ in 0..copies { kept.push(:object(edited_fields(edit rng, fields, rate))) }
  }

  if rng.chance(rate) { kept.push(:object(any_fields(edit rng, 1))) }
  rng.shuffle(edit kept)
  kept
}

fn draw_sides(edit rng: Rng) -> (Value, Value) {
  was = any_package(edit rng)
  rate = [0.0, 0.02, 0.05, 0.2][rng.below(4)]
  :object(fields) = was else panic("a package is an object")
  var now = edited_fields(edit rng, fields, rate)
  now["grants"] = :list(edited_items(edit rng, grants_in(was), rate))
  (was, :object(now))
}

// ## Checking

// Returns the old value at `path`, once the listed changes have been made to it.
fn patched(value: Value, path: List<Hop>, found: [Difference], now: Value) -> Value? {
  var result_so_far: Value = match value {
    :object(fields) => :object(Map.of_pairs(fields.filter_map((name, inner) => {
      patched(inner, path + [:field(name)], found, now).map(kept => (name, kept))
    })))
    :list(items) => :list(List
      .filled_by(items.size, at => at)
      .filter_map(at => { patched(items[at], path + [:item(at)], found, now) }))
    else => value
  }

  for each in found.filter(each => each.paths.in_old == path) {
    new_value = now.at(each.paths.in_new) else panic("the new path leads somewhere")
    result_so_far = match (each.change, result_so_far, each.paths.in_new.last()) {
      (:removed, _, _) => return none
      (:changed, _, _) => new_value
      (:added, :list(items), _) => :list(items + [new_value])
      (:added, :object(fields), some(:field(name))) if not fields.has(name) =>
        :object(Map.of_pairs(fields.into_list() + [(name, new_value)]))
      else => panic("that can't be added here")
    }
  }

  result_so_far
}

// Returns what `compare` prints.
fn check(was: Value, now: Value) -> Text {
  outcome = comparison.of(Side(was), Side(now))
  expect outcome.text == model_output(was, now)
  expect outcome.differs == (outcome.text != "no differences\n")

  made = patched(was, [], difference.between(was, now), now) else panic("a package isn't removed")
  expect model_lines("", made, now) == []
  outcome.text
}

test "compare prints what the model does, and its changes turn OLD into NEW" (seed: u64) {
  var rng = random.new(seed)
  (was, now) = draw_sides(edit rng)
  _ = check(was, now)
  _ = check(now, was)
}

test "compare matches the model on many pairs, which have every kind of outcome" {
  set_time_limit(120s)
  var rng = random.new(1)
  outputs = List.filled_by(2_000, _ => {
    (was, now) = draw_sides(edit rng)
    if rng.chance(0.5) { check(was, now) } else { check(now, was) }
  })

  for part in ["no differences", ": changed", "]: added", "]: removed", "[no id]/", `"]/`] {
    expect outputs.count(output => output.contains(part)) >= 100
  }
}

test "JSON never differs from its own sheets, however they're sorted" (seed: u64) {
  var rng = random.new(seed)
  file = Side(any_package(edit rng))
  folder = side_from(shuffled_sheets(edit rng, file.package))
  expect comparison.of(file, folder).text == "no differences\n"
}
