// What each cell says about each place in the JSON. Statements are only ever added, and nothing is
// judged until they're all in, so the order of the rows can't decide a parent or a value.
import ./json { Value }

part proofs/ledger

// A cell's position. Each part counts from 0, and the headings are row 0.
pub data Source { sheet: Int, row: Int, column: Int }

pub fn Source.line(self) -> (Int, Int) { (@sheet, @row) }

// What tells an item from the others in its list.
pub type Identity =
  | named(id: Text, key: Text)  // at least one of these isn't blank
  | unnamed(Source)             // no other row can name it, so it's known by its own first cell

pub type Link = field(Text) | item(Identity)

// A place's position in the ledger.
pub type Place = Int

// `parent` is none for a field at the top of the JSON.
pub data Address { parent: Place?, link: Link }

// A cell either gives a place its value, or is inside it and so says what shape it has. A value is
// kept as compact JSON, with its type, all of its digits and its own order of fields.
pub type Content = value(Text) | object | list

fn Content.agrees_with(self, other: Content) -> Bool {
  claim result == (self == other or are_equal_values(self, other))

  if self == other { return true }

  (:value(text), :value(other_text)) = (self, other) else return false
  json.parse(text).equals(json.parse(other_text)) catch _ {
    panic("a recorded value is valid JSON")
  }
}

pub data Statement {
  source: Source,
  content: Content,
  only_names: Bool = false,  // the row names this place, and another has to create it
}

// What a sheet does for the items in its rows.
pub type Role =
  | home(steps_out: Size)  // it's named after their list, or after one this far outside it
  | creates                // it isn't, but it creates them, since their list has no home
  | names                  // it only names them, and another sheet has to create them

// The lower this is, the more say a sheet has in a list's order.
fn Role.standing(self) -> Int {
  match self {
    :home(steps_out) => -steps_out
    :creates => 1
    :names => 2
  }
}

// Says that a row has an item. `cell` gives the item's id, or else is its first.
pub data Mention { place: Place, role: Role, cell: Source }

pub type Ledger {
  pub readonly places: Map<Address, List<Statement>>,
  pub readonly mentions: List<Mention> = [],  // in the order that they were read
}
  claim every _, statements in @places { not statements.is_empty() }
  claim every place in 0..@places.size { has_room_for(@places, @places.key_at(place), place) }

// Says that an address's parent is a place before `end`, and that some cell gives it the right
// shape. So a value with something inside it is always a conflict.
pub spec fn has_room_for(
  places: Map<Address, List<Statement>>,
  address: Address,
  end: Int,
) -> Bool {
  if address.parent is some(parent) {
    shape: Content = if address.link is :item(_) { :list } else { :object }
    has_shape(places, parent, shape) and parent < end
  }
}

pub spec fn has_shape(places: Map<Address, List<Statement>>, place: Place, shape: Content) -> Bool {
  0 <= place < places.size and places.value_at(place).any(statement => statement.content == shape)
}

pub fn Ledger.new() -> Ledger { Ledger { places: Map() } }

pub spec fn Ledger.has(self, statement: Statement) -> Bool {
  any place in 0..@places.size { @places.value_at(place).has(statement) }
}

pub spec fn Ledger.keeps_shapes(self, earlier: Ledger) -> Bool {
  every place: Place {
    every shape: Content {
      if has_shape(earlier.places, place, shape) { has_shape(@places, place, shape) }
    }
  }
}

pub fn Ledger.record(edit self, address: Address, statement: Statement) -> Place {
  proved require has_room_for(@places, address, @places.size)

  // An address leads to its own place, whenever it's given.
  claim 0 <= result < @places.size and @places.key_at(result) == address
  claim @places.size >= old @places.size
  claim every place in 0..old @places.size { @places.key_at(place) == (old @places).key_at(place) }

  // The statement is added to those about its place, and nothing is overwritten.
  claim identical(@places[address], ((old @places).get(address) else []) + [statement])
  claim every other: Address {
    other == address or identical(@places.get(other), (old @places).get(other))
  }

  claim every other: Statement { @has(other) == ((old self).has(other) or other == statement) }

  claim has_shape(@places, result, statement.content) and @keeps_shapes(old self)
  claim @mentions == old @mentions and @keeps_mentioned(old self, address, statement.source.line())

  if @places.position(address) is some(place) {
    @places.value_at(place).push(statement)
    return place
  }

  @places[address] = [statement]
  @places.size - 1
}

// Notes that a row has an item, which decides where the item goes in its list. It has no place if
// its only cell was refused.
pub fn Ledger.mention(edit self, item: Address, role: Role, cell: Source) {
  claim identical(@places, old @places)
  claim if (old self).is_read_up_to(cell.line()) { @is_read_up_to(cell.line()) }
  claim every address: Address {
    every line: (Int, Int) {
      if @is_unmentioned(address, line) {
        (old self).is_unmentioned(address, line) and not (address == item and line == cell.line())
      }
    }
  }

  if @places.position(item) is some(place) { @mentions.push(Mention { place, role, cell }) }
}

// Says that the mentions are in the order of their sheets and rows, and none is past this line.
pub spec fn Ledger.is_read_up_to(self, line: (Int, Int)) -> Bool {
  every turn, each in @mentions {
    each.cell.line() <= line
      and every earlier in 0..turn { @mentions[earlier].cell.line() <= each.cell.line() }
  }
}

// Says that every row that has a statement about an item also has a mention of it.
pub spec fn Ledger.has_all_mentions(self) -> Bool {
  every address: Address {
    every line: (Int, Int) { not @is_unmentioned(address, line) }
  }
}

pub spec fn Ledger.is_unmentioned(self, item: Address, line: (Int, Int)) -> Bool {
  item.link is :item(_)
    and @places.position(item) is some(place)
    and (any statement in @places.value_at(place) { statement.source.line() == line })
    and not any each in @mentions { each.place == place and each.cell.line() == line }
}

pub fn Ledger.statements(self, place: Place) -> [Statement] { @places.value_at(place) }

// Returns the places that cells disagree about.
pub fn Ledger.conflicts(self) -> List<Place> {
  claim every place in 0..@places.size { result.has(place) == not all_agree(@statements(place)) }

  @places_where(
    statements => statements.any(each => not each.content.agrees_with(statements[0].content))
  )
}

pub spec fn all_agree(statements: [Statement]) -> Bool {
  every each in statements {
    each.content == statements[0].content or are_equal_values(each.content, statements[0].content)
  }
}

spec fn are_equal_values(one: Content, other: Content) -> Bool {
  other is :value(text) and json.parse(text) returns value and gives(one, value)
}

spec fn gives(content: Content, value: Value) -> Bool {
  content is :value(text) and json.parse(text) returns parsed and parsed.equals(value)
}

// Returns the places that rows name as their parent, but that no row creates. One that's inside
// another comes after it.
pub fn Ledger.missing_parents(self) -> List<Place> {
  claim every place in 0..@places.size { result.has(place) == not is_created(@statements(place)) }

  @places_where(statements => statements.all(each => each.only_names))
}

pub spec fn is_created(statements: [Statement]) -> Bool {
  any statement in statements { not statement.only_names }
}

// Returns the mentions of an id with no `#`, where its list has an item with that id and a `#`.
pub fn Ledger.missing_keys(self) -> List<Mention> {
  claim every each: Mention {
    result.has(each) == (@mentions.has(each) and @lacks_key(each.place))
  }

  var lacking = Set<Place>()
  for twin in 0..@places.size {
    invariant every place: Place {
      lacking.has(place) == any done in 0..twin { @is_keyed_twin(done, place) }
    }

    if @keyless_twin_of(twin) is some(place) { lacking.add(place) }
  }

  @mentions.filter(each => lacking.has(each.place))
}

fn Ledger.keyless_twin_of(self, place: Place) -> Place? {
  claim every other: Place { (result == other) == @is_keyed_twin(place, other) }

  Address { parent, link: :item(:named(id, key)) } = @places.key_at(place) else return none
  if key.is_empty() or @statements(place).all(each => each.only_names) { return none }

  @places.position(Address { parent, link: :item(:named(id, "")) })
}

pub spec fn Ledger.lacks_key(self, place: Place) -> Bool {
  any twin in 0..@places.size { @is_keyed_twin(twin, place) }
}

// Says that `twin` is created with a `#`, and that `place` is its id alone, in the same list.
spec fn Ledger.is_keyed_twin(self, twin: Place, place: Place) -> Bool {
  0 <= twin < @places.size
    and 0 <= place < @places.size
    and @places.key_at(twin).parent == @places.key_at(place).parent
    and @places.key_at(twin).link is :item(:named(id, key))
    and @places.key_at(place).link == :item(:named(id, ""))
    and not key.is_empty()
    and is_created(@places.value_at(twin))
}

// Nothing is in conflict, and no parent or `#` is missing.
pub spec fn Ledger.is_sound(self) -> Bool {
  (every each in @mentions { not @lacks_key(each.place) }) and every place in 0..@places.size {
    all_agree(@places.value_at(place)) and is_created(@places.value_at(place))
  }
}

fn Ledger.places_where(self, is_wanted: fn([Statement]) -> Bool) -> List<Place> {
  var found = List<Place>()
  for place in 0..@places.size {
    if is_wanted(@statements(place)) { found.push(place) }
  }

  found
}

// Returns each item's first mention in its best role. Fields have none.
fn Ledger.ranks(self) -> List<(Int, Int)> {
  claim @are_ranks(result, @mentions.size)

  var ranks = List.filled(@places.size, (Int.max_value(), 0))
  for turn, each in @mentions {
    ranks[each.place] = min(ranks[each.place], (each.role.standing(), turn))
  }

  ranks
}

// Returns the places inside each place. Items are in order of rank, and fields as they were read.
pub fn Ledger.children(self) -> List<List<Place>> {
  claim @are_all_children(result)
  claim every places in result { @are_in_order(places) }

  var children = List.filled(@places.size, List<Place>())
  for place in 0..@places.size {
    invariant every parent in 0..@places.size { @are_children(children[parent], parent, place) }

    if @places.key_at(place).parent is some(parent) { children[parent].push(place) }
  }

  ranks = @ranks()
  children.map(places => places.sorted_by(place => ranks[place]))
}

// Returns the fields at the top of the JSON.
pub fn Ledger.assemble(self) -> Map<Text, Value> {
  // No version is ever chosen over another, and no parent is made up.
  proved require @is_sound()

  // Every cell's value is in the JSON, at its own place, and a list's places are in order.
  claim @is_all_in(result) and @has_lists_in_order()

  var top = List<Place>()
  for place in 0..@places.size {
    invariant @are_children(top, none, place)

    if @places.key_at(place).parent is none { top.push(place) }
  }

  fields = @fields_at(top, @children())

  // The fields at the top are right, and so, by induction, is every place inside them.
  prove every place in 0..@places.size {
    @look_up(fields, place) is some(found) and @shows(found, place)
  }

  fields
}

// Says that the JSON with these fields at its `top` has each statement's value at its place, with
// the first one's order of fields.
pub spec fn Ledger.is_all_in(self, top: Map<Text, Value>) -> Bool {
  every place in 0..@places.size {
    every statement in @places.value_at(place) {
      if statement.content is :value(text) {
        @look_up(top, place) is some(found)
          and (is_spelled(found, text) or gives(statement.content, found))
          and @places.value_at(place)[0].content is :value(first)
          and is_spelled(found, first)
      }
    }
  }
}

// Returns what the JSON has at a place, by following its address down from the `top`.
pub spec fn Ledger.look_up(self, top: Map<Text, Value>, place: Int) -> Value? {
  decreases max(place, 0)

  if not 0 <= place < @places.size { return none }

  address = @places.key_at(place)
  parent = address.parent
    else return if address.link is :field(name) { top.get(name) } else { none }
  if not 0 <= parent < place { return none }

  match (try @look_up(top, parent), address.link) {
    (:object(fields), :field(name)) => fields.get(name)
    (:list(items), :item(_)) => items.get(try @position_in(parent, place))
    else => none
  }
}

pub spec fn is_spelled(value: Value, text: Str) -> Bool {
  json.parse(text) returns parsed and identical(parsed, value)
}

// Returns how many of the places before `end` have this parent.
spec fn Ledger.count_children(self, parent: Place?, end: Int) -> Int {
  decreases max(end, 0)
  claim result >= 0

  if not 0 < end <= @places.size { return 0 }

  @count_children(parent, end - 1) + if @places.key_at(end - 1).parent == parent { 1 } else { 0 }
}

spec fn Ledger.position_in(self, list: Place, item: Place) -> Int? {
  (try @children().get(list)).find(item)
}

// Says that the positions where `look_up` finds each list's items are in the right order.
pub spec fn Ledger.has_lists_in_order(self) -> Bool {
  every list in 0..@places.size {
    every one: Place {
      every other: Place {
        if @position_in(list, one) is some(at)
            and @position_in(list, other) is some(later)
            and at < later {
          @goes_before(one, other)
        }
      }
    }
  }
}

// Says that no mention of the `other` item has as much say as the best of this `one`'s.
spec fn Ledger.goes_before(self, one: Place, other: Place) -> Bool {
  every its_turn, rival in @mentions {
    if rival.place == other {
      any turn, own in @mentions {
        own.place == one
          and (has_more_say(own.role, rival.role) or (own.role == rival.role and turn < its_turn))
      }
    }
  }
}

// A list's homes decide its order, from the outermost. With none, the sheets that create items do.
spec fn has_more_say(role: Role, other: Role) -> Bool {
  match (role, other) {
    (:home(steps_out), :home(other_steps_out)) => steps_out > other_steps_out
    (:home(_), _) | (:creates, :names) => true
    else => false
  }
}

fn Ledger.fields_at(self, places: [Place], children: [List<Place>]) -> Map<Text, Value> {
  proved require identical(children, @children())
  proved require every one in places { 0 <= one < @places.size }
  proved require every one in places {
    every other in places { @places.key_at(one).parent == @places.key_at(other).parent }
  }

  claim every place in places { @has_field_for(result, place) }

  var fields = Map<Text, Value>()
  for place in places {
    :field(name) = @places.key_at(place).link else panic("an object has only fields")
    fields[name] = @value_at(place, children)
  }

  fields
}

fn Ledger.value_at(self, place: Place, children: [List<Place>]) -> Value {
  proved require identical(children, @children())
  claim @shows(result, place)

  match @statements(place)[0].content {
    :value(text) => json.parse(text) catch _ { panic("a recorded value is valid JSON") }
    :object => :object(@fields_at(children[place], children))
    :list => :list(@items_at(children[place], children))
  }
}

fn Ledger.items_at(self, places: [Place], children: [List<Place>]) -> List<Value> {
  proved require identical(children, @children())
  claim result.size == places.size and every at, item in result { @shows(item, places[at]) }

  var items = List<Value>()
  for place in places { items.push(@value_at(place, children)) }

  items
}
