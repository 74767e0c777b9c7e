// What each cell says about each place in the JSON. Statements are only ever added, and nothing is
// judged until they're all in, so the order of the rows can't decide a parent or a value.
import ./json { Value }

// A cell's position. Each part counts from 0, and the headings are row 0.
pub data Source { sheet: Int, row: Int, column: Int }

// What tells an item from the others in its list.
pub type Identity =
  | named(id: Text, key: Text)  // at least one of these isn't blank
  | unnamed(Source)             // no other row can name it, so it's known by its own first cell

pub type Link = field(Text) | item(Identity)

// A place's position in the ledger.
pub type Place = Int

// `parent` is none for a field at the top of the JSON.
pub data Address { parent: Place?, link: Link }

// A cell either gives a place its value, or is inside it and so says what shape it has. A value is
// kept as compact JSON, so two are equal only if their types and all of their digits are.
pub type Content = value(Text) | object | list

pub data Statement {
  source: Source,
  content: Content,
  is_reference: Bool = false,  // the row only names this place as its parent, and doesn't create it
}

pub type Ledger { pub readonly places: Map<Address, List<Statement>> }
  claim every _, statements in @places { not statements.is_empty() }

pub fn Ledger.new() -> Ledger { Ledger { places: Map() } }

pub spec fn Ledger.has(self, statement: Statement) -> Bool {
  any place in 0..@places.size { @places.value_at(place).has(statement) }
}

pub fn Ledger.record(edit self, address: Address, statement: Statement) -> Place {
  // An address leads to its own place, whenever it's given.
  claim 0 <= result < @places.size and @places.key_at(result) == address
  claim @places.size >= old @places.size
  claim every place in 0..old @places.size { @places.key_at(place) == (old @places).key_at(place) }

  // The statement is added to those about its place, and nothing is overwritten.
  claim identical(@places[address], ((old @places).get(address) else []) + [statement])
  claim every other: Address {
    other == address or identical(@places.get(other), (old @places).get(other))
  }

  claim every any_statement: Statement {
    @has(any_statement) == ((old self).has(any_statement) or any_statement == statement)
  }

  if @places.position(address) is some(place) {
    @places.value_at(place).push(statement)
    return place
  }

  @places[address] = [statement]
  @places.size - 1
}

pub fn Ledger.statements(self, place: Place) -> [Statement] { @places.value_at(place) }

// Returns the places that cells disagree about.
pub fn Ledger.conflicts(self) -> List<Place> {
  claim every place in 0..@places.size { result.has(place) == not all_agree(@statements(place)) }

  @places_where(statements => statements.any(each => each.content != statements[0].content))
}

pub spec fn all_agree(statements: [Statement]) -> Bool {
  every one in statements {
    every other in statements { one.content == other.content }
  }
}

// Returns the places that rows name as their parent, but that no row creates. One that's inside
// another comes after it.
pub fn Ledger.missing_parents(self) -> List<Place> {
  claim every place in 0..@places.size { result.has(place) == not is_created(@statements(place)) }

  @places_where(statements => statements.all(each => each.is_reference))
}

pub spec fn is_created(statements: [Statement]) -> Bool {
  any statement in statements { not statement.is_reference }
}

// Nothing is in conflict, and no parent is missing.
pub spec fn Ledger.is_sound(self) -> Bool {
  every place in 0..@places.size {
    all_agree(@statements(place)) and is_created(@statements(place))
  }
}

fn Ledger.places_where(self, is_wanted: fn([Statement]) -> Bool) -> List<Place> {
  var found = List<Place>()
  for place in 0..@places.size {
    if is_wanted(@statements(place)) { found.push(place) }
  }

  found
}

// Returns the fields at the top of the JSON. Fields and items are in the order of their first
// mention.
pub fn Ledger.assemble(self) -> Map<Text, Value> {
  // No version is ever chosen over another, and no parent is made up.
  proved require @is_sound()

  var top = List<Place>(), children = List.filled(@places.size, List<Place>())
  for place in 0..@places.size {
    match @places.key_at(place).parent {
      some(parent) => children[parent].push(place)
      none => top.push(place)
    }
  }

  @fields_at(top, children)
}

fn Ledger.fields_at(self, places: [Place], children: [List<Place>]) -> Map<Text, Value> {
  Map.of(places, place => {
    :field(name) = @places.key_at(place).link else panic("an object has only fields")
    (copy name, @value_at(place, children))
  })
}

fn Ledger.value_at(self, place: Place, children: [List<Place>]) -> Value {
  match @statements(place)[0].content {
    :value(text) => json.parse(text) catch _ { panic("a recorded value is valid JSON") }
    :object => :object(@fields_at(children[place], children))
    :list => :list(children[place].map(child => @value_at(child, children)))
  }
}
