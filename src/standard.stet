// The little that this program knows of the 360Giving Data Standard. Any other field is carried
// along as it's found.
import ./cell
import ./json { Value }

// The list of grants, at the top of the JSON.
pub const grants = "grants"

// The field that identifies a grant, or an item of any other list.
pub const identifier = "id"

// The columns that the main sheet starts with.
pub const core_fields: List<Text> = [
  identifier,
  "title",
  "description",
  "amountAwarded",
  "currency",
  "awardDate",
]

// The fields of a grant that are numbers unless their heading says otherwise.
pub const amount_fields: List<Text> = ["amountAwarded", "amountAppliedFor", "amountDisbursed"]

// The top of the JSON. Its `fields` include its `grants`, which are all objects.
pub data Package { fields: read Map<Text, Value>, grants: [Value] }

pub type NotGrants = no_list | not_an_object(position: Int)

NotGrants is Shown {
  fn text(self) -> Text {
    match self {
      :no_list => "expected an object with a list of grants, as in \{\"grants\": []}"
      :not_an_object(position) => "grant {position} isn't an object"
    }
  }
}

// Fails unless a value is an object with a list of grants.
pub fn as_package(value: Value) -> Package {
  :object(fields) = value else fail NotGrants.no_list
  some(:list(items)) = fields.get(grants) else fail NotGrants.no_list
  if items.find_where(grant => grant is not :object(_)) is some(index) {
    fail NotGrants.not_an_object(index + 1)
  }

  Package { fields, grants: items }
}

// An item's `id`. Items are told apart by its `name`, so `7` and `"7"` are the same id.
pub data Id { name: Text, value: read Value }

// Returns an item's id, if it has one that rows can join by.
pub fn id_of(item: Value) -> Id? {
  :object(fields) = item else return none
  value = try fields.get(identifier)
  Id { name: try cell.as_identifier(value), value }
}
