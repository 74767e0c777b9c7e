// The little that this program knows of the 360Giving Data Standard. Any other field is carried
// along as it's found.
import ./cell
import ./json { Value }

// The list of grants, at the top of the JSON.
pub const grants = "grants"

// The field that identifies a grant, or an item of any other list.
pub const identifier = "id"

// The columns that the main sheet starts with.
pub const core_fields: List<Text> = [
  identifier,
  "title",
  "description",
  "amountAwarded",
  "currency",
  "awardDate",
]

// The fields of a grant that are numbers unless their heading says otherwise.
pub const amount_fields: List<Text> = ["amountAwarded", "amountAppliedFor", "amountDisbursed"]

// An item's `id`. Items are told apart by its `name`, so `7` and `"7"` are the same id.
pub data Id { name: Text, value: read Value }

// Returns an item's id, if it has one that rows can join by.
pub fn id_of(item: Value) -> Id? {
  :object(fields) = item else return none
  value = try fields.get(identifier)
  Id { name: try cell.as_identifier(value), value }
}
