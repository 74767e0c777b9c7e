// The little that this program knows of the 360Giving Data Standard. Any other field is carried
// along as it's found.

// The list of grants, at the top of the JSON.
pub const grants = "grants"

// The field that identifies a grant, or an item of any other list.
pub const identifier = "id"

// The columns that the main sheet starts with.
pub const core_fields: List<Text> = [
  identifier,
  "title",
  "description",
  "amountAwarded",
  "currency",
  "awardDate",
]

// The fields of a grant that are numbers unless their heading says otherwise.
pub const amount_fields: List<Text> = ["amountAwarded", "amountAppliedFor", "amountDisbursed"]
