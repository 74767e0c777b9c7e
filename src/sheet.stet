// A CSV file in the folder, and how those are named.
import ./heading { Step }
import ./standard

pub data Sheet { name: Text, contents: List<u8> }

pub const main_name = "grants.csv"

// The sheet for whatever the JSON has beside its grants.
pub const package_name = "package.csv"

const extension = ".csv"
const spreadsheet_extensions: List<Text> = [".xlsx", ".xlsm", ".xls", ".ods", ".numbers", ".tsv"]
const max_stem_size = 200  // File systems allow 255 bytes, and a name may still need a number.

// Returns whether a file is a sheet, and not a note or a spreadsheet's lock file.
pub fn is_sheet_name(name: Str) -> Bool {
  // A sheet that's wrongly ignored is lost in silence, so this spells out every reason for it.
  claim result == (has_csv_ending(name.bytes) and name.bytes is not ['.', ..] | ['~', '$', ..])

  name.lower_ascii().ends_with(extension) and not is_hidden_or_lock(name)
}

spec fn has_csv_ending(name: [u8]) -> Bool {
  name.size >= 4 and name[name.size - 4..] is ['.', 'c' | 'C', 's' | 'S', 'v' | 'V']
}

// Returns whether a file isn't a sheet, but may have edits that were meant for one.
pub fn is_spreadsheet_name(name: Str) -> Bool {
  spreadsheet_extensions.any(ending => name.lower_ascii().ends_with(ending))
    and not is_hidden_or_lock(name)
}

fn is_hidden_or_lock(name: Str) -> Bool { name.starts_with(".") or name.starts_with("~$") }

pub fn is_main_name(name: Str) -> Bool { name.lower_ascii() == main_name }
pub fn is_package_name(name: Str) -> Bool { name.lower_ascii() == package_name }

// Returns whether a sheet is named after the list whose items are at `path` in a grant, with its
// fields as they're spelled or as to-csv spells them. The empty path is the grant itself.
//
// to-csv cuts long names short and numbers them, so its name for an inner list's sheet may happen
// to spell the outer list. That doesn't count if the sheet `has_inner_list`.
pub fn is_named_after(name: Str, path: [Step], has_inner_list: Bool) -> Bool {
  spells_list = name.bytes.equals_no_case_ascii(fields_in(path).join(".") + extension)
    or name.bytes.equals_no_case_ascii(stem_for(path) + extension)
  spells_list and not (has_inner_list and is_numbered(name, path))
}

// Returns whether a name is that of the list at `path` with a number, as `claim_name` might give.
fn is_numbered(name: Str, path: [Step]) -> Bool {
  name.lower_ascii().strip_prefix("{stem_for(path).lower_ascii()}-") is some(rest)
    and rest.trim_suffix(extension).parse_digits(10) is some(number)
    and number >= 2
    and rest == "{number}{extension}"
}

// Returns a name for the sheet of the items at `path`, and adds it to `taken`. That holds names in
// lower case, since some file systems ignore the difference.
pub fn claim_name(edit taken: Set<Text>, path: [Step]) -> Text {
  // No two sheets get the same name.
  claim not (old taken).has(result.lower_ascii()) and taken.has(result.lower_ascii())

  stem = stem_for(path)
  var name = stem + extension, number = 1
  while taken.has(name.lower_ascii()) {
    number += 1
    name = "{stem}-{number}{extension}"
  }

  taken.add(name.lower_ascii())
  name
}

fn stem_for(path: [Step]) -> Text {
  fields_in(path).map(name => safe_name(name)).join(".").first_bytes(max_stem_size)
}

fn fields_in(path: [Step]) -> List<Text> {
  if path.is_empty() { return [standard.grants] }

  path.filter_map(step => if step is :field(name) { name } else { none })
}

// A field's name is data, so only its letters and digits may reach a file's name.
fn safe_name(name: Str) -> Text {
  if name.is_empty() { return "_" }

  var safe = ""
  for c in name.chars {
    safe.push_char(if c is 'a'..='z' | 'A'..='Z' | '0'..='9' { c } else { '_' })
  }

  safe
}
