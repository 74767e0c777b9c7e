# grantsheets

grantsheets is for grants officers who publish in the 360Giving Data Standard, but would rather work
in a spreadsheet. It turns your JSON into a folder of CSV sheets, shows you what your edits have
changed, and turns the sheets back into JSON. No value is changed on the way, and anything in the
sheets that doesn't fit together is reported with its cell.

## From JSON to sheets and back

Build the program with `stet release -o out/grantsheets`. Then run this page's examples in order,
from the project's folder. First make sheets from the two grants in the sample:

    $ out/grantsheets to-csv sample/grants.json sheets

The new folder has grants.csv, and further sheets for the funders, the recipients and their
locations. Now raise the youth choir's award from 3000 to 3500. You'd usually do that in a
spreadsheet, but this command makes the same edit:

    $ sed -i.bak 's/,3000,/,3500,/' sheets/grants.csv

Compare the sheets with the JSON, to check that nothing else has changed:

    $ out/grantsheets compare sample/grants.json sheets
    grants[id "360G-EX-002"]/amountAwarded: changed 3000 to 3500 (grants.csv, row 3, column D)
    1 difference; grants: 0 added, 0 removed, 1 changed, 1 unchanged

Then convert them back, to get the file to publish. If you leave out its name, the JSON is printed.

    $ out/grantsheets to-json sheets new.json

The output has to be a new file or a new folder. A folder that exists is refused, even an empty one,
so to share the sheets, name a new folder inside the shared one, such as `shared/2027`.

The program exits with 0 if all is well, 1 for a problem in the data, 2 for a wrong command or input
that can't be read, 3 if the output can't be written, and 4 if `compare` finds differences.

## Editing in a spreadsheet

**Import the sheets as UTF-8, with commas as the only separator and every column as text.** If you
just open one, the spreadsheet may drop leading zeros and rewrite dates. So that it won't take your
text for a formula, to-csv writes `=1+1` as `'=1+1`. You may see that apostrophe in the cell. Leave
it there, since it comes off when the sheets are read. Sheets from an older version don't have it,
and a spreadsheet may drop it when it saves, so convert those to JSON and back before you open them.

Save your edits as CSV. For a spreadsheet's own file in the folder, to-json prints a line such as
`grants.xlsx was not read: only .csv files are sheets` on standard error, and carries on. A sheet
may be a link to a file within the folder, but one that leads out of it stops the run.

## Check before you publish

`compare OLD NEW` lists what has changed since you last published. Each side is a JSON file or a
folder of sheets, and neither is touched. Say that a spreadsheet drops a company number's zeros, and
a recipient's row is deleted:

    $ sed -i.bak 's/,00123456/,123456/; /Sing North/d' sheets/recipientOrganization.csv
    $ out/grantsheets compare new.json sheets
    grants[id "360G-EX-001"]/recipientOrganization[id "GB-COH-00123456"]/companyNumber: changed "00123456" to "123456" (recipientOrganization.csv, row 2, column D) [zeros lost]
    grants[id "360G-EX-002"]/recipientOrganization: removed [{"id":"GB-CHC-000777","name":"Sing North"}]
    2 differences; grants: 0 added, 0 removed, 2 changed, 0 unchanged

If nothing differs, it prints `no differences` and exits with 0. If a side has problems, they're
reported as they are in a conversion, and nothing is compared.

- **Sorting objects makes no difference.** The order of fields and of lists of objects doesn't
  count. Types and digits do, so `1000`, `1000.00` and `"1000"` all differ. Any other list, such as
  `["a","b"]`, is compared whole and in order, with all the lists inside it, even lists of objects.
  The order of fields doesn't count there either.
- **A value from a folder comes with its cell,** or with the first if it has several.
- **Likely damage is marked** as `[zeros lost]`, `[digits lost]` (for `1.23457E+11`) or
  `[date rewritten]` (for `01/03/2026`).
- **Codes that could hide or disguise a line** are shown as JSON escapes, such as `\u009d`.
- **It never guesses which item is which.** Items with no difference pair off first. Then two pair
  if each is the only one left in its list with that `id`, or with none. The rest are listed whole,
  as removed and added, with no mark. That's what you'll see if an `id` itself changes, or if two
  items change that share an `id` or have none. A `#` plays no part.

## When the sheets have problems

If cells disagree, or a row has no parent, the problems are listed on standard error and no JSON is
written. This added sheet gives the choir a second amount, and names a grant that doesn't exist:

    $ printf 'id,amountAwarded\n360G-EX-002,4000\n360G-EX-009,10\n' > sheets/changes.csv
    $ out/grantsheets to-json sheets
    changes.csv, row 3, column A: this row has no parent: there is no grants[id "360G-EX-009"]
    cells disagree about grants[id "360G-EX-002"]/amountAwarded:
      grants.csv, row 3, column D: 3500
      changes.csv, row 2, column B: 4000
    grantsheets: 2 problems, so no JSON was written

## The sheets

| Sheet | Has a row for | Headings |
|-|-|-|
| grants.csv | each grant | `id`, `title`, `description`, `amountAwarded`, `currency`, `awardDate`, … |
| fundingOrganization.csv | each funder of a grant | `id`, `fundingOrganization/0/id`, `fundingOrganization/0/name`, … |
| recipientOrganization.csv | each recipient of a grant | `id`, `recipientOrganization/0/id`, … |
| recipientOrganization.location.csv | each location of a recipient | `id`, `recipientOrganization/0/id`, `recipientOrganization/0/location/0/name`, … |
| package.csv | whatever is beside `grants` in the JSON | `title`, `publisher/name`, … |

Every other list of objects gets a sheet in the same way, whether or not it's in the standard.

- **A heading is a path** from the grant, where a number stands for an item of a list. A name that
  could be misread is in double quotes, as in `budget/"2026"`.
- **Text never starts like a formula.** The risky characters are `=`, `+`, `-`, `@`, a tab and a
  carriage return. Text that starts with one gets an apostrophe, even in an `id`, and a number such
  as `-250` doesn't. Rows join and cells agree with or without it, and `'Tis` and `'007` are read as
  they stand. A name that starts with one is in double quotes, as in `"@context"`, though a heading
  is still read without them.
- **Rows join by `id`.** A row names the grant that it's in, and any items between. Rows with the
  same identifiers are about the same item, and have to agree. Where the JSON's identifiers are
  repeated or missing, a `#` column tells the items apart. It doesn't go into the JSON. A row that
  gives such an item's `id` has to give its `#` too.
- **A grant needs an `id` or a `#`,** so a row of totals in grants.csv is reported. An older folder
  may have real grants with neither: give each a `#`.
- **A row can't have more cells than there are headings,** even blank ones. That catches a stray
  comma, as in `12,500`. Text with a comma goes in double quotes.
- **A heading gives its column's type.** Cells are text, apart from a grant's `amountAwarded`,
  `amountAppliedFor` and `amountDisbursed`. Otherwise the heading ends in `:number`, `:boolean`,
  `:text` or `:json`. The last is for `null`, `""`, `{}`, `[]`, lists such as `["a","b"]`, and text
  such as `'=1+1`, whose own apostrophe would come off in a text cell. A field that has several
  types gets a column for each. A blank cell means that there's no such field.
- **You can add sheets and columns.** For example, grants.csv can have `beneficiaryLocation/0/name`
  and `beneficiaryLocation/1/name`.
- **Add an item in its list's home.** That's grants.csv, the sheet named after the list, or one
  named after a list around it, if it has a column for the list's items. So add a grant in
  grants.csv, and a recipient in recipientOrganization.csv. Any other sheet, such as changes.csv,
  can only add fields to those items, and a row there with an unknown or blank `id` is reported.
- **A sheet is named after a list** if its name has the list's fields, joined by dots, exactly as
  they're spelled or as to-csv spells them. So site-visits.csv and site_visits.csv both do for
  `site-visits`. The case of A to Z doesn't matter.
- **In a list with no home, a mistyped or blank `id` isn't caught.** Any sheet that has it as an
  innermost list creates its items, so the slip makes one more. That's so if you rename
  recipientOrganization.csv to recipients.csv, or if to-csv had to number a sheet, as in a-2.csv.

## Limits

- Only `compare` can show a stray comma in a short row, a cut or missing sheet, or a leftover copy
  such as `grants (1).csv`. to-json reads those as they are.
- `#` isn't for row numbers. Rows with different `#`s are different items, even with the same `id`,
  so their conflicts and rows of totals aren't caught.
- Items with no `id` repeat with their rows. If two rows of one grant give the same planned dates,
  it gets them twice.
- Sorting a sheet of plain values, such as one with `id,themes/0`, does show as a difference.
- Import with commas as the only separator. Text after a semicolon isn't guarded against formulas.
- The JSON can be nested at most 200 deep, and a cell that would take it deeper is reported.
- The program reads only the paths that you give it, so a rare link is wrongly said to lead out: in
  `to-json shared/sheets`, a sheet that's an absolute link through `shared`, if that links to
  another folder of the same name (give the folder's absolute path instead). Two rare links that do
  lead out are refused with advice about package.stet, which you can ignore: OLD itself if it's
  inside NEW, as in `compare s/last.json s`, and an absolute link into a namesake of a folder that
  you gave by a relative path that's a link too.
- There's no schema validation, and the standard's column titles and code lists aren't known.

## What's proved and what's tested

The compiler proves some rules for every input, in any run that finishes without a crash. The rest
are only tested, on examples, on generated data and against plain models of the rules. The proofs
start once the input has been understood. Reading JSON, CSV and headings that this program didn't
write is only tested, and so are its arguments, its exit code and moving bytes to and from files.

- **A round trip keeps every value.** It's proved that each value, heading and sheet reads back as
  it was written, with its type and all its digits, and that every sheet gets a file. That no two
  values go in one cell is checked on every run. Dividing the JSON into rows is only tested, so the
  round trip as a whole is only tested.
- **No text is written as a formula.** It's proved that no cell or heading starts with a risky
  character, unless it's a number in a column of numbers. No real spreadsheet has been tried.
- **No cell is left out.** It's proved that every sheet is read, and that each filled cell other
  than a `#` either has its value in the rebuilt data or stops the conversion. So is that a row with
  more cells than headings stops it. Writing that data out as JSON text is only tested, as is that
  nothing extra is added and no good cell is refused.
- **Rows join the right parent.** It's proved that cells about the same place meet there in any
  order, and that a list follows the order of its rows. Working out which place a cell is about,
  from its row's identifiers, and which sheets are a list's homes, is only tested.
- **Nothing is silently overwritten.** It's proved that no JSON is written if cells disagree, if a
  row lacks its `#`, or if it names a parent that no row creates. The report is proved to have each
  such row, and each version with its cell. Its wording and how it prints a cell's position are only
  tested, as are finding grants with no id, and whether two `:json` values count as equal.
- **to-csv accepts what to-json writes.** This is only tested, though it's proved that a cell's
  value is refused if it would nest the JSON more than 200 deep.
- **A comparison misses nothing.** It's proved that the sides are equal apart from the differences
  that are found and the order that doesn't count, that each gets a line, and that no changed value
  or added or removed field is made up. Handing over each side whole, and what counts as equal, are
  only tested, so `no differences` rests on tests as well as proofs. That sorting never shows as a
  difference, which items are alike, and all that a line says are only tested too.
- **Your files are safe.** It's proved that `compare` only reads files, and that the conversions
  only write by library calls that are told to replace nothing. That they never leave half of their
  output is only tested, with simulated kills, power cuts and disk failures. So is which links lead
  out of the folder.

To check it all, run `stet prove --thorough`, and then `stet test --thorough --scripts`.

## Time and memory

Everything is held in memory, and even a blank cell takes over 30 bytes as it's read. These figures
are from several runs on a machine with four cores, for the package that `test/large.py 100000`
makes. It's 73 MB of JSON, with 100,000 grants that each have a funder and one or two recipients
with a location. A package with more cells or lists in each grant takes longer.

| Job | Time | Memory |
|-|-|-|
| Converting it to sheets | 1 to 3 s | 0.7 GB |
| Converting the sheets back | 3 to 5 s | 1.5 GB |
| Comparing it with its sheets | 3 to 5 s | 2.1 GB |
| Comparing them with 600,000 values changed | 7 to 10 s | 2.4 GB |
