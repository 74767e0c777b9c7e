# grantsheets

Converts 360Giving grant data between JSON and a folder of CSV sheets, without changing a value.
Build it with `stet release -o out/grantsheets`.

    out/grantsheets to-csv sample/grants.json sheets
    out/grantsheets to-json sheets back.json    # leave out back.json to print it
    out/grantsheets compare sample/grants.json sheets

The output has to be a new file or a new folder. A folder that exists is refused, even an empty one,
so to share the sheets, name a new folder inside the shared one, such as `shared/2027`. If the
sheets have problems, they're listed on standard error, and no JSON is written:

    $ printf 'id,amountAwarded\n360G-EX-002,3500\n360G-EX-009,10\n' > sheets/changes.csv
    $ out/grantsheets to-json sheets
    changes.csv, row 3, column A: this row has no parent: there is no grants[id "360G-EX-009"]
    cells disagree about grants[id "360G-EX-002"]/amountAwarded:
      grants.csv, row 3, column D: 3000
      changes.csv, row 2, column B: 3500
    grantsheets: 2 problems, so no JSON was written

It exits with 1 for a problem in the data, 2 for a wrong command or input that can't be read, 3 if
the output can't be written, and 4 if `compare` finds differences.

Save your edits as CSV. For a spreadsheet's own file in the folder, to-json prints a line such as
`grants.xlsx was not read: only .csv files are sheets` on standard error, and carries on. A sheet
may be a link to a file within the folder, but one that leads out of it stops the run.

**In a spreadsheet, import the sheets as UTF-8, with commas as the only separator and every column
as text.** If you just open one, the spreadsheet may drop leading zeros and rewrite dates. So that
it won't take your text for a formula, to-csv writes `=1+1` as `'=1+1`. You may see that apostrophe
in the cell. Leave it there, since it comes off when the sheets are read. Sheets from an older
version don't have it, and a spreadsheet may drop it when it saves, so convert those to JSON and
back before you open them.

## Check before you publish

`compare OLD NEW` lists what has changed since you last published. Each side is a JSON file or a
folder of sheets, and neither is touched. Say that a spreadsheet dropped a number's zeros in the
sample's sheets, and a recipient's row was deleted:

    $ out/grantsheets compare sample/grants.json sheets
    grants[id "360G-EX-001"]/recipientOrganization[id "GB-COH-00123456"]/companyNumber: changed "00123456" to "123456" (recipientOrganization.csv, row 2, column D) [zeros lost]
    grants[id "360G-EX-002"]/recipientOrganization: removed [{"id":"GB-CHC-000777","name":"Sing North"}]
    2 differences; grants: 0 added, 0 removed, 2 changed, 0 unchanged

If nothing differs, it prints `no differences` and exits with 0. If a side has problems, they're
reported as they are in a conversion, and nothing is compared.

- **Sorting objects makes no difference.** The order of fields and of lists of objects doesn't
  count. Types and digits do, so `1000`, `1000.00` and `"1000"` all differ. Any other list, such as
  `["a","b"]`, is compared whole and in order, with all the lists inside it, even lists of objects.
  The order of fields doesn't count there either.
- **A value from a folder comes with its cell,** or with the first if it has several.
- **Likely damage is marked** as `[zeros lost]`, `[digits lost]` (for `1.23457E+11`) or
  `[date rewritten]` (for `01/03/2026`).
- **Codes that could hide or disguise a line** are shown as JSON escapes, such as `\u009d`.
- **It never guesses which item is which.** Items with no difference pair off first. Then two pair
  if each is the only one left in its list with that `id`, or with none. The rest are listed whole,
  as removed and added, with no mark. That's what you'll see if an `id` itself changes, or if two
  items change that share an `id` or have none. A `#` plays no part.

## The sheets

| Sheet | Has a row for | Headings |
|-|-|-|
| grants.csv | each grant | `id`, `title`, `description`, `amountAwarded`, `currency`, `awardDate`, … |
| fundingOrganization.csv | each funder of a grant | `id`, `fundingOrganization/0/id`, `fundingOrganization/0/name`, … |
| recipientOrganization.csv | each recipient of a grant | `id`, `recipientOrganization/0/id`, … |
| recipientOrganization.location.csv | each location of a recipient | `id`, `recipientOrganization/0/id`, `recipientOrganization/0/location/0/name`, … |
| package.csv | whatever is beside `grants` in the JSON | `title`, `publisher/name`, … |

Every other list of objects gets a sheet in the same way, whether or not it's in the standard.

- **A heading is a path** from the grant, where a number stands for an item of a list. A name that
  could be misread is in double quotes, as in `budget/"2026"`.
- **Text never starts like a formula.** The risky characters are `=`, `+`, `-`, `@`, a tab and a
  carriage return. Text that starts with one gets an apostrophe, even in an `id`, and a number such
  as `-250` doesn't. Rows join and cells agree with or without it, and `'Tis` and `'007` are read as
  they stand. A name that starts with one is in double quotes, as in `"@context"`, though a heading
  is still read without them.
- **Rows join by `id`.** A row names the grant that it's in, and any items between. Rows with the
  same identifiers are about the same item, and have to agree. Where the JSON's identifiers are
  repeated or missing, a `#` column tells the items apart. It doesn't go into the JSON. A row that
  gives such an item's `id` has to give its `#` too.
- **A grant needs an `id` or a `#`,** so a row of totals in grants.csv is reported. An older folder
  may have real grants with neither: give each a `#`.
- **A row can't have more cells than there are headings,** even blank ones. That catches a stray
  comma, as in `12,500`. Text with a comma goes in double quotes.
- **A heading gives its column's type.** Cells are text, apart from a grant's `amountAwarded`,
  `amountAppliedFor` and `amountDisbursed`. Otherwise the heading ends in `:number`, `:boolean`,
  `:text` or `:json`. The last is for `null`, `""`, `{}`, `[]`, lists such as `["a","b"]`, and text
  such as `'=1+1`, whose own apostrophe would come off in a text cell. A field that has several
  types gets a column for each. A blank cell means that there's no such field.
- **You can add sheets and columns.** For example, grants.csv can have `beneficiaryLocation/0/name`
  and `beneficiaryLocation/1/name`.
- **Add an item in its list's home.** That's grants.csv, the sheet named after the list, or one
  named after a list around it, if it has a column for the list's items. So add a grant in
  grants.csv, and a recipient in recipientOrganization.csv. Any other sheet, such as changes.csv,
  can only add fields to those items, and a row there with an unknown or blank `id` is reported.
- **A sheet is named after a list** if its name has the list's fields, joined by dots, exactly as
  they're spelled or as to-csv spells them. So site-visits.csv and site_visits.csv both do for
  `site-visits`. The case of A to Z doesn't matter.
- **In a list with no home, a mistyped or blank `id` isn't caught.** Any sheet that has it as an
  innermost list creates its items, so the slip makes one more. That's so if you rename
  recipientOrganization.csv to recipients.csv, or if to-csv had to number a sheet, as in a-2.csv.

## Limits

- Only `compare` can show a stray comma in a short row, a cut or missing sheet, or a leftover copy
  such as `grants (1).csv`. to-json reads those as they are.
- `#` isn't for row numbers. Rows with different `#`s are different items, even with the same `id`,
  so their conflicts and rows of totals aren't caught.
- Items with no `id` repeat with their rows. If two rows of one grant give the same planned dates,
  it gets them twice.
- Sorting a sheet of plain values, such as one with `id,themes/0`, does show as a difference.
- Import with commas as the only separator. Text after a semicolon isn't guarded against formulas.
- The JSON can be nested at most 200 deep, and a cell that would take it deeper is reported.
- The program reads only the paths that you give it, so it misjudges a few rare links. In `to-json
  shared/sheets`, where `shared` links to another folder of that name, a sheet that's an absolute
  link through `shared` is wrongly said to lead out, unless you give the folder's absolute path. Two
  links that do lead out are refused with advice about package.stet that you can ignore: OLD itself,
  if it's inside NEW, as in `compare s/last.json s`, and an absolute link into a namesake of a
  folder that you gave by way of a link.
- There's no schema validation, and the standard's column titles and code lists aren't known.

## What's proved and what's tested

The proofs are about runs that finish. They say nothing of one that panics or runs out of memory.
They cover the steps below one at a time. In all three commands, these are only tested:

- reading JSON, CSV and headings that this program didn't write, and which spellings are numbers;
- whether two values count as equal, in `:json` cells and in `compare`;
- passing the command's arguments in and its exit code out, and bytes from and to each file.

**To sheets.** It's proved that:

- A value's cell is never blank, and reads back as the same value, with its type and all its digits.
  That includes the JSON in a `:json` cell, nested up to 200 deep.
- A heading reads back as the same path and type, whatever its fields are called. With no suffix,
  the three amounts are numbers and all else is text.
- A sheet's CSV reads back as its headings and rows, with each filled cell under its own heading.
  That no two values go in one cell is checked on every run.
- Every sheet that's made gets a file.
- **No cell or heading starts with a risky character,** unless it's a number in a column of numbers.
  Text that starts with one gets an apostrophe, and a number stays as it is. That's for cells as
  they're split at commas, and not at semicolons. No real spreadsheet has been tried.

Dividing the JSON into sheets and rows, with their identifiers and `#`, is only tested, so **the
round trip as a whole is only tested**.

**To JSON.** Each cell gives a value to a place in the JSON, such as one grant's title. It's proved
that every file that ends in .csv, in any case, is a sheet, unless it starts with `.` or `~$`. If
there's a grants.csv, and every sheet's CSV and headings are accepted, it's also proved that:

- No sheet, row or filled cell is passed over. A cell with no heading is refused. Any other, apart
  from a `#`, gives its value, or is refused if it isn't of its heading's type or would nest the
  JSON more than 200 deep.
- A row with more cells than headings is refused, unless it's wholly blank, so it never reaches the
  JSON.
- A text cell's value is just what it holds, less an apostrophe at its start if a risky character is
  next.
- Cells about the same field or item of the same parent reach the same place, in whatever order they
  come, and none overwrites another.
- The JSON is made exactly when no cell is refused, no cells disagree, each parent that's named is
  also created, no `id` lacks its `#`, and no row of grants.csv was found to have neither. Otherwise
  none is saved or printed.
- That JSON has each cell's value at its place. Writing it out as text is only tested.
- Each list takes the order of its rows. An item goes by its first row in the outermost home that
  has it, or with no home, in the sheets that create it. A row that only names it doesn't move it.
- If there's no JSON, the report has each refused cell, a line for each row that lacks a parent or a
  `#` or was found to have no id, and each cell in a conflict, with its own value, sheet, row and
  column. All of it is sent to standard error, however long it is.

**Which place a cell is about is only tested:** finding a row's identifiers, with or without their
apostrophes, which sheets are a list's homes and which is the outermost, and so whether a sheet
creates an item or names it. So are:

- which sets of headings are accepted, and that a good cell is never refused;
- **that to-csv accepts any JSON that to-json writes,** and that a `#` can't nest it too deeply;
- the order of items within one row, and which of two sheets that have the same say comes first;
- finding the rows of grants.csv that have no id, and which of a row's slips is the one reported;
- that the JSON and the report have nothing extra;
- the report's wording, and how it prints sheets' names, row numbers and column letters;
- which links lead out of the folder;
- the lines about a sheet that can't be read, and about spreadsheets that weren't read.

**Comparing.** Once both sides have been read, it's proved that:

- Nothing is missed. Apart from the differences that are found, and the order of fields and of lists
  of objects, the sides' values are equal.
- A value that's found to be changed isn't equal to the one it was compared with, and a field that's
  added or removed is on just one side.
- A line is printed for each difference, and `no differences` just if there are none.
- The step that pairs items puts none in two pairs. Items that were found to be alike pair off, and
  two others pair just if each is the only one left with that id.

It's also proved that a folder is read as to-json reads it. Handing over each side whole is only
tested, as is equality, such as that `1000` isn't `1000.00`. So **that you're never wrongly told `no
differences` rests on tests as well as proofs.** These are only tested too:

- **that sorting a list of objects never shows as a difference,** and that no item is needlessly
  added and removed;
- which items are alike, which ids match, and which of two copies pairs first;
- that a change is narrowed down to the field that changed;
- all that a line says, including its place, values, cell, mark and escapes, and the lines' order
  and counts.

**Files.** It's proved that `compare` only reads files, and that the conversions only write by the
two library calls that make a new file or folder, with the replacing of files and folders turned
off, even of empty ones. That those never leave half of the output is only tested, by simulated
kills, power cuts and disk failures, and by two runs at once.

**The tests** take generated packages, every pair of some small items, and a very wide package
through the round trip, and shuffle the sheets. A plain model of the rules above gives the JSON or
the report for 15,000 drawn folders, with `#`, blank identifiers, lists in the main sheet, added
sheets, odd names, typed columns, apostrophes, stray commas and bad cells. Other drawn cells take
the JSON to about 200 deep. A script takes 20,000 grants through the built program, checks them and
their sheets with Python's readers, and then checks a report of 60,000 problems. Another tries 1,000
tangles of links.

The same model gives each value's cell in those folders. Another gives what `compare` prints for
2,000 drawn pairs of packages, where the changes that it finds are also made to OLD, to get NEW. A
script compares 100,000 grants that have no ids, have one id between them, or have all changed.

Everything is held in memory. 100,000 grants (70 MB of JSON) took 1 s and 0.6 GB to convert to
sheets, and 2 s and 1.3 GB to convert back. Even a blank cell takes over 30 bytes as it's read.
Comparing that JSON with its sheets took 3 to 5 s and 1.8 GB. With 1.2 million differences it took
7 to 9 s, or 10 to 14 s and 3.4 GB between two folders.
