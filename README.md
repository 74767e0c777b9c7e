# grantsheets

Converts 360Giving grant data between JSON and a folder of CSV sheets, without changing a value.
Build it with `stet release -o out/grantsheets`.

    out/grantsheets to-csv sample/grants.json sheets
    out/grantsheets to-json sheets back.json    # leave out back.json to print it

The output has to be a new file, or a new or empty folder. If the sheets have problems, they're
listed on standard error, and no JSON is written:

    $ printf 'id,amountAwarded\n360G-EX-002,3500\n360G-EX-009,10\n' > sheets/changes.csv
    $ out/grantsheets to-json sheets
    changes.csv, row 3, column A: this row has no parent: there is no grants[id "360G-EX-009"]
    cells disagree about grants[id "360G-EX-002"]/amountAwarded:
      grants.csv, row 3, column D: 3000
      changes.csv, row 2, column B: 3500
    grantsheets: 2 problems, so no JSON was written

It exits with 1 for a problem in the data, 2 for a wrong command or input that can't be read, and 3
if the output can't be written.

**In a spreadsheet, import the sheets as UTF-8 with every column as text.** If you just open one,
the spreadsheet may drop leading zeros, rewrite dates, and run a cell that starts with `=`.

## The sheets

| Sheet | Has a row for | Headings |
|-|-|-|
| grants.csv | each grant | `id`, `title`, `description`, `amountAwarded`, `currency`, `awardDate`, … |
| fundingOrganization.csv | each funder of a grant | `id`, `fundingOrganization/0/id`, `fundingOrganization/0/name`, … |
| recipientOrganization.csv | each recipient of a grant | `id`, `recipientOrganization/0/id`, … |
| recipientOrganization.location.csv | each location of a recipient | `id`, `recipientOrganization/0/id`, `recipientOrganization/0/location/0/name`, … |
| package.csv | whatever is beside `grants` in the JSON | `title`, `publisher/name`, … |

Every other list of objects gets a sheet in the same way, whether or not it's in the standard.

- **A heading is a path** from the grant, where a number stands for an item of a list. A name that
  could be misread is in double quotes, as in `budget/"2026"`.
- **Rows join by `id`.** A row names the grant that it's in, and any items between. Rows with the
  same identifiers are about the same item, and have to agree. Where the JSON's identifiers are
  repeated or missing, a `#` column tells the items apart. It doesn't go into the JSON.
- **A heading gives its column's type.** Cells are text, apart from a grant's `amountAwarded`,
  `amountAppliedFor` and `amountDisbursed`. Otherwise the heading ends in `:number`, `:boolean`,
  `:text` or `:json`. The last is for `null`, `""`, `{}`, `[]` and lists such as `["a","b"]`. A field
  that has several types gets a column for each. A blank cell means that there's no such field.
- **You can add sheets and columns.** For example, grants.csv can have `beneficiaryLocation/0/name`
  and `beneficiaryLocation/1/name`. A sheet creates the items of the list that it's named after,
  with all that's in them, and the items of its innermost lists. Any other item that it names is a
  parent, which another sheet has to create. Only grants.csv creates grants.

There's no schema validation, and the standard's column titles and code lists aren't known.

## What's proved and what's tested

Each cell is read into a statement about a place in the JSON. Given those statements, it's proved
that:

- Statements with the same address (parent, and field or identifier) reach the same place, in
  whatever order they come, and none overwrites another.
- A place is found to be in conflict exactly when two of its statements differ, and its entry in the
  report has each of them with its own value, sheet, row and column.
- A parent is found to be missing exactly when rows name it and none creates it.
- No JSON is put together, saved or printed while there's a conflict or a missing parent.

It's also proved that a text or number cell is decoded as it's written, and that files are only
written by the two library calls that make a new file or folder, with replacing turned off.

The rest is only tested: both parsers, turning rows into statements, turning missing parents into a
list of rows, collecting and printing the report, building the JSON from the statements, and **the
round trip as a whole**. The tests use generated packages, shuffled sheets, a plain model of the
report, and simulated kills, power cuts and disk failures. One takes 20,000 grants through the built
program, and checks them with Python's readers.

Everything is held in memory. 100,000 grants (70 MB of JSON) took 1 s and 0.6 GB to convert to
sheets, and 2 s and 1.3 GB to convert back.
