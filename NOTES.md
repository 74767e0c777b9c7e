# Notes

## Rules that must always hold
1. What I convert to sheets and back has every value that it had: unfamiliar fields, exact amounts,
   leading zeros and types. That's so even with missing or repeated ids, or lists whose sheet names
   clash.
2. Each row joins the parent that its identifiers name, however I sort the sheets, and I'm told
   about every row that has no parent.
3. A row of another sheet never adds an item to a list that has a home, however I sort the sheets.
4. When cells disagree about a value, I'm shown each version with its sheet, row and column, and
   none of them is chosen for me.
5. No cell that I filled in is silently left out of the JSON.
6. A row with more cells than headings never reaches the JSON.
7. to-csv accepts any JSON that to-json writes.
8. No cell or heading that to-csv writes starts with a risky character (`=`, `+`, `-`, `@`, a tab or
   a carriage return), unless it's a number in a column of numbers.
9. I'm told "no differences" exactly when the sides have the same values, apart from the order of
   fields and of lists of objects. Order does count in a list of objects that's inside another kind
   of list, at any depth, though the order of fields never does. So JSON never differs from its own
   sheets, however I sort them.
10. A comparison misses nothing and makes nothing up: making the listed changes to OLD gives NEW,
    apart from that order, and each cell that's named is about its value.
11. A conversion never replaces a file or a folder of mine, even an empty one, and never leaves half
    of its output. Comparing never writes or changes a file.
12. The program reads only the paths that I give it.

## Other rules
These are the ones that neither SPEC.md nor README.md gives.

### Files
- The JSON has to be an object whose `grants` is a list of objects. It's refused if it has the same
  field twice in one object, or half of a surrogate pair. The order of its fields isn't kept.
- Sheets are written with CR LF and no byte-order mark. Any line ending is read, and a mark at the
  start of a sheet or of the JSON is skipped.
- The folder for new sheets can't be given as `.` or be a link, and the one around it has to exist.
- A name that starts with `.` or `~$` is ignored. Any other is a sheet if it ends in .csv, and is
  mentioned as not read if it ends in .xlsx, .xlsm, .xls, .ods, .numbers or .tsv, even if it's a
  folder's. The case of A to Z doesn't matter. Those mentions come first, in byte order of name.
- A mention or a report gives a file's name as a JSON string if it has control characters.
- A sheet that can't be opened stops the run. A link leads out of the folder if any step on its way
  does, even if it comes back or leads to nothing. An absolute one stays inside if it starts with
  the folder's real path, or with its path as I gave it.
- **Sheets' names.** to-csv turns anything but an ASCII letter or digit in a field's name into `_`,
  and adds `-2`, `-3` and so on to a name that's taken. To be named after a list, a sheet has all of
  the list's fields in that spelling, or all as they're spelled. One exact name doesn't count, for
  rule 1's sake: 200 characters and a number such as `-2`, on a sheet with columns for a list inside
  that one. That's how to-csv names the inner list's sheet.

### Cells and rows
- If a sheet's CSV or headings can't be read, its first mistake is reported, and no rows are joined.
- Every sheet but package.csv needs an `id` or `#` column for the grant. Blank rows of any length
  and wholly blank further sheets are skipped, and a short row counts as ending in blank cells.
- The three amount headings are numbers in package.csv too.
- A cell of the wrong type, such as an amount of `£1,000`, is reported, and shown as it stands.
- **Extra cells.** Each filled cell with no heading is reported. A row that's longer than the
  heading row, blank headings included, but whose extra cells are all blank, is reported at the
  first of them.
- **Apostrophes.** One comes off only if it starts a cell in a column of text, `#` included, and a
  risky character is next. So `''=1` is read as it stands, and so is a heading such as `'@context`.
  If a grant's `id` has to go in `id:json` to keep its own apostrophe, its rows in other sheets have
  a blank `id` beside it.
- **Depth.** Each filled cell that would nest the JSON more than 200 deep is reported. That includes
  a `#`, which makes its item, and a `:json` cell that's over 200 deep by itself, whatever comes
  after that. Any other cell that's also of the wrong type is reported for its type.
- Cells agree only if their numbers are spelled alike, so `1000` and `1000.00` disagree, even inside
  `:json`. There, order in a list matters too, but the order of an object's fields doesn't, at any
  depth. The first cell that's read is written, and a conflict shows each cell's own order.
- A value, even in a `:json` cell, is never merged with cells inside it. So `[]` conflicts with rows
  that are added to that list, until I clear its cell.

### Items
- Identifiers match only if they're spelled exactly alike, including case and spaces. An `id`
  identifies its item if it's a number or text that isn't empty, even in an `id:json` column.
- A row of grants.csv that has neither such an `id` nor a `#` is reported at its leftmost filled
  cell, even one with no heading. Any other item with neither never merges or conflicts with another
  row's. The number in a heading only groups and orders the cells of one row.
- Where an item is created with an `id` and a `#`, each row that gives that `id` with no `#`, in the
  same list of the same parent, is reported at its `id` cell.
- A row that lacks an id, a `#` or a parent gets one line for that, about its outermost such item,
  beside any for its bad cells and conflicts.
- A column makes a sheet a list's home even if it has no filled cell, and whatever the items are.
- A `:json` cell that holds items of a list with a home in another sheet is reported as having no
  parent, unless its own sheet creates the item that the cell is in. Rule 1 needs that exception.
- A list takes the order of the rows in its own sheet, so sorting that may reorder it. Any of its
  items in grants.csv, or in the sheet of a list around it, come before those. A list with no home
  takes the order of the rows that create its items, a sheet at a time.

### Comparing
- OLD is read and then NEW, as to-json would read a folder and to-csv anything else. The first that
  fails stops the run, with no standard output. For bad data, the closing message starts with that
  side as it was typed.
- Items with no difference pair off earliest first, so of two copies it's the later that's added or
  removed. The ids `7` and `"7"` match, and that `id` is then listed as changed.
- Lines are in byte order as they're printed, escapes included. A value's fields are in byte order
  of their names before escaping, and its lists keep their order.
- The codes that `compare` escapes are U+007F to U+009F, U+061C, U+200E, U+200F, U+2028 to U+202E
  and U+2066 to U+2069. Its escapes are in lower case, and a field's or a sheet's name that has one
  is in double quotes.
- A value's cell is the first filled one that gives it or a part of it, or holds it in `:json`.
  grants.csv is first, then other sheets in byte order of name, and then it goes by row and column.
  A `#` is part of its item. For an item, only rows that create it count. For anything else, such as
  an `id` or a whole list, a row that only names an item counts too.
- A change from text or a number to text or a number gets the first of these marks that fits:
  - `[zeros lost]`: both are digits, with an optional `-` before and an optional `.` and digits
    after. They're exactly equal as numbers, as `-0` and `0` are, and the new one is shorter.
  - `[digits lost]`: the old is 12 or more digits alone, and the new has `E+`, with a capital.
  - `[date rewritten]`: the old starts with digits in the shape of `2026-03-01`, and the new with
    digits, `/`, digits, `/`, digits.
- The counts in the last line have no commas between their thousands.
