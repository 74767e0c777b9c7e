# Notes

## Open questions
- May the program be allowed to read more than the paths that I give it? Until then, two rare links
  still get the advice about package.stet, with exit 2. One is the first path itself, if it's a link
  that's inside the second and leads out, as in `compare s/last.json s`. The other is an absolute
  link into a namesake of the folder, if I gave the folder by a relative path that's a link too.

## Rules that must always hold
1. What I convert to sheets and back has every value that it had: unfamiliar fields, exact amounts,
   leading zeros and types. That's so even with missing or repeated ids, or lists whose sheet names
   clash.
2. Each row joins the parent that its identifiers name, however I sort the sheets.
3. I'm told about every row that has no parent.
4. When cells disagree about a value, I'm shown each version with its sheet, row and column, and
   none of them is chosen for me.
5. No cell that I filled in is silently left out of the JSON.
6. A conversion never replaces a file of mine, and never leaves half of its output.
7. A row of another sheet never adds an item to a list that has a home, however the sheets are
   sorted.
8. I'm told "no differences" exactly when the sides have the same values, apart from the order of
   fields and of lists of objects. Order does count in a list of objects that's inside another kind
   of list, at any depth, though the order of fields never does. So JSON never differs from its own
   sheets, however I sort them.
9. A comparison misses nothing and makes nothing up: making the listed changes to OLD gives NEW,
   apart from that order, and each cell that's named is about its value.
10. Comparing never writes or changes a file.
11. No cell or heading that to-csv writes starts with a risky character (`=`, `+`, `-`, `@`, a tab
    or a carriage return), unless it's a number in a column of numbers.
12. A row with more cells than headings never reaches the JSON.
13. to-csv never replaces a folder of mine, even an empty one.
14. to-csv accepts any JSON that to-json writes.

## Other rules
- No JSON is written while there's a problem.
- Sorting a sheet may reorder its list.
- `1000` and `1000.00` disagree, inside `:json` cells too.
- `:json` cells agree whatever the order of an object's fields, at any depth, and the first one read
  is written. Order in a list matters, and a conflict shows each cell's own order.
- An apostrophe comes off only if it starts a cell in a column of text, `#` included, and a risky
  character is next. So `''=1` is read as it stands, and so is a heading such as `'@context`.
- Text that itself starts with an apostrophe and a risky character, such as `'=1+1`, goes in a
  `:json` column, since a text cell would lose that apostrophe.
- A cell that's refused for its type is shown as it stands, with any apostrophe.
- If a grant's `id` goes in `id:json`, its rows in other sheets have a blank `id` beside it.
- The JSON has to be an object whose `grants` is a list of objects, nested at most 200 deep.
- JSON that has the same field twice in one object is refused, as is half of a surrogate pair.
- The order of an object's fields isn't kept.
- Identifiers match only if they're spelled exactly alike, including case and spaces. An `id`
  identifies its item if it's a number or text that isn't empty, even in an `id:json` column.
- A row of grants.csv that has neither such an `id` nor a `#` is reported, at its leftmost filled
  cell, even one with no heading.
- Any other item with no `id` or `#` is a new item in each row, so it never merges or conflicts with
  another row's. The number in a heading only groups and orders the cells of one row.
- A list takes the order of the rows in its own sheet. Any of its items in grants.csv, or in the
  sheet of a list around it, come before those. A list with no home takes the order of the rows
  that create its items, a sheet at a time.
- A sheet's name has all of its list's fields as they're spelled, or all as to-csv spells them. One
  exact name doesn't count, for rule 1's sake: 200 characters and a number such as `-2`, on a sheet
  with columns for a list inside that one. That's how to-csv names the inner list's sheet.
- A column makes a sheet a list's home even if it has no filled cell, and whatever the items are.
- A `:json` cell that holds items of a list with a home in another sheet is reported as having no
  parent, unless its own sheet creates the item that the cell is in. Rule 1 needs that exception.
- Where an item is created with an `id` and a `#`, each row that gives that `id` with no `#`, in the
  same list of the same parent, is reported at its `id` cell.
- A row that lacks an id, a `#` or a parent is reported once, for its outermost such item. Its bad
  cells and conflicts are still reported.
- The three amount headings are numbers in package.csv too.
- A value, even in a `:json` cell, is never merged with cells inside it. So `[]` conflicts with rows
  that are added to that list, until you clear its cell.
- A cell of the wrong type, such as an amount of `£1,000`, is reported, as is one with no heading.
- So is each filled cell that would nest the JSON more than 200 deep. That includes a `#`, which
  makes its item, and a `:json` cell that's over 200 deep by itself, whatever comes after that. Any
  other cell that's also of the wrong type is reported for its type.
- A row with more cells than the heading row, blank headings included, is one problem, at its first
  extra cell. If any extra cell is filled, each of those is reported as having no heading instead.
  The row's other problems are still reported, and a wholly blank row of any length is skipped.
- If a sheet's CSV or headings can't be read, its first mistake is reported, and no rows are joined.
- Every sheet but package.csv needs an `id` or `#` column for the grant. Blank rows and wholly blank
  further sheets are skipped, and a short row counts as ending in blank cells.
- Files that don't end in .csv, or that start with `.` or `~$`, aren't read. The case of A to Z
  doesn't matter in a sheet's name.
- Unless it starts in one of those ways, a name that ends in .xlsx, .xlsm, .xls, .ods, .numbers or
  .tsv, in any case, is mentioned, even if it's a folder's. Those lines come before any other, in
  byte order of name, and don't change the JSON, the count of problems or the exit code.
- Those lines and the report give a file's name as a JSON string if it has control characters.
- A sheet that can't be opened, or is a link that leads out of the folder, stops the conversion.
- A link leads out if any step on its way does, even if it comes back or leads to nothing. An
  absolute one stays inside if it starts with the folder's real path, or with its path as I gave it.
- The folder for new sheets can't be given as `.` or be a link, and the one around it has to exist.
- In a new sheet's name, anything but an ASCII letter or digit in a field's name becomes `_`. A name
  that's taken gets `-2`, `-3` and so on.
- Sheets are written with CR LF and no byte-order mark. Any line ending is read, and a mark at the
  start of a sheet or of the JSON is skipped.

### Comparing
- OLD is read and then NEW, as to-json would read a folder and to-csv anything else. The first that
  fails stops the run, with no standard output. For bad data, the closing message starts with that
  side as it was typed.
- Items with no difference pair off earliest first, so of two copies it's the later that's added or
  removed. The ids `7` and `"7"` match, and that `id` is then listed as changed.
- Lines are in byte order as they're printed, escapes included. A value's fields are in byte order
  of their names before escaping, and its lists keep their order.
- U+007F to U+009F, U+061C, U+200E, U+200F, U+2028 to U+202E and U+2066 to U+2069 are printed as
  JSON escapes in lower case, and a field's or a sheet's name that has one is in double quotes.
  That's only in `compare`'s lines, and not in sheets, JSON or reports.
- A value's cell is the first filled one that gives it or a part of it, or holds it in `:json`.
  grants.csv is first, then other sheets in byte order of name, and then it goes by row and column.
  A `#` is part of its item. For an item, only rows that create it count. For anything else, such as
  an `id` or a whole list, a row that only names an item counts too.
- A change from text or a number to text or a number gets the first of these marks that fits:
  - `[zeros lost]`: both are digits, with an optional `-` before and an optional `.` and digits
    after. They're exactly equal as numbers, as `-0` and `0` are, and the new one is shorter.
  - `[digits lost]`: the old is 12 or more digits alone, and the new has `E+`, with a capital.
  - `[date rewritten]`: the old starts with digits in the shape of `2026-03-01`, and the new with
    digits, `/`, digits, `/`, digits.
- The counts in the last line have no commas between their thousands.
