# Notes

## Open questions about the spec
- **Should JSON still be written when there's something to report?** The spec only says that
  conflicts and rows with no parent are reported. Any JSON would have to leave a cell out, so none
  is written.
- **Is the order of a list a value?** An untouched round trip keeps it. If someone sorts a sheet,
  every row keeps its parent, but the list takes the new order of the rows.
- **Do `1000` and `1000.00` disagree?** They do here, since amounts are kept as they're written, and
  choosing one would drop the other.

## Rules that must always hold
1. What I convert to sheets and back has every value that it had: unfamiliar fields, exact amounts,
   leading zeros and types.
2. Each row joins the parent that its identifiers name, however I sort the sheets.
3. I'm told about every row that has no parent.
4. When cells disagree about a value, I'm shown each version with its sheet, row and column, and
   none of them is chosen for me.
5. No cell that I filled in is silently left out of the JSON.
6. A conversion never replaces a file of mine, and never leaves half of its output.
