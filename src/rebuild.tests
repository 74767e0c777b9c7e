import ./csv { Row }
import ./helpers { sheet_from, sheet_of }

// Returns the JSON or the report.
fn outcome(sheets: [Text]) -> Text {
  files = sheets.map(text => sheet_from(text))
  from_sheets(files).package.compact() catch e {
    e.problems.map(problem => problem.text()).join("\n")
  }
}

test "rows join their parents by identifier, and lists keep the order of their own rows" {
  expect outcome([
    "a.b.csv|id,a/0/id,a/0/b/0/x|G2,1,third|G1,2,second|G1,1,first",
    "a.csv|a/0/id,id|1,G2|1,G1|2,G1",
    "grants.csv|id,amountAwarded|G1,1.50|G2",
    "package.csv|title|Ours",
  ])
    == `{"title":"Ours","grants":[{"id":"G1","amountAwarded":1.50,"a":[`
      + `{"id":"1","b":[{"x":"first"}]},{"id":"2","b":[{"x":"second"}]}]},`
      + `{"id":"G2","a":[{"id":"1","b":[{"x":"third"}]}]}]}`
}

test "a sheet that adds to an item doesn't move it, whatever the sheet is called" {
  changes = "{each("changes", "updates")}.csv|id,r/0/id,r/0/url|G1,partner,p"
  sheets: List<Text> = [changes, "grants.csv|id|G1", "r.csv|id,r/0/id|G1,lead|G1,partner"]
  expect outcome(sheets.sorted())
    == `{"grants":[{"id":"G1","r":[{"id":"lead"},{"id":"partner","url":"p"}]}]}`
}

test "items in the main sheet come before those in the list's own" {
  r = "recipientOrganization"
  expect outcome([
    "changes.csv|id,{r}/0/id,{r}/0/url|G1,R2,hall.example",
    "grants.csv|id,{r}/0/id|G1,R3",
    "{r}.csv|id,{r}/0/id|G1,R1|G1,R2",
  ])
    == `{"grants":[{"id":"G1","recipientOrganization":`
      + `[{"id":"R3"},{"id":"R1"},{"id":"R2","url":"hall.example"}]}]}`
}

test "items in an outer list's sheet come first, even if that sheet names other parents" {
  expect outcome([
    "a.b.csv|id,a/0/id,a/0/b/0/id|G1,A,own",
    "a.csv|id,a/0/id,a/0/b/0/id,c/0/id,c/0/d/0/x|G1,A,outer",
    "grants.csv|id|G1",
  ]) == `{"grants":[{"id":"G1","a":[{"id":"A","b":[{"id":"outer"},{"id":"own"}]}]}]}`
}

test "lists may be in the main sheet, and rows with the same identifiers merge" {
  expect outcome(["grants.csv|id,title,a/0/id,a/1/id,b/0|G1,T,01,1,x|G1,T,1,2,|,,,,|G1,,,,y"])
    == `{"grants":[{"id":"G1","title":"T","a":[{"id":"01"},{"id":"1"},{"id":"2"}],"b":["x","y"]}]}`
}

test "an identifier in an id:json column joins rows, as any other does" {
  recipients = `r.csv|id,r/0/id,r/0/id:json,r/0/name|G1,R1,,Hall|G1,,null,Club|G1,,"""R2""",Trust`
  expect outcome(["grants.csv|id|G1", recipients, "r.l.csv|id,r/0/id,r/0/l/0/name|G1,R2,York"])
    == `{"grants":[{"id":"G1","r":[{"id":"R1","name":"Hall"},{"id":null,"name":"Club"},`
      + `{"id":"R2","name":"Trust","l":[{"name":"York"}]}]}]}`

  expect outcome([`grants.csv|id,id:json,amountAwarded|G1,,100|,"""G1""",200`]) == """
    cells disagree about grants[id "G1"]/amountAwarded:
      grants.csv, row 2, column C: 100
      grants.csv, row 3, column C: 200
    """
}

test "the apostrophe comes off text that starts with a risky character" {
  expect outcome([
    `grants.csv|id,title,description,amountAwarded|G1,'=1+1,"'- new roof, gutters",-250`
      + "|G2,'@Home Youth,'+44 1530 000000,10|G3,'\tindented,\"'\rlate\",",
  ])
    == `{"grants":[{"id":"G1","title":"=1+1","description":"- new roof, gutters",`
      + `"amountAwarded":-250},`
      + `{"id":"G2","title":"@Home Youth","description":"+44 1530 000000","amountAwarded":10},`
      + `{"id":"G3","title":"\tindented","description":"\rlate"}]}`
}

test "an ordinary apostrophe, a bare formula and a bare heading are read as they stand" {
  expect outcome(["grants.csv|id,title,code,sum,mark,@type|G1,'Tis the season,'007,=1+1,',Grant"])
    == `{"grants":[{"id":"G1","title":"'Tis the season","code":"'007","sum":"=1+1","mark":"'",`
      + `"@type":"Grant"}]}`
}

test "rows join and cells agree with or without the apostrophe" {
  r = "recipientOrganization"
  expect outcome([
    "grants.csv|id,title|'-G1,'=A",
    "{r}.csv|id,{r}/0/id|-G1,@R",
    "updates.csv|id,title,{r}/0/id,{r}/0/name|'-G1,=A,'@R,Hall",
  ]) == `{"grants":[{"id":"-G1","title":"=A","recipientOrganization":[{"id":"@R","name":"Hall"}]}]}`

  expect outcome(["grants.csv|#|'-1", "a.csv|#,a/0/x|-1,A"]) == `{"grants":[{"a":[{"x":"A"}]}]}`
}

test "a report shows values without the apostrophe" {
  expect outcome(["changes.csv|id,title,#|G1,'=B|'-G2,,'+1", "grants.csv|id,title|G1,'=A"]) == """
    changes.csv, row 3, column A: this row has no parent: there is no grants[id "-G2", # "+1"]
    cells disagree about grants[id "G1"]/title:
      grants.csv, row 2, column B: "=A"
      changes.csv, row 2, column B: "=B"
    """
}

test "a number with an apostrophe is refused" {
  expect outcome(["grants.csv|id,amountAwarded|G1,'-250"])
    == "grants.csv, row 2, column B: expected a number such as 1500.50, with no symbols, commas or "
      + `leading zeros, but found "'-250"`
}

test "items with no identifier never merge" {
  expect outcome(["grants.csv|id|G1", "a.csv|id,a/0/x|G1,same|G1,same", "spare.csv|,|"])
    == `{"grants":[{"id":"G1","a":[{"x":"same"},{"x":"same"}]}]}`
}

expect outcome(["grants.csv|id"]) == `{"grants":[]}`

test "in a hand-made sheet, the three amounts are numbers and all else is text" {
  expect outcome([
    "grants.csv|id,amountAwarded,amountAppliedFor,amountDisbursed,amount|1,2.50,3,4,5",
  ])
    == `{"grants":[{"id":"1","amountAwarded":2.50,"amountAppliedFor":3,"amountDisbursed":4,`
      + `"amount":"5"}]}`
}

test "each row with no parent is reported once" {
  expect outcome([
    "grants.csv|id,#|G1|G2|G3,1",
    "a.csv|id,a/0/id|G1,A|G9,A|,B|G3,C",
    "a.b.csv|id,a/0/id,a/0/b/0/x|G1,A,ok|G2,A,x|G9,A,x|G1,,x|G9,Z,x",
  ]) == """
    a.csv, row 3, column A: this row has no parent: there is no grants[id "G9"]
    a.csv, row 4, column B: this row has no parent: its id in grants is blank
    a.csv, row 5, column A: this id needs its #
    a.b.csv, row 3, column B: this row has no parent: there is no grants[id "G2"]/a[id "A"]
    a.b.csv, row 4, column A: this row has no parent: there is no grants[id "G9"]
    a.b.csv, row 5, column C: this row has no parent: its id in grants[id "G1"]/a is blank
    a.b.csv, row 6, column A: this row has no parent: there is no grants[id "G9"]
    """
}

test "a row of totals isn't a grant" {
  expect outcome(["grants.csv|id,title,amountAwarded|G1,Roof,100|G2,Van,200|,Total,300"])
    == "grants.csv, row 4, column B: this row has no id"
}

test "a row with no id is reported at its leftmost filled cell, unless it has a #" {
  expect outcome(["Grants.CSV|title,id,id:json,#|Roof,,,1|,,,|Van,,null|,,null|,,,,note"]) == """
    Grants.CSV, row 6, column E: this cell's column has no heading
    Grants.CSV, row 4, column A: this row has no id
    Grants.CSV, row 5, column C: this row has no id
    Grants.CSV, row 6, column E: this row has no id
    """
}

test "a mistyped or missing id in an added sheet doesn't make a second recipient" {
  r = "recipientOrganization"
  expect outcome([
    "changes.csv|id,{r}/0/id,{r}/0/url|G1,GB-CHC-123,hall.example",
    "grants.csv|id|G1",
    "{r}.csv|id,{r}/0/id,{r}/0/name|G1,GB-CHC-0123,Hall",
  ])
    == "changes.csv, row 2, column B: this row has no parent: "
      + `there is no grants[id "G1"]/recipientOrganization[id "GB-CHC-123"]`

  expect outcome([
    "changes.csv|id,{r}/0/url|G1,hall.example",
    "grants.csv|id,{r}/0/id,{r}/0/name|G1,GB-CHC-0123,Hall",
  ])
    == "changes.csv, row 2, column B: this row has no parent: "
      + `its id in grants[id "G1"]/recipientOrganization is blank`
}

test "any sheet creates the items of a list that has no home" {
  expect outcome([
    "changes.csv|id,r/0/id|G1,A", "grants.csv|id|G1", "more.csv|id,r/0/x|G1,B", "r.csv|id",
  ]) == `{"grants":[{"id":"G1","r":[{"id":"A"},{"x":"B"}]}]}`
}

test "a :json cell in an added sheet can't bring items to a list that has a home" {
  home: List<Text> = ["grants.csv|id,x/r/0|G1"]
  expect outcome(home + [`more.csv|id,x:json|G1,"{""r"":[1]}"`])
    == `more.csv, row 2, column B: this row has no parent: there is no grants[id "G1"]/x`
  expect outcome(home + [`more.csv|id,x:json|G1,"{""r"":[],""s"":[1]}"`])
    == `{"grants":[{"id":"G1","x":{"r":[],"s":[1]}}]}`
}

test "a forgotten # doesn't make a third twin" {
  expect outcome(["grants.csv|id,#,title|G1,1,Roof|G1,2,Van|G1,,Boiler"])
    == "grants.csv, row 4, column A: this id needs its #"
  expect outcome(["grants.csv|id,#|G1,1|G1,2", "a.csv|a/0/x,id|x,G1"])
    == "a.csv, row 2, column B: this id needs its #"
}

test "an id only needs a # that's created in the same list of the same parent" {
  grants: List<Text> = ["grants.csv|id,a/0/id,a/0/#,b/0/id|G1,A,1,A|G2,A"]
  expect outcome(grants)
    == `{"grants":[{"id":"G1","a":[{"id":"A"}],"b":[{"id":"A"}]},{"id":"G2","a":[{"id":"A"}]}]}`
  expect outcome(grants + ["more.csv|id,#|G1,1"])
    == `more.csv, row 2, column A: this row has no parent: there is no grants[id "G1", # "1"]`
}

test "a row with several slips is reported once, for its outermost item" {
  expect outcome([
    "grants.csv|id,#,a/0/id,a/0/#,a/1/id|G1,1|G1,,A,1,A|,,A,1,A",
    "a.csv|id,#,a/0/id,a/0/#,a/1/id|G9,,A,1,A|G1,1,A,1,A",
    "more.csv|a/0/id,id|Z,G1",
  ]) == """
    grants.csv, row 3, column A: this id needs its #
    grants.csv, row 4, column C: this row has no id
    a.csv, row 2, column A: this row has no parent: there is no grants[id "G9"]
    a.csv, row 3, column E: this id needs its #
    more.csv, row 2, column B: this id needs its #
    """
}

test "a conflict gives each version with its sheet, row and column" {
  expect outcome([
    "grants.csv|id,title,amountAwarded|G1,\"two|lines\",1000||G1,,1000.00|G2,,5",
    "notes.csv|amountAwarded:text,amountAwarded,id|1000,1000,G1",
  ]) == """
    cells disagree about grants[id "G1"]/amountAwarded:
      grants.csv, row 2, column C: 1000
      grants.csv, row 4, column C: 1000.00
      notes.csv, row 2, column A: "1000"
      notes.csv, row 2, column B: 1000
    """
}

test ":json cells that differ only in the order of their fields agree, and the first is written" {
  expect outcome([`grants.csv|id,x:json|G1,"[1,{""b"":2,""a"":1}]"|G1,"[1,{""a"":1,""b"":2}]"`])
    == `{"grants":[{"id":"G1","x":[1,{"b":2,"a":1}]}]}`
}

test "a report quotes a name that starts with a risky character" {
  expect outcome([`grants.csv|id,@type,"""@type"""|G1,Grant,Loan`]) == """
    cells disagree about grants[id "G1"]/"@type":
      grants.csv, row 2, column B: "Grant"
      grants.csv, row 2, column C: "Loan"
    """
}

test "cells may disagree about a value's shape" {
  expect outcome(["grants.csv|id,a:json,a/0/x,a/y|G1,[],1,2"]) == """
    cells disagree about grants[id "G1"]/a:
      grants.csv, row 2, column B: []
      grants.csv, row 2, column D: a field inside it
      grants.csv, row 2, column C: an item inside it
    """
}

test "a row that names two parents is a conflict" {
  expect outcome(["grants.csv|id,#|G1,1|G2,1", "a.csv|#,id,id,a/0/x|1,G1,G2,x"]) == """
    cells disagree about grants[id "G1", # "1"]/id:
      grants.csv, row 2, column A: "G1"
      a.csv, row 2, column B: "G1"
      a.csv, row 2, column C: "G2"
    """
}

test "a cell that can't be used is reported" {
  expect outcome(["grants.csv|id,,x:boolean|G1,a,yes,b"]) == """
    grants.csv, row 2, column B: this cell's column has no heading
    grants.csv, row 2, column D: this cell's column has no heading
    grants.csv, row 2, column C: expected true or false, but found "yes"
    """
}

test "a row with blank extra cells is reported once, in any sheet, beside its other problems" {
  expect outcome([
    "a.csv|id,,a/0/x:boolean|G9,x,y,,",
    `grants.csv|id,title|G1,Roof,""|G1,Van,,|G2,Hall,,x,`,
    "package.csv|title|Ours,",
    "spare.csv||,,",
  ]) == """
    package.csv, row 2, column B: this row has more cells than there are headings
    grants.csv, row 2, column C: this row has more cells than there are headings
    grants.csv, row 3, column C: this row has more cells than there are headings
    grants.csv, row 4, column D: this cell's column has no heading
    a.csv, row 2, column B: this cell's column has no heading
    a.csv, row 2, column D: this row has more cells than there are headings
    a.csv, row 2, column C: expected true or false, but found "y"
    a.csv, row 2, column A: this row has no parent: there is no grants[id "G9"]
    cells disagree about grants[id "G1"]/title:
      grants.csv, row 2, column B: "Roof"
      grants.csv, row 3, column B: "Van"
    """
}

test "each cell that's too deep is reported once, and for its type if that's wrong too" {
  (long, lists) = ("a/".repeat(197), "[".repeat(300) + "]".repeat(300))
  expect outcome(["grants.csv|id,{long}b,{long}c:boolean,d:json|G1,x,y,{lists}|G2,x,true,[|G3,,,"])
    == """
      grants.csv, row 2, column B: this cell would nest the JSON more than 200 deep
      grants.csv, row 2, column C: expected true or false, but found "y"
      grants.csv, row 2, column D: this cell would nest the JSON more than 200 deep
      grants.csv, row 3, column B: this cell would nest the JSON more than 200 deep
      grants.csv, row 3, column C: this cell would nest the JSON more than 200 deep
      grants.csv, row 3, column D: expected valid JSON, but found "["
      """
}

test "every sheet that can't be read is reported, and its rows aren't missed by others" {
  expect outcome(["a.csv|id|\"G1", "b.csv|id,b/|G1,x", "c.csv|id|G1"]) == """
    the folder has no grants.csv
    a.csv, row 2, column A: this cell has no closing quote
    b.csv, row 1, column B: this heading can't be used: a name is missing
    """
  expect outcome(["grants.csv"]).contains("the sheet needs an id column")
}

test "no text from a folder can add a line to the report, or a terminal's code" (text: Text) {
  odd = text + each("\n", "\r", "\u{1b}[8m")
  field = json.quote(odd)

  // The first has a conflict, a bad cell and a row with no parent. The second can't be read.
  rows: List<Row> =
    each([["id", field, field, "amountAwarded"], [odd, odd, "other", odd]], [["id", odd + "/"]])

  sheets = [sheet_of("grants.csv", [["id"]]), sheet_of("{odd}.csv", rows)]
  _ = from_sheets(sheets) catch e {
    for problem in e.problems {
      line_breaks = if problem is :conflict(_, versions) { versions.size } else { 0 }
      expect problem.text().bytes.filter(byte => byte < ' ') == List.filled(line_breaks, '\n')
    }

    return
  }

  panic("these sheets have problems")
}
