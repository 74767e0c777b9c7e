import ./standard { NotGrants }

// Returns each sheet's name, followed by its lines.
fn lines_for(package: Str) -> List<List<Text>> {
  to_sheets(json.parse(package)).map(each => {
    contents = each.contents.utf8() else panic("sheets are UTF-8")
    [each.name] + contents.lines().map(line => "{line}")
  })
}

fn sheets_for(grants: Str) -> List<List<Text>> { lines_for("\{\"grants\":[{grants}]}") }

const core = "id,title,description,amountAwarded,currency,awardDate"

test "each list has a sheet, whose rows start with their parents' identifiers" {
  grant = """
    \{"title": "Roof", "id": "G1", "amountAwarded": 1500.50,
     "recipientOrganization": [
       \{"name": "Hall", "id": "007", "location": [\{"name": "Leeds"}, \{"name": "York"}]}]}
    """
  expect sheets_for(grant) == [
    ["grants.csv", core, "G1,Roof,,1500.50,,"],
    [
      "recipientOrganization.csv", "id,recipientOrganization/0/id,recipientOrganization/0/name",
      "G1,007,Hall",
    ],
    [
      "recipientOrganization.location.csv",
      "id,recipientOrganization/0/id,recipientOrganization/0/location/0/name",
      "G1,007,Leeds",
      "G1,007,York",
    ],
  ]
}

test "a field has a column for each type that it takes" {
  expect sheets_for(`{"id":"A","x":{"y":"1"}},{"id":"B","x":{"y":1}},{"id":"C","x":{"y":[1]}}`) == [
    ["grants.csv", "{core},x/y,x/y:number,x/y:json", "A,,,,,,1,,", "B,,,,,,,1,", "C,,,,,,,,[1]"],
  ]
}

test "a key tells items apart where their identifiers can't" {
  expect sheets_for(`{"id":"A","a":[{}]},{"id":"A"},{"a":[{"id":"1"}]},{"title":"T"}`) == [
    ["grants.csv", "{core},#", "A,,,,,,1", "A,,,,,,2", ",,,,,,3", ",T,,,,,4"],
    ["a.csv", "id,#,a/0/#,a/0/id", "A,1,1,", ",3,,1"],
  ]
}

test "text gets its apostrophe in every sheet, and so do ids" {
  expect lines_for(
    `{"@context":"=b","grants":[{"id":"+G1","title":"- roof, gutters","amountAwarded":-250,`
      + `"a":[{"id":"@R","-x":"-250"}]}]}`
  )
    == [
      ["grants.csv", core, `'+G1,"'- roof, gutters",,-250,,`],
      ["a.csv", `id,a/0/id,"a/0/""-x"""`, "'+G1,'@R,'-250"],
      ["package.csv", `"""@context"""`, "'=b"],
    ]
}

test "ids need a key if they're alike without the apostrophe" {
  expect sheets_for(`{"id":"-1"},{"id":-1}`)
    == [["grants.csv", "{core},#,id:number", "'-1,,,,,,1,", ",,,,,,2,-1"]]
}

test "an id whose own apostrophe would come off goes in id:json" {
  expect sheets_for(`{"id":"'=G","a":[{"id":"'=R"}]}`) == [
    ["grants.csv", "{core},id:json", `,,,,,,"""'=G"""`],
    ["a.csv", "id,id:json,a/0/id:json", `,"""'=G""","""'=R"""`],
  ]
}

test "what's beside the grants has a sheet of its own" {
  expect lines_for(`{"publisher":{"name":"Fund"},"grants":[],"extensions":[{}]}`)
    == [["grants.csv", core], ["package.csv", "publisher/name,extensions:json", "Fund,[\{}]"]]
}

test "sheets have safe and distinct names" {
  long = "x".repeat(200)
  fields = ["../a", "", "a", "A", "grants", "Package", "{long}1", "{long}2"]
  grant = fields.map(name => "\"{name}\":[\{}]").join(",")
  expect sheets_for("\{{grant}}").map(lines => lines[0].trim_suffix(".csv").replace(long, "x"))
    == ["grants", "___a", "_", "a", "A-2", "grants-2", "Package-2", "x", "x-2"]
}

test "JSON that isn't a package of grants is refused" {
  expect to_sheets(json.parse(each("[]", "\{}", `{"grants":{}}`))) fails NotGrants.no_list
  expect to_sheets(json.parse(`{"grants":[{},1]}`)) fails NotGrants.not_an_object(2)
}
