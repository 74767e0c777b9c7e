// These tests run the real main on a simulated machine.
import file_details
import tasks
import server/scenarios {
  CommandResult, check_all_or_nothing, check_concurrent, main_host, read_file, run_command,
  write_file,
}

const sample = `{"grants":[{"id":"G1","amountAwarded":10.50,"fundingOrganization":[{"id":"007"}]}]}`
const main_sheet = "id,title,description,amountAwarded,currency,awardDate\r\nG1,,,10.50,,\r\n"

// Runs a test's commands on a machine that starts with these files.
fn with_tool(scene: fn()) {
  files: List<(Str, [u8])> = [("in.json", sample), ("other.json", `{"grants":[]}`)]
  scenarios.run(main, autostart: false, files: files, scene)
}

fn failure(exit_code: Int, message: Str) -> CommandResult {
  CommandResult { exit_code, stderr: "grantsheets: {message}\n" }
}

test "to-csv writes a folder of sheets" with scenarios {
  with_tool(() => {
    write_file("in.json", each("", "\u{feff}") + sample)
    expect run_command("to-csv in.json out") == CommandResult {}
    expect read_file("out/grants.csv") == main_sheet
    expect read_file("out/fundingOrganization.csv") == "id,fundingOrganization/0/id\r\nG1,007\r\n"
  })
}

test "to-csv refuses what it can't read" with scenarios {
  with_tool(() => {
    expect run_command("to-csv x out") == failure(2, `"x": no such file or folder`)
    write_file("x", "\{\n  oops")
    expect run_command("to-csv x out")
      == failure(1, "line 2, column 3 of the JSON: expected a name in double quotes")
    write_file("x", `{"grants":[1]}`)
    expect run_command("to-csv x out") == failure(1, "grant 1 isn't an object")
    write_file("x", "[]")
    expect run_command("to-csv x out")
      == failure(1, `expected an object with a list of grants, as in {"grants": []}`)
    write_file("x", [u8(0xff)])
    expect run_command("to-csv x out") == failure(1, "the JSON isn't UTF-8")
    expect read_file("out/grants.csv") is none
  })
}

test "to-csv leaves a folder that's in use alone" with scenarios {
  with_tool(() => {
    expect run_command("to-csv in.json out") == CommandResult {}
    expect run_command("to-csv other.json out")
      == failure(3, `can't create the folder "out": it already exists`)
    expect read_file("out/grants.csv") == main_sheet
  })
}

test "to-csv leaves an empty folder alone too" with scenarios {
  with_tool(() => {
    main_host().edit_disk(disk => { disk.folders["shared"] = true })
    expect run_command("to-csv in.json shared")
      == failure(3, `can't create the folder "shared": it already exists`)
    expect read_file("shared/grants.csv") is none
    expect run_command("to-csv in.json shared/new") == CommandResult {}
  })
}

test "nor does it replace an empty folder that's made while it runs" with scenarios {
  with_tool(() => {
    command = scenarios.start_command("to-csv in.json out")
    _ = tasks.sleep(Duration.from_ms(each(0..40)))
    is_mine = main_host().edit_disk(disk => {
      is_free = not disk.is_folder("out")
      if is_free { disk.folders["out"] = true }
      is_free
    })

    expect command.wait_for_exit(1m) == if is_mine { 3 } else { 0 }
    expect (read_file("out/grants.csv") is none) == is_mine
  })
}

test "whatever fails, the folder is whole or isn't there" with scenarios {
  with_tool(() => check_all_or_nothing("to-csv in.json out"))
}

test "two runs never mix their sheets in one folder" with scenarios {
  with_tool(() => check_concurrent("to-csv in.json out", "to-csv other.json out", busy: [
    "in progress",
  ]))
}

const sample_indented = """
  \{
    "grants": [
      \{
        "id": "G1",
        "amountAwarded": 10.50,
        "fundingOrganization": [
          \{
            "id": "007"
          }
        ]
      }
    ]
  }

  """

// Runs a test's commands once the sample's sheets are in the folder out.
fn with_sheets(scene: fn()) {
  with_tool(() => {
    expect run_command("to-csv in.json out") == CommandResult {}
    scene()
  })
}

test "to-json saves the JSON or prints it, and ignores files that aren't sheets" with scenarios {
  with_sheets(() => {
    for name in ["notes.txt", "._grants.csv", "~$grants.csv"] { write_file("out/{name}", "\"") }
    expect run_command("to-json out") == CommandResult { stdout: sample_indented }
    expect run_command("to-json out back.json") == CommandResult {}
    expect read_file("back.json") == sample_indented
  })
}

test "a sheet is read whatever its name, unless that starts with . or ~$" with scenarios {
  with_tool(() => {
    r = "recipientOrganization"
    name = each("~changes", "~", "$~a", "_a", "#a", " a", "a~$", "a.xlsx", "a (copy)", "é")
    write_file("s/grants.csv", "id\nG1\n")
    write_file("s/recipients.csv", "id,{r}/0/id,{r}/0/name\nG1,R1,Hall\n")
    write_file("s/{name}.{each("csv", "cSV")}", "id,{r}/0/id,{r}/0/url\nG1,R1,hall.example\n")
    expect run_command("to-json s back.json") == CommandResult {}
    expect json.parse(read_file("back.json") else "") == json.parse(
      `{"grants":[{"id":"G1","recipientOrganization":`
        + `[{"id":"R1","name":"Hall","url":"hall.example"}]}]}`
    )
  })
}

test "to-json says that edits saved as .xlsx weren't read" with scenarios {
  with_sheets(() => {
    write_file("out/recipientOrganization.XLSX", "PK")
    expect run_command("to-json out") == CommandResult {
      stdout: sample_indented,
      stderr: "recipientOrganization.XLSX was not read: only .csv files are sheets\n",
    }
  })
}

test "just the spreadsheets' files are mentioned, first, and nothing else changes" with scenarios {
  with_sheets(() => {
    // The folder is sound, has a problem, or has a sheet that can't be opened.
    write_file(each("out/notes", "out/a.csv", "out/a.csv/x"), "id\nG2")
    usual = run_command("to-json out")

    spreadsheets: List<Text> = [
      ".xlsx", ".xlsm", ".xls", ".ods", ".numbers", ".tsv", ".XLS", ".tSv",
    ]
    var mentioned = List<Text>()
    for start in ["b", "Z", "é", "a b", "~b", "$b", "b~$", "grants.csv", ".b", "~$b", ""] {
      for ending in spreadsheets + ["xls", ".xlsb", ".xlsx.bak"] {
        write_file("out/{start}{ending}", "PK")
        if spreadsheets.has(ending) and start is not ".b" | "~$b" | "" {
          mentioned.push("{start}{ending}")
        }
      }
    }

    write_file("out/\n\u{1b}[8m.ods", "PK")
    names: List<Text> = [`"\n\u001b[8m.ods"`]
    lines = (names + mentioned.sorted_by(name => name.bytes)).map(name => {
      "{name} was not read: only .csv files are sheets\n"
    })

    expect run_command("to-json out")
      == CommandResult { ..usual, stderr: lines.join("") + usual.stderr }
  })
}

// This and the sheets below have every part of their formats, for `--thorough` to damage.
const full_package = """
  \{"title": "Ours", "grants": [
    \{"id": "G1", "title": "The \\"Caf\\u00e9\\"\\r\\n\\ud83d\\ude00", "amountAwarded": 1.50E+3,
     "budget": \{"2026": -0.10}, "regrant": true, "tags": ["a", null],
     "r": [\{"id": "007", "l": [\{"name": "Leeds"}]}, \{"id": "007"}]},
    \{"id": "G2", "r": []}]}
  """

test "a package with every kind of value makes the round trip" with scenarios {
  with_tool(() => {
    write_file("full.json", full_package)
    expect run_command("to-csv full.json out") == CommandResult {}
    expect run_command("to-json out back.json") == CommandResult {}
    expect json.parse(read_file("back.json") else "") == json.parse(full_package)
  })
}

test "sheets that a spreadsheet saved give the same package" with scenarios {
  with_tool(() => {
    write_file("out/package.csv", "title\rOurs\r")
    write_file(
      "out/grants.csv",
      "\u{feff}"
        + `id,title,amountAwarded,"budget/""2026"":number",regrant:boolean,tags/0,`
        + "tags/1:json,r:json,\r\n"
        + "G1,\"The \"\"Café\"\"\r\n😀\",1.50E+3,-0.10,TRUE,a,null,,\r\n,,,,,,,,\r\nG2,,,,,,,[],\r\n",
    )

    write_file("out/r.csv", "id,r/0/id,r/0/#\nG1,007,1\nG1,007,2")
    write_file("out/r.l.csv", "r/0/l/0/name,r/0/#,r/0/id,id\nLeeds,1,007,G1\n")
    expect run_command("to-json out back.json") == CommandResult {}
    expect json.parse(read_file("back.json") else "") == json.parse(full_package)
  })
}

test "to-json reports every problem, and writes nothing" with scenarios {
  with_sheets(() => {
    write_file("out/More.CSV", "id,amountAwarded\nG1,10.5\nG2,\n")
    report = """
      More.CSV, row 3, column A: this row has no parent: there is no grants[id "G2"]
      cells disagree about grants[id "G1"]/amountAwarded:
        grants.csv, row 2, column D: 10.50
        More.CSV, row 2, column B: 10.5
      grantsheets: 2 problems, so no JSON was written

      """
    expect run_command(each("to-json out", "to-json out back.json"))
      == CommandResult { exit_code: 1, stderr: report }
    expect read_file("back.json") is none
  })
}

test "a sheet's name can't hide the report, or add a line to it" with scenarios {
  with_sheets(() => {
    write_file("out/a\n\u{1b}[8m.csv", "id\nG2\n")
    report = `"a\n\u001b[8m.csv", row 2, column A: this row has no parent: `
      + `there is no grants[id "G2"]`
      + "\ngrantsheets: 1 problem, so no JSON was written\n"
    expect run_command("to-json out") == CommandResult { exit_code: 1, stderr: report }
  })
}

test "a long report is printed in full" with scenarios {
  with_sheets(() => {
    var sheet = "id,title,,amountAwarded\n", cells = "", orphans = "", versions = ""
    for n in 1..=300 {
      sheet.add("G1,T{n},stray\nlost{n},,,£{n}\n")
      (first, second) = ("more.csv, row {2 * n}", "more.csv, row {2 * n + 1}")
      cells.add("{first}, column C: this cell's column has no heading\n")
      cells.add(
        "{second}, column D: expected a number such as 1500.50, with no symbols, commas or "
      )
      cells.add("leading zeros, but found \"£{n}\"\n")
      orphans.add(
        "{second}, column A: this row has no parent: there is no grants[id \"lost{n}\"]\n"
      )
      versions.add("  {first}, column B: \"T{n}\"\n")
    }

    write_file("out/more.csv", sheet)
    report = "{cells}{orphans}cells disagree about grants[id \"G1\"]/title:\n{versions}"
      + "grantsheets: 901 problems, so no JSON was written\n"
    expect run_command("to-json out") == CommandResult { exit_code: 1, stderr: report }
  })
}

test "to-json needs a folder, and leaves an existing file alone" with scenarios {
  with_sheets(() => {
    expect run_command("to-json x") == failure(2, `"x": no such file or folder`)
    expect run_command("to-json out in.json") == failure(3, `"in.json": it already exists`)
    expect read_file("in.json") == sample
  })
}

test "whatever fails, the JSON is whole or isn't there" with scenarios {
  with_sheets(() => check_all_or_nothing("to-json out back.json"))
}

test "of two runs that save the same file, neither replaces the other's" with scenarios {
  with_sheets(() => {
    expect run_command("to-csv other.json other") == CommandResult {}
    check_concurrent("to-json out back.json", "to-json other back.json")
  })
}

// Generated packages are small, so this one has many of everything, and a long text and amount.
fn wide_package() -> Text {
  numbers = List.filled_by(300, n => n)
  fields = numbers.map(n => "\"f{n}\":{n}").join(",")
  lists = numbers.map(n => "\"list{n}\":[\{\"id\":\"0{n}\"}]").join(",")
  twins = numbers.map(n => "\{\"id\":\"same\",\"inner\":[\{\"n\":{n}}]}").join(",")
  long = "\"title\":\"{"é, ".repeat(20_000)}\",\"amountAwarded\":{"9".repeat(500)}.10"
  "\{{fields},\"grants\":[\{{long},{fields},{lists},\"twins\":[{twins}]}]}"
}

test "hundreds of fields, sheets and items make the round trip" with scenarios {
  set_time_limit(120s)
  with_tool(() => {
    write_file("wide.json", wide_package())
    expect run_command("to-csv wide.json out") == CommandResult {}
    expect run_command("to-json out back.json") == CommandResult {}
    expect json.parse(read_file("back.json") else "") == json.parse(wide_package())
  })
}

// ## Slips in hand-made sheets

// Expects to-json and compare to refuse the folder s, for just this problem.
fn expect_problem(line: Str) {
  expect run_command("to-json s") == CommandResult {
    exit_code: 1,
    stderr: "{line}\ngrantsheets: 1 problem, so no JSON was written\n",
  }

  expect run_command("compare other.json s") == CommandResult {
    exit_code: 1,
    stderr: "{line}\ngrantsheets: s: 1 problem, so nothing was compared\n",
  }
}

// Expects the folder s to give this JSON, and not to differ from it.
fn expect_package(text: Str) {
  expect run_command("to-json s") == CommandResult { stdout: json.parse(text).indented() }
  write_file("old.json", text)
  expect run_command("compare old.json s") == no_differences()
}

test "a stray comma doesn't turn an award of 12,500 into 12" with scenarios {
  with_tool(() => {
    write_file(
      "s/grants.csv",
      "id,title,amountAwarded,currency,awardDate,note\nG1,Roof,12,500,GBP,2026-03-01,\n",
    )

    expect_problem("grants.csv, row 2, column G: this row has more cells than there are headings")
  })
}

test "a blank heading is a cell, and blank rows and short rows are still fine" with scenarios {
  with_tool(() => {
    write_file(
      "s/grants.csv",
      "id,title,amountAwarded,\nG1,\"Roof, gutters\",12500,\n,,,,,,\nG2,Van\n",
    )

    expect_package(
      `{"grants":[{"id":"G1","title":"Roof, gutters","amountAwarded":12500},`
        + `{"id":"G2","title":"Van"}]}`
    )
  })
}

test "a mistyped id doesn't add a site visit" with scenarios {
  with_tool(() => {
    write_file("s/grants.csv", "id\nG1\n")
    write_file("s/site-visits.csv", "id,site-visits/0/id,site-visits/0/cost\nG1,V-01,100\n")
    write_file("s/changes.csv", "id,site-visits/0/id,site-visits/0/cost\nG1,V-1,150\n")
    expect_problem(
      "changes.csv, row 2, column B: this row has no parent: "
        + `there is no grants[id "G1"]/site-visits[id "V-1"]`
    )
  })
}

test "a sheet with spaces or accents in its name creates its list's items" with scenarios {
  with_tool(() => {
    write_file("s/grants.csv", "id\nG1\n")
    write_file("s/Site Visits.csv", "id,site visits/0/id,site visits/0/tags/0\nG1,V-01,roof\n")
    write_file(
      "s/bénéficiaires.csv",
      "id,bénéficiaires/0/id,bénéficiaires/0/lieu/0/nom\nG1,B1,Ely\n",
    )

    expect_package(
      `{"grants":[{"id":"G1","site visits":[{"id":"V-01","tags":["roof"]}],`
        + `"bénéficiaires":[{"id":"B1","lieu":[{"nom":"Ely"}]}]}]}`
    )
  })
}

test "sheets in one folder may spell their lists in either way" with scenarios {
  with_tool(() => {
    (visit, follow_up) = ("site-visits/0", "site-visits/0/follow-ups/0")
    write_file("s/grants.csv", "id\nG1\n")
    write_file("s/site_visits.csv", "id,{visit}/id\nG1,V1\n")
    write_file("s/site-visits.follow-ups.csv", "id,{visit}/id,{follow_up}/id\nG1,V1,F1\n")
    write_file("s/changes.csv", "id,{visit}/id,{follow_up}/id,{follow_up}/note\nG1,V1,F01,late\n")
    expect_problem(
      "changes.csv, row 2, column C: this row has no parent: "
        + `there is no grants[id "G1"]/site-visits[id "V1"]/follow-ups[id "F01"]`
    )
  })
}

const too_deep = "grants.csv, row 2, column B: this cell would nest the JSON more than 200 deep"

fn nested_lists(depth: Int) -> Text { "[".repeat(depth) + "]".repeat(depth) }

test "lists in a cell may take the JSON to 200 deep, and no further" with scenarios {
  with_tool(() => {
    write_file("s/grants.csv", "id,a/b/c/d:json\nG1,{nested_lists(195)}\n")
    expect_problem(too_deep)

    write_file("s/grants.csv", "id,a/b/c/d:json\nG1,{nested_lists(194)}\n")
    expect_package(`{"grants":[{"id":"G1","a":{"b":{"c":{"d":` + nested_lists(194) + "}}}}]}")
    expect run_command("to-csv old.json back") == CommandResult {}
  })
}

test "so may text under a long heading" with scenarios {
  with_tool(() => {
    write_file("s/grants.csv", "id,{"a/".repeat(197)}a\nG1,x\nG2,\n")
    expect_problem(too_deep)

    write_file("s/grants.csv", "id,{"a/".repeat(196)}a\nG1,x\n")
    expect run_command("to-json s back.json") == CommandResult {}
    expect run_command("to-csv back.json back") == CommandResult {}
  })
}

test "a sheet may be a link within its folder, but not out of it" with scenarios {
  with_tool(() => {
    write_file("s/grants.csv", "id\nG1\n")
    write_file("x.csv", "id,title\nG1,Van\n")
    write_file("s/old/x.csv", "id,title\nG1,Roof\n")
    file_details.make_symlink("old/x.csv", "s/inside.csv")
    expect_package(`{"grants":[{"id":"G1","title":"Roof"}]}`)

    file_details.make_symlink("../x.csv", "s/more.csv")
    expect run_command(each("to-json s", "compare in.json s", "compare s in.json"))
      == failure(2, `"s/more.csv" is a link that leads out of the folder`)
  })
}

// ## Comparing

fn no_differences() -> CommandResult { CommandResult { stdout: "no differences\n" } }

fn differences(lines: [Text]) -> CommandResult {
  CommandResult { exit_code: 4, stdout: lines.join("\n") + "\n" }
}

test "compare finds no differences in JSON that's only written another way" with scenarios {
  with_tool(() => {
    write_file("new.json", each("", "\u{feff}") + sample_indented)
    expect run_command("compare in.json new.json") == no_differences()
  })
}

test "compare pairs the items that it can, and lists the rest whole" with scenarios {
  with_tool(() => {
    write_file(
      "a.json",
      `{"grants":[{"id":"G1","title":"A"},{"id":"G1","title":"B"},`
        + `{"id":"G2","place":[{"name":"Ashby"},{"name":"Bury"}]},`
        + `{"id":"G3","place":[{"name":"Crewe"},{"name":"Derby"}]}]}`,
    )

    write_file(
      "b.json",
      `{"grants":[{"id":"G3","place":[{"name":"Ely"}]},{"id":"G1","title":"B"},`
        + `{"id":"G1","title":"C"},{"id":"G2","place":[{"name":"Bury"},{"name":"Ashbourne"}]}]}`,
    )

    expect run_command("compare a.json b.json") == differences([
      `grants[id "G1"]/title: changed "A" to "C"`,
      `grants[id "G2"]/place[no id]/name: changed "Ashby" to "Ashbourne"`,
      `grants[id "G3"]/place[no id]: added {"name":"Ely"}`,
      `grants[id "G3"]/place[no id]: removed {"name":"Crewe"}`,
      `grants[id "G3"]/place[no id]: removed {"name":"Derby"}`,
      "5 differences; grants: 0 added, 0 removed, 3 changed, 1 unchanged",
    ])
  })
}

test "compare minds the order of objects inside another kind of list" with scenarios {
  with_tool(() => {
    write_file(
      "old.json",
      `{"grants":[{"id":"G1","x":[1,[{"a":1},{"a":2}]]},`
        + `{"x":[1,{"a":1,"b":2}]},{"x":[2,{"a":1,"b":2}]}]}`,
    )

    write_file(
      "new.json",
      `{"grants":[{"x":[2,{"b":2,"a":1}]},{"x":[1,{"b":2,"a":1}]},`
        + `{"id":"G1","x":[1,[{"a":2},{"a":1}]]}]}`,
    )

    expect run_command("compare old.json new.json") == differences([
      `grants[id "G1"]/x: changed [1,[{"a":1},{"a":2}]] to [1,[{"a":2},{"a":1}]]`,
      "1 difference; grants: 0 added, 0 removed, 1 changed, 2 unchanged",
    ])
  })
}

test "compare refuses the JSON that to-csv does, and says which side it is" with scenarios {
  with_tool(() => {
    write_file("x", each(concat([`{"grants":[1]}`]), concat(["[]"]), concat(["["]), [u8(0xff)]))
    message = run_command("to-csv x out").stderr.trim_prefix("grantsheets: ").trim()
    name = each("x", "./x")
    sides = each("{name} in.json", "in.json {name}", "{name} missing")
    expect run_command("compare {sides}") == failure(1, "{name}: {message}")
  })
}

test "compare stops at the first side that it can't read" with scenarios {
  with_tool(() => {
    write_file("bad.json", "[]")
    expect run_command("compare {each("x bad.json", "x y", "in.json x")}")
      == failure(2, `"x": no such file or folder`)
  })
}

test "compare finds no differences between JSON and its sheets in another order" with scenarios {
  with_tool(() => {
    write_file(
      "old.json",
      `{"title":"Ours","grants":[{"id":"G1","amountAwarded":10.50,`
        + `"beneficiaryLocation":[{"name":"Ashby"},{"name":"Bury"}]},`
        + `{"id":"G2","title":"Choir"},{"id":"G2","title":"Band"}]}`,
    )

    write_file("s/package.csv", "title\nOurs\n")
    write_file("s/grants.csv", "title,id,#,amountAwarded\nBand,G2,7,\nChoir,G2,8,\n,G1,,10.50\n")
    write_file("s/beneficiaryLocation.csv", "id,beneficiaryLocation/0/name\nG1,Bury\nG1,Ashby\n")
    write_file("s/grants.xlsx", "x")
    expect run_command("compare {each("old.json s", "s old.json")}") == CommandResult {
      ..no_differences(),
      stderr: "grants.xlsx was not read: only .csv files are sheets\n",
    }
  })
}

test "compare gives the cell of each value that's new in a folder" with scenarios {
  with_tool(() => {
    write_file(
      "old.json",
      `{"title":"2025","grants":[{"id":"G1","title":"Roof","recipientOrganization":[{"id":"R1"}]},`
        + `{"title":"Choir","id":"G2","amountAwarded":3000}]}`,
    )

    r = "recipientOrganization"
    write_file("s/package.csv", "title\n2026\n")
    write_file("s/grants.csv", "title,id\n,G1\nHall,G3\n")
    write_file("s/{r}.csv", "id,{r}/0/id\nG1,R1\nG1,R2\n")
    write_file("s/changes.csv", "id,{r}/0/id,{r}/0/name\nG1,R2,Two\nG1,R1,One\n")
    recipient = `grants[id "G1"]/recipientOrganization`
    expect run_command("compare old.json s") == differences([
      recipient + `[id "R1"]/name: added "One" (changes.csv, row 3, column C)`,
      recipient + `[id "R2"]: added {"id":"R2","name":"Two"}` + " ({r}.csv, row 3, column B)",
      `grants[id "G1"]/title: removed "Roof"`,
      `grants[id "G2"]: removed {"amountAwarded":3000,"id":"G2","title":"Choir"}`,
      `grants[id "G3"]: added {"id":"G3","title":"Hall"} (grants.csv, row 3, column A)`,
      `title: changed "2025" to "2026" (package.csv, row 2, column A)`,
      "6 differences; grants: 1 added, 1 removed, 1 changed, 0 unchanged",
    ])
  })
}

test "compare looks inside an old folder's :json cells, and minds types" with scenarios {
  with_tool(() => {
    write_file(
      "s/grants.csv",
      "id,review:json,tags:json,amountAwarded,place:json\n"
        + `7,"{""by"":""AB"",""score"":4}","[""a"",""b""]",1000,[]`
        + "\n",
    )

    write_file(
      "new.json",
      `{"grants":[{"id":7,"review":{"score":"4","by":"AB"},"tags":["b","a"],`
        + `"amountAwarded":1000.00,"place":[{"name":"Ely"}],"2026":null}]}`,
    )

    expect run_command("compare s new.json") == differences([
      `grants[id "7"]/"2026": added null`,
      `grants[id "7"]/amountAwarded: changed 1000 (grants.csv, row 2, column D) to 1000.00`,
      `grants[id "7"]/id: changed "7" (grants.csv, row 2, column A) to 7`,
      `grants[id "7"]/place[no id]: added {"name":"Ely"}`,
      `grants[id "7"]/review/score: changed 4 (grants.csv, row 2, column B) to "4"`,
      `grants[id "7"]/tags: changed ["a","b"] (grants.csv, row 2, column C) to ["b","a"]`,
      "6 differences; grants: 0 added, 0 removed, 1 changed, 0 unchanged",
    ])
  })
}

test "of two folders' copies of an item, the later is the one that's added" with scenarios {
  with_tool(() => {
    write_file("a/grants.csv", "id,place/0/name,place/1/name\nG1,Ashby,Bury\n")
    write_file("b/grants.csv", "id\nG1\n")
    write_file("b/place.csv", "id,place/0/name\nG1,Bury\nG1,Ashby\nG1,Bury\n")
    expect run_command("compare a b") == differences([
      `grants[id "G1"]/place[no id]: added {"name":"Bury"} (place.csv, row 4, column B)`,
      "1 difference; grants: 0 added, 0 removed, 1 changed, 0 unchanged",
    ])
  })
}

test "compare reports the first folder that has problems, and reads no further" with scenarios {
  with_tool(() => {
    write_file("s/grants.csv", "id,title\nG1,Roof\nG1,Hall\n")
    write_file("later/grants.xlsx", "x")
    name = each("s", "./s/")
    sides = each("other.json {name}", "{name} other.json", "{name} later")
    report = """
      cells disagree about grants[id "G1"]/title:
        grants.csv, row 2, column B: "Roof"
        grants.csv, row 3, column B: "Hall"
      grantsheets: {name}: 1 problem, so nothing was compared

      """
    expect run_command("compare {sides}") == CommandResult { exit_code: 1, stderr: report }
  })
}

test "compare stops at a sheet that can't be opened, as to-json does" with scenarios {
  with_sheets(() => {
    write_file("out/a.csv/x", "")
    refused = run_command("to-json out")
    expect refused.exit_code == 2 and run_command("compare in.json out") == refused
  })
}

test "compare marks what looks like a spreadsheet's damage" with scenarios {
  with_tool(() => {
    write_file(
      "old.json",
      `{"grants":[{"id":"G1","amountAwarded":12500.50,"awardDate":"2026-03-01",`
        + `"ref":"123456789012","recipientOrganization":[{"id":"R1","companyNumber":"00123456"}]},`
        + `{"id":"G2","amountAwarded":3000},{"id":"G3","amountAwarded":5}]}`,
    )

    write_file(
      "s/grants.csv",
      "id,amountAwarded,awardDate,ref\nG3,5,,\nG2,300,,\nG1,12500.5,01/03/2026,1.23457E+11\n",
    )

    r = "recipientOrganization"
    write_file("s/{r}.csv", "id,{r}/0/id,{r}/0/companyNumber\nG1,R1,123456\n")
    expect run_command("compare old.json s") == differences([
      `grants[id "G1"]/amountAwarded: changed 12500.50 to 12500.5 `
        + "(grants.csv, row 4, column B) [zeros lost]",
      `grants[id "G1"]/awardDate: changed "2026-03-01" to "01/03/2026" `
        + "(grants.csv, row 4, column C) [date rewritten]",
      `grants[id "G1"]/recipientOrganization[id "R1"]/companyNumber: changed "00123456" to `
        + `"123456" (recipientOrganization.csv, row 2, column C) [zeros lost]`,
      `grants[id "G1"]/ref: changed "123456789012" to "1.23457E+11" `
        + "(grants.csv, row 4, column D) [digits lost]",
      `grants[id "G2"]/amountAwarded: changed 3000 to 300 (grants.csv, row 3, column B)`,
      "5 differences; grants: 0 added, 0 removed, 2 changed, 1 unchanged",
    ])
  })
}

test "compare shows values without the apostrophe, and risky names in quotes" with scenarios {
  with_tool(() => {
    write_file(
      "old.json",
      `{"@context":"=a","grants":[{"id":"+G1","title":"- roof","amountAwarded":-250,`
        + `"budget":{"-x":"@two","+y":"gone"}}]}`,
    )

    write_file(
      "new.json",
      `{"@context":"=b","grants":[{"id":"+G1","title":"- new roof","amountAwarded":-250,`
        + `"budget":{"-x":"@two"}}]}`,
    )

    expect run_command("to-csv new.json s") == CommandResult {}
    expect run_command("compare old.json s") == differences([
      `"@context": changed "=a" to "=b" (package.csv, row 2, column A)`,
      `grants[id "+G1"]/budget/"+y": removed "gone"`,
      `grants[id "+G1"]/title: changed "- roof" to "- new roof" (grants.csv, row 2, column B)`,
      "3 differences; grants: 0 added, 0 removed, 1 changed, 0 unchanged",
    ])
  })
}

test "compare escapes codes that could hide a line, and sorts lines as printed" with scenarios {
  with_tool(() => {
    write_file(
      "old.json",
      `{"grants":[{"id":"G\u202e1","title":"Roof"},{"id":"Ga","title":"Van"}]}`,
    )
    write_file(
      "new.json",
      `{"grants":[{"id":"G\u202e1","title":"Café\u009d","z\u2066":["\u007f"]},`
        + `{"id":"Ga","title":"Bus"}]}`,
    )

    expect run_command("compare old.json new.json") == differences([
      `grants[id "G\u202e1"]/"z\u2066": added ["\u007f"]`,
      `grants[id "G\u202e1"]/title: changed "Roof" to "Café\u009d"`,
      `grants[id "Ga"]/title: changed "Van" to "Bus"`,
      "3 differences; grants: 0 added, 0 removed, 2 changed, 0 unchanged",
    ])
  })
}

test "sheets, JSON and reports don't get compare's escapes" with scenarios {
  with_tool(() => {
    package = "\{\"grants\":[\{\"id\":\"G\u{9d}\",\"z\u{2066}\":\"\u{202e}\"}]}"
    write_file("codes.json", package)
    expect run_command("to-csv codes.json s") == CommandResult {}
    expect (read_file("s/grants.csv") else "").ends_with(",z\u{2066}\r\nG\u{9d},,,,,,\u{202e}\r\n")
    expect run_command("to-json s").stdout.replace(" ", "").replace("\n", "") == package

    write_file("s/z\u{2066}.csv", "id,z\u{2066}\nG\u{9d},x\n")
    expect_problem(
      [
        `cells disagree about grants[id "G\xc2\x9d"]/z\xe2\x81\xa6:`,
        `  grants.csv, row 2, column G: "\xe2\x80\xae"`,
        `  z\xe2\x81\xa6.csv, row 2, column B: "x"`,
      ].join("\n")
    )
  })
}
