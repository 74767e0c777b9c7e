// Runs to-json on a simulated machine. Some tests also check that compare reads the folder alike.
import file_details
import server/scenarios {
  CommandResult, check_all_or_nothing, check_concurrent, read_file, run_command, write_file,
}
import ./json
import ./main {
  expect_package, expect_problem, failure, sample, sample_indented, with_sheets, with_tool,
}

// ## The new file

test "to-json saves the JSON or prints it, and ignores files that aren't sheets" with scenarios {
  with_sheets(() => {
    for name in ["notes.txt", "._grants.csv", "~$grants.csv"] { write_file("out/{name}", "\"") }
    expect run_command("to-json out") == CommandResult { stdout: sample_indented }
    expect run_command("to-json out back.json") == CommandResult {}
    expect read_file("back.json") == sample_indented
  })
}

test "to-json needs a folder, and leaves an existing file alone" with scenarios {
  with_sheets(() => {
    expect run_command("to-json x") == failure(2, `"x": no such file or folder`)
    expect run_command("to-json out in.json") == failure(3, `"in.json": it already exists`)
    expect read_file("in.json") == sample
  })
}

test "whatever fails, the JSON is whole or isn't there" with scenarios {
  with_sheets(() => check_all_or_nothing("to-json out back.json"))
}

test "of two runs that save the same file, neither replaces the other's" with scenarios {
  with_sheets(() => {
    expect run_command("to-csv other.json other") == CommandResult {}
    check_concurrent("to-json out back.json", "to-json other back.json")
  })
}

// ## Which files are read

test "a sheet is read whatever its name, unless that starts with . or ~$" with scenarios {
  with_tool(() => {
    r = "recipientOrganization"
    name = each("~changes", "~", "$~a", "_a", "#a", " a", "a~$", "a.xlsx", "a (copy)", "é")
    write_file("s/grants.csv", "id\nG1\n")
    write_file("s/recipients.csv", "id,{r}/0/id,{r}/0/name\nG1,R1,Hall\n")
    write_file("s/{name}.{each("csv", "cSV")}", "id,{r}/0/id,{r}/0/url\nG1,R1,hall.example\n")
    expect run_command("to-json s back.json") == CommandResult {}
    expect json.parse(read_file("back.json") else "") == json.parse(
      `{"grants":[{"id":"G1","recipientOrganization":`
        + `[{"id":"R1","name":"Hall","url":"hall.example"}]}]}`
    )
  })
}

test "to-json says that edits saved as .xlsx weren't read" with scenarios {
  with_sheets(() => {
    write_file("out/recipientOrganization.XLSX", "PK")
    expect run_command("to-json out") == CommandResult {
      stdout: sample_indented,
      stderr: "recipientOrganization.XLSX was not read: only .csv files are sheets\n",
    }
  })
}

test "just the spreadsheets' files are mentioned, first, and nothing else changes" with scenarios {
  with_sheets(() => {
    // The folder is sound, has a problem, or has a sheet that can't be opened.
    write_file(each("out/notes", "out/a.csv", "out/a.csv/x"), "id\nG2")
    usual = run_command("to-json out")

    spreadsheets: List<Text> = [
      ".xlsx", ".xlsm", ".xls", ".ods", ".numbers", ".tsv", ".XLS", ".tSv",
    ]
    var mentioned = List<Text>()
    for start in ["b", "Z", "é", "a b", "~b", "$b", "b~$", "grants.csv", ".b", "~$b", ""] {
      for ending in spreadsheets + ["xls", ".xlsb", ".xlsx.bak"] {
        write_file("out/{start}{ending}", "PK")
        if spreadsheets.has(ending) and start is not ".b" | "~$b" | "" {
          mentioned.push("{start}{ending}")
        }
      }
    }

    write_file("out/\n\u{1b}[8m.ods", "PK")
    names: List<Text> = [`"\n\u001b[8m.ods"`]
    lines = (names + mentioned.sorted_by(name => name.bytes)).map(name => {
      "{name} was not read: only .csv files are sheets\n"
    })

    expect run_command("to-json out")
      == CommandResult { ..usual, stderr: lines.join("") + usual.stderr }
  })
}

test "a sheet may be a link within its folder, but not out of it" with scenarios {
  with_tool(() => {
    write_file("s/grants.csv", "id\nG1\n")
    write_file("x.csv", "id,title\nG1,Van\n")
    write_file("s/old/x.csv", "id,title\nG1,Roof\n")
    file_details.make_symlink("old/x.csv", "s/inside.csv")
    expect_package(`{"grants":[{"id":"G1","title":"Roof"}]}`)

    file_details.make_symlink("../x.csv", "s/more.csv")
    expect run_command(each("to-json s", "compare in.json s", "compare s in.json"))
      == failure(2, `"s/more.csv" is a link that leads out of the folder`)
  })
}

// ## The report

test "to-json reports every problem, and writes nothing" with scenarios {
  with_sheets(() => {
    write_file("out/More.CSV", "id,amountAwarded\nG1,10.5\nG2,\n")
    report = """
      More.CSV, row 3, column A: this row has no parent: there is no grants[id "G2"]
      cells disagree about grants[id "G1"]/amountAwarded:
        grants.csv, row 2, column D: 10.50
        More.CSV, row 2, column B: 10.5
      grantsheets: 2 problems, so no JSON was written

      """
    expect run_command(each("to-json out", "to-json out back.json"))
      == CommandResult { exit_code: 1, stderr: report }
    expect read_file("back.json") is none
  })
}

test "a conflict's place has the item's id and #, and a risky name in quotes" with scenarios {
  with_tool(() => {
    write_file("s/grants.csv", "id,#,@tags:json,@tags/0\nG1,2,[],roof\n")
    expect_problem("""
      cells disagree about grants[id "G1", # "2"]/"@tags":
        grants.csv, row 2, column C: []
        grants.csv, row 2, column D: an item inside it
      """)
  })
}

test "a sheet's name can't hide the report, or add a line to it" with scenarios {
  with_sheets(() => {
    write_file("out/a\n\u{1b}[8m.csv", "id\nG2\n")
    report = `"a\n\u001b[8m.csv", row 2, column A: this row has no parent: `
      + `there is no grants[id "G2"]`
      + "\ngrantsheets: 1 problem, so no JSON was written\n"
    expect run_command("to-json out") == CommandResult { exit_code: 1, stderr: report }
  })
}

test "a long report is printed in full" with scenarios {
  with_sheets(() => {
    var sheet = "id,title,,amountAwarded\n", cells = "", orphans = "", versions = ""
    for n in 1..=300 {
      sheet.add("G1,T{n},stray\nlost{n},,,£{n}\n")
      (first, second) = ("more.csv, row {2 * n}", "more.csv, row {2 * n + 1}")
      cells.add("{first}, column C: this cell's column has no heading\n")
      cells.add(
        "{second}, column D: expected a number such as 1500.50, with no symbols, commas or "
      )
      cells.add("leading zeros, but found \"£{n}\"\n")
      orphans.add(
        "{second}, column A: this row has no parent: there is no grants[id \"lost{n}\"]\n"
      )
      versions.add("  {first}, column B: \"T{n}\"\n")
    }

    write_file("out/more.csv", sheet)
    report = "{cells}{orphans}cells disagree about grants[id \"G1\"]/title:\n{versions}"
      + "grantsheets: 901 problems, so no JSON was written\n"
    expect run_command("to-json out") == CommandResult { exit_code: 1, stderr: report }
  })
}

// ## Stray commas

test "a stray comma doesn't turn an award of 12,500 into 12" with scenarios {
  with_tool(() => {
    write_file(
      "s/grants.csv",
      "id,title,amountAwarded,currency,awardDate,note\nG1,Roof,12,500,GBP,2026-03-01,\n",
    )

    expect_problem("grants.csv, row 2, column G: this row has more cells than there are headings")
  })
}

test "a blank heading counts as a cell, and blank rows and short rows are accepted" with scenarios {
  with_tool(() => {
    write_file(
      "s/grants.csv",
      "id,title,amountAwarded,\nG1,\"Roof, gutters\",12500,\n,,,,,,\nG2,Van\n",
    )

    expect_package(
      `{"grants":[{"id":"G1","title":"Roof, gutters","amountAwarded":12500},`
        + `{"id":"G2","title":"Van"}]}`
    )
  })
}

// ## Lists' homes

test "a mistyped id doesn't add a site visit" with scenarios {
  with_tool(() => {
    write_file("s/grants.csv", "id\nG1\n")
    write_file("s/site-visits.csv", "id,site-visits/0/id,site-visits/0/cost\nG1,V-01,100\n")
    write_file("s/changes.csv", "id,site-visits/0/id,site-visits/0/cost\nG1,V-1,150\n")
    expect_problem(
      "changes.csv, row 2, column B: this row has no parent: "
        + `there is no grants[id "G1"]/site-visits[id "V-1"]`
    )
  })
}

test "a sheet with spaces or accents in its name creates its list's items" with scenarios {
  with_tool(() => {
    write_file("s/grants.csv", "id\nG1\n")
    write_file("s/Site Visits.csv", "id,site visits/0/id,site visits/0/tags/0\nG1,V-01,roof\n")
    write_file(
      "s/bénéficiaires.csv",
      "id,bénéficiaires/0/id,bénéficiaires/0/lieu/0/nom\nG1,B1,Ely\n",
    )

    expect_package(
      `{"grants":[{"id":"G1","site visits":[{"id":"V-01","tags":["roof"]}],`
        + `"bénéficiaires":[{"id":"B1","lieu":[{"nom":"Ely"}]}]}]}`
    )
  })
}

test "sheets in one folder may spell their lists in either way" with scenarios {
  with_tool(() => {
    (visit, follow_up) = ("site-visits/0", "site-visits/0/follow-ups/0")
    write_file("s/grants.csv", "id\nG1\n")
    write_file("s/site_visits.csv", "id,{visit}/id\nG1,V1\n")
    write_file("s/site-visits.follow-ups.csv", "id,{visit}/id,{follow_up}/id\nG1,V1,F1\n")
    write_file("s/changes.csv", "id,{visit}/id,{follow_up}/id,{follow_up}/note\nG1,V1,F01,late\n")
    expect_problem(
      "changes.csv, row 2, column C: this row has no parent: "
        + `there is no grants[id "G1"]/site-visits[id "V1"]/follow-ups[id "F01"]`
    )
  })
}

test "a home with no rows still keeps another sheet's :json cell from adding items" with scenarios {
  with_tool(() => {
    write_file("s/grants.csv", "id\nG1\n")
    write_file("s/place.csv", "id,place/0/name\n")
    write_file("s/changes.csv", "id,place:json\n" + `G1,"[{""name"":""Ely""}]"` + "\n")
    expect_problem(
      `changes.csv, row 2, column B: this row has no parent: there is no grants[id "G1"]/place`
    )
  })
}

test "a name that to-csv would give an inner list's sheet isn't the outer's home" with scenarios {
  with_tool(() => {
    list = "x".repeat(200) + "-2"
    write_file("s/grants.csv", "id\nG1\n")
    write_file("s/{list}.csv", "id,{list}/0/id,{list}/0/b/0/name\nG1,A,Ely\n")
    expect_problem(
      "{list}.csv, row 2, column B: this row has no parent: "
        + "there is no grants[id \"G1\"]/{list}[id \"A\"]"
    )
  })
}

// ## The limit on nesting

const too_deep_in_b2 =
  "grants.csv, row 2, column B: this cell would nest the JSON more than 200 deep"

fn nested_lists(depth: Int) -> Text { "[".repeat(depth) + "]".repeat(depth) }

test "lists in a cell may take the JSON to 200 deep, and no further" with scenarios {
  with_tool(() => {
    write_file("s/grants.csv", "id,a/b/c/d:json\nG1,{nested_lists(195)}\n")
    expect_problem(too_deep_in_b2)

    write_file("s/grants.csv", "id,a/b/c/d:json\nG1,{nested_lists(194)}\n")
    expect_package(`{"grants":[{"id":"G1","a":{"b":{"c":{"d":` + nested_lists(194) + "}}}}]}")
    expect run_command("to-csv old.json back") == CommandResult {}
  })
}

test "a long heading may take the JSON to 200 deep, and no further" with scenarios {
  with_tool(() => {
    write_file("s/grants.csv", "id,{"a/".repeat(197)}a\nG1,x\nG2,\n")
    expect_problem(too_deep_in_b2)

    write_file("s/grants.csv", "id,{"a/".repeat(196)}a\nG1,x\n")
    expect run_command("to-json s back.json") == CommandResult {}
    expect run_command("to-csv back.json back") == CommandResult {}
  })
}

test "a # whose item would be over 200 deep is reported" with scenarios {
  with_tool(() => {
    write_file("s/grants.csv", "id,{"a/".repeat(197)}0/#\nG1,1\n")
    expect_problem(too_deep_in_b2)
  })
}
