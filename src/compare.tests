// Runs compare on a simulated machine.
import server/scenarios { CommandResult, read_file, run_command, write_file }
import ./main { expect_problem, failure, no_differences, sample_indented, with_sheets, with_tool }

fn differences(lines: [Text]) -> CommandResult {
  CommandResult { exit_code: 4, stdout: lines.join("\n") + "\n" }
}

// ## What counts as a difference

test "compare finds no differences in JSON that's only written another way" with scenarios {
  with_tool(() => {
    write_file("new.json", each("", "\u{feff}") + sample_indented)
    expect run_command("compare in.json new.json") == no_differences()
  })
}

test "compare finds no differences between JSON and its sheets in another order" with scenarios {
  with_tool(() => {
    write_file(
      "old.json",
      `{"title":"Ours","grants":[{"id":"G1","amountAwarded":10.50,`
        + `"beneficiaryLocation":[{"name":"Ashby"},{"name":"Bury"}]},`
        + `{"id":"G2","title":"Choir"},{"id":"G2","title":"Band"}]}`,
    )

    write_file("s/package.csv", "title\nOurs\n")
    write_file("s/grants.csv", "title,id,#,amountAwarded\nBand,G2,7,\nChoir,G2,8,\n,G1,,10.50\n")
    write_file("s/beneficiaryLocation.csv", "id,beneficiaryLocation/0/name\nG1,Bury\nG1,Ashby\n")
    write_file("s/grants.xlsx", "x")
    expect run_command("compare {each("old.json s", "s old.json")}") == CommandResult {
      ..no_differences(),
      stderr: "grants.xlsx was not read: only .csv files are sheets\n",
    }
  })
}

test "compare pairs the items that it can, and lists the rest whole" with scenarios {
  with_tool(() => {
    write_file(
      "a.json",
      `{"grants":[{"id":"G1","title":"A"},{"id":"G1","title":"B"},`
        + `{"id":"G2","place":[{"name":"Ashby"},{"name":"Bury"}]},`
        + `{"id":"G3","place":[{"name":"Crewe"},{"name":"Derby"}]}]}`,
    )

    write_file(
      "b.json",
      `{"grants":[{"id":"G3","place":[{"name":"Ely"}]},{"id":"G1","title":"B"},`
        + `{"id":"G1","title":"C"},{"id":"G2","place":[{"name":"Bury"},{"name":"Ashbourne"}]}]}`,
    )

    expect run_command("compare a.json b.json") == differences([
      `grants[id "G1"]/title: changed "A" to "C"`,
      `grants[id "G2"]/place[no id]/name: changed "Ashby" to "Ashbourne"`,
      `grants[id "G3"]/place[no id]: added {"name":"Ely"}`,
      `grants[id "G3"]/place[no id]: removed {"name":"Crewe"}`,
      `grants[id "G3"]/place[no id]: removed {"name":"Derby"}`,
      "5 differences; grants: 0 added, 0 removed, 3 changed, 1 unchanged",
    ])
  })
}

test "of two folders' copies of an item, the later is the one that's added" with scenarios {
  with_tool(() => {
    write_file("a/grants.csv", "id,place/0/name,place/1/name\nG1,Ashby,Bury\n")
    write_file("b/grants.csv", "id\nG1\n")
    write_file("b/place.csv", "id,place/0/name\nG1,Bury\nG1,Ashby\nG1,Bury\n")
    expect run_command("compare a b") == differences([
      `grants[id "G1"]/place[no id]: added {"name":"Bury"} (place.csv, row 4, column B)`,
      "1 difference; grants: 0 added, 0 removed, 1 changed, 0 unchanged",
    ])
  })
}

test "compare minds the order of objects inside another kind of list" with scenarios {
  with_tool(() => {
    write_file(
      "old.json",
      `{"grants":[{"id":"G1","x":[1,[{"a":1},{"a":2}]]},`
        + `{"x":[1,{"a":1,"b":2}]},{"x":[2,{"a":1,"b":2}]}]}`,
    )

    write_file(
      "new.json",
      `{"grants":[{"x":[2,{"b":2,"a":1}]},{"x":[1,{"b":2,"a":1}]},`
        + `{"id":"G1","x":[1,[{"a":2},{"a":1}]]}]}`,
    )

    expect run_command("compare old.json new.json") == differences([
      `grants[id "G1"]/x: changed [1,[{"a":1},{"a":2}]] to [1,[{"a":2},{"a":1}]]`,
      "1 difference; grants: 0 added, 0 removed, 1 changed, 2 unchanged",
    ])
  })
}

test "compare looks inside an old folder's :json cells, and minds types" with scenarios {
  with_tool(() => {
    write_file(
      "s/grants.csv",
      "id,review:json,tags:json,amountAwarded,place:json\n"
        + `7,"{""by"":""AB"",""score"":4}","[""a"",""b""]",1000,[]`
        + "\n",
    )

    write_file(
      "new.json",
      `{"grants":[{"id":7,"review":{"score":"4","by":"AB"},"tags":["b","a"],`
        + `"amountAwarded":1000.00,"place":[{"name":"Ely"}],"2026":null}]}`,
    )

    expect run_command("compare s new.json") == differences([
      `grants[id "7"]/"2026": added null`,
      `grants[id "7"]/amountAwarded: changed 1000 (grants.csv, row 2, column D) to 1000.00`,
      `grants[id "7"]/id: changed "7" (grants.csv, row 2, column A) to 7`,
      `grants[id "7"]/place[no id]: added {"name":"Ely"}`,
      `grants[id "7"]/review/score: changed 4 (grants.csv, row 2, column B) to "4"`,
      `grants[id "7"]/tags: changed ["a","b"] (grants.csv, row 2, column C) to ["b","a"]`,
      "6 differences; grants: 0 added, 0 removed, 1 changed, 0 unchanged",
    ])
  })
}

// ## What a line says

test "compare gives the cell of each value that's new in a folder" with scenarios {
  with_tool(() => {
    write_file(
      "old.json",
      `{"title":"2025","grants":[{"id":"G1","title":"Roof","recipientOrganization":[{"id":"R1"}]},`
        + `{"title":"Choir","id":"G2","amountAwarded":3000}]}`,
    )

    r = "recipientOrganization"
    write_file("s/package.csv", "title\n2026\n")
    write_file("s/grants.csv", "title,id\n,G1\nHall,G3\n")
    write_file("s/{r}.csv", "id,{r}/0/id\nG1,R1\nG1,R2\n")
    write_file("s/changes.csv", "id,{r}/0/id,{r}/0/name\nG1,R2,Two\nG1,R1,One\n")
    recipient = `grants[id "G1"]/recipientOrganization`
    expect run_command("compare old.json s") == differences([
      recipient + `[id "R1"]/name: added "One" (changes.csv, row 3, column C)`,
      recipient + `[id "R2"]: added {"id":"R2","name":"Two"}` + " ({r}.csv, row 3, column B)",
      `grants[id "G1"]/title: removed "Roof"`,
      `grants[id "G2"]: removed {"amountAwarded":3000,"id":"G2","title":"Choir"}`,
      `grants[id "G3"]: added {"id":"G3","title":"Hall"} (grants.csv, row 3, column A)`,
      `title: changed "2025" to "2026" (package.csv, row 2, column A)`,
      "6 differences; grants: 1 added, 1 removed, 1 changed, 0 unchanged",
    ])
  })
}

test "compare marks what looks like a spreadsheet's damage" with scenarios {
  with_tool(() => {
    write_file(
      "old.json",
      `{"grants":[{"id":"G1","amountAwarded":12500.50,"awardDate":"2026-03-01",`
        + `"ref":"123456789012","recipientOrganization":[{"id":"R1","companyNumber":"00123456"}]},`
        + `{"id":"G2","amountAwarded":3000},{"id":"G3","amountAwarded":5}]}`,
    )

    write_file(
      "s/grants.csv",
      "id,amountAwarded,awardDate,ref\nG3,5,,\nG2,300,,\nG1,12500.5,01/03/2026,1.23457E+11\n",
    )

    r = "recipientOrganization"
    write_file("s/{r}.csv", "id,{r}/0/id,{r}/0/companyNumber\nG1,R1,123456\n")
    expect run_command("compare old.json s") == differences([
      `grants[id "G1"]/amountAwarded: changed 12500.50 to 12500.5 `
        + "(grants.csv, row 4, column B) [zeros lost]",
      `grants[id "G1"]/awardDate: changed "2026-03-01" to "01/03/2026" `
        + "(grants.csv, row 4, column C) [date rewritten]",
      `grants[id "G1"]/recipientOrganization[id "R1"]/companyNumber: changed "00123456" to `
        + `"123456" (recipientOrganization.csv, row 2, column C) [zeros lost]`,
      `grants[id "G1"]/ref: changed "123456789012" to "1.23457E+11" `
        + "(grants.csv, row 4, column D) [digits lost]",
      `grants[id "G2"]/amountAwarded: changed 3000 to 300 (grants.csv, row 3, column B)`,
      "5 differences; grants: 0 added, 0 removed, 2 changed, 1 unchanged",
    ])
  })
}

test "compare shows values without the apostrophe, and risky names in quotes" with scenarios {
  with_tool(() => {
    write_file(
      "old.json",
      `{"@context":"=a","grants":[{"id":"+G1","title":"- roof","amountAwarded":-250,`
        + `"budget":{"-x":"@two","+y":"gone"}}]}`,
    )

    write_file(
      "new.json",
      `{"@context":"=b","grants":[{"id":"+G1","title":"- new roof","amountAwarded":-250,`
        + `"budget":{"-x":"@two"}}]}`,
    )

    expect run_command("to-csv new.json s") == CommandResult {}
    expect run_command("compare old.json s") == differences([
      `"@context": changed "=a" to "=b" (package.csv, row 2, column A)`,
      `grants[id "+G1"]/budget/"+y": removed "gone"`,
      `grants[id "+G1"]/title: changed "- roof" to "- new roof" (grants.csv, row 2, column B)`,
      "3 differences; grants: 0 added, 0 removed, 1 changed, 0 unchanged",
    ])
  })
}

test "compare escapes codes that could hide a line, and sorts lines as printed" with scenarios {
  with_tool(() => {
    write_file(
      "old.json",
      `{"grants":[{"id":"G\u202e1","title":"Roof"},{"id":"Ga","title":"Van"}]}`,
    )
    write_file(
      "new.json",
      `{"grants":[{"id":"G\u202e1","title":"Café\u009d","z\u2066":["\u007f"]},`
        + `{"id":"Ga","title":"Bus"}]}`,
    )

    expect run_command("compare old.json new.json") == differences([
      `grants[id "G\u202e1"]/"z\u2066": added ["\u007f"]`,
      `grants[id "G\u202e1"]/title: changed "Roof" to "Café\u009d"`,
      `grants[id "Ga"]/title: changed "Van" to "Bus"`,
      "3 differences; grants: 0 added, 0 removed, 2 changed, 0 unchanged",
    ])
  })
}

test "compare escapes a sheet's name, and leaves a # out of a place" with scenarios {
  with_tool(() => {
    write_file("old.json", `{"grants":[{"id":"G1","place":[]}]}`)
    write_file("s/grants.csv", "id,#\nG1,2\n")
    write_file("s/z\u{2066}.csv", "id,#,place/0/name\nG1,2,Ely\n")
    expect run_command("compare old.json s") == differences([
      `grants[id "G1"]/place[no id]: added {"name":"Ely"} ("z\u2066.csv", row 2, column C)`,
      "1 difference; grants: 0 added, 0 removed, 1 changed, 0 unchanged",
    ])
  })
}

test "sheets, JSON and reports don't get compare's escapes" with scenarios {
  with_tool(() => {
    package = "\{\"grants\":[\{\"id\":\"G\u{9d}\",\"z\u{2066}\":\"\u{202e}\"}]}"
    write_file("codes.json", package)
    expect run_command("to-csv codes.json s") == CommandResult {}
    expect (read_file("s/grants.csv") else "").ends_with(",z\u{2066}\r\nG\u{9d},,,,,,\u{202e}\r\n")
    expect run_command("to-json s").stdout.replace(" ", "").replace("\n", "") == package

    write_file("s/z\u{2066}.csv", "id,z\u{2066}\nG\u{9d},x\n")
    expect_problem(
      [
        `cells disagree about grants[id "G\xc2\x9d"]/z\xe2\x81\xa6:`,
        `  grants.csv, row 2, column G: "\xe2\x80\xae"`,
        `  z\xe2\x81\xa6.csv, row 2, column B: "x"`,
      ].join("\n")
    )
  })
}

// ## Sides that can't be used

test "compare refuses the JSON that to-csv does, and says which side it is" with scenarios {
  with_tool(() => {
    write_file("x", each(concat([`{"grants":[1]}`]), concat(["[]"]), concat(["["]), [u8(0xff)]))
    message = run_command("to-csv x out").stderr.trim_prefix("grantsheets: ").trim()
    name = each("x", "./x")
    sides = each("{name} in.json", "in.json {name}", "{name} missing")
    expect run_command("compare {sides}") == failure(1, "{name}: {message}")
  })
}

test "compare stops at the first side that it can't read" with scenarios {
  with_tool(() => {
    write_file("bad.json", "[]")
    expect run_command("compare {each("x bad.json", "x y", "in.json x")}")
      == failure(2, `"x": no such file or folder`)
  })
}

test "compare reports the first folder that has problems, and reads no further" with scenarios {
  with_tool(() => {
    write_file("s/grants.csv", "id,title\nG1,Roof\nG1,Hall\n")
    write_file("later/grants.xlsx", "x")
    name = each("s", "./s/")
    sides = each("other.json {name}", "{name} other.json", "{name} later")
    report = """
      cells disagree about grants[id "G1"]/title:
        grants.csv, row 2, column B: "Roof"
        grants.csv, row 3, column B: "Hall"
      grantsheets: {name}: 1 problem, so nothing was compared

      """
    expect run_command("compare {sides}") == CommandResult { exit_code: 1, stderr: report }
  })
}

test "compare stops at a sheet that can't be opened, as to-json does" with scenarios {
  with_sheets(() => {
    write_file("out/a.csv/x", "")
    refused = run_command("to-json out")
    expect refused.exit_code == 2 and run_command("compare in.json out") == refused
  })
}
