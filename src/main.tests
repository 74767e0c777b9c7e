// What to_csv.tests, to_json.tests and compare.tests share, and the round trips through both
// conversions. All of them run the real main on a simulated machine.
import server/scenarios { CommandResult, read_file, run_command, write_file }

pub const sample =
  `{"grants":[{"id":"G1","amountAwarded":10.50,"fundingOrganization":[{"id":"007"}]}]}`

pub const sample_indented = """
  \{
    "grants": [
      \{
        "id": "G1",
        "amountAwarded": 10.50,
        "fundingOrganization": [
          \{
            "id": "007"
          }
        ]
      }
    ]
  }

  """

// Runs a test's commands on a machine that starts with these files.
pub fn with_tool(scene: fn()) {
  files: List<(Str, [u8])> = [("in.json", sample), ("other.json", `{"grants":[]}`)]
  scenarios.run(main, autostart: false, files: files, scene)
}

// Runs a test's commands once the sample's sheets are in the folder out.
pub fn with_sheets(scene: fn()) {
  with_tool(() => {
    expect run_command("to-csv in.json out") == CommandResult {}
    scene()
  })
}

pub fn failure(exit_code: Int, message: Str) -> CommandResult {
  CommandResult { exit_code, stderr: "grantsheets: {message}\n" }
}

pub fn no_differences() -> CommandResult { CommandResult { stdout: "no differences\n" } }

// Expects to-json and compare to refuse the folder s, for just this problem.
pub fn expect_problem(line: Str) {
  expect run_command("to-json s") == CommandResult {
    exit_code: 1,
    stderr: "{line}\ngrantsheets: 1 problem, so no JSON was written\n",
  }

  expect run_command("compare other.json s") == CommandResult {
    exit_code: 1,
    stderr: "{line}\ngrantsheets: s: 1 problem, so nothing was compared\n",
  }
}

// Expects the folder s to give this JSON, and not to differ from it.
pub fn expect_package(text: Str) {
  expect run_command("to-json s") == CommandResult { stdout: json.parse(text).indented() }
  write_file("old.json", text)
  expect run_command("compare old.json s") == no_differences()
}

// ## Round trips

// This and the sheets below have every part of their formats, for `--thorough` to damage.
const full_package = """
  \{"title": "Ours", "grants": [
    \{"id": "G1", "title": "The \\"Caf\\u00e9\\"\\r\\n\\ud83d\\ude00", "amountAwarded": 1.50E+3,
     "budget": \{"2026": -0.10}, "regrant": true, "tags": ["a", null],
     "r": [\{"id": "007", "l": [\{"name": "Leeds"}]}, \{"id": "007"}]},
    \{"id": "G2", "r": []}]}
  """

test "a package with every kind of value makes the round trip" with scenarios {
  with_tool(() => {
    write_file("full.json", full_package)
    expect run_command("to-csv full.json out") == CommandResult {}
    expect run_command("to-json out back.json") == CommandResult {}
    expect json.parse(read_file("back.json") else "") == json.parse(full_package)
  })
}

test "sheets that a spreadsheet saved give the same package" with scenarios {
  with_tool(() => {
    write_file("out/package.csv", "title\rOurs\r")
    write_file(
      "out/grants.csv",
      "\u{feff}"
        + `id,title,amountAwarded,"budget/""2026"":number",regrant:boolean,tags/0,`
        + "tags/1:json,r:json,\r\n"
        + "G1,\"The \"\"Café\"\"\r\n😀\",1.50E+3,-0.10,TRUE,a,null,,\r\n,,,,,,,,\r\nG2,,,,,,,[],\r\n",
    )

    write_file("out/r.csv", "id,r/0/id,r/0/#\nG1,007,1\nG1,007,2")
    write_file("out/r.l.csv", "r/0/l/0/name,r/0/#,r/0/id,id\nLeeds,1,007,G1\n")
    expect run_command("to-json out back.json") == CommandResult {}
    expect json.parse(read_file("back.json") else "") == json.parse(full_package)
  })
}

test "twins, leading zeros and a text's own apostrophe make the round trip" with scenarios {
  with_tool(() => {
    package = `{"title":"Ours","grants":[{"id":"G1","title":"'=1+1","amountAwarded":10.50,`
      + `"place":[{"id":"007","tags":["a",null]}]},`
      + `{"id":"G1","title":"Van","place":[{"id":"007"}]}]}`
    write_file("in.json", package)
    expect run_command("to-csv in.json s") == CommandResult {}
    expect run_command("to-csv in.json s")
      == failure(3, `can't create the folder "s": it already exists`)
    expect_package(package)
  })
}

// Generated packages are small, so this one has many of everything, and a long text and amount.
fn wide_package() -> Text {
  numbers = List.filled_by(300, n => n)
  fields = numbers.map(n => "\"f{n}\":{n}").join(",")
  lists = numbers.map(n => "\"list{n}\":[\{\"id\":\"0{n}\"}]").join(",")
  twins = numbers.map(n => "\{\"id\":\"same\",\"inner\":[\{\"n\":{n}}]}").join(",")
  long = "\"title\":\"{"é, ".repeat(20_000)}\",\"amountAwarded\":{"9".repeat(500)}.10"
  "\{{fields},\"grants\":[\{{long},{fields},{lists},\"twins\":[{twins}]}]}"
}

test "hundreds of fields, sheets and items make the round trip" with scenarios {
  set_time_limit(120s)
  with_tool(() => {
    write_file("wide.json", wide_package())
    expect run_command("to-csv wide.json out") == CommandResult {}
    expect run_command("to-json out back.json") == CommandResult {}
    expect json.parse(read_file("back.json") else "") == json.parse(wide_package())
  })
}
