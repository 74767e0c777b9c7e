// The command itself: its arguments, files and exit codes.
import cli
import file_details
import file_trees
import io
import system
import ./comparison { Side }
import ./flatten
import ./json { Value }
import ./origins { Origins }
import ./problem { Problem }
import ./rebuild { Rebuilt }
import ./sheet { Sheet }
import ./standard { NotGrants }
import ./wording { Style }

part links

// Converts 360Giving grant data between JSON and a folder of CSV sheets.
data Options { command: Command }

type Command =
  | to_csv(json: cli.File, folder: cli.File)    // write the grants to a new folder of sheets
  | to_json(folder: cli.File, json: cli.File?)  // join the sheets into a new JSON file, or print it
  | compare(old: cli.File, new: cli.File)       // list what differs between JSON files or folders

Options is cli.Cli { command as "COMMAND" }

// All that's ever written is a new file or a new folder, and neither may replace someone's files.
claim never uses files except [
  files.read,
  io.save_new,
  file_trees.save_tree_with,
  file_trees.TreeWriter.add_file,
]

// No folder is ever replaced, even an empty one, which would lose its group and its mode.
claim before file_trees.save_tree_with(_, options, _) {
  not options.replace_target and not options.allow_empty_target
}

// JSON has one way out, so nothing gets around the claims of `to_json`. `cli` only prints help.
claim never uses io.save_new except [write_json]
claim never uses Stdout except [write_json, print_comparison, cli.read, cli.report]
claim never uses write_json except [to_json]
claim never uses print_comparison except [compare]

// Both commands that read sheets get the claims of `join_sheets`.
claim never uses rebuild.from_sheets except [join_sheets]

const program = "grantsheets"
const sides_differ: u8 = 4  // an exit code

// The ways that a run can fail. Each one holds the message for the user.
type Failure = bad_data(Text) | read_failed(Text) | write_failed(Text)

fn to_csv(file: Path, folder: Path) {
  // What's saved is all the sheets that were made.
  claim before save_sheets(_, saved) { last flatten.to_sheets returned made and saved == made }
  claim if succeeds { save_sheets returned _ }

  // None of them has text that a spreadsheet would take for a formula.
  claim before save_sheets(_, saved) {
    every each in saved { flatten.has_no_formula(each.contents) }
  }

  package = read_json(file)
  sheets = flatten.to_sheets(package) catch e { fail Failure.bad_data("{e}") }
  save_sheets(folder, sheets) catch e {
    fail Failure.write_failed("can't create the folder \"{folder}\": {e}")
  }
}

fn read_json(file: Path) -> Value {
  contents = io.read(file) catch e { fail Failure.read_failed("{e}") }
  text = contents.utf8() else fail Failure.bad_data("the JSON isn't UTF-8")
  json.parse(text.trim_prefix("\u{feff}")) catch e {
    fail Failure.bad_data("line {e.line}, column {e.column} of the JSON: {e.message}")
  }
}

// The folder appears whole or not at all. It has to be new, both to spare someone's edits and
// because a sheet left from earlier would be read back with the new ones.
fn save_sheets(folder: Path, sheets: [Sheet]) {
  // Every sheet gets a file.
  claim if succeeds {
    every each in sheets { file_trees.TreeWriter.add_file(name: each.name) returned _ }
  }

  options = system.TreeOptions {
    max_total_bytes: Size.largest(),
    max_entries: Size.largest(),
    mode: 0o666,
  }

  file_trees.save_tree_with(folder, options, tree => {
    for each in sheets { tree.add_file(each.name, add => add(each.contents)) }
  })
}

fn to_json(folder: Path, file: Path?) {
  // No JSON is saved or printed unless the sheets had nothing to report, and then all of it is.
  claim before write_json(_, text) {
    last join_sheets(from) returned rebuilt
      and from == folder
      and text == rebuilt.package.indented()
  }

  claim if succeeds { write_json returned _ }

  package = join_sheets(folder, consequence: "no JSON was written").into_package()
  write_json(file, package.indented()) catch e { fail Failure.write_failed("{e}") }
}

// Reads a folder's sheets and joins them. If they have problems, it prints the report, and fails
// with their count and its `consequence`.
fn join_sheets(folder: Path, consequence: Str) -> Rebuilt {
  claim if succeeds {
    last rebuild.from_sheets returned rebuilt and identical(result.package, rebuilt.package)
  }

  // It's made from all the sheets that were read.
  claim before rebuild.from_sheets(given) {
    last read_sheets(from) returned found and from == folder and given == found
  }

  // Every problem that was found is printed.
  claim after rebuild.from_sheets failed refused {
    every each in refused.problems { io.print_error(each.text()) called }
  }

  sheets = read_sheets(folder) catch e { fail Failure.read_failed("{e}") }
  rebuild.from_sheets(sheets) catch e {
    print_report(e.problems)
    fail Failure.bad_data("{e.problems.size.with_noun("problem", "problems")}, so {consequence}")
  }
}

fn print_report(problems: [Problem]) {
  claim every each in problems { io.print_error(each.text()) called }

  for each in problems { io.print_error(each.text()) }
}

fn read_sheets(folder: Path) -> List<Sheet> {
  // No sheet in the folder is passed over.
  claim if succeeds {
    any io.list_names(listed) returned all_names {
      listed == folder and every name in all_names {
        if sheet.is_sheet_name(name) { result.any(each => each.name == name) }
      }
    }
  }

  file_names = io.list_names(folder)
  mention_spreadsheets(file_names)
  names = file_names.filter(name => sheet.is_sheet_name(name))
  names.map(name => Sheet { name, contents: read_sheet(folder, name) })
}

fn read_sheet(folder: Path, name: Str) -> List<u8> {
  path: Path = "{folder}/{name}"
  is_outside = leads_out(folder, name) catch e { fail io.error(path, e.reason) }
  if is_outside { fail LinkLeadsOut { path: path.display() } }

  io.read(path)
}

fn mention_spreadsheets(sorted_names: [Text]) {
  for name in sorted_names {
    if sheet.is_spreadsheet_name(name) {
      io.print_error("{Style.plain.file_name(name)} was not read: only .csv files are sheets")
    }
  }
}

fn write_json(file: Path?, text: Str) {
  claim if succeeds {
    match file {
      some(path) => io.save_new(path, text.bytes) returned _
      none => io.write_stdout(text.bytes) returned _
    }
  }

  // Nothing else is written.
  claim io.save_new.calls.size + io.write_stdout.calls.size <= 1
  claim before io.save_new(_, saved) { saved == text.bytes }
  claim before io.write_stdout(printed) { printed == text.bytes }
  claim never uses Stdout except [io.write_stdout]

  if file is some(path) { io.save_new(path, text) } else { io.write_stdout(text) }
}

// Returns the exit code.
fn compare(old_name: cli.File, new_name: cli.File) -> u8 {
  // Comparing never writes or changes a file.
  claim never uses files except [files.read]

  // All that's printed is the whole outcome for these two sides, and the exit code goes by it.
  claim before comparison.of(was, now) {
    (any read_side(name) returned side { name.text() == old_name.text() and identical(side, was) })
      and any read_side(name) returned side {
        name.text() == new_name.text() and identical(side, now)
      }
  }

  claim before print_comparison(text) { last comparison.of returned found and text == found.text }
  claim if succeeds {
    print_comparison returned _
      and last comparison.of returned found
      and result == if found.differs { 4 } else { 0 }
  }

  old_side = read_side(old_name)
  new_side = read_side(new_name)
  outcome = comparison.of(old_side, new_side)
  print_comparison(outcome.text)
  if outcome.differs { sides_differ } else { 0 }
}

fn read_side(name: cli.File) -> Side {
  side_at(name.path()) catch e {
    fail match e {
      Failure.bad_data(message) => Failure.bad_data("{name.text()}: {message}")
      NotGrants(reason) => Failure.bad_data("{name.text()}: {reason}")
      Failure(other) => other
    }
  }
}

fn side_at(path: Path) -> Side {
  found = io.stat(path) catch e { fail Failure.read_failed("{e}") }
  if found?.kind is some(:folder) { folder_side(path) } else { Side(read_json(path)) }
}

fn folder_side(folder: Path) -> Side {
  claim if succeeds {
    last join_sheets(from) returned rebuilt
      and from == folder
      and identical(result.package, rebuilt.package)
  }

  rebuilt = join_sheets(folder, consequence: "nothing was compared")
  Side(take rebuilt.package, Origins(take rebuilt.reader))
}

fn print_comparison(text: Str) {
  claim if succeeds { io.write_stdout(text.bytes) returned _ }
  claim io.write_stdout.calls.size <= 1
  claim never uses Stdout except [io.write_stdout]

  io.write_stdout(text) catch e { fail Failure.write_failed("{e}") }
}

// Returns the exit code.
fn run(command: Command) -> u8 {
  match command {
    :to_csv(file, folder) => to_csv(file.path(), folder.path())
    :to_json(folder, file) => to_json(folder.path(), file?.path())
    :compare(old_name, new_name) => return compare(old_name, new_name)
  }

  0
}

// Prints the message on standard error, and returns the code.
fn report_error(exit_code: u8, message: Str) -> u8 {
  io.print_error("{program}: {message}")
  exit_code
}

fn main() -> u8 {
  options = cli.read<Options>(program) catch e { return cli.report(e) }
  run(options.command) catch failure {
    match failure {
      :bad_data(message) => report_error(1, message)
      :read_failed(message) => report_error(2, message)
      :write_failed(message) => report_error(3, message)
    }
  }
}
