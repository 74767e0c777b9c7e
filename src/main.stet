// The command itself: its arguments, files and exit codes.
import cli
import file_trees
import io
import system
import ./flatten
import ./json
import ./sheet { Sheet }

// Converts 360Giving grant data between JSON and a folder of CSV sheets.
data Options { command: Command }

type Command =
  // write a JSON file's grants to a new folder of sheets
  | to_csv(json: cli.File, folder: cli.File)

Options is cli.Cli { command as "COMMAND" }

const program = "grantsheets"

// The ways that a run can fail. Each one holds the message for the user.
type Failure = bad_data(Text) | read_failed(Text) | write_failed(Text)

fn to_csv(file: Path, folder: Path) {
  contents = io.read(file) catch e { fail Failure.read_failed("{e}") }
  text = contents.utf8() else fail Failure.bad_data("the JSON isn't UTF-8")
  package = json.parse(text.trim_prefix("\u{feff}")) catch e {
    fail Failure.bad_data("line {e.line}, column {e.column} of the JSON: {e.message}")
  }

  sheets = flatten.to_sheets(package) catch e { fail Failure.bad_data("{e}") }
  save_sheets(folder, sheets) catch e {
    fail Failure.write_failed("can't create the folder \"{folder}\": {e}")
  }
}

// The folder appears whole or not at all. It has to be new or empty, both to spare someone's edits
// and because a sheet left from earlier would be read back with the new ones.
fn save_sheets(folder: Path, sheets: [Sheet]) {
  options = system.TreeOptions {
    max_total_bytes: Size.largest(),
    max_entries: Size.largest(),
    mode: 0o666,
    allow_empty_target: true,
  }

  file_trees.save_tree_with(folder, options, tree => {
    for each in sheets { tree.add_file(each.name, add => add(each.contents)) }
  })
}

fn run(command: Command) {
  match command {
    :to_csv(file, folder) => to_csv(file.path(), folder.path())
  }
}

// Prints the message on standard error, with any control characters escaped, and returns the code.
fn report_error(exit_code: u8, message: Str) -> u8 {
  io.print_error("{program}: {message}")
  exit_code
}

fn main() -> u8 {
  options = cli.read<Options>(program) catch e { return cli.report(e) }
  run(options.command) catch failure {
    return match failure {
      :bad_data(message) => report_error(1, message)
      :read_failed(message) => report_error(2, message)
      :write_failed(message) => report_error(3, message)
    }
  }

  0
}
