// Runs to-csv on a simulated machine.
import tasks
import server/scenarios {
  CommandResult, check_all_or_nothing, check_concurrent, main_host, read_file, run_command,
  write_file,
}
import ./main { failure, sample, with_tool }

const main_sheet = "id,title,description,amountAwarded,currency,awardDate\r\nG1,,,10.50,,\r\n"

test "to-csv writes a folder of sheets" with scenarios {
  with_tool(() => {
    write_file("in.json", each("", "\u{feff}") + sample)
    expect run_command("to-csv in.json out") == CommandResult {}
    expect read_file("out/grants.csv") == main_sheet
    expect read_file("out/fundingOrganization.csv") == "id,fundingOrganization/0/id\r\nG1,007\r\n"
  })
}

test "to-csv refuses what it can't read" with scenarios {
  with_tool(() => {
    expect run_command("to-csv x out") == failure(2, `"x": no such file or folder`)
    write_file("x", "\{\n  oops")
    expect run_command("to-csv x out")
      == failure(1, "line 2, column 3 of the JSON: expected a name in double quotes")
    write_file("x", `{"grants":[1]}`)
    expect run_command("to-csv x out") == failure(1, "grant 1 isn't an object")
    write_file("x", "[]")
    expect run_command("to-csv x out")
      == failure(1, `expected an object with a list of grants, as in {"grants": []}`)
    write_file("x", [u8(0xff)])
    expect run_command("to-csv x out") == failure(1, "the JSON isn't UTF-8")
    expect read_file("out/grants.csv") is none
  })
}

// ## The new folder

test "to-csv leaves a folder that's in use alone" with scenarios {
  with_tool(() => {
    expect run_command("to-csv in.json out") == CommandResult {}
    expect run_command("to-csv other.json out")
      == failure(3, `can't create the folder "out": it already exists`)
    expect read_file("out/grants.csv") == main_sheet
  })
}

test "to-csv leaves an empty folder alone" with scenarios {
  with_tool(() => {
    main_host().edit_disk(disk => { disk.folders["shared"] = true })
    expect run_command("to-csv in.json shared")
      == failure(3, `can't create the folder "shared": it already exists`)
    expect read_file("shared/grants.csv") is none
    expect run_command("to-csv in.json shared/new") == CommandResult {}
  })
}

test "to-csv doesn't replace an empty folder that's made while it runs" with scenarios {
  with_tool(() => {
    command = scenarios.start_command("to-csv in.json out")
    _ = tasks.sleep(Duration.from_ms(each(0..40)))
    is_mine = main_host().edit_disk(disk => {
      is_free = not disk.is_folder("out")
      if is_free { disk.folders["out"] = true }
      is_free
    })

    expect command.wait_for_exit(1m) == if is_mine { 3 } else { 0 }
    expect (read_file("out/grants.csv") is none) == is_mine
  })
}

test "whatever fails, the folder is whole or isn't there" with scenarios {
  with_tool(() => check_all_or_nothing("to-csv in.json out"))
}

test "two runs never mix their sheets in one folder" with scenarios {
  with_tool(() => check_concurrent("to-csv in.json out", "to-csv other.json out", busy: [
    "in progress",
  ]))
}
