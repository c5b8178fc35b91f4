// The command line itself: the files that it's given, and how it stops. The tests of what the
// commands print are in commands/, by topic.
import server/scenarios { run_command, start_command, write_file }
import ./commands/fixtures { example, pair }
import ./commands/harness { Files, pots, refusal, with_files }

test "a mistake or a missing file stops the run before anything is printed" with scenarios {
  with_files(example.logging(["2027-01-02 06:00,Z9,set"]), () => {
    expect pots("crossings") == refusal(1, `log.csv, line 2: "Z9" isn't in the file of strings`)
    expect run_command("-s strings.csv -l x crossings") == refusal(2, `"x": no such file or folder`)
    expect run_command("crossings").exit_code == 2
  })
}

test "two neighbors who are each written as a ditto mark aren't taken for one owner"
    with scenarios {
  // This is how a spreadsheet saves a cell that holds just a ditto mark.
  ditto = `""""`
  strings = """
    string,owner,phone,bends
    A2,Ann,555-0101,0 50; 100 50
    A1,{ditto},{ditto},0 0; 100 0
    B2,Bo,555-0102,200 -5; 200 5
    B1,{ditto},{ditto},20 -5; 20 5
    """
  with_files(Files { ..pair, strings }, () => {
    expect pots("order A1")
      == refusal(1, `strings.csv, line 3: the owner needs a name, and not just "`)
  })
}

test "a ditto mark isn't a phone" with scenarios {
  with_files(Files { ..pair, strings: pair.strings.replace("555-0102", `""""`) }, () => {
    expect pots("order A1")
      == refusal(1, `strings.csv, line 3: the phone needs a letter or a digit, and not just "`)
  })
}

test "a second file of strings or a second log is refused, and neither is dropped" with scenarios {
  with_files(example, () => {
    write_file("more_log.csv", "time,string,event\n2027-01-03 07:00,A1,set\n")
    write_file("more_strings.csv", example.strings)
    (option, file) = each(("--log", "more_log.csv"), ("--strings", "more_strings.csv"))
    expect pots(each("{option} {file} order A1", "order A1 {option} {file}"))
      == refusal(2, "{option} was given twice (see --help)")
  })
}

test "a reader that goes away ends the tool with 141" with scenarios {
  with_files(example, () => {
    process = start_command("-s strings.csv -l log.csv crossings")
    process.close_output()
    expect process.wait_for_exit(1m) == 141
  })
}
