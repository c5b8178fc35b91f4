// These tests run the real main on a simulated machine, with the files in example/.
import server/scenarios { CommandResult, run_command, start_command, write_file }

const example_strings: [u8] = embed "../example/strings.csv"
const example_log: [u8] = embed "../example/log.csv"

fn with_example(scene: fn()) {
  scenarios.run(main, autostart: false, () => {
    write_file("strings.csv", example_strings)
    write_file("log.csv", example_log)
    scene()
  })
}

fn pots(command: Str) -> CommandResult { run_command("-s strings.csv -l log.csv {command}") }

fn prints(lines: Str) -> CommandResult { CommandResult { stdout: "{lines}\n" } }

fn stops(exit_code: u8, message: Str) -> CommandResult {
  CommandResult { exit_code, stderr: "pots: {message}\n" }
}

test "crossings lists who is on top, and ties apart" with scenarios {
  with_example(() => {
    expect pots("crossings") == prints("""
      7 strings in the water, with 4 crossing pairs.

      On top     Underneath
      B1 (Bo)    A1 (Ann)
      C1 (Cara)  B1 (Bo)
      C2 (Cara)  A1 (Ann)

      UNCERTAIN: these have the same recorded time, so either may be on top.
      String    String
      A2 (Ann)  D1 (Dev)
      """)
  })
}

test "with no entries in the log, the water is empty" with scenarios {
  with_example(() => {
    write_file("log.csv", "time,string,event\n")
    expect pots("crossings") == prints("0 strings in the water, with 0 crossing pairs.")
  })
}

test "a mistake or a missing file stops the run before anything is printed" with scenarios {
  with_example(() => {
    write_file("log.csv", "time,string,event\n2027-01-02 06:00,Z9,set\n")
    expect pots("crossings") == stops(1, `log.csv, line 2: "Z9" isn't in the file of strings`)
    expect run_command("-s strings.csv -l x crossings") == stops(2, `"x": no such file or folder`)
    expect run_command("crossings").exit_code == 2
  })
}

test "a reader that goes away ends the tool with 141" with scenarios {
  with_example(() => {
    process = start_command("-s strings.csv -l log.csv crossings")
    process.close_output()
    expect process.wait_for_exit(1m) == 141
  })
}
