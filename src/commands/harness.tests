// Runs the real main on a simulated machine, whose clock starts just after 2027-03-01 09:00.
import server/scenarios { CommandResult, run_command, write_file }
import ../main as command

pub data Files { strings: Text, log: Text = "", proposals: Text = "" }

// Returns these files with a log of just these entries.
pub fn Files.logging(self, entries: [Str]) -> Files {
  Files { ..self, log: "time,string,event\n{entries.map(entry => "{entry}\n").join("")}" }
}

pub fn with_files(files: Files, scene: fn()) {
  scenarios.run(command.main, autostart: false, () => {
    write_file("strings.csv", files.strings)
    write_file("log.csv", files.log)
    write_file("proposals.csv", files.proposals)
    scene()
  })
}

pub fn pots(arguments: Str) -> CommandResult {
  run_command("-s strings.csv -l log.csv {arguments}")
}

pub fn prints(lines: Str) -> CommandResult { CommandResult { stdout: "{lines}\n" } }

pub fn refusal(exit_code: u8, message: Str) -> CommandResult {
  CommandResult { exit_code, stderr: "pots: {message}\n" }
}
