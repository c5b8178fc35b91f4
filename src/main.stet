// The command line: reads the files, and prints a report or says what's wrong.
must only panic explicitly

import cli
import io
import system
import ./fisheries { Fishery, Refusal }
import ./input
import ./logbook
import ./report
import ./requests
import ./seabed
import ./sheets { Mistake }

// A new option has to go both here and in Sequence, below.

// Finds where pot strings lie across each other, and what order to haul them in.
data Options {
  strings: cli.File,  // CSV file with the columns string, owner, phone and bends
  log: cli.File,      // CSV file with the columns time, string and event
  command: Command,
}

type Command =
  | crossings            // list the strings that cross or overlap, and which is on top
  | order(string: Text)  // list what must come up before a string, and whom to call
  // plan a trip for an owner, by name or phone, to haul all their strings or just those named
  | trip(owner: Text, string: List<Text>, TripOptions)
  // say which lines cross nothing, from a CSV file with line and bends
  | check(proposals: cli.File)

data TripOptions {
  leave: List<Text>,  // a string to leave on the bottom to soak
}

Options is cli.Cli {
  strings as "-s --strings FILE", log as "-l --log FILE", command as "COMMAND"
}

TripOptions is cli.Cli { leave as "--leave STRING" }

// Options can't say whether a --leave came before OWNER or after it, so a trip's arguments are
// parsed again, as one sequence. A new option in Options or TripOptions has to be added here too,
// or every trip that uses it will be refused.
data Sequence { strings: Text, log: Text, words: List<Word> }
type Word = operand(Text) | leave(Text)

Sequence is cli.Cli { strings as "-s --strings", log as "-l --log" }
Word is cli.Cli { operand as "WORD", leave as "--leave" }

// Returns the first string to request that follows both OWNER and a later --leave. Whoever typed it
// may have meant to leave it.
fn first_late_request(arguments: [Str]) -> Text? {
  var operand_count = 0, follows_leave = false
  for word in cli.parse<Sequence>("pots", arguments).words {
    match word {
      :leave(_) => follows_leave = operand_count >= 2  // The first two are `trip` and OWNER.
      :operand(name) if follows_leave => return name
      :operand(_) => operand_count += 1
    }
  }

  none
}

fn read_options() -> Options {
  options = cli.read<Options>("pots", reject_repeats: true)
  typed = Env.args()
  if options.command is :trip(..)
      and first_late_request(typed.map(word => word[..])) is some(name) {
    rule = "each string to leave needs its own --leave, and strings to haul go before it"
    fail cli.invalid("pots", system.unquoted_line("\"{name}\" comes after --leave: {rule}"))
  }

  options
}

// Each one holds the message for the user.
type Failure = refused(Text) | read_failed(Text) | write_failed(Text)

fn read_file<T: Owned>(file: cli.File, parse: fn(Str) -> T fails Mistake) -> T {
  text = io.read_text(file.path()) catch e { fail Failure.read_failed("{e}") }
  parse(text) catch e {
    fail Failure.refused("{file.text()}, line {e.line}: {e.message}")
  }
}

fn run(options: Options, now: Moment) {
  // The harm: a report rests on a set or a haul that hasn't happened yet by anybody's clock.
  claim before seabed.in_water(_, entries) {
    every entry in entries { entry.time <= now + 24h }
  }

  // That goes by the time as it's written too, which may be up to a minute after the recorded one.
  claim before logbook.recorded(entries) {
    every entry in entries { entry.time <= now + 24h }
  }

  // A trip is printed for the request that was worked out, so the claims about that hold of it.
  claim before report.trip(known, request) { requests.for_trip(fishery: known) returned request }

  register = read_file(options.strings, text => input.read_strings(text))
  log = logbook.recorded(read_file(options.log, text => input.read_log(text, register, now)))
  fishery = Fishery(register, log)
  output = match options.command {
    :crossings => report.crossings(fishery.water)
    :order(name) => report.order(fishery, fishery.find_in_water(name))
    :trip(owner, names, trip_options) =>
      report.trip(fishery, requests.for_trip(fishery, owner, names, trip_options.leave))
    :check(file) => report.check(fishery.water, read_file(file, text => input.read_proposals(text)))
  } catch Refusal(refusal) {
    fail Failure.refused(refusal.message)
  }

  io.with_stdout(print => print(output)) catch e {
    fail Failure.write_failed("the output is incomplete: {e.text()}")
  }
}

// Prints the message on standard error, with any control characters escaped, and returns the code.
fn report_error(exit_code: u8, message: Str) -> u8 {
  io.report(exit_code, "pots: {system.unquoted_line(message)}")
}

fn main() -> u8 {
  options = read_options() catch e { return cli.report(e) }
  run(options, Clock.now()) catch failure {
    return match failure {
      :refused(message) => report_error(1, message)
      :read_failed(message) => report_error(2, message)
      :write_failed(message) => report_error(3, message)
    }
  }

  0
}
