// The command line: reads the files, and prints a report or says what's wrong.
must only panic explicitly

import cli
import io
import system
import ./arguments
import ./fisheries { Fishery, Refusal, is_named }
import ./hauling { is_selection, with_blockers }
import ./input
import ./logbook { StringId }
import ./owners
import ./report
import ./seabed { Laid, Owner, PotString }
import ./sheets { Mistake }
import ./soaking
import ./trips

// Finds where pot strings lie across each other, and what order to haul them in.
data Options {
  strings: cli.File,  // CSV file with the columns string, owner, phone and bends
  log: cli.File,      // CSV file with the columns time, string and event
  command: Command,
}

type Command =
  | crossings            // list the strings that cross or overlap, and which is on top
  | order(string: Text)  // list what must come up before a string, and whom to call
  // plan a trip for an owner, by name or phone, to haul all their strings or just those named
  | trip(owner: Text, string: List<Text>, TripOptions)
  // say which lines cross nothing, from a CSV file with line and bends
  | check(proposals: cli.File)

data TripOptions {
  leave: List<Text>,  // a string to leave on the bottom to soak
}

Options is cli.Cli {
  strings as "-s --strings FILE", log as "-l --log FILE", command as "COMMAND"
}

TripOptions is cli.Cli { leave as "--leave STRING" }

fn read_options() -> Options {
  options = cli.read<Options>("pots", reject_repeats: true)
  typed = Env.args()
  if options.command is :trip(..)
      and arguments.first_late_request(typed.map(word => word[..])) is some(name) {
    rule = "each string to leave needs its own --leave, and strings to haul go before it"
    fail cli.invalid("pots", system.unquoted_line("\"{name}\" comes after --leave: {rule}"))
  }

  options
}

// Each one holds the message for the user.
type Failure = refused(Text) | read_failed(Text) | write_failed(Text)

fn read_file<T: Owned>(file: cli.File, parse: fn(Str) -> T fails Mistake) -> T {
  text = io.read_text(file.path()) catch e { fail Failure.read_failed("{e}") }
  parse(text) catch e {
    fail Failure.refused("{file.text()}, line {e.line}: {e.message}")
  }
}

fn find_owner(strings: [PotString], typed: Str) -> Owner {
  // The harm: a trip is planned for one owner when another may have been meant.
  claim if succeeds {
    every string in strings { owners.fits(string.owner, typed) == (string.owner == result) }
  }

  claim succeeds == (owners.fitting(strings, typed).size == 1)

  fitting = owners.fitting(strings, typed)
  if fitting.is_empty() {
    fail Refusal { message: "no owner has the name or phone \"{typed}\"" }
  }

  if fitting.size > 1 {
    choices = fitting.map(owner => "{owner.name} ({owner.phone})")
    fail Refusal { message: "\"{typed}\" fits several owners: {choices.join(", ")}" }
  }

  fitting[0]
}

fn find_each_in_water(fishery: Fishery, names: [Text]) -> List<Size> {
  claim succeeds == every name in names {
    any laid in fishery.water { is_named(laid, name) }
  }

  claim if succeeds {
    is_selection(fishery.water, result)
      and (every name in names {
        any string in result { is_named(fishery.water[string], name) }
      })
      and every string in result {
        any name in names { is_named(fishery.water[string], name) }
      }
  }

  var strings = List<Size>()
  for name in names { strings.push_unique(fishery.find_in_water(name)) }
  strings
}

spec fn is_among(water: [Laid], string: Size, names: [Text]) -> Bool {
  string < water.size and any name in names { is_named(water[string], name) }
}

// Returns the strings to leave, in the order of the file.
fn find_left(fishery: Fishery, asked: [Size], names: [Text]) -> List<Size> {
  proved require is_selection(fishery.water, asked)
  claim succeeds == every name in names {
    any string in asked { is_named(fishery.water[string], name) }
  }

  claim if succeeds {
    is_selection(fishery.water, result)
      and result.is_sorted()
      and every string in 0..fishery.water.size {
        result.has(string) == is_among(fishery.water, string, names)
      }
  }

  var left = List<Size>()
  for name in names {
    invariant is_selection(fishery.water, left)

    string = fishery.find_in_water(name)
    prove every other, laid in fishery.water { is_named(laid, name) == (other == string) }
    if not asked.has(string) {
      fail Refusal {
        message: "\"{fishery.water[string].string.name}\" can't be left, as this trip doesn't request it",
      }
    }

    left.push_unique(string)
  }

  left.sorted()
}

// Returns the strings that are still requested. If a left one is in their way, the boat would have
// to lift either it or a string from under it, so there's no trip.
fn without_left(water: [Laid], asked: [Size], left: [Size]) -> List<Size> {
  proved require is_selection(water, asked), is_selection(water, left)

  spec rest = asked.filter(string => not left.has(string))
  claim if succeeds { result == rest and is_selection(water, result) }
  claim succeeds
    == (rest.size > 0 and every string in left { not with_blockers(water, rest, true).has(string) })

  requested = asked.filter(string => not left.has(string))
  if requested.is_empty() {
    fail Refusal { message: "every string is left to soak, so nothing remains to request" }
  }

  if soaking.first_in_the_way(water, left, requested) is some(string) {
    fail Refusal { message: report.why_not_left(water, string, requested) }
  }

  requested
}

// Whether a trip would request this string if none were left.
spec fn is_asked(water: [Laid], string: Size, owner: Owner, names: [Text]) -> Bool {
  string < water.size
    and if names.is_empty() {
      water[string].string.owner == owner
    } else {
      is_among(water, string, names)
    }
}

fn trip(fishery: Fishery, typed_owner: Str, names: [Text], names_to_leave: [Text]) -> Text {
  spec water = fishery.water

  // The harm: a skipper is told to haul a string that they asked to leave.
  claim before report.trip(_, _, requested, _) {
    every stop in trips.plan(water, requested) {
      not is_among(water, stop.haul.string, names_to_leave)
    }
  }

  // The harm: they're sent to a string that's only in the way of one that they left.
  claim before report.trip(_, skipper, requested, _) {
    every stop in trips.plan(water, requested) {
      any wanted in requested {
        is_asked(water, wanted, skipper, names)
          and not is_among(water, wanted, names_to_leave)
          and hauling.is_needed(water, wanted, true, stop.haul.string)
      }
    }
  }

  // Nothing else is dropped from the request, and the report is told just what's left.
  claim before report.trip(_, skipper, requested, unrequested) {
    every string in 0..water.size {
      is_left = is_among(water, string, names_to_leave)
      unrequested.left.has(water[string].id) == is_left
        and requested.has(string) == (is_asked(water, string, skipper, names) and not is_left)
    }
  }

  // The harm: a string with the skipper's phone is forgotten on a trip for all of theirs.
  claim before report.trip(_, skipper, requested, unrequested) {
    every row, string in fishery.register.strings {
      id = StringId(row)
      if names.is_empty() and string.owner.phone == skipper.phone {
        unrequested.same_phone.has(id)
          or unrequested.ashore.has(id)
          or unrequested.left.has(id)
          or any wanted in requested { water[wanted].id == id }
      }
    }
  }

  owner = find_owner(fishery.register.strings, typed_owner)
  (asked, ashore, same_phone) = if names.is_empty() {
    (
      owners.strings_in_water(owner, fishery.water),
      owners.strings_ashore(owner, fishery.register.strings, fishery.water),
      owners.under_other_names(owner, fishery.register.strings),
    )
  } else {
    (find_each_in_water(fishery, names), List<StringId>(), List<StringId>())
  }

  left = find_left(fishery, asked, names_to_leave)
  if asked.is_empty() {
    fail Refusal { message: "the log says that {owner.name} has no strings in the water" }
  }

  report.trip(fishery, owner, without_left(fishery.water, asked, left), report.Unrequested {
    ashore,
    left: left.map(string => fishery.water[string].id),
    same_phone,
  })
}

fn run(options: Options, now: Moment) {
  // The harm: a report rests on a set or a haul that hasn't happened yet by anybody's clock.
  claim before seabed.in_water(_, entries) {
    every entry in entries { entry.time <= now + 24h }
  }

  // That goes by the time as it's written too, which may be up to a minute after the recorded one.
  claim before logbook.recorded(entries) {
    every entry in entries { entry.time <= now + 24h }
  }

  register = read_file(options.strings, text => input.read_strings(text))
  log = logbook.recorded(read_file(options.log, text => input.read_log(text, register, now)))
  fishery = Fishery(register, log)
  output = match options.command {
    :crossings => report.crossings(fishery.water)
    :order(name) => report.order(fishery, fishery.find_in_water(name))
    :trip(owner, names, trip_options) => trip(fishery, owner, names, trip_options.leave)
    :check(file) => report.check(fishery.water, read_file(file, text => input.read_proposals(text)))
  } catch Refusal(refusal) {
    fail Failure.refused(refusal.message)
  }

  io.with_stdout(print => print(output)) catch e {
    fail Failure.write_failed("the output is incomplete: {e.text()}")
  }
}

// Prints the message on standard error, with any control characters escaped, and returns the code.
fn report_error(exit_code: u8, message: Str) -> u8 {
  io.report(exit_code, "pots: {system.unquoted_line(message)}")
}

fn main() -> u8 {
  options = read_options() catch e { return cli.report(e) }
  run(options, Clock.now()) catch failure {
    return match failure {
      :refused(message) => report_error(1, message)
      :read_failed(message) => report_error(2, message)
      :write_failed(message) => report_error(3, message)
    }
  }

  0
}
