// Whatever a neighbor types in a file, it can't send a code to the terminal or add a line.
import server/scenarios
import ./fixtures { pair, three }
import ./harness { Files, pots, with_files }

const red = "\u{1b}[31m"
const header = "string,owner,phone,bends"

// A name with both a code and a line break, and the cell that holds it.
const unruly_name = "{red}B\n2"
const unruly_cell = "\"{unruly_name}\""

// The rest of each name still has to be there, so that dropping one doesn't pass.
fn expect_harmless(output: Str, shown: Str, times: Int, lines: Int) {
  expect not output.contains("\u{1b}")
  expect output.count(shown) == times
  expect output.lines().size == lines
}

fn summary_of(trip: Str) -> Text { pots(trip).stdout.cut_text("\n\n").0 }

test "an order's first line can't clear the screen" with scenarios {
  strings = "{header}\nA1,\u{1b}[2JAnn,1,0 0;1 1"
  with_files(Files { strings }.logging(["2027-01-03 07:00,A1,set"]), () => {
    expect_harmless(pots("order A1").stdout, "Ann", times: 2, lines: 6)
  })
}

test "no report or message passes on a color code" with scenarios {
  files = Files {
    strings: "{header}\n{red}A,{red}B,{red}1,0 0;1 1\nC,D,2,0 1;1 0",
    proposals: "line,bends\n{red}N,0 0;1 0\nM,0 0;0 1",
  }

  (command, times, lines) =
    each(("crossings", 1, 4), ("order C", 2, 8), ("check proposals.csv", 2, 5))
  with_files(files.logging(["2027-01-03 07:00,C,set", "2027-01-04 07:00,{red}A,set"]), () => {
    expect_harmless(pots(command).stdout, "[31mA", times, lines)
  })

  with_files(files.logging(["2027-01-03 07:00,{red}A9,set"]), () => {
    expect_harmless(pots(command).stderr, "[31mA", times: 1, lines: 1)
  })
}

test "no line of a trip or its refusals passes on a color code" with scenarios {
  strings = "{header}\nA,{red}A,1,0 0;1 1\n{red}B,{red}A,1,0 0;1 1\nC,{red}A,2,0 0;1 1"
  (owner, times, lines) = each(("1", 4, 13), ("2", 1, 1), ("'\u{1b}[31mA'", 3, 1))
  with_files(Files { strings }.logging(["2027-01-03 07:00,A,set"]), () => {
    outcome = pots("trip {owner}")
    expect_harmless(outcome.stdout + outcome.stderr, "[31mA", times, lines)
  })
}

test "a line break in a name can't add a line to a trip" with scenarios {
  strings = "{header}\nA,\"A\nnn\",1,0 0;1 1\n\"B\n2\",\"A\nnn\",1,0 0;1 1"
  with_files(Files { strings }.logging(["2027-01-03 07:00,A,set"]), () => {
    expect_harmless(summary_of("trip 1"), "nn", times: 1, lines: 3)
  })
}

test "a left string's name can't send a color code or add a line" with scenarios {
  files = Files { strings: "{header}\nA,Ann,1,0 0;1 1\n{unruly_cell},Ann,1,0 1;1 0" }
  set = "2027-01-03 07:00,{unruly_cell},set"
  trip = "trip Ann --leave '{unruly_name}'"
  with_files(files.logging([set, "2027-01-04 07:00,A,set"]), () => {
    expect_harmless(summary_of(trip), "[31mB", times: 1, lines: 3)
  })

  // Now it lies on A, so the trip is refused.
  with_files(files.logging([set, "2027-01-02 07:00,A,set"]), () => {
    expect_harmless(pots(trip).stderr, "[31mB", times: 1, lines: 1)
  })
}

test "another name with the owner's phone can't send a color code or add a line" with scenarios {
  strings = "{three.strings}\n{unruly_cell},{unruly_cell},555-0101,0 5;1 5"
  with_files(Files { ..three, strings }, () => {
    expect_harmless(summary_of("trip Ann"), "[31mB", times: 2, lines: 3)
  })
}

test "a warning can't send a color code or add a line" with scenarios {
  strings = "{pair.strings}\n{unruly_cell},{red}B,{red}B,0 0;1 1"
  with_files(Files { ..pair, strings }, () => {
    warning = pots("order A1").stdout.cut_text("CHECK THE LOG").1 else panic("there's a warning")
    expect_harmless(warning, "[31mB", times: 3, lines: 3)
  })
}
