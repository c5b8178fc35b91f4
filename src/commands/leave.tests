// A trip's option --leave: what it does, when it's refused, and where it may be typed.
import random
import server/scenarios { CommandResult, run_command }
import ./fixtures { reset, three, tied }
import ./harness { Files, pots, prints, refusal, with_files }

const soak = Files {
  strings: """
    string,owner,phone,bends
    A1,Ann,555-0101,0 0; 400 0
    A2,Ann,555-0101,0 1000; 400 1000
    A3,Ann,555-0101,0 200; 400 200
    A4,Ann,555-0101,0 2000; 400 2000
    A5,Ann,555-0101,0 3000; 400 3000
    B1,Bo,555-0102,100 -100; 100 300
    C1,Cara,555-0103,50 100; 150 100
    D1,Dev,555-0104,300 900; 300 1100
    D2,Dev,555-0104,900 0; 900 400
    """,
  log: """
    time,string,event
    2027-01-02 07:00,A4,set
    2027-01-03 06:00,A1,set
    2027-01-03 06:30,A2,set
    2027-01-03 07:00,A3,set
    2027-01-04 05:45,B1,set
    2027-01-04 08:00,D1,set
    2027-01-04 08:30,D2,set
    2027-01-05 06:40,C1,set
    2027-01-05 09:00,A4,haul
    2027-01-06 07:00,A5,set
    """,
}

test "a left string has no row and is in no count, and Ashore is still shown" with scenarios {
  with_files(soak, () => {
    expect pots("trip Ann --leave A5") == prints("""
      Trip for Ann: 3 requested, 3 in the way, 0 maybe.
      Most out of the water at once: 2.
      Ashore: A4.
      Left to soak: A5.

      Pile  Step  String     Set               Set back      Why
      1     1     C1 (Cara)  2027-01-05 06:40  after step 2  lies on B1
      1     2     B1 (Bo)    2027-01-04 05:45  after step 4  lies on A3, A1
      1     3     A3 (Ann)   2027-01-03 07:00  at once       requested
      1     4     A1 (Ann)   2027-01-03 06:00  at once       requested
      2     5     D1 (Dev)   2027-01-04 08:00  after step 6  lies on A2
      2     6     A2 (Ann)   2027-01-03 06:30  at once       requested

      Call  Phone     About
      Cara  555-0103  C1
      Bo    555-0102  B1
      Dev   555-0104  D1
      """)
  })
}

test "a neighbor's string goes with the left one under it, and a repeat counts once"
    with scenarios {
  with_files(soak, () => {
    expect pots("trip Ann --leave a5 --leave A2 --leave A5") == prints("""
      Trip for Ann: 2 requested, 2 in the way, 0 maybe.
      Most out of the water at once: 2.
      Ashore: A4.
      Left to soak: A2, A5.

      Pile  Step  String     Set               Set back      Why
      1     1     C1 (Cara)  2027-01-05 06:40  after step 2  lies on B1
      1     2     B1 (Bo)    2027-01-04 05:45  after step 4  lies on A3, A1
      1     3     A3 (Ann)   2027-01-03 07:00  at once       requested
      1     4     A1 (Ann)   2027-01-03 06:00  at once       requested

      Call  Phone     About
      Cara  555-0103  C1
      Bo    555-0102  B1
      """)
  })
}

test "a neighbor's string stays if it's still in the way, and piles follow what remains"
    with scenarios {
  with_files(soak, () => {
    expect pots("trip Ann --leave A1") == prints("""
      Trip for Ann: 3 requested, 3 in the way, 0 maybe.
      Most out of the water at once: 2.
      Ashore: A4.
      Left to soak: A1.

      Pile  Step  String     Set               Set back      Why
      1     1     D1 (Dev)   2027-01-04 08:00  after step 2  lies on A2
      1     2     A2 (Ann)   2027-01-03 06:30  at once       requested
      2     3     C1 (Cara)  2027-01-05 06:40  after step 4  lies on B1
      2     4     B1 (Bo)    2027-01-04 05:45  after step 5  lies on A3
      2     5     A3 (Ann)   2027-01-03 07:00  at once       requested
      3     6     A5 (Ann)   2027-01-06 07:00  at once       requested

      Call  Phone     About
      Dev   555-0104  D1
      Cara  555-0103  C1
      Bo    555-0102  B1
      """)
  })
}

test "a named string can be left" with scenarios {
  with_files(soak, () => {
    expect pots("trip Ann A2 D2 A1 --leave A2") == prints("""
      Trip for Ann: 2 requested, 2 in the way, 0 maybe.
      Most out of the water at once: 2.
      Left to soak: A2.

      Pile  Step  String     Set               Set back      Why
      1     1     D2 (Dev)   2027-01-04 08:30  at once       requested
      2     2     C1 (Cara)  2027-01-05 06:40  after step 3  lies on B1
      2     3     B1 (Bo)    2027-01-04 05:45  after step 4  lies on A1
      2     4     A1 (Ann)   2027-01-03 06:00  at once       requested

      Call  Phone     About
      Dev   555-0104  D2
      Cara  555-0103  C1
      Bo    555-0102  B1
      """)
  })
}

test "left strings are given in the file's order" with scenarios {
  with_files(soak, () => {
    expect pots("trip 555-0101 --leave A3 --leave A2 --leave A1") == prints("""
      Trip for Ann: 1 requested, 0 in the way, 0 maybe.
      Most out of the water at once: 1.
      Ashore: A4.
      Left to soak: A1, A2, A3.

      Pile  Step  String    Set               Set back  Why
      1     1     A5 (Ann)  2027-01-06 07:00  at once   requested

      Nobody to call.
      """)
  })
}

test "only a string that would be requested can be left, and one has to remain" with scenarios {
  with_files(soak, () => {
    expect pots("trip Ann --leave A4") == refusal(1, `the log says that "A4" isn't in the water`)
    expect pots("trip Ann --leave Z9") == refusal(1, `"Z9" isn't in the file of strings`)
    expect pots(each("trip Ann --leave D2", "trip Ann --leave A5 --leave d2 --leave Z9"))
      == refusal(1, `"D2" can't be left, as this trip doesn't request it`)
    expect pots("trip Ann --leave B1")
      == refusal(1, `"B1" can't be left, as this trip doesn't request it`)
    expect pots("trip Ann A1 --leave A2")
      == refusal(1, `"A2" can't be left, as this trip doesn't request it`)
    expect pots(each("trip Dev --leave D1 --leave D2", "trip Ann A1 a1 --leave A1"))
      == refusal(1, "every string is left to soak, so nothing remains to request")
    expect pots(each("trip Ann --leave", "order A1 --leave A2")).exit_code == 2
  })
}

test "a string can't be left on a requested one, unless that's left too" with scenarios {
  with_files(reset, () => {
    expect pots("trip Ann --leave A2")
      == refusal(1, `"A2" can't be left, as it must come up before A1, A3`)
    expect pots("trip Ann --leave A2 --leave A1")
      == refusal(1, `"A2" can't be left, as it must come up before A3`)
    expect pots("trip Ann A1 A2 A3 B1 --leave A2 --leave A1 --leave A3").stdout
      .starts_with("Trip for Ann: 1 requested, 0 in the way, 0 maybe.")
  })
}

test "a string can't be left on a neighbor's that has to come up" with scenarios {
  with_files(
    Files { ..soak, strings: soak.strings.replace("C1,Cara,555-0103", "C1,Ann,555-0101") },
    () => {
      expect pots("trip Ann --leave C1")
        == refusal(1, `"C1" can't be left, as it must come up before A1, A3`)
    },
  )
}

test "a string can't be left if a tie may put it in the way" with scenarios {
  with_files(tied, () => {
    uncertain = "may have to come up before A1 (a tie makes that UNCERTAIN)"
    left = each("B1", "C1")
    expect pots("trip Ann A1 {left} --leave {left}")
      == refusal(1, "\"{left}\" can't be left, as it {uncertain}")
    expect pots("trip Ann A1 A2 A3 {left} --leave {left}")
      == refusal(1, "\"{left}\" can't be left, as it must come up before A3, and {uncertain}")
  })
}

// A2 lies on A1, and is tied with A3.
const held = Files {
  strings: """
    string,owner,phone,bends
    D1,Dev,555-0104,900 0; 900 100
    A1,Ann,555-0101,0 0; 400 0
    A2,Ann,555-0101,200 -100; 200 300
    A3,Ann,555-0101,0 200; 400 200
    """,
  log: """
    time,string,event
    2027-01-02 07:00,D1,haul
    2027-01-03 07:00,A1,set
    2027-01-04 07:00,A2,set
    2027-01-04 07:00,A3,set
    """,
}

test "a refusal tells what a left string holds down from what it may" with scenarios {
  with_files(held, () => {
    uncertain = "may have to come up before A3 (a tie makes that UNCERTAIN)"
    expect pots("trip Ann --leave A2")
      == refusal(1, "\"A2\" can't be left, as it must come up before A1, and {uncertain}")
  })
}

fn typed_too_late(name: Str) -> CommandResult {
  rule = "each string to leave needs its own --leave, and strings to haul go before it"
  refusal(2, "\"{name}\" comes after --leave: {rule} (see --help)")
}

test "a second name after one --leave is refused" with scenarios {
  with_files(three, () => {
    expect pots(
      each("trip Ann A1 A2 A3 --leave A2 A3", "trip Ann --leave A2 A3", "trip Ann --leave A2 A3 A1")
    ) == typed_too_late("A3")
    expect pots("trip --leave A2 Ann A1 A2").stdout.starts_with("Trip for Ann: 1 requested,")
  })
}

test "a name after --leave is refused before any file is read" with scenarios {
  with_files(held, () => {
    expect run_command("-s strings.csv trip Ann --leave=A2 -l missing.csv A3")
      == typed_too_late("A3")
  })
}

type Number = Int where 1 <= it <= 3
type Numbers = List<Number> where it.size <= 3

test "in any order of arguments, a string that may have been meant for --leave isn't requested" (
  named: Numbers,
  left: Numbers,
  seed: u64,
) with scenarios {
  var rng = random.new(seed)
  with_files(
    three,
    () => for _ in 0..5 {
      requests = named.map(number => "a{number}")
      var pieces: List<Text> = ["Ann"]
      pieces += requests
      leaves = left.map(number => "--leave{[" ", "="][rng.below(2)]}A{number}")
      for option in leaves + ["-s strings.csv", "--log log.csv"] {
        pieces.insert(rng.below(pieces.size + 1), option)
      }

      options = pieces.filter(piece => piece.starts_with("--leave"))
      usual = pots("trip Ann {(requests + options).join(" ")}")
      expect usual.exit_code != 2

      last_option = pieces.find_last_where(piece => piece.starts_with("-")) else panic("there's -s")
      if rng.below(2) == 0 { pieces.insert(last_option + 1, "--") }
      typed = "trip {pieces.join(" ")}"
      after_leave = (typed.cut_text("Ann").1 else "").cut_text("--leave").1 else ""
      late = after_leave.words().first_where(word => word.starts_with("a"))
      expect run_command(typed) == if late is some(name) { typed_too_late(name) } else { usual }
    },
  )
}
