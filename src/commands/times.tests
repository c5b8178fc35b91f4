// How the log's times are compared, and which are refused as in the future.
import server/scenarios
import ./fixtures { example, pair }
import ./harness { Files, pots, prints, refusal, with_files }

// B1 crosses both A1 and C1, and the proposed line crosses only B1.
const ladder = Files {
  strings: """
    string,owner,phone,bends
    A1,Ann,555-0101,0 0; 400 0
    B1,Bo,555-0102,200 -100; 200 100
    C1,Cara,555-0103,100 50; 300 50
    """,
  proposals: "line,bends\nSouth,100 -50; 300 -50\n",
}

test "a set without seconds is tied with a set in the same minute" with scenarios {
  log: List<Str> = ["2027-01-04 06:30:20,A1,set", "2027-01-04 06:30,B1,set"]
  with_files(ladder.logging(log), () => {
    expect pots("order A1") == prints("""
      1 string may have to come up before A1 (Ann).

      Step  String    Set               Why
      1     B1 (Bo)   2027-01-04 06:30  maybe: UNCERTAIN with A1
      1     A1 (Ann)  2027-01-04 06:30  requested; UNCERTAIN with B1

      UNCERTAIN: these have the same recorded time, so either may be on top.
      Settle it between the owners before either is lifted.
      Step  String    String
      1     A1 (Ann)  B1 (Bo)

      Call  Phone     About
      Bo    555-0102  B1

      CHECK THE LOG: an entry may be missing.
      String     Phone     May lie on  Why
      C1 (Cara)  555-0103  B1          never logged
      """)
  })
}

test "a reset without seconds doesn't leave a string ashore" with scenarios {
  log: List<Str> = [
    "2027-01-02 07:00,A1,set",
    "2027-01-03 07:00,B1,set",
    "2027-01-04 06:30:20,B1,haul",
    "2027-01-04 06:30,B1,set",
  ]
  with_files(ladder.logging(log), () => {
    expect pots("order A1") == prints("""
      1 string must come up before A1 (Ann).

      Step  String    Set               Why
      1     B1 (Bo)   2027-01-04 06:30  lies on A1
      2     A1 (Ann)  2027-01-02 07:00  requested

      Call  Phone     About
      Bo    555-0102  B1

      CHECK THE LOG: an entry may be missing.
      String     Phone     May lie on  Why
      C1 (Cara)  555-0103  B1          never logged
      """)
  })
}

test "a minute's last second is tied with it, and the next minute isn't" with scenarios {
  log: List<Str> = [
    "2027-01-04 06:30,A1,set",
    "2027-01-04 06:30:59,B1,set",
    "2027-01-04 06:31:00,C1,set",
  ]
  with_files(ladder.logging(log), () => {
    expect pots("crossings") == prints("""
      3 strings in the water, with 2 crossing pairs.

      On top     Underneath  Where
      C1 (Cara)  B1 (Bo)     crosses at (200 50)

      UNCERTAIN: these have the same recorded time, so either may be on top.
      String    String   Where
      A1 (Ann)  B1 (Bo)  crosses at (200 0)
      """)
  })
}

test "a minute whose entries all have seconds keeps them, even if they're 00" with scenarios {
  log: List<Str> = [
    "2027-01-04 06:30:00,A1,set",
    "2027-01-04 06:30:20,B1,set",
    "2027-01-03 06:30,C1,set",
  ]
  with_files(ladder.logging(log), () => {
    expect pots("order A1") == prints("""
      1 string must come up before A1 (Ann).

      Step  String    Set                  Why
      1     B1 (Bo)   2027-01-04 06:30:20  lies on A1
      2     A1 (Ann)  2027-01-04 06:30     requested

      Call  Phone     About
      Bo    555-0102  B1
      """)
  })
}

test "a whole second is before its fractions" with scenarios {
  with_files(ladder.logging(["2027-01-04 06:30:20.5,B1,set", "2027-01-04 06:30:20,A1,set"]), () => {
    expect pots("order A1").stdout.starts_with("1 string must come up before A1 (Ann).\n")
    expect pots("order B1").stdout.starts_with("Nothing lies on B1 (Bo).\n")
  })
}

test "a haul without seconds ties the other strings that were set in its minute" with scenarios {
  log: List<Str> = [
    "2027-01-04 06:30:10,A1,set",
    "2027-01-04 06:30:50,B1,set",
    "2027-01-03 07:00,C1,set",
    "2027-01-04 06:30,C1,haul",
  ]
  with_files(ladder.logging(log), () => {
    expect pots("order B1") == prints("""
      1 string may have to come up before B1 (Bo).

      Step  String    Set               Why
      1     A1 (Ann)  2027-01-04 06:30  maybe: UNCERTAIN with B1
      1     B1 (Bo)   2027-01-04 06:30  requested; UNCERTAIN with A1

      UNCERTAIN: these have the same recorded time, so either may be on top.
      Settle it between the owners before either is lifted.
      Step  String    String
      1     A1 (Ann)  B1 (Bo)

      Call  Phone     About
      Ann   555-0101  A1
      """)
  })
}

test "the second before a minute isn't tied with it" with scenarios {
  log: List<Str> = [
    "2027-01-04 06:29:59,A1,set",
    "2027-01-04 06:30,B1,set",
    "2027-01-04 06:30:05,C1,set",
  ]
  with_files(ladder.logging(log), () => {
    expect pots("order A1") == prints("""
      1 string must come up before A1 (Ann), and 1 more may have to.

      Step  String     Set                  Why
      1     B1 (Bo)    2027-01-04 06:30     lies on A1; UNCERTAIN with C1
      1     C1 (Cara)  2027-01-04 06:30     maybe: UNCERTAIN with B1
      2     A1 (Ann)   2027-01-04 06:29:59  requested

      UNCERTAIN: these have the same recorded time, so either may be on top.
      Settle it between the owners before either is lifted.
      Step  String   String
      1     B1 (Bo)  C1 (Cara)

      Call  Phone     About
      Bo    555-0102  B1
      Cara  555-0103  C1
      """)
  })
}

test "a proposal crosses a string that was reset without seconds" with scenarios {
  log: List<Str> = [
    "2027-01-03 07:00,B1,set",
    "2027-01-04 06:30:20,B1,haul",
    "2027-01-04 06:30,B1,set",
  ]
  with_files(ladder.logging(log), () => {
    expect pots("check proposals.csv") == prints("""
      1 proposed line, with 0 clear of everything in the water.

      Line   Result
      South  crosses B1 (Bo)
      """)
  })
}

test "a mistyped year can't make a string look free" with scenarios {
  // B1 lies on A1. The first slip takes B1 out of the water, and the second puts A1 on top of it.
  slip = each("2072-01-02 07:00,B1,haul", "2072-01-02 07:00,A1,set")
  with_files(example.logging([slip, "2027-01-03 07:00,A1,set", "2027-01-04 07:00,B1,set"]), () => {
    expect pots("order A1") == refusal(
      1,
      `log.csv, line 2: "2072-01-02 07:00" is in the future (this computer's date is 2027-03-01)`,
    )
  })
}

test "a mistyped year is refused on the log's last line too" with scenarios {
  log = "{pair.log}\n2072-01-02 07:00,B1,haul\n"
  with_files(Files { ..pair, log }, () => {
    expect pots("order A1") == refusal(
      1,
      `log.csv, line 4: "2072-01-02 07:00" is in the future (this computer's date is 2027-03-01)`,
    )
  })
}

test "each command takes an entry up to a day ahead, and refuses a later one" with scenarios {
  command = each("crossings", "order A1", "check proposals.csv")
  entry = "2027-03-02 09:00,A1,set"
  with_files(example.logging([entry]), () => {
    outcome = pots(command)
    expect outcome.exit_code == 0 and outcome.stderr == ""
  })

  with_files(example.logging([entry, "2027-03-02 09:01,B1,{each("set", "haul")}"]), () => {
    expect pots(command) == refusal(
      1,
      `log.csv, line 3: "2027-03-02 09:01" is in the future (this computer's date is 2027-03-01)`,
    )
  })
}

test "an entry is in the future by its own seconds, even if its minute has one time"
    with scenarios {
  with_files(ladder.logging(["2027-03-02 09:00,A1,set", "2027-03-02 09:00:50,B1,set"]), () => {
    expect pots("crossings") == refusal(
      1,
      `log.csv, line 3: "2027-03-02 09:00:50" is in the future (this computer's date is 2027-03-01)`,
    )
  })
}
