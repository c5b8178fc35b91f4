// The command `trip`: its steps, and whose trip it is.
import server/scenarios
import ./fixtures { morning, reset, three, tied }
import ./harness { Files, pots, prints, refusal, with_files }

test "a trip hauls all of an owner's strings, and names those ashore" with scenarios {
  with_files(morning, () => {
    expect pots("trip ann") == prints("""
      Trip for Ann: 3 requested, 2 in the way, 0 maybe.
      Most out of the water at once: 2.
      Ashore: A4, A6.

      Pile  Step  String     Set               Set back      Why
      1     1     C1 (Cara)  2027-01-05 06:40  after step 2  lies on B1
      1     2     B1 (Bo)    2027-01-04 05:45  after step 4  lies on A3, A1
      1     3     A3 (Ann)   2027-01-03 07:00  at once       requested
      1     4     A1 (Ann)   2027-01-03 06:00  at once       requested
      2     5     A2 (Ann)   2027-01-03 06:30  at once       requested

      Call  Phone     About
      Cara  555-0103  C1
      Bo    555-0102  B1
      """)
  })
}

test "a trip takes anybody's named strings, in order and once each" with scenarios {
  with_files(morning, () => {
    expect pots("trip Ann a2 B1 A2") == prints("""
      Trip for Ann: 2 requested, 1 in the way, 0 maybe.
      Most out of the water at once: 2.

      Pile  Step  String     Set               Set back      Why
      1     1     A2 (Ann)   2027-01-03 06:30  at once       requested
      2     2     C1 (Cara)  2027-01-05 06:40  after step 3  lies on B1
      2     3     B1 (Bo)    2027-01-04 05:45  at once       requested

      Call  Phone     About
      Cara  555-0103  C1
      Bo    555-0102  B1
      """)
  })
}

test "a boat's own string waits for those under it" with scenarios {
  with_files(reset, () => {
    expect pots("trip Ann") == prints("""
      Trip for Ann: 3 requested, 0 in the way, 0 maybe.
      Most out of the water at once: 2.

      Pile  Step  String    Set               Set back      Why
      1     1     A2 (Ann)  2027-01-04 06:20  after step 3  requested; lies on A3, A1
      1     2     A3 (Ann)  2027-01-03 07:00  at once       requested
      1     3     A1 (Ann)  2027-01-03 06:00  at once       requested

      Nobody to call.

      CHECK THE LOG: an entry may be missing.
      String    Phone     May lie on  Why
      A3 (Ann)  555-0101  A2          A2 was hauled from under it
      """)
  })
}

test "tied strings share a step, and go back after it" with scenarios {
  with_files(tied, () => {
    expect pots("trip Ann A1 A2") == prints("""
      Trip for Ann: 2 requested, 1 in the way, 2 maybe.
      Most out of the water at once: 4.

      Pile  Step  String     Set               Set back      Why
      1     1     C1 (Cara)  2027-01-05 07:00  after step 2  maybe: lies on B1
      1     1     D1 (Dev)   2027-01-05 07:00  after step 2  lies on A1
      1     2     A1 (Ann)   2027-01-04 06:30  after step 2  requested; UNCERTAIN with B1
      1     2     B1 (Bo)    2027-01-04 06:30  after step 2  maybe: UNCERTAIN with A1
      2     3     A2 (Ann)   2027-01-05 07:00  at once       requested

      UNCERTAIN: these have the same recorded time, so either may be on top.
      Settle it between the owners before either is lifted.
      Step  String    String
      2     A1 (Ann)  B1 (Bo)

      Call  Phone     About
      Cara  555-0103  C1
      Dev   555-0104  D1
      Bo    555-0102  B1
      """)
  })
}

test "a string isn't maybe if another requested string needs it" with scenarios {
  with_files(tied, () => {
    expect pots("trip Ann A1 A3") == prints("""
      Trip for Ann: 2 requested, 3 in the way, 0 maybe.
      Most out of the water at once: 4.

      Pile  Step  String     Set               Set back      Why
      1     1     C1 (Cara)  2027-01-05 07:00  after step 2  lies on B1
      1     1     D1 (Dev)   2027-01-05 07:00  after step 2  lies on A1
      1     2     A1 (Ann)   2027-01-04 06:30  after step 2  requested; UNCERTAIN with B1
      1     2     B1 (Bo)    2027-01-04 06:30  after step 3  lies on A3; UNCERTAIN with A1
      1     3     A3 (Ann)   2027-01-03 08:00  at once       requested

      UNCERTAIN: these have the same recorded time, so either may be on top.
      Settle it between the owners before either is lifted.
      Step  String    String
      2     A1 (Ann)  B1 (Bo)

      Call  Phone     About
      Cara  555-0103  C1
      Dev   555-0104  D1
      Bo    555-0102  B1
      """)
  })
}

test "a trip is refused for an unknown owner, or a string that isn't in the water" with scenarios {
  with_files(morning, () => {
    expect pots("trip Ann A1 A4") == refusal(1, `the log says that "A4" isn't in the water`)
    expect pots("trip Ann Z9 A1") == refusal(1, `"Z9" isn't in the file of strings`)
    expect pots(each("trip An", "trip An A1")) == refusal(1, `no owner has the name or phone "An"`)
    expect pots("trip").exit_code == 2
  })
}

test "an owner with nothing in the water has to name a string" with scenarios {
  with_files(morning.logging(["2027-01-03 06:00,A1,set"]), () => {
    expect pots("trip bo") == refusal(1, "the log says that Bo has no strings in the water")
    expect pots("trip bo A1").stdout.ends_with("""

      Ann   555-0101  A1

      CHECK THE LOG: an entry may be missing.
      String    Phone     May lie on  Why
      B1 (Bo)   555-0102  A1          never logged
      D1 (Dev)  555-0104  A1          never logged

      """)
  })
}

const namesake = Files {
  strings: """
    string,owner,phone,bends
    A1,Ann,555-0101,0 0; 400 0
    N1,Ann,555-0199,200 -100; 200 100
    """,
  log: """
    time,string,event
    2027-01-03 06:00,A1,set
    2027-01-04 06:00,N1,set
    """,
}

test "namesakes are told apart by phone" with scenarios {
  with_files(namesake, () => {
    expect pots("trip Ann")
      == refusal(1, `"Ann" fits several owners: Ann (555-0101), Ann (555-0199)`)
    expect pots("trip 555-0101") == prints("""
      Trip for Ann: 1 requested, 1 in the way, 0 maybe.
      Most out of the water at once: 2.

      Pile  Step  String    Set               Set back      Why
      1     1     N1 (Ann)  2027-01-04 06:00  after step 2  lies on A1
      1     2     A1 (Ann)  2027-01-03 06:00  at once       requested

      Call  Phone     About
      Ann   555-0199  N1
      """)
  })
}

test "an owner whose name and phone both fit others has no trip until the file is changed"
    with scenarios {
  strings = namesake.strings.replace("N1,Ann,555-0199", "N1,ann,555-0101")
  typed = each("Ann", "ann", "555-0101")
  with_files(Files { ..namesake, strings }, () => {
    expect pots("trip {typed}")
      == refusal(1, "\"{typed}\" fits several owners: Ann (555-0101), ann (555-0101)")
  })

  with_files(Files { ..namesake, strings: strings.replace("N1,ann", "N1,Ann Lee") }, () => {
    expect pots("trip Ann").stdout.starts_with("Trip for Ann: 1 requested, 1 in the way")
  })
}

test "a refusal gives every owner who fits, however many there are" with scenarios {
  names = List<Text>.filled_by(2000, i => "Owner {i}")
  rows = names.map(name => "{name},{name},555,0 0;1 1\n")
  with_files(Files { strings: "string,owner,phone,bends\n{rows.join("")}" }.logging([]), () => {
    expect pots("trip 555")
      == refusal(1, "\"555\" fits several owners: {names.join(" (555), ")} (555)")
  })
}

const misspelled = Files {
  ..three,
  strings: """
    string,owner,phone,bends
    A1,Ann,555-0101,0 0; 100 0
    A2,Anne,555-0101,0 500; 100 500
    A3,Ann,555-0101,0 900; 100 900
    A4,Annie,555-0101,0 1300; 100 1300
    A5,Ann,555-0101,0 1700; 100 1700
    """,
}

test "a trip mentions other names with the owner's phone, unless strings are named" with scenarios {
  with_files(misspelled, () => {
    expect pots("trip Ann --leave A3") == prints("""
      Trip for Ann: 1 requested, 0 in the way, 0 maybe.
      Most out of the water at once: 1.
      Ashore: A5.
      Left to soak: A3.
      Same phone, other name: A2 (Anne), A4 (Annie).

      Pile  Step  String    Set               Set back  Why
      1     1     A1 (Ann)  2027-01-03 07:00  at once   requested

      Nobody to call.
      """)
    expect pots("trip --leave A3 Ann A1 A3") == prints("""
      Trip for Ann: 1 requested, 0 in the way, 0 maybe.
      Most out of the water at once: 1.
      Left to soak: A3.

      Pile  Step  String    Set               Set back  Why
      1     1     A1 (Ann)  2027-01-03 07:00  at once   requested

      Nobody to call.
      """)
  })
}

test "another name is mentioned even if it's in the table, but only with the phone as it's typed"
    with scenarios {
  strings = """
    string,owner,phone,bends
    A4,Ann,555-0101,0 900; 100 900
    A1,Ann,555-0101,0 0; 100 0
    A2,Anne,555-0101,50 -50; 50 50
    A3,Ann,555-0101,0 500; 100 500
    A5,Ann Lee,555 0101,0 700; 100 700
    """
  log = """
    time,string,event
    2027-01-02 07:00,A4,haul
    2027-01-03 07:00,A1,set
    2027-01-04 07:00,A2,set
    2027-01-04 08:00,A3,set
    2027-01-04 09:00,A5,set
    """
  with_files(Files { strings, log }, () => {
    expect pots("trip Ann --leave=A3") == prints("""
      Trip for Ann: 1 requested, 1 in the way, 0 maybe.
      Most out of the water at once: 2.
      Ashore: A4.
      Left to soak: A3.
      Same phone, other name: A2 (Anne).

      Pile  Step  String     Set               Set back      Why
      1     1     A2 (Anne)  2027-01-04 07:00  after step 2  lies on A1
      1     2     A1 (Ann)   2027-01-03 07:00  at once       requested

      Call  Phone     About
      Anne  555-0101  A2
      """)
  })
}

test "a refused trip doesn't mention other names with the owner's phone" with scenarios {
  strings = """
    string,owner,phone,bends
    A1,Ann,555-0101,0 0; 100 0
    A2,Anne,555-0101,0 500; 100 500
    """
  log = """
    time,string,event
    2027-01-02 07:00,A1,set
    2027-01-03 07:00,A1,haul
    2027-01-04 07:00,A2,set
    """
  with_files(Files { strings, log }, () => {
    expect pots("trip Ann") == refusal(1, "the log says that Ann has no strings in the water")
  })
}
