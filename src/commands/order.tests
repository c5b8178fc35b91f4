// The command `order`.
import server/scenarios
import ./fixtures { example }
import ./harness { Files, pots, prints, refusal, with_files }

test "order lists the steps and whom to call" with scenarios {
  with_files(example, () => {
    expect pots("order a1") == prints("""
      3 strings must come up before A1 (Ann).

      Step  String     Set               Why
      1     C1 (Cara)  2027-01-05 06:40  lies on B1
      2     C2 (Cara)  2027-01-04 08:10  lies on A1
      3     B1 (Bo)    2027-01-04 05:45  lies on A1
      4     A1 (Ann)   2027-01-03 07:00  requested

      Call  Phone     About
      Cara  555-0103  C1, C2
      Bo    555-0102  B1

      CHECK THE LOG: an entry may be missing.
      String   Phone     May lie on  Why
      B1 (Bo)  555-0102  C1          C1 was hauled from under it
      """)
    expect pots("order B2") == prints("""
      Nothing lies on B2 (Bo).

      Step  String   Set               Why
      1     B2 (Bo)  2027-01-04 06:20  requested

      Nobody to call.
      """)
  })
}

test "order doesn't guess at a tie" with scenarios {
  with_files(example, () => {
    expect pots("order A2") == prints("""
      1 string may have to come up before A2 (Ann).

      Step  String    Set               Why
      1     D1 (Dev)  2027-01-06 07:15  maybe: UNCERTAIN with A2
      1     A2 (Ann)  2027-01-06 07:15  requested; UNCERTAIN with D1

      UNCERTAIN: these have the same recorded time, so either may be on top.
      Settle it between the owners before either is lifted.
      Step  String    String
      1     A2 (Ann)  D1 (Dev)

      Call  Phone     About
      Dev   555-0104  D1
      """)
  })
}

test "order counts what's sure apart from what depends on a tie" with scenarios {
  log: List<Str> = [
    "2027-01-03 07:00:00,A1,set",
    "2027-01-03 07:00:20,B1,set",
    "2027-01-03 07:00:20,C1,set",
  ]
  with_files(example.logging(log), () => {
    output = pots("order A1").stdout
    expect output.starts_with("1 string must come up before A1 (Ann), and 1 more may have to.\n")
    expect output.contains("B1 (Bo)    2027-01-03 07:00:20  lies on A1; UNCERTAIN with C1\n")
    expect output.contains("C1 (Cara)  2027-01-03 07:00:20  maybe: UNCERTAIN with B1\n")
  })
}

test "order refuses a string that's unknown or ashore" with scenarios {
  with_files(example, () => {
    expect pots("order Z9") == refusal(1, `"Z9" isn't in the file of strings`)
    expect pots("order d2") == refusal(1, `the log says that "D2" isn't in the water`)
  })
}

test "owners who share a name or a phone each get a call, even the asker's namesake"
    with scenarios {
  strings = """
    string,owner,phone,bends
    A1,Ann,555-0101,0 0; 100 0
    A2,Ann,555-0199,10 -5; 10 5
    B1,Bo,555-0102,20 -5; 20 5
    B2,Bo,555-0188,30 -5; 30 5
    B3,Bo,555-0102,40 -5; 40 5
    C1,Cara,555-0101,50 -5; 50 5
    A3,Ann,555-0101,60 -5; 60 5
    """

  var log = "time,string,event\n"
  for hour, name in ["A1", "A2", "B1", "B2", "B3", "C1", "A3"] {
    log += "2027-01-03 0{hour}:00,{name},set\n"
  }

  with_files(Files { strings, log }, () => {
    expect pots("order A1").stdout.cut_text("requested\n\n").1 == """
      Call  Phone     About
      Cara  555-0101  C1
      Bo    555-0102  B3, B1
      Bo    555-0188  B2
      Ann   555-0199  A2

      """
  })
}

test "a long list of names is given in full" with scenarios {
  // A1 and Top run east, under and over 100 of Bo's strings that run north.
  var strings = "string,owner,phone,bends\nA1,Ann,1,0 0;200 0\nTop,Cy,3,0 2;200 2\n"
  var log = "time,string,event\n2027-01-03 06:00,A1,set\n2027-01-03 08:00,Top,set\n"
  names = List<Text>.filled_by(100, i => "B{i}")
  for x, name in names {
    strings += "{name},Bo,2,{x} -5;{x} 5\n"
    log += "2027-01-03 07:00,{name},set\n"
  }

  with_files(Files { strings, log, proposals: "line,bends\nN,0 1;200 1" }, () => {
    output = pots("order A1").stdout
    expect output.contains("  lies on {names.join(", ")}\n")
    expect output.ends_with("\nBo    2      {names.join(", ")}\n")
    expect pots("check proposals.csv").stdout.ends_with("  crosses {names.join(" (Bo), ")} (Bo)\n")
  })
}
