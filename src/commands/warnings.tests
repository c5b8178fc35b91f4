// The table CHECK THE LOG, which ends an order or a trip.
import server/scenarios
import ./fixtures { pair }
import ./harness { Files, pots, prints, with_files }

test "a haul from under another string gets a warning" with scenarios {
  log = "{pair.log}\n2027-01-05 07:00,A1,haul\n2027-01-05 07:30,A1,set"
  with_files(Files { ..pair, log }, () => {
    expect pots("order A1") == prints("""
      Nothing lies on A1 (Ann).

      Step  String    Set               Why
      1     A1 (Ann)  2027-01-05 07:30  requested

      Nobody to call.

      CHECK THE LOG: an entry may be missing.
      String   Phone     May lie on  Why
      B1 (Bo)  555-0102  A1          A1 was hauled from under it
      """)
  })
}

// B1 has been set since, C1 is tied with the haul, D1 with the set, and E1 is before a bare reset.
test "only a last set that's strictly between a set and its haul gets a warning" with scenarios {
  strings = """
    {pair.strings}
    C1,Cara,555-0103,20 -50; 20 50
    D1,Dev,555-0104,70 -50; 70 50
    E1,Eli,555-0105,90 -50; 90 50
    """
  log = """
    time,string,event
    2027-01-01 07:00,A1,set
    2027-01-02 07:00,E1,set
    2027-01-03 07:00,A1,set
    2027-01-03 07:00,D1,set
    2027-01-04 07:00,B1,set
    2027-01-05 07:00,C1,set
    2027-01-05 07:00:20,A1,haul
    2027-01-05 07:30,A1,set
    2027-01-05 08:00,B1,set
    """
  with_files(Files { strings, log }, () => {
    expect pots("order A1") == prints("""
      1 string must come up before A1 (Ann).

      Step  String    Set               Why
      1     B1 (Bo)   2027-01-05 08:00  lies on A1
      2     A1 (Ann)  2027-01-05 07:30  requested

      Call  Phone     About
      Bo    555-0102  B1
      """)
  })
}

test "untidy files are read, and a haul at the time of a reset still gets a warning"
    with scenarios {
  rows = """
    Bends,Pots, String ,Owner,Phone
    900 0; 900 100,20,D1,Dev,555-0104
    80 -50; 80 50,20,D2,Dev,555-0104
    ,,,,
    50 -50;50 50,30, B1 ,"Lee, Bo",VHF 68
    0 0; 100 0,40,A1,Ann,555-0101
    20 -50; 20 50,,C1,Cara,555-0103
    """
  strings = "{rows}\n".replace("\n", "\r\n")
  log = """
    event,string,time,note
    Set,a1,2027-01-05 07:00,
    set,A1,2027-01-03T07:00,"fog, then sun"

    SET,b1,2027-01-04 07:00,
    Haul,A1,2027-01-05 07:00:40,
    set,C1,2027-01-06 07:00,
    haul,D1,2027-01-02 07:00,new gear
    """
  with_files(Files { strings, log }, () => {
    expect pots("order a1") == prints("""
      1 string must come up before A1 (Ann).

      Step  String     Set               Why
      1     C1 (Cara)  2027-01-06 07:00  lies on A1
      2     A1 (Ann)   2027-01-05 07:00  requested

      Call  Phone     About
      Cara  555-0103  C1

      CHECK THE LOG: an entry may be missing.
      String        Phone     May lie on  Why
      D2 (Dev)      555-0104  A1          never logged
      B1 (Lee, Bo)  VHF 68    A1          A1 was hauled from under it
      """)
  })
}

// C1 is a near miss, and D1's lone haul marks it as ashore.
test "a crossing string that was never logged gets a warning" with scenarios {
  strings = """
    string,owner,phone,bends
    A1,Ann,555-0101,0 0; 100 0
    B1,Bo,VHF 68,50 -50; 50 50
    C1,Cara,none,20 1; 20 50
    D1,Dev,555-0104,70 -50; 70 50
    """
  log = "time,string,event\n2027-01-02 07:00,D1,haul\n2027-01-03 07:00,A1,set"
  with_files(Files { strings, log }, () => {
    expect pots("order A1") == prints("""
      Nothing lies on A1 (Ann).

      Step  String    Set               Why
      1     A1 (Ann)  2027-01-03 07:00  requested

      Nobody to call.

      CHECK THE LOG: an entry may be missing.
      String   Phone   May lie on  Why
      B1 (Bo)  VHF 68  A1          never logged
      """)
  })
}

test "a trip's warnings follow its table and then the file, and skip a left string" with scenarios {
  strings = """
    string,owner,phone,bends
    A1,Ann,555-0101,0 0; 100 0
    A2,Ann,555-0101,0 500; 100 500
    A3,Ann,555-0101,60 -10; 40 30
    B1,Bo,555-0102,50 -50; 50 50
    C1,Cara,555-0103,20 -50; 20 50
    D1,Dev,555-0104,50 450; 50 550
    """
  log = """
    time,string,event
    2027-01-02 07:00,A1,set
    2027-01-02 08:00,A2,set
    2027-01-03 07:00,C1,set
    2027-01-04 07:00,A1,haul
    2027-01-04 07:30,A1,set
    2027-01-05 07:00,A1,haul
    2027-01-05 07:30,A1,set
    2027-01-06 07:00,B1,set
    """
  with_files(Files { strings, log }, () => {
    expect pots("trip Ann --leave A2") == prints("""
      Trip for Ann: 1 requested, 1 in the way, 0 maybe.
      Most out of the water at once: 2.
      Ashore: A3.
      Left to soak: A2.

      Pile  Step  String    Set               Set back      Why
      1     1     B1 (Bo)   2027-01-06 07:00  after step 2  lies on A1
      1     2     A1 (Ann)  2027-01-05 07:30  at once       requested

      Call  Phone     About
      Bo    555-0102  B1

      CHECK THE LOG: an entry may be missing.
      String     Phone     May lie on  Why
      A3 (Ann)   555-0101  B1          never logged
      A3 (Ann)   555-0101  A1          never logged
      C1 (Cara)  555-0103  A1          A1 was hauled from under it
      """)
  })
}
