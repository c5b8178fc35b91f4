// The command `crossings`.
import server/scenarios
import ./fixtures { example }
import ./harness { Files, pots, prints, with_files }

test "crossings lists who is on top, and ties apart" with scenarios {
  with_files(example, () => {
    expect pots("crossings") == prints("""
      7 strings in the water, with 4 crossing pairs.

      On top     Underneath  Where
      B1 (Bo)    A1 (Ann)    crosses at (100 0)
      C1 (Cara)  B1 (Bo)     crosses at (100 217)
      C2 (Cara)  A1 (Ann)    overlaps (250 0) to (350 0)

      UNCERTAIN: these have the same recorded time, so either may be on top.
      String    String    Where
      A2 (Ann)  D1 (Dev)  crosses at (200 500)
      """)
  })
}

test "crossings counts a touch and gives each place, but not a near miss or a string's own loop"
    with scenarios {
  strings = """
    string,owner,phone,bends
    D2,Dev,555-0104,10 -50; 10 50
    A1,Ann,555-0101,0 0; 400 0
    B1,Bo,555-0102,100 -50; 100 0; 200 0; 200 50
    C1,Cara,555-0103,300 0; 300 80
    C2,Cara,555-0103,350 -10; 351 20; 390 -10
    D1,Dev,555-0104,50 1; 50 100; 20 60; 80 60
    """
  log = """
    time,string,event
    2027-01-02 06:00,D2,set
    2027-01-03 07:00,A1,set
    2027-01-04 07:00,B1,set
    2027-01-02 07:00,C1,set
    2027-01-04 08:00,C2,set
    2027-01-04 09:00,D1,set
    2027-01-02 09:00,D2,haul
    """
  with_files(Files { strings, log }, () => {
    expect pots("crossings") == prints("""
      5 strings in the water, with 3 crossing pairs.

      On top     Underneath  Where
      A1 (Ann)   C1 (Cara)   crosses at (300 0)
      B1 (Bo)    A1 (Ann)    overlaps (100 0) to (200 0)
      C2 (Cara)  A1 (Ann)    crosses at (350 0), crosses at (377 0)
      """)
  })
}

test "with no entries in the log, the water is empty" with scenarios {
  with_files(example.logging([]), () => {
    expect pots("crossings") == prints("0 strings in the water, with 0 crossing pairs.")
  })
}
