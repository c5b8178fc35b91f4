// The command `check`.
import server/scenarios
import ./fixtures { example }
import ./harness { Files, pots, prints, refusal, with_files }

// Gully passes within two meters of A1, and over where D2 lay before it was hauled.
test "check says which proposed lines cross nothing" with scenarios {
  with_files(example, () => {
    expect pots("check proposals.csv") == prints("""
      5 proposed lines, with 4 clear of everything in the water.

      Line    Result
      North   clear
      Gully   clear
      Long    crosses A1 (Ann), C1 (Cara)
      East    clear; would meet proposed Corner
      Corner  clear; would meet proposed East
      """)
  })
}

test "check goes by what's in the water, even for a proposal with a string's name" with scenarios {
  strings = """
    string,owner,phone,bends
    C1,Cara,555-0103,0 200; 400 200
    A1,Ann,555-0101,0 0; 400 0
    B1,Bo,555-0102,0 100; 400 100
    """
  log = """
    time,string,event
    2027-01-03 07:00,A1,set
    2027-01-03 08:00,B1,set
    2027-01-04 08:00,B1,haul
    """
  proposals = """
    line,bends
    A1,50 -50; 50 50
    Inner,100 1; 100 300
    Outer,0 300; 400 300
    Far,900 0; 900 400
    """
  with_files(Files { strings, log, proposals }, () => {
    expect pots("check proposals.csv") == prints("""
      4 proposed lines, with 3 clear of everything in the water.

      Line   Result
      A1     crosses A1 (Ann)
      Inner  clear; would meet proposed Outer
      Outer  clear; would meet proposed Inner
      Far    clear
      """)
  })
}

test "check refuses two proposals with one name" with scenarios {
  with_files(Files { ..example, proposals: "line,bends\nN,0 0;1 1\nn,2 2;3 3" }, () => {
    expect pots("check proposals.csv") == refusal(1, `proposals.csv, line 3: "n" is listed twice`)
  })
}
