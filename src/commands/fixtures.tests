// Files that the tests of several topics use.
import ./harness { Files }

const example_strings: Str = embed "../../example/strings.csv"
const example_log: Str = embed "../../example/log.csv"
const example_proposals: Str = embed "../../example/proposals.csv"

// The files in example/, which README.md uses.
pub const example = Files {
  strings: example_strings,
  log: example_log,
  proposals: example_proposals,
}

// B1 lies on A1.
pub const pair = Files {
  strings: """
    string,owner,phone,bends
    A1,Ann,555-0101,0 0; 100 0
    B1,Bo,555-0102,50 -50; 50 50
    """,
  log: """
    time,string,event
    2027-01-03 07:00,A1,set
    2027-01-04 07:00,B1,set
    """,
}

// Three of Ann's strings, none of which cross.
pub const three = Files {
  strings: """
    string,owner,phone,bends
    A1,Ann,555-0101,0 0; 100 0
    A2,Ann,555-0101,0 500; 100 500
    A3,Ann,555-0101,0 900; 100 900
    """,
  log: """
    time,string,event
    2027-01-03 07:00,A1,set
    2027-01-03 08:00,A2,set
    2027-01-03 09:00,A3,set
    """,
}

// C1 lies on B1, which lies on A1 and A3. D1 is under A1, A2 and A3, and A4 and A6 are ashore.
pub const morning = Files {
  strings: """
    string,owner,phone,bends
    A1,Ann,555-0101,0 0; 400 0
    A2,Ann,555-0101,0 1000; 400 1000
    A3,Ann,555-0101,0 200; 400 200
    A4,Ann,555-0101,0 2000; 400 2000
    A6,Ann,555-0101,0 3000; 400 3000
    B1,Bo,555-0102,100 -100; 100 300
    C1,Cara,555-0103,50 100; 150 100
    D1,Dev,555-0104,300 -100; 300 1100
    """,
  log: """
    time,string,event
    2027-01-02 06:00,D1,set
    2027-01-02 07:00,A4,set
    2027-01-03 06:00,A1,set
    2027-01-03 06:30,A2,set
    2027-01-03 07:00,A3,set
    2027-01-04 05:45,B1,set
    2027-01-05 06:40,C1,set
    2027-01-05 09:00,A4,haul
    """,
}

// A2 was hauled from under A3 and set back, so it lies on A1 and A3. B1 just misses it.
pub const reset = Files {
  strings: """
    string,owner,phone,bends
    A1,Ann,555-0101,0 0; 400 0
    A2,Ann,555-0101,200 -100; 200 300
    A3,Ann,555-0101,0 200; 400 200
    B1,Bo,555-0102,0 301; 400 301
    """,
  log: """
    time,string,event
    2027-01-03 06:00,A1,set
    2027-01-03 06:30,A2,set
    2027-01-03 07:00,A3,set
    2027-01-04 06:00,A2,haul
    2027-01-04 06:20,A2,set
    2027-01-05 06:00,B1,set
    """,
}

// A1 and B1 are tied. D1 lies on A1 and C1 on B1, and B1 lies on A3.
pub const tied = Files {
  strings: """
    string,owner,phone,bends
    A1,Ann,555-0101,0 0; 400 0
    B1,Bo,555-0102,200 -100; 200 300
    C1,Cara,555-0103,100 100; 300 100
    D1,Dev,555-0104,50 -50; 50 50
    A2,Ann,555-0101,0 1000; 400 1000
    A3,Ann,555-0101,0 250; 400 250
    """,
  log: """
    time,string,event
    2027-01-04 06:30:20,A1,set
    2027-01-04 06:30,B1,set
    2027-01-05 07:00,C1,set
    2027-01-05 07:00,D1,set
    2027-01-05 07:00,A2,set
    2027-01-03 08:00,A3,set
    """,
}
