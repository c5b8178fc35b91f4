#!/bin/sh
# Runs each command of the built program, $PROGRAM, on far more gear than a cooperative has.
set -eu

# One chain across the grounds, in which each string of 11 bends lies on just the one before it.
# Each was set and hauled ten times before it was set for good.
count=${1:-5000}
awk -v count="$count" 'BEGIN {
  print "string,owner,phone,bends" > "strings.csv"
  print "time,string,event" > "log.csv"
  print "line,bends" > "proposals.csv"
  for (i = 0; i < count; i++) {
    bends = ""
    for (k = 0; k < 10; k++) bends = bends (i * 100 + k * 10) " " (k % 2) ";"
    printf "S%d,Owner %d,555,%s%d 0\n", i, i % 200, bends, i * 100 + 100 > "strings.csv"
    for (day = 1; day <= 20; day++) {
      printf "2019-01-%02d 06:00,S%d,%s\n", day, i, (day % 2 ? "set" : "haul") > "log.csv"
    }
    printf "2020-01-01 %02d:%02d:%02d,S%d,set\n", i / 3600, i / 60 % 60, i % 60, i > "log.csv"
    printf "P%d,%d %d;%d 50\n", i, i * 100 + 50, 1 + i % 2, i * 100 + 50 > "proposals.csv"
  }
}'

pots() { "$PROGRAM" -s strings.csv -l log.csv "$@" > out; }
expect_lines() {
  found=$(grep -c -- "$2" out || true)
  [ "$found" = "$1" ] || { echo "expected $1 lines with '$2', but got $found"; exit 1; }
}

pots crossings
expect_lines $((count - 1)) 'crosses at'

pots order S0
expect_lines $((count - 1)) 'lies on'
expect_lines 1 "^1  *S$((count - 1)) "
expect_lines 1 "^$count  *S0 .*requested"
expect_lines 199 '^Owner '

pots trip 'Owner 0'
expect_lines $((count - 1)) 'after step .*lies on'
expect_lines 1 "^1  *$count  *S0 .*at once  *requested$"
expect_lines 1 '^Most out of the water at once: 2\.$'
expect_lines 1 '^Same phone, other name: S1 (Owner 1), .*, S199 (Owner 199), S201 (Owner 1), '
expect_lines 0 'CHECK THE LOG'
expect_lines 199 '^Owner '

# Each of Owner 0's strings holds down all those before it, so only the first ones can be left.
pots trip 'Owner 0' --leave S0
expect_lines 1 '^Left to soak: S0\.$'
expect_lines $((count - 201)) 'after step .*lies on'

code=0
"$PROGRAM" -s strings.csv -l log.csv trip 'Owner 0' --leave S400 > out 2>&1 || code=$?
[ "$code" = 1 ] || { echo "expected exit code 1, but got $code"; exit 1; }
expect_lines 1 "S400\" can't be left, as it must come up before S0, S200$"

pots check proposals.csv
expect_lines $((count / 2)) '  clear$'
expect_lines $((count / 2)) '  crosses S'

# An entry without seconds in each minute of the last sets ties all of that minute's strings.
awk -v count="$count" 'BEGIN {
  for (i = 0; i < count; i += 60) printf "2020-01-01 %02d:%02d,S%d,haul\n", i / 3600, i / 60 % 60, i
}' >> log.csv
minutes=$(((count + 59) / 60))

pots order S0
expect_lines $((minutes - 1)) 'lies on'
expect_lines 1 "^$minutes  *S0 .*requested; UNCERTAIN with S1$"

# In a new log, every third string is hauled from under the next, and the one before has no entry.
awk -v count="$count" 'BEGIN {
  print "time,string,event"
  for (i = 0; i < count; i++) {
    if (i % 3 == 2) continue
    for (day = 1; day <= 3; day++) {
      printf "2020-01-%02d 06:%02d,S%d,%s\n", day, i % 3, i, (day == 2 ? "haul" : "set")
      if (i % 3 == 1) break
    }
  }
}' > log.csv

pots trip 'Owner 0' $(awk -v count="$count" 'BEGIN { for (i = 0; i < count; i += 3) print "S" i }')
expect_lines $(((count + 1) / 3)) 'was hauled from under it$'
expect_lines $(((count - 1) / 3)) 'never logged$'

# One owner's strings, all set at one time in slanting lanes, so that each pair has to be compared.
awk -v count="$count" 'BEGIN {
  print "string,owner,phone,bends" > "strings.csv"
  print "time,string,event" > "log.csv"
  for (i = 0; i < count; i++) {
    printf "S%d,Ann,555,%d 0;%d 10000;%d 20100\n", i, i, i + 10000, i + 20000 > "strings.csv"
    printf "2020-01-01 06:00,S%d,set\n", i > "log.csv"
  }
}'

pots trip Ann
expect_lines "$count" 'at once  *requested$'
expect_lines 1 "^$count  *$count  *S$((count - 1)) "

pots trip Ann $(awk -v count="$count" 'BEGIN { for (i = 1; i < count; i++) print "--leave S" i }')
expect_lines 1 "^Left to soak: S1, S2, .*, S$((count - 1))\.$"
expect_lines 1 'at once  *requested$'
