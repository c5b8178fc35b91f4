#!/bin/sh
# Tests the output and exit codes of the built program, $PROGRAM. It runs in an empty folder.
set -eu

# Runs a command, saves what it prints in the files out and err, and checks its exit code.
expect_exit() {
  expected_code=$1
  shift
  code=0
  "$@" > out 2> err || code=$?
  if [ "$code" != "$expected_code" ]; then
    echo "$*: expected exit code $expected_code, but got $code: $(cat err)"
    exit 1
  fi
}

expect_text() {
  grep -qF -- "$2" "$1" || { echo "expected '$2' in $1, but got: $(cat "$1")"; exit 1; }
}

printf 'string,owner,phone,bends\nA1,Ann,1,0 0; 10 0\nB1,Bo,2,5 -5; 5 5\n' > strings.csv
printf 'time,string,event\n2020-01-01 06:00,A1,set\n2020-01-01 07:00,B1,set\n' > log.csv

expect_exit 0 "$PROGRAM" crossings -s strings.csv -l log.csv
expect_text out 'B1 (Bo)  A1 (Ann)'

expect_exit 1 "$PROGRAM" crossings -s strings.csv -l strings.csv
expect_text err 'no column named time'

expect_exit 2 "$PROGRAM" crossings -s missing -l log.csv
expect_text err 'no such file or folder'

# A report that couldn't be written mustn't look like a finished one.
if [ -c /dev/full ]; then
  expect_exit 3 sh -c '"$PROGRAM" order A1 -s strings.csv -l log.csv > /dev/full'
  expect_text err 'the output is incomplete'
fi

expect_exit 0 "$PROGRAM" --help
expect_text out usage
