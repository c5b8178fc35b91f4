# Pot String Hauling Order

`pots` finds where strings of pots lie across each other, taking the one that was set later to be on
top. It says what must come up before a string can be hauled, whom to call, and which proposed lines
cross nothing. It only reads the files that you name.

## Running it
`stet build -o tmp/pots` builds it. Then try the files in example/:

    tmp/pots -s example/strings.csv -l example/log.csv crossings
    tmp/pots -s example/strings.csv -l example/log.csv check example/proposals.csv
    tmp/pots -s example/strings.csv -l example/log.csv order A1

The last of those prints:

    3 strings must come up before A1 (Ann).

    Step  String     Set               Why
    1     C1 (Cara)  2027-01-05 06:40  lies on B1
    2     C2 (Cara)  2027-01-04 08:10  lies on A1
    3     B1 (Bo)    2027-01-04 05:45  lies on A1
    4     A1 (Ann)   2027-01-03 07:00  requested

    Call  Phone     About
    Cara  555-0103  C1, C2
    Bo    555-0102  B1

Strings with the same recorded time share a step, and can come up in any order unless they're marked
`UNCERTAIN`. That mark means that they cross, and the log can't say which is on top, so the owners
have to settle it. A string marked `maybe` is in the way only if such a tie turns out that way.
`order A2` shows both.

It exits with 0 for a report, even an uncertain one, 1 for a mistake in a file or a string that isn't
in the water, 2 for a wrong option or a file that can't be read, and 3 if output was lost.

## The files
Each is CSV in UTF-8, with a header. Columns may come in any order, and others are ignored.

| File | Columns | A row |
|-|-|-|
| Strings | `string,owner,phone,bends` | `A1,Ann,555-0101,0 0; 400 0; 600 100` |
| Log | `time,string,event` | `2027-01-03 07:00,A1,set` |
| Proposals | `line,bends` | `North,0 700; 600 700` |

- Bends are two or more points from one end to the other, each in whole meters east and north of an
  origin that everyone shares, from -1,000,000,000 to 1,000,000,000.
- An event is `set` or `haul`. To reset a string, log another `set`. Rows may come in any order.
- Times may have seconds. They have no zone, so keep them all by one clock, which shouldn't go back
  in the fall.

## What's proved
These hold for every input, from the values that were read to the lists that the reports are made of.

- Two lines count as crossing exactly when they share a point, so a near miss never does.
- A string is in the water exactly when it has a set with nothing logged for it later, and it lies
  by that set's time. So a reset string is on top of every string it crosses that was set earlier.
- Every pair that crosses is listed, and no other, with the later string on top, or as uncertain if
  their times are equal.
- A hauling order ends with the requested string, and has each string after all that lie on it. It
  has everything that lies on or is tied with any of its strings, nothing more, and nothing twice.
- A string has an earlier step than any that it lies on. Tied strings share a step, and each names
  the other. `maybe` is for just the strings that are there only because of a tie.
- The people to call are exactly the owners of those strings, apart from the requested one's owner.
- A proposed line is given exactly the strings in the water that it would cross.

## What's only tested
Reading the files, finding a string by its name and printing the reports are tested, by examples and
by comparing each command's output with a separate model on generated grounds. The model also checks
the "lies on" reasons. Where strings meet, which proposals meet each other and the warning about
future dates are tested by examples. Indexes and arithmetic that aren't proved safe are checked at
run time.

Time grows with the square of the number of strings. With 5,000 strings and 100,000 log entries, each
command took under a second, and with ten times as many, up to 32 seconds and 84 MB.
