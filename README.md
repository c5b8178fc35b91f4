# Pot String Hauling Order

Members of a fishing cooperative set strings of pots, which are traps tied along a rope on the
seabed. When one string is set across another, the lower one can't be hauled without lifting the
upper one too.

`pots` is a command that works out which strings lie on which, from where each one lies and when it
was set. It tells you what must come up before your string, and whom to call. It can also plan a
boat's whole trip, and say which proposed lines cross nothing. It only reads the files that you
name, and changes nothing.

## Getting a hauling order
You need two CSV files. The file of strings says whose each string is, and gives its bends, which
are the points that its rope runs through. The log says when each string was set or hauled.

| File | Columns | A row |
|-|-|-|
| Strings | `string,owner,phone,bends` | `A1,Ann,555-0101,0 0; 400 0; 600 100` |
| Log | `time,string,event` | `2027-01-03 07:00,A1,set` |

The folder example/ has one of each. From the top of the project, build the command and ask what
must come up before Ann's string A1:

    stet build -o tmp/pots
    tmp/pots -s example/strings.csv -l example/log.csv order A1

That prints:

    3 strings must come up before A1 (Ann).

    Step  String     Set               Why
    1     C1 (Cara)  2027-01-05 06:40  lies on B1
    2     C2 (Cara)  2027-01-04 08:10  lies on A1
    3     B1 (Bo)    2027-01-04 05:45  lies on A1
    4     A1 (Ann)   2027-01-03 07:00  requested

    Call  Phone     About
    Cara  555-0103  C1, C2
    Bo    555-0102  B1

    CHECK THE LOG: an entry may be missing.
    String   Phone     May lie on  Why
    B1 (Bo)  555-0102  C1          C1 was hauled from under it

Haul the strings in the order of their steps, which puts the latest set first. The people to call
are the owners of the listed strings, apart from whoever owns the one that you asked for.
`CHECK THE LOG` is explained [below](#when-the-log-may-be-missing-an-entry).

Strings with the same recorded time share a step, and can come up in any order unless they're marked
`UNCERTAIN`. That mark means that they're tied: they cross, and the log can't say which is on top,
so the owners have to settle it. The order lists both, with whatever lies on either. A string marked
`maybe` is in the way only if a tie turns out that way. `order A2` shows both marks.

## Crossings and proposed lines
    tmp/pots -s example/strings.csv -l example/log.csv crossings
    tmp/pots -s example/strings.csv -l example/log.csv check example/proposals.csv

`crossings` lists each pair of strings in the water that cross, which is on top, and where they
meet, to the nearest meter. Two lines cross if they share even one point, as when one ends on the
other. Any gap at all, however small, is a near miss.

`check` reads a third file, with the columns `line,bends` and rows such as `North,0 700; 600 700`.
It calls a line clear if it crosses nothing in the water. Proposals that meet each other say so, and
can still be clear.

## A whole trip
`trip OWNER` requests all of an owner's strings in the water. `trip OWNER STRING...` requests just
those named, which may be anybody's. OWNER is a name, whatever its case, or a phone as it's typed in
the file. A trip is refused if that fits nobody or several owners, if a named string isn't in the
water, or if there's nothing to request.

    tmp/pots -s example/strings.csv -l example/log.csv trip Ann

That prints:

    Trip for Ann: 2 requested, 3 in the way, 1 maybe.
    Most out of the water at once: 3.

    Pile  Step  String     Set               Set back      Why
    1     1     C1 (Cara)  2027-01-05 06:40  after step 3  lies on B1
    1     2     C2 (Cara)  2027-01-04 08:10  after step 4  lies on A1
    1     3     B1 (Bo)    2027-01-04 05:45  after step 4  lies on A1
    1     4     A1 (Ann)   2027-01-03 07:00  at once       requested
    2     5     A2 (Ann)   2027-01-06 07:15  after step 5  requested; UNCERTAIN with D1
    2     5     D1 (Dev)   2027-01-06 07:15  after step 5  maybe: UNCERTAIN with A2

    UNCERTAIN: these have the same recorded time, so either may be on top.
    Settle it between the owners before either is lifted.
    Step  String    String
    5     A2 (Ann)  D1 (Dev)

    Call  Phone     About
    Cara  555-0103  C1, C2
    Bo    555-0102  B1
    Dev   555-0104  D1

    CHECK THE LOG: an entry may be missing.
    String   Phone     May lie on  Why
    B1 (Bo)  555-0102  C1          C1 was hauled from under it

The trip lists, once each, the strings that `order` would list for any of the requested ones. A pile
is the listed strings that cross each other, directly or through other listed strings. You can take
the piles in any order, or skip some. Keep a string out of the water until its `Set back` step is
done, or it would lie on one that has yet to come up. The most that are out at once counts one
step's strings and those that are still waiting to go back.

If you name no strings and some of yours are ashore, a line such as `Ashore: A4, A6.` lists them, to
help you spot a wrong log.

If you name no strings, a line such as `Same phone, other name: A2 (Anne).` lists each string,
ashore or not, that has your phone and another name. It may be yours, misspelled. But two people may
share a phone, so the trip doesn't request it. Phones are compared as they're typed, so `555 0101`
and `555-0101` are different phones.

**If a trip wrongly says that you have no strings in the water, check how the owner is spelled** in
the file of strings. A refused trip doesn't mention other names with your phone.

**A trip's sets and hauls still have to be logged,** for your neighbors' strings too. `pots` writes
nothing, and a string that's set back lies on top of all that it crosses.

### Leaving a string to soak
Give `trip` one `--leave` for each string that should stay on the bottom, whatever its case. That
works whether or not you name strings.

    tmp/pots -s example/strings.csv -l example/log.csv trip Ann --leave A2

That prints:

    Trip for Ann: 1 requested, 3 in the way, 0 maybe.
    Most out of the water at once: 3.
    Left to soak: A2.

    Pile  Step  String     Set               Set back      Why
    1     1     C1 (Cara)  2027-01-05 06:40  after step 3  lies on B1
    1     2     C2 (Cara)  2027-01-04 08:10  after step 4  lies on A1
    1     3     B1 (Bo)    2027-01-04 05:45  after step 4  lies on A1
    1     4     A1 (Ann)   2027-01-03 07:00  at once       requested

    Call  Phone     About
    Cara  555-0103  C1, C2
    Bo    555-0102  B1

    CHECK THE LOG: an entry may be missing.
    String   Phone     May lie on  Why
    B1 (Bo)  555-0102  C1          C1 was hauled from under it

D1 was listed only for A2's sake, so it's gone too, and Dev gets no call. `Ashore` is shown just
when it would have been. The trip is refused if it wouldn't have requested a string that you leave,
or if nothing remains to request.

**Name the strings to haul before any `--leave` that follows OWNER.** A name that's typed later may
have been meant to stay down, so `trip Ann --leave A2 A3` is refused as a wrong option.
`trip --leave A2 Ann A1 A2` is fine.

**You can't leave a string that's in the way of one that you still want,** even if only a tie may
put it there. `trip Ann A1 C1 --leave C1` is refused with `"C1" can't be left, as it must come up
before A1`. Either haul it, or leave the strings that the refusal names too.

## When the log may be missing an entry
In example/, B1 was set across C1 on the 4th, and C1 was hauled and reset on the 5th with nothing
logged for B1. By the log C1 is now on top. But if B1 was lifted and set back too, it may lie on C1.
The log can't settle that, so `order` and `trip` keep their counts, steps and calls, and end with
`CHECK THE LOG`. Ask the owner before you lift the string under `May lie on`, and mend the log.
`crossings` and `check` give no such warning.

A string that crosses a listed one gets a row, whoever owns it, if:
- **The listed one was hauled from under it.** It's in the water, and its last set is strictly
  between a set and a later haul of the listed string, which has no entry between those two. That
  goes by recorded times, and a reset that's logged by a `set` alone isn't a haul.
- **It was never logged,** as can happen when a new season starts a new log. A lone `haul` is an
  entry, so log one to mark new gear as ashore.

The warning has two limits.
- **A string that was moved may be warned of needlessly,** since the file has only where each string
  lies now, and the two may not have crossed at the time.
- **Some missing entries can't be seen,** so a report with no warning can still be wrong. Nothing
  shows that a string was set again after its last logged haul, or was reset with no entry at all.

## The files
Each file is CSV in UTF-8, with a header. Columns may come in any order, and others are ignored.
There is one file of strings and one log, so giving `-s` or `-l` twice is refused.

- An owner is a name and a phone, as they're typed, so if either differs it's someone else. Each
  needs a letter or a digit, so write them out in place of a ditto mark or a dash. Any word will do,
  such as `none` or `VHF 68` for a phone.
- Bends are two or more points from one end to the other, each in whole meters east and north of an
  origin that everyone shares, from -1,000,000,000 to 1,000,000,000.
- An event is `set` or `haul`. To reset a string, log another `set`. Rows may come in any order.
- Times have no zone, so keep them all by one clock, which shouldn't go back in the fall. A time
  that's more than a day in the future is refused.
- Times may have seconds. If any entry has none, then every entry in that minute of that day has one
  recorded time, whatever its string or event. So 06:30 is tied with 06:30:20, and ties that with
  06:30:50. 06:30:00 has seconds, and 06:29:59 is always before 06:30.

### If you keep the files
`pots` can't check these for you, and a slip in any of them can give a wrong answer with no warning.

- **Log only what has happened.** An entry up to a day ahead counts as done, so never log a planned
  haul. Its string would count as ashore while it's still down, and a boat could be told that
  nothing lies on the string under it.
- **Change a string's bends whenever it's moved.** The file has one list of bends for each string,
  which is taken to be where it lies now.
- **Print a trip afresh after another boat has hauled,** once that's in the log. The other boat may
  have set a string back on top of one of yours.
- **The clock has 24 hours, so 01:30 is at night.** Write 13:30 for the afternoon, or the string may
  count as lying under one that it's really on.
- **Check each date, above all the year in January.** Rows may come in any order, so a date that's
  mistyped into the past is believed. A set typed with last year's date can fall before the string's
  last haul, which leaves it counted as ashore, or put it under strings that it really lies on.
  Either way a boat could lift it without a warning.
- **Log fractions of a second on every plotter, or on none.** 06:30:20 counts as before 06:30:20.5.
  If one plotter logs fractions and another drops them, two sets within one second can be put in the
  wrong order, with no `UNCERTAIN` to warn of it.
- **A file that's cut short may be believed.** It may have lost whole rows, a string's last bends or
  the end of a name, so that B12 reads as B1. Check the last row after you copy one.
- **Separate bends with semicolons.** A comma starts a new cell. That's usually refused, but if the
  row leaves off a later column, such as a note, the bends after the comma are dropped unnoticed.
- **Give each owner their own name or phone.** Owners with the same name and phone are one person,
  even if the name is "unknown". An order for one of their strings still lists the others that are
  in the way, but gives nobody to call about them. And an owner whose name and phone each fit
  someone else too can't ask for a trip until the file tells them apart. That includes "Ann" and
  "ann" with one phone, who count as two owners.

## Exit codes
| Code | Meaning |
|-|-|
| 0 | A report was printed, even an uncertain one. |
| 1 | A file has a mistake, the string isn't in the water, or the trip was refused. |
| 2 | An option is wrong, or a file can't be read. |
| 3 | Output was lost. If a pipe was closed, the code is 141. |

## What's proved
These hold for every input, once the files have been read into names, bends and times. Each is
proved of the part of the program that works it out, and ends at the lists that a report is made
from, or at the few words that are quoted here. The proofs assume that Stet's libraries are right.

- **Crossings.** Two lines count as crossing exactly when they share a point. Each pair that crosses
  is listed once, with the later string on top, or as uncertain if their recorded times are equal.
- **The water.** Going by recorded times, a string is in the water exactly when it has a set with
  nothing logged for it later. A time without seconds never leads to a guess about which string is
  later, or whether one is ashore. No report rests on an entry that's more than a day ahead of the
  clock's reading.
- **An order** has each string after all that lie on it. It has everything that lies on or is tied
  with any of its strings, and nothing more. It says "Nothing lies on" exactly when no string in the
  water lies on yours or is tied with it.
- **A trip** has just the strings that the requested ones' orders have. A boat that follows it never
  lifts a string from under another, if the files are right and it lifts the upper string of each
  tie first. It may take the piles in any order, or skip some. No string waits longer than the last
  step of those that it crosses.
- **A trip's request** is exactly the named strings, or else the owner's in the water, apart from
  those that are left. The trip never lists a left string, or one that's only in a left one's way.
  If you name no strings, each with your phone is requested or is in one of the lists to mention.
- **Calls and warnings.** Given a list of strings, the people to call are exactly their owners,
  apart from the one who asked, and the warnings are exactly those of the two rules above.
- **A proposed line** is called "clear" exactly when it crosses nothing in the water.

No index or sum in the program's own code can fail. Four assumptions, in src/places.stet and
src/sheets.stet, are checked as it runs, and would stop it. `stet prove --list-claims` lists all of
the claims.

## What's only tested
- **Reading the files** is tested by examples, and on generated files that are untidy or damaged.
- **Putting a report together and printing it** is tested by comparing each command's output with a
  separate, slow model on generated grounds. That covers the wording, a trip's counts, the order of
  names and rows, and that the calls and warnings are made from the report's whole list. Printed
  trips are also followed on a model seabed.
- **A trip's owner and its refusals** are compared with the same model: that the trip is for the
  owner who was typed, that it's refused only when it should be, and which strings a refusal names.
- **That no place where two lines meet is left out** is checked against exact fractions.
- **The options, the exit codes, reading the clock and keeping control codes off the terminal** are
  tested by examples.

`stet prove --thorough` runs the proofs, and `stet test --thorough --scripts` runs the tests.

## How long it takes
Time grows with the square of the number of strings. With 5,000 strings and 100,000 log entries,
each command took under a second, and with ten times as many, up to 77 seconds and 176 MB. Unlikely
grounds cost more. A trip for 5,000 strings in close slanting lanes took from 3 to 31 seconds, and a
grid with six million crossings took up to 1.7 GB.
