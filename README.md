# Pot String Hauling Order

`pots` finds where strings of pots lie across each other, taking the one that was set later to be on
top. It says what must come up before a string can be hauled, whom to call, and which proposed lines
cross nothing. It can also plan a boat's whole trip. It only reads the files that you name.

## Running it
`stet build -o tmp/pots` builds it. Then try the files in example/:

    tmp/pots -s example/strings.csv -l example/log.csv crossings
    tmp/pots -s example/strings.csv -l example/log.csv check example/proposals.csv
    tmp/pots -s example/strings.csv -l example/log.csv order A1

The last of those prints:

    3 strings must come up before A1 (Ann).

    Step  String     Set               Why
    1     C1 (Cara)  2027-01-05 06:40  lies on B1
    2     C2 (Cara)  2027-01-04 08:10  lies on A1
    3     B1 (Bo)    2027-01-04 05:45  lies on A1
    4     A1 (Ann)   2027-01-03 07:00  requested

    Call  Phone     About
    Cara  555-0103  C1, C2
    Bo    555-0102  B1

    CHECK THE LOG: an entry may be missing.
    String   Phone     May lie on  Why
    B1 (Bo)  555-0102  C1          C1 was hauled from under it

Strings with the same recorded time share a step, and can come up in any order unless they're marked
`UNCERTAIN`. That mark means that they cross, and the log can't say which is on top, so the owners
have to settle it. A string marked `maybe` is in the way only if such a tie turns out that way.
`order A2` shows both.

It exits with 0 for a report, even an uncertain one, 1 for a mistake in a file, a string that isn't
in the water or a trip that's refused, 2 for a wrong option or a file that can't be read, and 3 if
output was lost (141 if a pipe was closed).

### When the log may be missing an entry
In example/, B1 was set across C1 on the 4th, and C1 was hauled and reset on the 5th with nothing
logged for B1. By the log C1 is now on top. But if B1 was lifted and set back too, it may lie on C1.
The log can't settle that, so `order` and `trip` keep their counts, steps and calls, and end with
`CHECK THE LOG`. Ask the owner before you lift the string under `May lie on`, and mend the log.

A string that crosses a listed one gets a row, whoever owns it, if:
- **The listed one was hauled from under it.** It's in the water, and its last set is strictly
  between a set and a later haul of the listed string, which has no entry between those two. That
  goes by recorded times, and a reset that's logged by a `set` alone isn't a haul.
- **It was never logged,** as can happen when a new season starts a new log. A lone `haul` is an
  entry, so log one to mark new gear as ashore.

The warning has two limits.
- **A string that was moved may be warned of needlessly,** since the file has only where each string
  lies now, and the two may not have crossed at the time.
- **Some missing entries can't be seen,** so a report with no warning can still be wrong. Nothing
  shows that a string was set again after its last logged haul, or was reset with no entry at all.

### A whole trip
`trip OWNER` requests all of an owner's strings in the water. `trip OWNER STRING...` requests just
those named, which may be anybody's. OWNER is a name, whatever its case, or a phone as it's typed in
the file. A trip is refused if that fits nobody or several owners, if a named string isn't in the
water, or if there's nothing to request.

    tmp/pots -s example/strings.csv -l example/log.csv trip Ann

That prints:

    Trip for Ann: 2 requested, 3 in the way, 1 maybe.
    Most out of the water at once: 3.

    Pile  Step  String     Set               Set back      Why
    1     1     C1 (Cara)  2027-01-05 06:40  after step 3  lies on B1
    1     2     C2 (Cara)  2027-01-04 08:10  after step 4  lies on A1
    1     3     B1 (Bo)    2027-01-04 05:45  after step 4  lies on A1
    1     4     A1 (Ann)   2027-01-03 07:00  at once       requested
    2     5     A2 (Ann)   2027-01-06 07:15  after step 5  requested; UNCERTAIN with D1
    2     5     D1 (Dev)   2027-01-06 07:15  after step 5  maybe: UNCERTAIN with A2

    UNCERTAIN: these have the same recorded time, so either may be on top.
    Settle it between the owners before either is lifted.
    Step  String    String
    5     A2 (Ann)  D1 (Dev)

    Call  Phone     About
    Cara  555-0103  C1, C2
    Bo    555-0102  B1
    Dev   555-0104  D1

    CHECK THE LOG: an entry may be missing.
    String   Phone     May lie on  Why
    B1 (Bo)  555-0102  C1          C1 was hauled from under it

A pile is the listed strings that cross each other, directly or through other listed strings. You
can take the piles in any order, or skip some. Keep a string out of the water until its `Set back`
step is done, or it would lie on one that has yet to come up. If you name no strings and some of
yours are ashore, a third line such as `Ashore: A4, A6.` lists them, to help you spot a wrong log.

If you name no strings, a line such as `Same phone, other name: A2 (Anne).` lists each string,
ashore or not, that has your phone and another name. It may be yours, misspelled. But two people may
share a phone, so the trip doesn't request it.

**A trip's sets and hauls still have to be logged,** for your neighbors' strings too. `pots` writes
nothing, and a string that's set back lies on top of all that it crosses.

### Leaving a string to soak
Give `trip` one `--leave` for each string that should stay on the bottom, whatever its case. That
works whether or not you name strings.

    tmp/pots -s example/strings.csv -l example/log.csv trip Ann --leave A2

That prints:

    Trip for Ann: 1 requested, 3 in the way, 0 maybe.
    Most out of the water at once: 3.
    Left to soak: A2.

    Pile  Step  String     Set               Set back      Why
    1     1     C1 (Cara)  2027-01-05 06:40  after step 3  lies on B1
    1     2     C2 (Cara)  2027-01-04 08:10  after step 4  lies on A1
    1     3     B1 (Bo)    2027-01-04 05:45  after step 4  lies on A1
    1     4     A1 (Ann)   2027-01-03 07:00  at once       requested

    Call  Phone     About
    Cara  555-0103  C1, C2
    Bo    555-0102  B1

    CHECK THE LOG: an entry may be missing.
    String   Phone     May lie on  Why
    B1 (Bo)  555-0102  C1          C1 was hauled from under it

D1 was listed only for A2's sake, so it's gone too, and Dev gets no call. `Ashore` is shown just
when it would have been. The trip is refused if it wouldn't have requested a string that you leave,
or if nothing remains to request.

**Name the strings to haul before any `--leave` that follows OWNER.** A name that's typed later may
have been meant to stay down, so `trip Ann --leave A2 A3` is refused as a wrong option.
`trip --leave A2 Ann A1 A2` is fine.

**You can't leave a string that's in the way of one that you still want,** even if only a tie may
put it there. `trip Ann A1 C1 --leave C1` is refused with `"C1" can't be left, as it must come up
before A1`. Either haul it, or leave the strings that the refusal names too.

## The files
Each is CSV in UTF-8, with a header. Columns may come in any order, and others are ignored.

| File | Columns | A row |
|-|-|-|
| Strings | `string,owner,phone,bends` | `A1,Ann,555-0101,0 0; 400 0; 600 100` |
| Log | `time,string,event` | `2027-01-03 07:00,A1,set` |
| Proposals | `line,bends` | `North,0 700; 600 700` |

- An owner's name and phone each need a letter or a digit, so write them out in place of a ditto
  mark or a dash. `none` and `VHF 68` will do as phones.
- Bends are two or more points from one end to the other, each in whole meters east and north of an
  origin that everyone shares, from -1,000,000,000 to 1,000,000,000.
- An event is `set` or `haul`. To reset a string, log another `set`. Rows may come in any order.
- Times have no zone, so keep them all by one clock, which shouldn't go back in the fall. A time
  that's more than a day in the future is refused.
- Times may have seconds. If any entry has none, then every entry in that minute of that day has one
  recorded time, whatever its string or event. So 06:30 is tied with 06:30:20, and ties that with
  06:30:50. 06:30:00 has seconds, and 06:29:59 is always before 06:30.

### If you keep the files
`pots` can't tell these four from the truth, so they're up to you.

- **Log only what has happened.** An entry up to a day ahead counts as done, so never log a planned
  haul. Its string would count as ashore while it's still down, and a boat could be told that
  nothing lies on the string under it.
- **Check each date, above all the year in January.** Rows may come in any order, so a date that's
  mistyped into the past is believed. A set typed with last year's date can fall before the string's
  last haul, which leaves it counted as ashore, or put it under strings that it really lies on.
  Either way a boat could lift it without a warning.
- **Log fractions of a second on every plotter, or on none.** 06:30:20 counts as before 06:30:20.5.
  If one plotter logs fractions and another drops them, two sets within one second can be put in the
  wrong order, with no `UNCERTAIN` to warn of it.
- **Give each owner their own name or phone.** Owners with the same name and phone are one person,
  even if the name is "unknown". An order for one of their strings still lists the others that are
  in the way, but gives nobody to call about them. And an owner whose name and phone each fit
  someone else too can't ask for a trip until the file tells them apart. That includes "Ann" and
  "ann" with one phone, who count as two owners.

## What's proved
These hold for every input, starting from the values that were read. Each is proved of the part of
the program that works it out. Joining those parts into a command is mostly only tested. For
example, it's proved who must be called about a list of strings, but only tested that a report's
calls are made from its whole list.

**The water**
- Two lines count as crossing exactly when they share a point, so a near miss never does.
- No two strings have the same name, and a name finds its own string and no other.
- Each owner's name and phone has a letter or a digit.
- No report rests on an entry that's more than 24 hours ahead of the clock's reading.
- An entry's recorded time is the start of its minute if any entry in that minute lacks seconds, and
  is otherwise as written.
- Going by recorded times, a string is in the water exactly when it has a set with nothing logged
  for it later. It's there only once, and lies by that set's time. So a string that was hauled after
  its last set is gone, and one that's reset lies on all that it crosses with an earlier time.
- Wherever in its minute a time without seconds really was, a string counts as later than another
  only if it was set later, and one that was set counts as ashore only if it was hauled afterward.

**Crossings**
- Every pair that crosses is listed once, and no other, with the later string on top, or as
  uncertain if their times are equal. The first line counts those pairs, and the strings in the
  water.
- Lines that cross get at least one place, and none twice. A point is on both lines, to the nearest
  meter east and north, and an overlap's ends are exactly on both.

**A hauling order**
- A name is refused only if no string in the water has it. Otherwise an order is always found.
- It ends with the requested string, and has each string after all that lie on it. It has everything
  that lies on or is tied with any of its strings, nothing more, and nothing twice.
- Steps count from 1 with no gaps, one for each recorded time. A string has an earlier step than any
  that it lies on, and tied strings share a step.
- Each string names, once each, exactly the strings of the order that it lies on and those that it's
  tied with. Each but the requested one names at least one. `maybe` is for just the strings that are
  there only because of a tie.
- The first line counts the strings that must come up, and those that may have to. It says "Nothing
  lies on" exactly when no string lies on the requested one or is tied with it.
- The people to call are exactly the owners of the order's strings, apart from the requested one's
  owner. Each gets one row, with their phone and exactly their own strings of the order.

**A trip**
- OWNER is found exactly when it fits one owner. All of an owner's strings are found, and sorted
  rightly into those in the water and those ashore.
- If you name no strings, each string with your phone is requested, or is in the list for `Ashore`,
  `Left to soak` or `Same phone, other name`.
- The strings that you name are found, once each, exactly when they're all in the water.
- The list has just what `order` lists for the requested strings, once each. A string is `maybe`
  just when each order that lists it marks it so.
- Two listed strings are in one pile exactly when crossings link them through listed strings. Piles
  count from 1, in the order of their first requested string.
- Steps count from 1 with no gaps, pile by pile, with the latest set first. A pile's strings with
  one time share a step. Each string names, once each, exactly the listed strings that it lies on
  and those that it's tied with.
- A boat that follows the steps never lifts a string while another lies on it, so long as the log
  and the bends are right. It has to lift the upper string of each tie first, and set each string
  back where it was, no sooner than it's told to. It may take the piles in any order, or skip whole
  piles.
- A string waits for a step only if it crosses another string that comes up in that step.
- The most out of the water at once is the most, at any step, of that step's strings and those
  still waiting.
- The people to call are exactly the owners of the listed strings, apart from OWNER. Each gets one
  row, with their phone and exactly their own listed strings.

**Leaving strings**
- A trip requests exactly the named strings, or the owner's in the water if none are named, apart
  from those that are left.
- It never lists a string that's left, or one that would come up only for the sake of a left one.
  All that's proved of a trip above still holds.
- The strings to leave pass their checks exactly when each would have been requested, some other
  string remains, and none is in the way of one that remains, even through a tie.

**Warnings**
- Given a list of strings, the warnings are exactly those of the two rules above, each with its
  reason. So there are none if every string is logged and the log shows no haul from under another.
- If the log once had a string lying on a listed one, which was then hauled, and the upper one has
  had no entry since, there's a warning, however often the listed one has been set and hauled since.

**Proposals**
- A proposed line is given exactly the strings in the water that it would cross, and the other
  proposals that it would meet, once each. If two meet, each names the other.
- Its result begins with "clear" exactly when it crosses nothing in the water. The first line counts
  those lines, and all of the proposals.

## Where the proofs stop
They start after a file's text has become names, bends and times. They end at the lists that a
report is made of, or at the few words and counts named above. They take Stet's libraries as
correct, including the one that decides whether two names differ only in case.

No index or sum in the program's own code can fail. Four things are checked at run time instead, and
would stop the run: two about legs that meet, in src/places.stet, and two that a column exists, in
src/sheets.stet.

## What's only tested
- **Reading the files,** including whether a time has seconds, by examples, and by writing generated
  rows untidily and reading them back. Generated files with stray quotes and short rows have to be
  refused, or lose no row.
- **Putting a report together and printing it,** which includes its wording, where each count goes
  in the first line, and turning lists into names. Each command's output is compared, line by line,
  with a separate model on generated grounds. Those have times that differ by anything from a
  millisecond to years, with and without seconds, a shuffled log, and owners who share a name or a
  phone. Every string is asked for. Lists of more than six names are tested by one example.
- **Putting a trip together.** Whole trips and refusals are compared with the same model, with and
  without `--leave`. Another test follows the printed table on a model seabed, with piles shuffled
  and skipped, and checks that setting a string back sooner does harm. Tests alone show:
  - that the trip is planned for the owner who was found
  - that it's refused only for the reasons given above, and a refusal names the right strings
  - that strings keep the file's order, or the order that you typed, wherever they should, and that
    the names in a cell follow the table
  - that the first line's three counts are right, and `Ashore` and `Left to soak` are shown when
    they should be
  - that `Same phone, other name` has no other strings, and isn't shown if you name some
  - that a string to request is refused after OWNER's `--leave`, with the arguments in any order.
- **The table of warnings:** that it's made from a report's whole list, in the report's order and
  then the file's, with no row twice. It's compared with the same model, and with what each haul
  lifts when generated logs are followed on a model seabed.
- **That no place is left out, and that an overlap is given in full.** The printed places are
  compared with exact fractions, on generated lines of every size.
- **Reading the clock, accepting an entry up to a day ahead, the options, the exit codes and keeping
  control codes off the terminal,** by examples.

Time grows with the square of the number of strings. With 5,000 strings and 100,000 log entries,
each command took under a second, and with ten times as many, up to 50 seconds and 146 MB, or for a
trip 77 seconds and 176 MB.

A trip for 5,000 scattered strings of 11 bends took 0.4 seconds. With all of them side by side in
slanting lanes it took 3, and 12 if they were also one pile with one recorded time. A grid of 2,500
across 2,500 took 1 second, or 5 seconds and 1.5 GB if each of its six million crossings was a tie.
If each was a warning, it took 3 seconds and 1.7 GB.

`--leave` costs one more search, which added about a tenth or less to a trip along a chain of 5,000
or 50,000 strings.
