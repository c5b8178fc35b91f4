# Reviews

## 2027-01-08, at a12fff6
**No bug found.**

### What was tried
- A separate model, written for this review, on 2,500 small grounds full of touches, overlaps, ties
  and times with and without seconds. It agreed on each ground's crossing pairs, an order and a
  proposal, and on 12,500 trips with and without `--leave`. Of those, 1,451 were refused for a left
  string that was in the way, and each refusal named the right strings.
- About 90 odd files and commands: times with zones or PM, years 0 and 9999, byte-order marks, line
  endings, other encodings, ditto marks, control codes, accents, and names such as `-1` and `help`.
  Also files that were empty, cut short, doubled, linked or piped in, and a full disk.
- 5,000 strings of 50 bends, scattered or in slanting lanes 20 m apart: no command that was timed
  took over a second. Two unlikely grounds cost more. A trip took 31 seconds when the lanes were 2 m
  apart and 14 km long, and `crossings` took 1.6 GB for a grid with six million of them.

### Gaps for the owner to decide
Each was seen, and follows the rules as they're written, but could hurt someone. Ann's A1 is
`0 0; 100 0`, and Bo's B1, `50 -50; 50 50`, really lies on it.

1. **A string that the log never mentions is ashore, with no word to its neighbors.** If a new
   season's log lacks B1's set, `order A1` says "Nothing lies on A1", and `trip Ann` has nobody to
   call. Only Bo's own trip could show B1 as ashore. README.md doesn't warn against starting a fresh
   log or trimming old rows.
2. **Old or missing bends are believed.** If the file's last row, `50 -50; 50 -10; 50 50`, is cut
   short after `-10`, "Nothing lies on A1". Nothing ties the bends to a set, so a string that's moved
   needs its row changed at the same time. NOTES.md says so, but "If you keep the files" doesn't.
3. **A misspelled owner drops a string from a trip.** If A2's row has `Anne` with Ann's phone,
   `trip Ann` has A2 in neither its table nor `Ashore`, and gives no warning.
4. **A second name after one `--leave` is requested.** `trip Ann A1 A2 A3 --leave A2 A3` hauls A3,
   though it does say `Left to soak: A2.` And `trip Ann --leave A2 A3` gets the puzzling refusal
   `"A2" can't be left, as this trip doesn't request it`.
5. **One left string that's in the way refuses the whole trip,** which is the open question in
   NOTES.md. If two of Ann's own strings cross and are tied, she can't leave just one of them, even
   if she knows that it's underneath.
6. **A phone may be a ditto mark,** though a name may not. With `""""` in Bo's phone cell, as a
   spreadsheet saves one, Ann is told to call Bo at `"`.

These were seen too, and README.md already warns of them. A planned haul, a set typed with last
year's date, a clock that goes back, and plotters that differ on fractions of a second can each give
"Nothing lies on A1". Two owners who are both `unknown`, with one phone, give "Nobody to call."

### What README.md called proved
Four slips were put into a scratch copy, and the claims of the functions around them still proved:
calling nobody about a `maybe` string, reversing the file's order, planning Bo's trip for Ann, and
refusing every trip with two `--leave` options. The program has none of these faults. README.md now
says that these parts are only tested.

## 2027-01-08, a second review, at d7f2408
**No bug found.**

### What was tried
- **Where lines meet.** The places that `crossings` printed for 24,793 pairs, 4,521 with overlaps,
  agreed with exact fractions, and so did 12,000 results of `check`. The grounds had loops, lines
  that double back or have no length, and nearly parallel legs at the limit of the coordinates.
- **One trip after another.** In 60 seasons, 3,342 printed trips were followed on a model seabed,
  and logged with and without seconds for the next trip to read. None of 22,629 lifts was from under
  another string or of a left one, and the most out of the water was always as printed.
- **The 23 cases of the last three tickets,** which all still pass.
- **20,000 damaged copies of the example files.** None caused a panic, a part of a report or a
  control code on the terminal. Also about 60 odd commands and files: ways to mistype `--leave`,
  arguments that aren't UTF-8, invisible characters, and the 24-hour limit in other time zones.
- **Whole plotter tracks as bends, and a long log.** With 300 strings of 1,000 bends, `crossings`
  took 5 seconds and the other commands under one. With 100 of 3,600 bends, it took 28 and the
  others up to 4. A trip with two million log entries took 1.5.

### More gaps for the owner to decide
Each was seen, and follows the written rules, but gives no warning. Except in the first, A1 and B1
are as above, and B1 really lies on A1.

7. **One boat's trip can make another's printed trip wrong.** In example/, `trip Cara C1` has
   nothing in the way and nobody to call. If Ann follows `trip Ann` first, she sets C1 back before
   B1, so Cara would lift C1 from under B1. Ann does call Cara, and a fresh trip is right once Ann's
   is logged, but nothing tells Cara to print hers again.
8. **A haul from under another string isn't questioned.** If Ann follows her trip but logs only A1's
   haul and set, `order A1` says "Nothing lies on A1". README.md says to log the neighbors' strings
   too. But here the log itself shows the slip, as A1 came up with B1 still on it.
9. **A 12-hour time with no PM is believed.** With A1 set at `09:00`, and B1 at `01:30` that
   afternoon, "Nothing lies on A1". README.md never says that the clock has 24 hours.
10. **A log that's cut short can haul the wrong string,** if `string` is its last column. When
    `2027-01-05 07:00,haul,B12` loses its last digit, "Nothing lies on A1".
11. **A comma in place of a semicolon can drop bends,** if a column of notes follows and that row
    leaves its note off. Under `string,owner,phone,bends,note`, the row
    `B1,Bo,2,50 -50; 50 -10, 50 50` gives "Nothing lies on A1". With its note's comma, it's refused.

Two smaller things were seen. An invisible character makes a different owner, so a zero-width space
after `Ann` gives gap 3 with nothing to see in the file. And two ditto marks do hide a log row if a
lone CR is the only line ending between them. That took a file made for the purpose, since a lone CR
outside the quotes is refused.
