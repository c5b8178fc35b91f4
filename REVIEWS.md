# Reviews

## 2027-01-08, at a12fff6
**No bug found.**

### What was tried
- A separate model, written for this review, on 2,500 small grounds full of touches, overlaps, ties
  and times with and without seconds. It agreed on each ground's crossing pairs, an order and a
  proposal, and on 12,500 trips with and without `--leave`. Of those, 1,451 were refused for a left
  string that was in the way, and each refusal named the right strings.
- About 90 odd files and commands: times with zones or PM, years 0 and 9999, byte-order marks, line
  endings, other encodings, ditto marks, control codes, accents, and names such as `-1` and `help`.
  Also files that were empty, cut short, doubled, linked or piped in, and a full disk.
- 5,000 strings of 50 bends, scattered or in slanting lanes 20 m apart: no command that was timed
  took over a second. Two unlikely grounds cost more. A trip took 31 seconds when the lanes were 2 m
  apart and 14 km long, and `crossings` took 1.6 GB for a grid with six million of them.

### Gaps for the owner to decide
Each was seen, and follows the rules as they're written, but could hurt someone. Ann's A1 is
`0 0; 100 0`, and Bo's B1, `50 -50; 50 50`, really lies on it.

1. **A string that the log never mentions is ashore, with no word to its neighbors.** If a new
   season's log lacks B1's set, `order A1` says "Nothing lies on A1", and `trip Ann` has nobody to
   call. Only Bo's own trip could show B1 as ashore. README.md doesn't warn against starting a fresh
   log or trimming old rows.
2. **Old or missing bends are believed.** If the file's last row, `50 -50; 50 -10; 50 50`, is cut
   short after `-10`, "Nothing lies on A1". Nothing ties the bends to a set, so a string that's moved
   needs its row changed at the same time. NOTES.md says so, but "If you keep the files" doesn't.
3. **A misspelled owner drops a string from a trip.** If A2's row has `Anne` with Ann's phone,
   `trip Ann` has A2 in neither its table nor `Ashore`, and gives no warning.
4. **A second name after one `--leave` is requested.** `trip Ann A1 A2 A3 --leave A2 A3` hauls A3,
   though it does say `Left to soak: A2.` And `trip Ann --leave A2 A3` gets the puzzling refusal
   `"A2" can't be left, as this trip doesn't request it`.
5. **One left string that's in the way refuses the whole trip,** which is the open question in
   NOTES.md. If two of Ann's own strings cross and are tied, she can't leave just one of them, even
   if she knows that it's underneath.
6. **A phone may be a ditto mark,** though a name may not. With `""""` in Bo's phone cell, as a
   spreadsheet saves one, Ann is told to call Bo at `"`.

These were seen too, and README.md already warns of them. A planned haul, a set typed with last
year's date, a clock that goes back, and plotters that differ on fractions of a second can each give
"Nothing lies on A1". Two owners who are both `unknown`, with one phone, give "Nobody to call."

### What README.md called proved
Four slips were put into a scratch copy, and the claims of the functions around them still proved:
calling nobody about a `maybe` string, reversing the file's order, planning Bo's trip for Ann, and
refusing every trip with two `--leave` options. The program has none of these faults. README.md now
says that these parts are only tested.
