# Notes

## Rules that must always hold
1. I'm never told to haul a string before one that lies on top of it, and no such string is left
   off my list.
2. I'm never told to haul a string that isn't in the way of one that I still want. So I'm never sent
   to a neighbor's string only for the sake of one that I left.
3. Every crossing and overlap is found, and a near miss is never counted as one.
4. A string that's hauled is in nobody's way, and one that's reset lies above everything that was
   then in the water. A reset within one minute never leaves it counted as ashore because one of its
   times lacks seconds.
5. When the log can't say which of two crossing strings was set later, however their times were
   written, I'm told that it's uncertain, and it's never guessed.
6. I'm told to call everyone else whose gear is on my list.
7. A proposed line is called clear exactly when it crosses nothing in the water.
8. If I follow a trip, setting each string back where it was when I'm told to, I never lift a string
   while another lies on it, once its ties are settled. That's so in whatever order I take the
   piles, and if I skip some. No string is kept out of the water for a later step than that needs.
9. A trip never tells me to haul a string that I asked to leave. If one is in the way of a string
   that's still requested, even by a tie, the trip is refused, and names what it holds down.
10. I'm warned whenever a string on my list crosses one that was never logged, or by the log was
    hauled from under one that hasn't been touched since. I get no such warning if every string is
    logged, none is moved, and the log shows no haul from under another.
11. A trip that's printed for all my strings mentions every string that has my phone.

## Other rules
### The files
- Any mistake in a file stops the run, with its line. That includes a blank cell in a needed column,
  a name that's listed twice, and a log entry for a string that isn't in the file of strings.
- A quoted cell may run over several lines, but it's a mistake if two lines of the file that it
  joins each have enough commas to be a row: three for strings, two for the log and one for
  proposals. That keeps two ditto marks (`"`) from hiding the rows between them. An honest note is
  refused too if its lines have that many, counting the commas between the other cells on them.
- Empty rows are skipped, even above the header. Only a needed column has to have a name of its own.
- Names of strings and proposals, column names and events are matched whatever their case.

### The log
- An entry is in the future if it's more than 24 hours ahead of the computer's clock in UTC. That
  goes by its time as written, even if its minute has one time.
- An entry without seconds gives its minute one time even if its string has since been hauled or
  reset. Such a time is printed without seconds, and so is one whose seconds are 00.
- A fraction of a second counts to the millisecond, and any more digits are dropped.
- Sets and hauls needn't alternate. A string with no set is ashore.
- A haul and a set of one string at the same recorded time are a reset, whichever row comes first.
  The haul is taken to come first, so the string is in the water. It still counts as a haul for
  `CHECK THE LOG`, and isn't between that set and the next haul.

### Crossings and proposals
- A string that crosses itself isn't reported.
- An overlap is given leg by leg. Crossings that round to the same meter are given once, and one
  that rounds onto an overlap is left out.
- A proposal is compared with everything in the water, even a string of the same name.

### Trips
- OWNER is looked for among all the owners in the file of strings, even those with nothing in the
  water. If it's one owner's name and another's phone, it fits both.
- Piles are numbered in the order of their first requested string, and two never share a step.
- Within a pile the latest set comes first. Strings that share a step are in the order of the file
  of strings, whichever was requested.
- A string is `maybe` just when each requested string's order that lists it marks it so. It counts
  like any other in the piles, in when strings go back, and in the most that are out at once.
- The names within a cell and the people to call follow the table's order.
- A string that's left is in no count and has no say in the piles' order. It may lie under strings
  that come up, and doesn't link their piles.
- A refusal is about one string to leave: the first typed that wouldn't have been requested, or else
  the first in the file of strings that's in the way.
- A string to request is too late after OWNER's `--leave` even with `--leave=A2`, or with another
  option or `--` between them. That's checked before any file is read.
- `Same phone, other name` has a string even if it's in the trip's table too.
