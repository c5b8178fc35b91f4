# Notes

## Open questions
- **Should a refused trip mention other names with my phone?** If Ann's only string in the water is
  under `Anne`, `trip Ann` still says that Ann has no strings in the water. Rule 15 is taken to be
  about a trip that's printed. The alternative is to add `Same phone, other name` to that refusal.

## Rules that must always hold
1. I'm never told to haul a string before one that lies on top of it, and no such string is left
   off my list.
2. I'm never told to haul a string that isn't in the way.
3. Every crossing and overlap is found, and a near miss is never counted as one.
4. A string that's reset lies above everything that was then in the water, and one that's hauled is
   in nobody's way.
5. Crossing strings with the same recorded time are reported as uncertain, and never guessed. When
   the log can't say which of two crossing strings was set later, I'm told that it's uncertain,
   however their times were written.
6. I'm told to call everyone else whose gear is on my list.
7. A proposed line is called clear exactly when it crosses nothing in the water.
8. A string that's hauled and reset within one minute is never counted as ashore because one of its
   times lacks seconds.
9. If I follow a trip, setting each string back where it was when I'm told to, I never lift a string
   while another lies on it, once its ties are settled. That's so in whatever order I take the
   piles, and if I skip some.
10. No string is kept out of the water for a later step than that needs.
11. A trip never tells me to haul a string that I asked to leave.
12. I'm never sent to a neighbor's string only for the sake of one that I left.
13. I'm warned whenever a string on my list crosses one that was never logged, or by the log was
    hauled from under one that hasn't been touched since.
14. If every string is logged, none is moved, and the log shows no haul from under another, I get no
    such warning.
15. A trip for all my strings mentions every string that has my phone.
16. A trip is refused if a left string is in the way of one that's still requested, even by a tie,
    and the refusal names what it holds down.

## Other rules
- An entry without seconds gives its minute one time even if its string has since been hauled or
  reset. Such a time is printed without seconds, and so is one whose seconds are 00.
- An entry is a mistake if it's more than 24 hours ahead of the computer's clock in UTC. That goes
  by its time as written, even if its minute has one time. Anything nearer counts as done.
- A date in the past is believed. Rows needn't be in time order, sets and hauls needn't alternate,
  and a haul needs no set before it.
- A set and a haul of one string at the same recorded time are a reset, so it's in the water,
  whichever row comes first. A second set with no haul between is a reset too.
- A string has one list of bends, which is where it lies now. Whoever moves it changes that list.
- Lines that share even one point cross, as when one ends on the other. Any gap at all, however
  small, is a near miss.
- If crossing strings have the same recorded time, an order lists both, with whatever lies on
  either. They share a step, which is marked uncertain.
- An order is for the requested string's owner, who is therefore not on the list of people to call.
- Any mistake in a file stops the run, with its line. That includes a blank cell in a needed column,
  a name that's listed twice, and a log entry for a string that isn't in the file of strings.
- A quoted cell may run over several lines, but it's a mistake if two lines of the file that it
  joins each have enough commas to be a row: three for strings, two for the log and one for
  proposals. That keeps two ditto marks (`"`) from hiding the rows between them. An honest note is
  refused too if its lines have that many, counting the commas between the other cells on them.
- There is one file of strings and one log. Giving either option twice is refused.
- Empty rows are skipped, even above the header. Only a needed column has to have a name of its own.
- Names of strings and proposals, column names and events are matched whatever their case.
- An owner is a name and a phone, as typed. If either differs, it's someone else, who gets a call.
  Each needs a letter or a digit, so a ditto mark or a dash is a mistake. Any word will do for
  either, even "unknown" or "ditto".
- A string with no set in the log is ashore. If it has no entry at all, `order` and `trip` may warn
  of it, but `crossings` and `check` don't.
- A fraction of a second counts to the millisecond, and any more digits are dropped. In a minute
  whose entries all have seconds, they count as written, so 06:30:20 is before 06:30:20.5.
- A string that crosses itself isn't reported.
- A crossing's place is rounded to the nearest meter, and an overlap is given leg by leg. Crossings
  that round to the same meter are given once, and one that rounds onto an overlap is left out.
- Proposals that meet each other say so, and each is still clear if it crosses nothing in the water.
- A proposal is compared with everything in the water, even a string of the same name.
- A trip's OWNER is looked for among all the owners in the file of strings, even those with nothing
  in the water. If it's one owner's name and another's phone, it fits both.
- An owner whose name and phone each fit someone else too can't ask for a trip until the file of
  strings tells them apart. That includes "Ann" and "ann" with one phone.
- A trip lists, once each, the strings that `order` lists for any requested string. One is `maybe`
  just when each of those orders that lists it marks it so.
- Only listed strings link a pile. Piles are numbered in the order of their first requested string.
- Within a pile the latest set comes first. Strings with one recorded time share a step, in the
  order of the file of strings, whichever was requested. Two piles never share a step.
- A `maybe` string counts like any other in a trip's piles, in when strings go back, and in the most
  that are out of the water at once.
- In a trip, the names within a cell and the people to call follow the table's order.
- A string that's left isn't requested, so it's in no count and has no say in the piles' order.
  It may lie under strings that come up, and doesn't link their piles.
- A refusal is about one string to leave: the first typed that wouldn't have been requested, or else
  the first in the file of strings that's in the way.
- A haul with the same recorded time as a set of its string still counts as a haul for
  `CHECK THE LOG`. It's taken to come first, so it isn't between that set and the next haul.
- A string to request is refused if it's typed after a `--leave` that follows OWNER, even with
  `--leave=A2`, or with another option or `--` between them. That's checked before any file is read.
- `Same phone, other name` compares phones as they're typed, and has a string even if it's in the
  trip's table too.
