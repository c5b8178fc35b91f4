# Notes

## Open questions
SPEC.md is silent on these. The first three can still hide a neighbor's line or call, and need the
owner's decision. The rest have the answer that is least likely to lift a neighbor's line.

- **What if an entry is dated in the future?** It's a mistake if it's more than 24 hours ahead of
  the computer's clock in UTC. The log has no zone, so anything nearer counts as having happened,
  even a haul that's only planned for tomorrow morning. Naming the log's zone would close that gap.
- **What if a date is mistyped into the past?** It's believed. A set typed as last January falls
  before the string's last haul, so the string counts as ashore. The alternative is to refuse a log
  whose sets and hauls don't alternate, or whose rows aren't in time order. Both are accepted now,
  as is a haul with no set before it.
- **What if an owner isn't known?** A word such as "unknown" or "ditto" is taken as a name. Strings
  with the same word and the same phone have one owner, so one's order says nobody to call about the
  other. The alternative is a list of such words to refuse.
- **Is a touch a crossing?** Yes. Lines that share even one point cross, as when one ends on the
  other. Any gap at all, however small, is a near miss.
- **What is the order when crossing strings have the same time?** Either may be on top, so both are
  listed, with whatever lies on either. They share a step, which is marked uncertain.
- **What if a string is set and hauled at the same recorded time?** It was hauled and reset, so it's
  in the water, whichever row comes first.
- **What if a string is set twice with no haul between?** That's a reset whose haul wasn't logged.
- **What if a string is reset somewhere else?** A string has one list of bends, which is where it
  lies now. Whoever moves it changes that list.
- **Who is asking for a hauling order?** The requested string's owner, who is therefore not on the
  list of people to call.
- **What if a quoted cell runs over several lines?** Two ditto marks (`"`) in a column of notes make
  one such cell, which hides the rows between them. So it's a mistake if two lines of the file that
  it joins each have enough commas to be a row: three for strings, two for the log and one for
  proposals. An honest note is refused too if its lines have that many, counting the commas between
  the other cells on those lines. The alternative is to refuse every line break in a cell.

## Rules that must always hold
1. I'm never told to haul a string before one that lies on top of it, and no such string is left
   off my list.
2. I'm never told to haul a string that isn't in the way.
3. Every crossing and overlap is found, and a near miss is never counted as one.
4. A string that's reset lies above everything that was then in the water, and one that's hauled is
   in nobody's way.
5. Crossing strings with the same recorded time are reported as uncertain, and never guessed. When
   the log can't say which of two crossing strings was set later, I'm told that it's uncertain,
   however their times were written.
6. I'm told to call everyone else whose gear is on my list.
7. A proposed line is called clear exactly when it crosses nothing in the water.
8. A string that's hauled and reset within one minute is never counted as ashore because one of its
   times lacks seconds.

## Other rules
- An entry without seconds gives its minute one time even if its string has since been hauled or
  reset. Such a time is printed without seconds, and so is one whose seconds are 00.
- Whether an entry is in the future goes by its time as written, even if its minute has one time.
- Any mistake in a file stops the run, with its line. That includes a blank cell in a needed column,
  a name that's listed twice, and a log entry for a string that isn't in the file of strings.
- There is one file of strings and one log. Giving either option twice is refused.
- Empty rows are skipped, even above the header. Only a needed column has to have a name of its own.
- Names of strings and proposals, column names and events are matched whatever their case.
- An owner is a name and a phone, as typed. If either differs, it's someone else, who gets a call.
  The name needs a letter or a digit, so a ditto mark or a dash is a mistake.
- A string with no set in the log is ashore.
- A fraction of a second counts to the millisecond, and any more digits are dropped.
- A string that crosses itself isn't reported.
- A crossing's place is rounded to the nearest meter, and an overlap is given leg by leg. Crossings
  that round to the same meter are given once, and one that rounds onto an overlap is left out.
- Proposals that meet each other say so, and each is still clear if it crosses nothing in the water.
- A proposal is compared with everything in the water, even a string of the same name.
