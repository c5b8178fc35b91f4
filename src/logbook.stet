// The log of sets and hauls, which says what is in the water and since when.

pub type Event = set | haul

// `string` is a position in the list of strings. Entries may come in any order.
pub data Entry { string: Size, time: Moment, event: Event }

// Whether this entry is the set that put its string where it now lies: nothing was logged for that
// string afterward. A haul at the very same time is taken to be the first half of a reset.
pub spec fn is_current_set(log: [Entry], entry: Entry) -> Bool {
  entry.event == :set and every other in log {
    if other.string == entry.string { other.time <= entry.time }
  }
}

fn Entry.supersedes(self, other: Entry) -> Bool {
  @time > other.time or (@time == other.time and @event == :set)
}

// Returns the current set of each string that's in the water, in the order of the strings.
pub fn current_sets(log: [Entry], string_count: Size) -> List<Entry> {
  require every entry in log { entry.string < string_count }
  claim every entry in result { log.has(entry) and is_current_set(log, entry) }
  claim every entry in log {
    if is_current_set(log, entry) { result.has(entry) }
  }

  claim every i in 0..result.size {
    every j in 0..i { result[j].string < result[i].string }
  }

  var latest = List<Entry?>.filled(string_count, none)
  for at, entry in log {
    invariant every string, found in latest {
      if found is some(last) { last.string == string and log.has(last) }
    }

    invariant every done in log[..at] {
      latest[done.string] is some(last) and not (done.supersedes(last) and done != last)
    }

    if latest[entry.string] is some(last) and not entry.supersedes(last) { continue }
    latest[entry.string] = entry
  }

  var sets = List<Entry>()
  for string, found in latest {
    invariant every entry in sets {
      entry.string < string and entry.event == :set and latest[entry.string] == entry
    }

    invariant every i in 0..string {
      if latest[i] is some(last) and last.event == :set { sets.has(last) }
    }

    if found is some(last) and last.event == :set { sets.push(last) }
  }

  sets
}

// A mistyped year would outrank every later entry for its string. The log's clock has no zone, so
// it may honestly run ahead of `now`, but by less than a day.
pub fn Entry.is_in_future(self, now: Moment) -> Bool { @time > now + 24h }
