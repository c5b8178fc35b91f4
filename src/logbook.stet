// The log of sets and hauls, which says what is in the water and since when.

// A string's position in the file of strings, which it has whether it's in the water or ashore.
pub type StringId = distinct Size

pub type Event = set | haul

// Entries may come in any order.
pub data WrittenEntry { string: StringId, time: Moment, has_seconds: Bool, event: Event }

// A mistyped year would outrank every later entry for its string. The log's clock has no zone, so
// it may honestly run ahead of `now`, but by less than a day.
pub fn WrittenEntry.is_in_future(self, now: Moment) -> Bool { @time > now + 24h }

// An entry with its recorded time, which can be compared with any other's.
pub data Entry { string: StringId, time: Moment, event: Event }

// The order of one string's entries. A haul and a set at one time are a reset, so the haul is
// first.
fn Entry.is_before(self, other: Entry) -> Bool {
  @time < other.time or (@time == other.time and @event == :haul and other.event == :set)
}

// Whether the log shows that `later` happened after `earlier`. A time without seconds may have been
// anywhere in its minute.
pub spec fn is_surely_after(later: WrittenEntry, earlier: WrittenEntry) -> Bool {
  if later.has_seconds and earlier.has_seconds {
    later.time > earlier.time
  } else {
    later.time.round_down(1m) > earlier.time.round_down(1m)
  }
}

// One entry without seconds gives its whole minute one time, whatever its string or event.
pub spec fn recorded_time(log: [WrittenEntry], entry: WrittenEntry) -> Moment {
  minute = entry.time.round_down(1m)
  is_whole = any other in log {
    not other.has_seconds and other.time.round_down(1m) == minute
  }

  if is_whole { minute } else { entry.time }
}

pub fn recorded(log: [WrittenEntry]) -> List<Entry> {
  claim result.size == log.size
  claim every i, entry in log {
    result[i] == Entry { string: entry.string, time: recorded_time(log, entry), event: entry.event }
  }

  var whole_minutes = Set<Moment>()
  for entry in log {
    if not entry.has_seconds { whole_minutes.add(entry.time.round_down(1m)) }
  }

  log.map(entry => {
    minute = entry.time.round_down(1m)
    time = if whole_minutes.has(minute) { minute } else { entry.time }
    Entry { string: entry.string, time, event: entry.event }
  })
}

// Whether this entry is the set that put its string where it now lies: nothing was logged for that
// string afterward.
pub spec fn is_current_set(log: [Entry], entry: Entry) -> Bool {
  entry.event == :set and every other in log {
    if other.string == entry.string { other.time <= entry.time }
  }
}

// Whether `since` is the time of this string's current set, or is none because it has no such set.
pub spec fn is_down_since(log: [Entry], string: StringId, since: Moment?) -> Bool {
  every time: Moment {
    set = Entry { string, time, event: :set }
    (since == time) == (log.has(set) and is_current_set(log, set))
  }
}

pub spec fn is_hauled_after(log: [Entry], entry: Entry) -> Bool {
  any other in log {
    other.string == entry.string and other.event == :haul and other.time > entry.time
  }
}

// Returns the current set of each string that's in the water, in the order of the strings.
pub fn current_sets(log: [Entry], string_count: Size) -> List<Entry> {
  proved require every entry in log { entry.string.value < string_count }
  claim every entry in result { log.has(entry) and is_current_set(log, entry) }
  claim every entry in log {
    if is_current_set(log, entry) { result.has(entry) }
  }

  claim every entry in log {
    if entry.event == :set and not is_hauled_after(log, entry) {
      any set in result { set.string == entry.string }
    }
  }

  claim every i in 0..result.size {
    every j in 0..i { result[j].string < result[i].string }
  }

  var latest = List<Entry?>.filled(string_count, none)
  for at, entry in log {
    invariant every string, found in latest {
      if found is some(last) { last.string.value == string and log.has(last) }
    }

    invariant every done in log[..at] {
      latest[done.string.value] is some(last) and not last.is_before(done)
    }

    if latest[entry.string.value] is some(last) and not last.is_before(entry) { continue }
    latest[entry.string.value] = entry
  }

  var sets = List<Entry>()
  for string, found in latest {
    invariant every entry in sets {
      entry.string.value < string and entry.event == :set and latest[entry.string.value] == entry
    }

    invariant every i in 0..string {
      if latest[i] is some(last) and last.event == :set { sets.has(last) }
    }

    if found is some(last) and last.event == :set { sets.push(last) }
  }

  sets
}

pub spec fn is_logged(log: [Entry], string: StringId) -> Bool {
  any entry in log { entry.string == string }
}

// Whether these are a set and a haul of one string, with no entry for it between them.
pub spec fn is_one_soak(log: [Entry], set: Entry, haul: Entry) -> Bool {
  set.event == :set and haul.event == :haul and set.string == haul.string and every other in log {
    if other.string == set.string { not (set.time < other.time < haul.time) }
  }
}

// One string's entries, earliest first.
pub type History { entries: List<Entry>, last_haul: Moment? }
  claim every i in 0..@entries.size {
    every j in 0..i { not @entries[i].is_before(@entries[j]) }
  }

  claim every entry in @entries {
    if entry.event == :haul { @last_haul is some(last) and entry.time <= last }
  }

pub spec fn History.is_of(self, log: [Entry], string: StringId) -> Bool {
  every entry: Entry {
    @entries.has(entry) == (log.has(entry) and entry.string == string)
  }
}

fn History.new(take entries: List<Entry>) -> History {
  claim every entry: Entry { result.entries.has(entry) == (old entries).has(entry) }

  entries.sort_with((one, other) => one.is_before(other))
  last_haul = entries.last_where(entry => entry.event == :haul)?.time
  History { entries, last_haul }
}

// Returns the history of each string, in the order of the strings.
pub fn histories(log: [Entry], string_count: Size) -> List<History> {
  proved require every entry in log { entry.string.value < string_count }
  claim result.size == string_count
  claim every string, history in result { history.is_of(log, StringId(string)) }

  var groups = List<List<Entry>>.filled(string_count, [])
  for at, entry in log {
    invariant every string, group in groups {
      every other: Entry {
        group.has(other) == (log[..at].has(other) and other.string.value == string)
      }
    }

    groups[entry.string.value].push(entry)
  }

  groups.map(entries => History(entries))
}

pub fn History.is_empty(self) -> Bool { @entries.is_empty() }

// Whether this string came up from under one that was set across it at `set_at` and left there.
pub fn History.was_hauled_from_under(self, set_at: Moment) -> Bool {
  claim result == any set in @entries {
    any haul in @entries {
      set.event == :set
        and haul.event == :haul
        and set.time < set_at < haul.time
        and every other in @entries { not (set.time < other.time < haul.time) }
    }
  }

  // This is asked of every pair of strings, so it's worth saving the search where that's easy.
  last_haul = @last_haul else return false
  if last_haul <= set_at { return false }

  next = @entries.partition_point(entry => entry.time <= set_at)
  0 < next < @entries.size
    and @entries[next - 1].event == :set
    and @entries[next - 1].time < set_at
    and @entries[next].event == :haul
}
