import ./samples { minute }

fn set(string: Size, at: Int) -> Entry {
  Entry { string: StringId(string), time: minute(at), event: :set }
}

fn haul(string: Size, at: Int) -> Entry {
  Entry { string: StringId(string), time: minute(at), event: :haul }
}

test "a string is in the water from its set until its haul" {
  expect current_sets([], 2) == []
  expect current_sets([set(1, 1), set(0, 2)], 2) == [set(0, 2), set(1, 1)]
  expect current_sets([set(0, 1), set(1, 2), haul(0, 3)], 2) == [set(1, 2)]
  expect current_sets([haul(0, 3)], 1) == []
}

test "a reset counts from its own time, with or without a haul" {
  expect current_sets([set(0, 1), haul(0, 2), set(0, 3)], 1) == [set(0, 3)]
  expect current_sets([set(0, 1), set(0, 3)], 1) == [set(0, 3)]
}

test "a set and a haul at the same time leave the string in the water" {
  expect current_sets([set(0, 1), haul(0, 2), set(0, 2)], 1) == [set(0, 2)]
  expect current_sets([set(0, 1), set(0, 2), haul(0, 2)], 1) == [set(0, 2)]
}

test "a haul is from under whatever was set since that string's entry before it, if that's a set" {
  log = [set(0, 10), set(0, 20), set(0, 30), haul(0, 30), haul(0, 40), haul(0, 50), set(0, 60)]
  history = histories(if each(true, false) { log.reversed() } else { copy log[..] }, 1)[0]
  for at in 0..70 {
    expect history.was_hauled_from_under(minute(at)) == (20 < at < 30 or 30 < at < 40)
  }
}

type Few = Int where 0 <= it <= 2

test "the order of the log's rows doesn't matter" (rows: List<(Few, Few, Event)>) {
  log = rows.map(((string, at, event)) => Entry {
    string: StringId(string),
    time: minute(at),
    event,
  })

  expect current_sets(log, 3) == current_sets(log.reversed(), 3)
}

test "an entry without seconds gives one time to its own minute, and to no other" {
  start = minute(each(-1, 0, 390))
  by_hand = WrittenEntry {
    string: StringId(0),
    time: start,
    has_seconds: false,
    event: each(Event.all),
  }

  times = [start - 1ms, start, start + 59999ms, start + 61s, start + 24h + 20s]
  plotted =
    times.map(time => WrittenEntry { string: StringId(1), time, has_seconds: true, event: :set })
  expect recorded(plotted).map(entry => entry.time) == times[..]
  expect recorded(plotted + [by_hand]).map(entry => entry.time)
    == [start - 1ms, start, start, start + 61s, start + 24h + 20s, start]
}

test "a log may run a day ahead of the computer's clock" {
  entry = WrittenEntry { string: StringId(0), time: minute(1440), has_seconds: false, event: :set }
  expect not entry.is_in_future(minute(0)) and entry.is_in_future(minute(-1))
}
