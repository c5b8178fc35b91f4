// The strings that are in the water, and which of them lie on which.
import unicode
import ./lines { Line, lines_cross }
import ./logbook { Entry, StringId, WrittenEntry, is_current_set, is_surely_after }

// A mark such as a ditto or a dash names nobody, and would make one owner of all who wrote it.
pub type OwnerName = Text where has_letter_or_digit(it)

// Nor can anybody be called at such a mark.
pub type Phone = Text where has_letter_or_digit(it)

fn has_letter_or_digit(text: Str) -> Bool {
  text.char_list().any(c => unicode.is_letter(c) or unicode.is_digit(c))
}

pub data Owner { name: OwnerName, phone: Phone }
pub data PotString { name: Text, owner: Owner, line: Line }

// A string that's in the water. The planning code refers to one by its position in a list, `water`,
// so a string that's given as a plain Size is always such a position, and never a StringId.
pub data Laid { id: StringId, string: PotString, set_at: Moment }

pub fn names_of(water: [Laid], strings: [Size]) -> Text {
  proved require every string in strings { string < water.size }

  strings.map(string => water[string].string.name).join(", ")
}

pub fn in_water(strings: [PotString], log: [Entry]) -> List<Laid> {
  proved require every entry in log { entry.string.value < strings.size }
  proved require strings.all_distinct(string => string.name)
  claim every laid in result {
    any entry in log {
      is_current_set(log, entry) and laid == laid_by(strings, entry)
    }
  }

  claim every entry in log {
    if is_current_set(log, entry) { result.has(laid_by(strings, entry)) }
  }

  // Only a later haul takes a string out of the water.
  claim every entry in log {
    if entry.event == :set and not logbook.is_hauled_after(log, entry) {
      any laid in result { laid.string == strings[entry.string.value] }
    }
  }

  // No string is in the water twice, however often it was set.
  claim result.all_distinct(laid => laid.string.name)

  logbook.current_sets(log, strings.size).map(entry => Laid {
    id: entry.string,
    string: strings[entry.string.value],
    set_at: entry.time,
  })
}

pub spec fn laid_by(strings: [PotString], entry: Entry) -> Laid {
  require entry.string.value < strings.size

  Laid { id: entry.string, string: strings[entry.string.value], set_at: entry.time }
}

pub spec fn lies_on(upper: Laid, lower: Laid) -> Bool {
  lines_cross(upper.string.line, lower.string.line) and upper.set_at > lower.set_at
}

pub spec fn is_tied_with(one: Laid, other: Laid) -> Bool {
  lines_cross(one.string.line, other.string.line) and one.set_at == other.set_at
}

// How one string lies across another. It's uncertain if they have the same recorded time.
pub type Layer = on_top | uncertain

// Returns none if `upper` is clear of `lower`, or lies under it.
pub fn layer(upper: Laid, lower: Laid) -> Layer? {
  claim (result == :on_top) == lies_on(upper, lower)
  claim (result == :uncertain) == is_tied_with(upper, lower)

  if upper.set_at < lower.set_at or not upper.string.line.crosses(lower.string.line) { return none }
  if upper.set_at == lower.set_at { :uncertain } else { :on_top }
}

// If it's uncertain, `upper` is just the string that's listed first.
pub data Crossing { upper: Size, lower: Size, layer: Layer }

spec fn is_true_of(water: [Laid], crossing: Crossing) -> Bool {
  crossing.upper < water.size and crossing.lower < water.size and match crossing.layer {
    :on_top => lies_on(water[crossing.upper], water[crossing.lower])
    :uncertain =>
      crossing.upper < crossing.lower and is_tied_with(water[crossing.upper], water[crossing.lower])
  }
}

spec fn is_same_pair(a: Crossing, b: Crossing) -> Bool {
  (a.upper == b.upper and a.lower == b.lower) or (a.upper == b.lower and a.lower == b.upper)
}

// Lists each pair of strings that cross, once.
pub fn crossings(water: [Laid]) -> List<Crossing> {
  claim every crossing: Crossing { result.has(crossing) == is_true_of(water, crossing) }

  // No pair is listed twice, either way around or in both layers.
  claim every i in 0..result.size {
    every j in 0..i { not is_same_pair(result[j], result[i]) }
  }

  var found = List<Crossing>()
  for upper in 0..water.size {
    for lower in 0..water.size {
      invariant every crossing: Crossing {
        found.has(crossing)
          == ((crossing.upper < upper or (crossing.upper == upper and crossing.lower < lower))
            and is_true_of(water, crossing))
      }

      invariant every i in 0..found.size {
        every j in 0..i { not is_same_pair(found[j], found[i]) }
      }

      if lower <= upper and water[lower].set_at == water[upper].set_at { continue }
      if layer(water[upper], water[lower]) is some(how) {
        found.push(Crossing { upper, lower, layer: how })
      }
    }
  }

  found
}

// So `crossings` leaves out no two strings that cross, whatever their times.
pub proof fn every_crossing_is_listed(water: [Laid], one: Size, other: Size) {
  require one < water.size, other < water.size, one != other
  require lines_cross(water[one].string.line, water[other].string.line)
  claim is_true_of(water, Crossing { upper: one, lower: other, layer: :on_top })
    or is_true_of(water, Crossing { upper: other, lower: one, layer: :on_top })
    or is_true_of(water, Crossing {
      upper: min(one, other),
      lower: max(one, other),
      layer: :uncertain,
    })

  lines.crossing_is_mutual(water[one].string.line, water[other].string.line)
}

// The harm of a stale log: gear that has come up is never in anyone's way.
pub proof fn hauled_string_is_gone(strings: [PotString], log: [Entry], haul: Entry) {
  require strings.all_distinct(string => string.name)
  require every entry in log { entry.string.value < strings.size }
  require log.has(haul), haul.event == :haul
  require every entry in log {
    if entry.string == haul.string and entry.event == :set { entry.time < haul.time }
  }

  claim every laid in in_water(strings, log) { laid.string.name != strings[haul.string.value].name }
}

// Whatever the log said of a string before, setting it again puts it on all that it crosses.
pub proof fn reset_string_is_on_top(strings: [PotString], log: [Entry], reset: Entry) {
  require strings.all_distinct(string => string.name)
  require every entry in log { entry.string.value < strings.size }
  require log.has(reset), reset.event == :set
  require every entry in log {
    if entry.string == reset.string { entry.time <= reset.time } else { entry.time < reset.time }
  }

  claim in_water(strings, log).has(laid_by(strings, reset))
  claim every other in in_water(strings, log) {
    other == laid_by(strings, reset)
      or lies_on(laid_by(strings, reset), other)
        == lines_cross(strings[reset.string.value].line, other.string.line)
  }
}

// The harm of a guess: a string counts as the later one only if the log shows that it was, by a set
// that's surely after each of the other's. Otherwise the two are tied, if they cross.
pub proof fn later_string_is_never_guessed(
  strings: [PotString],
  log: [WrittenEntry],
  upper: Laid,
  lower: Laid,
) {
  require strings.all_distinct(string => string.name)
  require every entry in log { entry.string.value < strings.size }

  spec water = in_water(strings, logbook.recorded(log))

  require water.has(upper), water.has(lower), upper.set_at > lower.set_at

  claim any set in log {
    set.event == :set and strings[set.string.value] == upper.string and every other in log {
      if strings[other.string.value] == lower.string { is_surely_after(set, other) }
    }
  }
}

// Nor does a string count as ashore unless the log shows that it was hauled after each of its sets.
pub proof fn haul_is_never_guessed(strings: [PotString], log: [WrittenEntry], set: WrittenEntry) {
  require strings.all_distinct(string => string.name)
  require every entry in log { entry.string.value < strings.size }
  require log.has(set), set.event == :set
  require every entry in log {
    if entry.string == set.string and entry.event == :haul { not is_surely_after(entry, set) }
  }

  claim any laid in in_water(strings, logbook.recorded(log)) {
    laid.string == strings[set.string.value]
  }
}
