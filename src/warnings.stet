// Strings that may lie on a listed one though the log doesn't say so, as an entry may be missing.
import ./logbook { Entry }
import ./seabed { PotString }

// `upper` may lie on `lower`. Both are positions in the file of strings.
pub data Warning { upper: Size, lower: Size }

// Returns the warnings about each listed string in turn, in the order of the file.
pub fn find(strings: [PotString], log: [Entry], listed: [Size]) -> List<Warning> {
  proved require every entry in log { entry.string < strings.size }
  proved require every lower in listed { lower < strings.size }

  histories = logbook.histories(log, strings.size)
  var found = List<Warning>()
  for lower in listed {
    for upper, string in strings {
      set_at = histories[upper].down_since else continue
      if histories[lower].was_hauled_from_under(set_at)
          and string.line.crosses(strings[lower].line) {
        found.push(Warning { upper, lower })
      }
    }
  }

  found
}
