// Strings that may lie on a listed one though the log doesn't say so, as an entry may be missing.
import ./logbook { Entry, History }
import ./seabed { PotString }

pub type Reason = hauled_from_under | never_logged

// `upper` may lie on `lower`. Both are positions in the file of strings.
pub data Warning { upper: Size, lower: Size, reason: Reason }

// Returns the warnings about each listed string in turn, in the order of the file.
pub fn find(strings: [PotString], log: [Entry], listed: [Size]) -> List<Warning> {
  proved require every entry in log { entry.string < strings.size }
  proved require every lower in listed { lower < strings.size }

  histories = logbook.histories(log, strings.size)
  var found = List<Warning>()
  for lower in listed {
    for upper, string in strings {
      // The log is asked first, since comparing two long lines can take far longer.
      reason = reason_to_warn(histories[upper], histories[lower]) else continue
      if string.line.crosses(strings[lower].line) { found.push(Warning { upper, lower, reason }) }
    }
  }

  found
}

fn reason_to_warn(upper: History, lower: History) -> Reason? {
  if upper.is_empty() { return :never_logged }
  if lower.was_hauled_from_under(try upper.down_since) { :hauled_from_under } else { none }
}
