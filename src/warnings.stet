// Strings that may lie on a listed one though the log doesn't say so, as an entry may be missing.
import ./fisheries { Fishery }
import ./lines { lines_cross }
import ./logbook { Entry, History, StringId, is_current_set, is_down_since, is_logged, is_one_soak }
import ./seabed

pub type Reason = hauled_from_under | never_logged

// `upper` may lie on `lower`.
pub data Warning { upper: StringId, lower: StringId, reason: Reason }

// Whether the log gives this reason to warn, if the two strings cross.
spec fn is_in_log(log: [Entry], warning: Warning) -> Bool {
  opaque
  match warning.reason {
    :never_logged => not is_logged(log, warning.upper)
    :hauled_from_under => any last in log {
      last.string == warning.upper and is_current_set(log, last) and any set in log {
        any haul in log {
          set.string == warning.lower
            and is_one_soak(log, set, haul)
            and set.time < last.time < haul.time
        }
      }
    }
  }
}

spec fn is_due(fishery: Fishery, warning: Warning) -> Bool {
  strings = fishery.register.strings
  fishery.has(warning.upper)
    and fishery.has(warning.lower)
    and lines_cross(strings[warning.upper.value].line, strings[warning.lower.value].line)
    and is_in_log(fishery.log, warning)
}

// Returns the warnings about each listed string in turn, in the order of the file.
pub fn find(fishery: Fishery, listed: [StringId]) -> List<Warning> {
  proved require every lower in listed { fishery.has(lower) }
  claim every warning: Warning {
    result.has(warning) == (listed.has(warning.lower) and is_due(fishery, warning))
  }

  strings = fishery.register.strings
  histories = logbook.histories(fishery.log, strings.size)
  set_times = fishery.set_times()
  var found = List<Warning>()
  for at, lower in listed {
    invariant every warning: Warning {
      found.has(warning) == (listed[..at].has(warning.lower) and is_due(fishery, warning))
    }

    for row, string in strings {
      invariant every warning: Warning {
        is_done =
          listed[..at].has(warning.lower) or (warning.lower == lower and warning.upper.value < row)
        found.has(warning) == (is_done and is_due(fishery, warning))
      }

      upper = StringId(row)
      proof histories_agree_with_log(fishery.log, histories, upper, set_times[row], lower)

      // The log is asked first, since comparing two long lines can take far longer.
      reason = reason_to_warn(histories[row], set_times[row], histories[lower.value]) else continue
      if string.line.crosses(strings[lower.value].line) {
        found.push(Warning { upper, lower, reason })
      }
    }
  }

  found
}

fn reason_to_warn(upper: History, upper_set_at: Moment?, lower: History) -> Reason? {
  if upper.is_empty() { return :never_logged }
  if lower.was_hauled_from_under(try upper_set_at) { :hauled_from_under } else { none }
}

proof fn histories_agree_with_log(
  log: [Entry],
  histories: [History],
  upper: StringId,
  upper_set_at: Moment?,
  lower: StringId,
) {
  require upper.value < histories.size and histories[upper.value].is_of(log, upper)
  require lower.value < histories.size and histories[lower.value].is_of(log, lower)
  require is_down_since(log, upper, upper_set_at)
  claim every reason: Reason {
    (reason_to_warn(histories[upper.value], upper_set_at, histories[lower.value]) == reason)
      == is_in_log(log, Warning { upper, lower, reason })
  }
}

// The harm: the log once had `upper` lying on `lower`, the next entry for either was a haul of
// `lower`, and `upper` has had none since, yet nobody is warned. Other entries make no difference.
pub proof fn haul_from_under_is_never_forgotten(
  fishery: Fishery,
  listed: [StringId],
  upper: Entry,
  lower: Entry,
  haul: Entry,
) {
  spec strings = fishery.register.strings
  spec log = fishery.log

  require every string in listed { fishery.has(string) }
  require log.has(upper), log.has(lower), log.has(haul), listed.has(lower.string)

  spec earlier = log.filter(entry => entry.time < haul.time)

  require earlier.has(upper), is_current_set(earlier, upper), is_current_set(earlier, lower)
  require seabed.lies_on(seabed.laid_by(strings, upper), seabed.laid_by(strings, lower))
  require haul.string == lower.string, haul.event == :haul
  require every entry in log {
    if entry.string == upper.string { entry.time < haul.time }
  }

  claim find(fishery, listed)
    .has(Warning { upper: upper.string, lower: lower.string, reason: :hauled_from_under })
}
