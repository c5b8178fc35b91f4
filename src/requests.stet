// Works out what a trip is for, from the owner and the names that were typed.
import ./fisheries { Fishery, Refusal, is_among, is_named }
import ./hauling { is_selection }
import ./logbook { StringId }
import ./owners
import ./seabed { Laid, Owner, PotString }
import ./soaking
import ./trips

pub data Request { owner: Owner, requested: List<Size>, unrequested: Unrequested }

// The strings that a trip mentions under its counts, though it doesn't request them.
pub data Unrequested { ashore: List<StringId>, left: List<StringId>, same_phone: List<StringId> }

pub spec fn Request.is_about(self, fishery: Fishery) -> Bool {
  is_selection(fishery.water, @requested)
    and (every id in @unrequested.ashore { fishery.has(id) })
    and (every id in @unrequested.left { fishery.has(id) })
    and every id in @unrequested.same_phone { fishery.has(id) }
}

// Whether a trip would request this string if none were left.
spec fn is_requested_or_left(water: [Laid], string: Size, owner: Owner, names: [Text]) -> Bool {
  string < water.size
    and if names.is_empty() {
      water[string].string.owner == owner
    } else {
      is_among(water, string, names)
    }
}

spec fn is_wanted(water: [Laid], string: Size, owner: Owner, names: [Text], left: [Text]) -> Bool {
  opaque
  is_requested_or_left(water, string, owner, names) and not is_among(water, string, left)
}

pub fn for_trip(
  fishery: Fishery,
  typed_owner: Str,
  names: [Text],
  names_to_leave: [Text],
) -> Request {
  spec water = fishery.water
  claim if succeeds { result.is_about(fishery) }

  // The harm: a skipper is told to haul a string that they asked to leave.
  claim if succeeds {
    every stop in trips.plan(water, result.requested) {
      not is_among(water, stop.haul.string, names_to_leave)
    }
  }

  // The harm: they're sent to a string that's only in the way of one that they left.
  claim if succeeds {
    every stop in trips.plan(water, result.requested) {
      any wanted in result.requested {
        is_wanted(water, wanted, result.owner, names, names_to_leave)
          and hauling.is_needed(water, wanted, true, stop.haul.string)
      }
    }
  }

  // Nothing else is dropped from the request, and the report is told just what's left.
  claim if succeeds {
    every string, laid in water {
      is_left = is_among(water, string, names_to_leave)
      result.unrequested.left.has(laid.id) == is_left
        and result.requested.has(string)
          == (is_requested_or_left(water, string, result.owner, names) and not is_left)
    }
  }

  claim if succeeds {
    every id in result.unrequested.left {
      any laid in water { laid.id == id }
    }
  }

  // The harm: a string with the skipper's phone is forgotten on a trip for all of theirs.
  claim if succeeds and names.is_empty() {
    every row, string in fishery.register.strings {
      id = StringId(row)
      if string.owner.phone == result.owner.phone {
        result.unrequested.same_phone.has(id)
          or result.unrequested.ashore.has(id)
          or result.unrequested.left.has(id)
          or any wanted in result.requested { water[wanted].id == id }
      }
    }
  }

  strings = fishery.register.strings
  owner = find_owner(strings, typed_owner)
  (requested_or_left, ashore, same_phone) = if names.is_empty() {
    (
      owners.strings_in_water(owner, fishery.water),
      owners.strings_ashore(owner, strings, fishery.water),
      owners.under_other_names(owner, strings),
    )
  } else {
    (find_each_in_water(fishery, names), List<StringId>(), List<StringId>())
  }

  prove every string in requested_or_left { is_requested_or_left(water, string, owner, names) }
  left = soaking.find_left(fishery, requested_or_left, names_to_leave)
  if requested_or_left.is_empty() {
    fail Refusal { message: "the log says that {owner.name} has no strings in the water" }
  }

  requested = soaking.without_left(fishery.water, requested_or_left, left)
  prove every wanted in requested {
    is_requested_or_left(water, wanted, owner, names)
      and not is_among(water, wanted, names_to_leave)
  }

  prove every wanted in requested { is_wanted(water, wanted, owner, names, names_to_leave) }
  Request {
    owner,
    requested,
    unrequested: Unrequested { ashore, left: ids_of(fishery, left), same_phone },
  }
}

fn ids_of(fishery: Fishery, strings: [Size]) -> List<StringId> {
  proved require is_selection(fishery.water, strings)
  claim every string, laid in fishery.water { result.has(laid.id) == strings.has(string) }
  claim every id in result {
    any laid in fishery.water { laid.id == id }
  }

  strings.map(string => fishery.water[string].id)
}

fn find_owner(strings: [PotString], typed: Str) -> Owner {
  // The harm: a trip is planned for one owner when another may have been meant.
  claim if succeeds {
    every string in strings { owners.fits(string.owner, typed) == (string.owner == result) }
  }

  claim succeeds == (owners.fitting(strings, typed).size == 1)

  fitting = owners.fitting(strings, typed)
  if fitting.is_empty() {
    fail Refusal { message: "no owner has the name or phone \"{typed}\"" }
  }

  if fitting.size > 1 {
    choices = fitting.map(owner => "{owner.name} ({owner.phone})")
    fail Refusal { message: "\"{typed}\" fits several owners: {choices.join(", ")}" }
  }

  fitting[0]
}

fn find_each_in_water(fishery: Fishery, names: [Text]) -> List<Size> {
  claim succeeds == every name in names {
    any laid in fishery.water { is_named(laid, name) }
  }

  claim if succeeds {
    is_selection(fishery.water, result)
      and (every name in names {
        any string in result { is_named(fishery.water[string], name) }
      })
      and every string in result {
        any name in names { is_named(fishery.water[string], name) }
      }
  }

  var strings = List<Size>()
  for name in names { strings.push_unique(fishery.find_in_water(name)) }
  strings
}
