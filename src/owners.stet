// Finds the owner that a trip is for, and their strings.
import unicode
import ./hauling { is_selection }
import ./logbook { StringId }
import ./seabed { Laid, Owner, PotString }

pub spec fn fits(owner: Owner, typed: Str) -> Bool {
  unicode.name_key(owner.name) == unicode.name_key(typed) or owner.phone == typed
}

// Returns the owners who have this name, whatever its case, or this phone.
pub fn fitting(strings: [PotString], typed: Str) -> List<Owner> {
  claim every owner: Owner {
    result.has(owner) == (fits(owner, typed) and strings.any(string => string.owner == owner))
  }

  claim result.all_distinct(owner => owner)

  key = unicode.name_key(typed)
  var found = List<Owner>()
  for string in strings {
    owner = string.owner
    if unicode.name_key(owner.name) == key or owner.phone == typed { found.push_unique(owner) }
  }

  found
}

pub fn strings_in_water(owner: Owner, water: [Laid]) -> List<Size> {
  claim is_selection(water, result) and every i in 1..result.size { result[i - 1] < result[i] }
  claim every string, laid in water { result.has(string) == (laid.string.owner == owner) }

  var found = List<Size>()
  for string, laid in water {
    if laid.string.owner == owner { found.push(string) }
  }

  found
}

pub fn strings_ashore(owner: Owner, strings: [PotString], water: [Laid]) -> List<StringId> {
  claim every id: StringId {
    result.has(id)
      == (id.value < strings.size
        and strings[id.value].owner == owner
        and not water.any(laid => laid.id == id))
  }

  in_water = Set.of(water.map(laid => laid.id))
  all_ids(strings).filter(id => strings[id.value].owner == owner and not in_water.has(id))
}

// Returns the strings with this owner's phone and another name, which may be a misspelling.
pub fn under_other_names(owner: Owner, strings: [PotString]) -> List<StringId> {
  all_ids(strings).filter(id => {
    other = strings[id.value].owner
    other.phone == owner.phone and other.name != owner.name
  })
}

fn all_ids(strings: [PotString]) -> List<StringId> {
  claim every id: StringId { result.has(id) == (id.value < strings.size) }

  List.filled_by(strings.size, row => StringId(row))
}
