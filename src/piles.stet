// Sorts a trip's strings into piles, each of which can be hauled without touching the others.
import ./hauling { is_selection, with_blockers }
import ./lines { lines_cross }
import ./seabed { Laid }

pub spec fn strings_cross(water: [Laid], one: Size, other: Size) -> Bool {
  one < water.size
    and other < water.size
    and one != other
    and lines_cross(water[one].string.line, water[other].string.line)
}

// Whether listed strings that cross always have the same number.
pub spec fn keeps_together(water: [Laid], listed: [Size], piles: [Size]) -> Bool {
  piles.size == water.size and every one in listed {
    every other in listed {
      if strings_cross(water, one, other) { piles[one] == piles[other] }
    }
  }
}

// Whether crossings lead from one string to the other through listed strings, so that no numbering
// can part them.
pub spec fn are_linked(water: [Laid], listed: [Size], one: Size, other: Size) -> Bool {
  one < water.size and other < water.size and every piles: List<Size> {
    if keeps_together(water, listed, piles) { piles[one] == piles[other] }
  }
}

// Whether piles count from 1 with no gaps, in the order in which these strings first reach them.
pub spec fn counts_up(strings: [Size], piles: [Size]) -> Bool {
  (every string in strings { string < piles.size }) and every i, string in strings {
    piles[string] >= 1 and every lower in 1..piles[string] {
      any j in 0..i { piles[strings[j]] == lower }
    }
  }
}

// Returns the number of the pile of each string in the water, or 0 if it isn't listed.
pub fn numbers(water: [Laid], listed: [Size]) -> List<Size> {
  proved require is_selection(water, listed)
  claim keeps_together(water, listed, result) and counts_up(listed, result)
  claim every one in listed {
    every other in listed {
      if result[one] == result[other] { are_linked(water, listed, one, other) }
    }
  }

  var piles = List<Size>.filled(water.size, 0), count = 0
  for at, first in listed {
    invariant keeps_together(water, listed, piles) and counts_up(listed[..at], piles)
    invariant 0 <= count <= at and every pile in piles { pile <= count }
    invariant every pile in 1..=count {
      any j in 0..at { piles[listed[j]] == pile }
    }

    invariant every one in listed {
      every other in listed {
        if piles[one] != 0 and piles[one] == piles[other] { are_linked(water, listed, one, other) }
      }
    }

    if piles[first] != 0 { continue }
    count += 1
    spread(water, listed, first, count, edit piles)
  }

  piles
}

// Gives this number to `first` and to each string that's linked to it.
fn spread(water: [Laid], listed: [Size], first: Size, number: Size, edit piles: List<Size>) {
  proved require is_selection(water, listed), listed.has(first)
  proved require keeps_together(water, listed, piles), piles[first] == 0
  proved require every pile in piles { pile < number }
  claim keeps_together(water, listed, piles) and piles[first] == number
  claim every string in 0..water.size {
    piles[string] == (old piles)[string]
      or ((old piles)[string] == 0
        and piles[string] == number
        and are_linked(water, listed, first, string))
  }

  var found: List<Size> = [first], done = 0
  piles[first] = number
  while done < found.size {
    invariant 0 <= done <= found.size and found.size > 0 and found[0] == first
    invariant is_marked(water, listed, found, number, old piles, piles)
    invariant every i in 0..done {
      every other in listed {
        if strings_cross(water, found[i], other) { piles[other] != 0 }
      }
    }

    string = found[done]
    line = water[string].string.line
    for at, other in listed {
      invariant done < found.size and found[done] == string and found[0] == first
      invariant is_marked(water, listed, found, number, old piles, piles)
      invariant every i in 0..done {
        every near in listed {
          if strings_cross(water, found[i], near) { piles[near] != 0 }
        }
      }

      invariant every near in listed[..at] {
        if strings_cross(water, string, near) { piles[near] != 0 }
      }

      if piles[other] == 0 and line.crosses(water[other].string.line) {
        piles[other] = number
        found.push(other)
      }
    }

    done += 1
  }

  proof crossings_are_mutual(water)
}

// Whether the found strings are linked to the first of them, and they alone have got the number.
spec fn is_marked(
  water: [Laid],
  listed: [Size],
  found: [Size],
  number: Size,
  before: [Size],
  piles: [Size],
) -> Bool {
  piles.size == water.size
    and before.size == water.size
    and (every string in 0..water.size {
      piles[string] == if found.has(string) { number } else { before[string] }
    })
    and every string in found {
      listed.has(string) and are_linked(water, listed, found[0], string) and before[string] == 0
    }
}

pub proof fn crossings_are_mutual(water: [Laid]) {
  claim every one in 0..water.size {
    every other in 0..water.size {
      if strings_cross(water, one, other) { strings_cross(water, other, one) }
    }
  } by {
    lines.crossing_is_mutual(water[one].string.line, water[other].string.line)
  }
}

// Each of a trip's piles has a requested string, and they count up in the order of the first ones.
pub proof fn follow_the_request(
  water: [Laid],
  requested: [Size],
  listed: [Size],
  piles: [Size],
  string: Size,
) {
  require is_selection(water, requested)
  require listed == with_blockers(water, requested, true), listed.has(string)
  require piles == numbers(water, listed)

  claim counts_up(requested, piles)
  claim any wanted in requested { piles[wanted] == piles[string] }

  others = listed.filter(other => piles[other] != piles[string])
  prove every other: Size {
    others.has(other) == (listed.has(other) and piles[other] != piles[string])
  }

  prove every lower in others {
    every upper in listed {
      if lines_cross(water[upper].string.line, water[lower].string.line) { others.has(upper) }
    }
  }

  prove every wanted in requested {
    piles[wanted] == piles[string] or hauling.is_complete(water, wanted, true, others)
  }
}
