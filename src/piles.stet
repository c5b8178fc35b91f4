// Sorts a trip's strings into piles, each of which can be hauled without touching the others.
import ./hauling { is_selection }
import ./lines { lines_cross }
import ./seabed { Laid }

pub spec fn cross(water: [Laid], one: Size, other: Size) -> Bool {
  one < water.size
    and other < water.size
    and one != other
    and lines_cross(water[one].string.line, water[other].string.line)
}

// Whether listed strings that cross always have the same number.
pub spec fn keeps_together(water: [Laid], listed: [Size], piles: [Size]) -> Bool {
  piles.size == water.size and every one in listed {
    every other in listed {
      if cross(water, one, other) { piles[one] == piles[other] }
    }
  }
}

// Whether crossings lead from one string to the other through listed strings, so that no numbering
// can part them.
pub spec fn are_linked(water: [Laid], listed: [Size], one: Size, other: Size) -> Bool {
  one < water.size and other < water.size and every piles: List<Size> {
    if keeps_together(water, listed, piles) { piles[one] == piles[other] }
  }
}

// Whether piles count from 1 with no gaps, in the order in which these strings first reach them.
pub spec fn counts_up(strings: [Size], piles: [Size]) -> Bool {
  (every string in strings { string < piles.size }) and every i, string in strings {
    piles[string] >= 1 and every lower in 1..piles[string] {
      any j in 0..i { piles[strings[j]] == lower }
    }
  }
}

// Returns the number of the pile of each string in the water, or 0 if it isn't listed.
pub fn numbers(water: [Laid], listed: [Size]) -> List<Size> {
  proved require is_selection(water, listed)
  claim keeps_together(water, listed, result) and counts_up(listed, result)
  claim every one in listed {
    every other in listed {
      if result[one] == result[other] { are_linked(water, listed, one, other) }
    }
  }

  var piles = List<Size>.filled(water.size, 0), count = 0
  for first in listed {
    if piles[first] != 0 { continue }
    count += 1
    spread(water, listed, first, count, edit piles)
  }

  piles
}

// Gives this number to `first` and to each string that's linked to it.
fn spread(water: [Laid], listed: [Size], first: Size, number: Size, edit piles: List<Size>) {
  proved require is_selection(water, listed), listed.has(first), piles.size == water.size

  var found: List<Size> = [first], done = 0
  piles[first] = number
  while done < found.size {
    line = water[found[done]].string.line
    for other in listed {
      if piles[other] == 0 and line.crosses(water[other].string.line) {
        piles[other] = number
        found.push(other)
      }
    }

    done += 1
  }
}
