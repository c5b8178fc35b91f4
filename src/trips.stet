// A boat's whole trip: the orders for several strings as one list, pile by pile.
part proofs/trips

import ./hauling { is_selection, with_blockers }
import ./piles { strings_cross, keeps_together }
import ./plans { Haul, Turn }
import ./seabed { Laid, is_tied_with, lies_on }

// One string of a trip. It goes back after the step `back_after`, or at once if that's none.
pub data Stop { pile: Size, haul: Haul, back_after: Int? }

// Whether a haul names, once each, just the listed strings that it lies on and is tied with.
pub spec fn gives_reasons(water: [Laid], listed: [Size], haul: Haul) -> Bool {
  haul.is_about(water)
    and haul.lies_on.all_distinct(item => item)
    and haul.tied_with.all_distinct(item => item)
    and every other in 0..water.size {
      haul.lies_on.has(other) == (listed.has(other) and lies_on(water[haul.string], water[other]))
        and haul.tied_with.has(other)
          == (other != haul.string and is_tied_with(water[haul.string], water[other]))
    }
}

// Steps have no gaps, and within one the strings are in the order of the file.
pub spec fn follows(haul: Haul, previous: Haul) -> Bool {
  haul.step == previous.step + 1 or (haul.step == previous.step and haul.string > previous.string)
}

// Whether a string goes back after the last step of the listed strings that it crosses, or at once
// if they all have earlier steps than its own.
pub spec fn goes_back_in_time(water: [Laid], stops: [Stop], stop: Stop) -> Bool {
  last = stop.back_after else return every other in stops {
    if strings_cross(water, stop.haul.string, other.haul.string) {
      other.haul.step < stop.haul.step
    }
  }

  last >= stop.haul.step
    and (every other in stops {
      if strings_cross(water, stop.haul.string, other.haul.string) { other.haul.step <= last }
    })
    and any other in stops {
      strings_cross(water, stop.haul.string, other.haul.string) and other.haul.step == last
    }
}

// Whether whatever lies on a listed string, or is tied with one, is listed too.
pub spec fn has_all_blockers(water: [Laid], listed: [Size]) -> Bool {
  every lower in listed {
    every upper in 0..water.size {
      if strings_cross(water, upper, lower) and water[upper].set_at >= water[lower].set_at {
        listed.has(upper)
      }
    }
  }
}

pub fn plan(water: [Laid], requested: [Size]) -> List<Stop> {
  proved require is_selection(water, requested)

  spec needed = with_blockers(water, requested, true)
  claim is_permutation(result.map(stop => stop.haul.string), needed)
  claim every stop in result { gives_reasons(water, needed, stop.haul) }
  claim every stop in result {
    stop.haul.is_sure == with_blockers(water, requested, false).has(stop.haul.string)
  }

  claim every stop in result { stop.pile == piles.numbers(water, needed)[stop.haul.string] }

  claim every one in result {
    every other in result {
      if strings_cross(water, one.haul.string, other.haul.string) { one.pile == other.pile }
    }
  }

  // The harm: a requested string is left off, or one that lies on a listed string, or may.
  claim has_all_blockers(water, needed) and every string in requested { needed.has(string) }
  claim every string: Size {
    needed.has(string) == any stop in result { stop.haul.string == string }
  }

  // The harm: a string is listed that none of the requested ones needs.
  claim every stop in result {
    any wanted in requested { hauling.is_needed(water, wanted, true, stop.haul.string) }
  }

  // A pile is finished before the next, and within it the latest set comes first.
  claim every one in result {
    every other in result {
      (one.haul.step < other.haul.step)
        == (one.pile < other.pile
          or (one.pile == other.pile
            and water[one.haul.string].set_at > water[other.haul.string].set_at))
    }
  }

  claim if result.size > 0 { result[0].haul.step == 1 }
  claim every i in 1..result.size { follows(result[i].haul, result[i - 1].haul) }
  claim every stop in result { goes_back_in_time(water, result, stop) }

  listed = with_blockers(water, requested, counts_ties: true)
  sure = Set.of(with_blockers(water, requested, counts_ties: false))
  pile_of = piles.numbers(water, listed)
  hauls = hauls_in_turn(water, listed, sure, pile_of)
  prove every haul in hauls { listed.has(haul.string) }
  prove every one in hauls {
    every other in hauls {
      if strings_cross(water, one.string, other.string) {
        pile_of[one.string] == pile_of[other.string]
      }
    }
  }

  stops = with_set_backs(water, listed, hauls, pile_of)
  prove stops.map(stop => stop.haul.string) == hauls.map(haul => haul.string)

  stops
}

fn with_set_backs(water: [Laid], listed: [Size], hauls: [Haul], pile_of: [Size]) -> List<Stop> {
  proved require pile_of.size == water.size, hauls.all_distinct(haul => haul.string)
  proved require every haul in hauls {
    listed.has(haul.string) and gives_reasons(water, listed, haul)
  }

  proved require has_all_blockers(water, listed)
  proved require every string in listed {
    any haul in hauls { haul.string == string }
  }

  proved require every one in hauls {
    every other in hauls {
      if strings_cross(water, one.string, other.string) {
        (one.step < other.step) == (water[one.string].set_at > water[other.string].set_at)
      }
    }
  }

  claim result.size == hauls.size
  claim every i, haul in hauls {
    result[i].haul == haul and result[i].pile == pile_of[haul.string]
  }

  claim every stop in result { goes_back_in_time(water, result, stop) }

  proof piles.crossings_are_mutual(water)
  step_of = steps_by_string(hauls, water.size)
  prove every one in hauls {
    every other in hauls {
      (one.lies_on.has(other.string) or one.tied_with.has(other.string))
        == (strings_cross(water, one.string, other.string) and other.step >= one.step)
    }
  }

  prove every haul in hauls {
    every string: Size {
      if haul.lies_on.has(string) or haul.tied_with.has(string) { listed.has(string) }
    }
  }

  stops = hauls.map(haul => Stop {
    pile: pile_of[haul.string],
    haul,
    back_after: back_after(haul, step_of),
  })

  prove every string in listed {
    any stop in stops { stop.haul.string == string }
  }

  stops
}

fn turn(water: [Laid], pile_of: [Size], string: Size) -> Turn {
  proved require string < water.size, pile_of.size == water.size

  Turn { pile: pile_of[string], set_at: water[string].set_at }
}

// Strings with the same turn are in the order of the file.
fn in_turn(water: [Laid], listed: [Size], pile_of: [Size]) -> List<Size> {
  proved require is_selection(water, listed), pile_of.size == water.size
  claim is_selection(water, result) and is_permutation(result, listed)
  claim every i in 0..result.size {
    every j in 0..i {
      (earlier, later) = (turn(water, pile_of, result[j]), turn(water, pile_of, result[i]))
      earlier.is_before(later) or (earlier == later and result[j] < result[i])
    }
  }

  listed.sorted_by(string => (pile_of[string], -water[string].set_at.micros(), string))
}

fn hauls_in_turn(water: [Laid], listed: [Size], sure: Set<Size>, pile_of: [Size]) -> List<Haul> {
  proved require is_selection(water, listed), has_all_blockers(water, listed)
  proved require keeps_together(water, listed, pile_of)
  claim is_permutation(result.map(haul => haul.string), listed)
  claim result.all_distinct(haul => haul.string)
  claim every haul in result { gives_reasons(water, listed, haul) }
  claim every haul in result { haul.is_sure == sure.has(haul.string) }
  claim every one in result {
    every other in result {
      (one.step < other.step)
        == turn(water, pile_of, one.string).is_before(turn(water, pile_of, other.string))
    }
  }

  claim if result.size > 0 { result[0].step == 1 }
  claim every i in 1..result.size { follows(result[i], result[i - 1]) }

  order = in_turn(water, listed, pile_of)
  prove every string: Size { order.has(string) == listed.has(string) }
  prove has_all_blockers(water, order) and keeps_together(water, order, pile_of)
  turns = order.map(string => turn(water, pile_of, string))
  steps = plans.step_numbers(turns)
  prove every i, string in order {
    turns[i].pile == pile_of[string] and turns[i].set_at == water[string].set_at
  }

  prove every i, one in order {
    every j, other in order {
      (steps[i] < steps[j]) == turn(water, pile_of, one).is_before(turn(water, pile_of, other))
    }
  }

  var hauls = List<Haul>()
  for at, string in order {
    invariant hauls.size == at and every i, haul in hauls {
      haul.string == order[i]
        and haul.step == steps[i]
        and haul.is_sure == sure.has(haul.string)
        and gives_reasons(water, listed, haul)
    }

    hauls.push(haul_in_pile(water, order, pile_of, string, steps[at], sure.has(string)))
  }

  prove hauls.map(haul => haul.string) == order
  hauls
}

// Looking only in the string's own pile saves comparing each pair of lines a second time.
fn haul_in_pile(
  water: [Laid],
  order: [Size],
  pile_of: [Size],
  string: Size,
  step: Int,
  is_sure: Bool,
) -> Haul {
  proved require is_selection(water, order), order.has(string), has_all_blockers(water, order)
  proved require keeps_together(water, order, pile_of)
  claim result.string == string and result.step == step and result.is_sure == is_sure
  claim gives_reasons(water, order, result)

  proof piles.crossings_are_mutual(water)
  Haul(water, order.filter(other => pile_of[other] == pile_of[string]), string, step, is_sure)
}

fn steps_by_string(hauls: [Haul], string_count: Size) -> List<Int> {
  proved require every haul in hauls { haul.string < string_count }
  proved require hauls.all_distinct(haul => haul.string)
  claim result.size == string_count and every haul in hauls { result[haul.string] == haul.step }

  var steps = List<Int>.filled(string_count, 0)
  for haul in hauls { steps[haul.string] = haul.step }
  steps
}

// A string that went back any sooner would lie on one that has yet to come up.
fn back_after(haul: Haul, step_of: [Int]) -> Int? {
  proved require every other in haul.lies_on + haul.tied_with { other < step_of.size }
  claim every other: Size {
    if haul.lies_on.has(other) or haul.tied_with.has(other) {
      result is some(last) and step_of[other] <= last
    }
  }

  claim if result is some(last) {
    (any other in haul.lies_on { step_of[other] == last })
      or any other in haul.tied_with { step_of[other] == last }
  }

  (haul.lies_on + haul.tied_with).map(other => step_of[other]).max()
}

// That step's strings, and those still waiting to go back.
pub spec fn out_at(stops: [Stop], step: Int) -> Int {
  stops.count(stop => {
    stop.haul.step == step
      or (stop.haul.step < step and stop.back_after is some(last) and last >= step)
  })
}

pub fn most_out(stops: [Stop]) -> Int {
  claim every stop in stops { out_at(stops, stop.haul.step) <= result }
  claim stops.is_empty() or any stop in stops { out_at(stops, stop.haul.step) == result }

  var most = 0
  for at, now in stops {
    invariant if at == 0 {
      most == 0
    } else {
      any stop in stops { out_at(stops, stop.haul.step) == most }
    }

    step = now.haul.step
    out = stops.count(stop => {
      stop.haul.step == step or (stop.back_after is some(last) and stop.haul.step < step <= last)
    })

    most = max(most, out)
  }

  most
}
