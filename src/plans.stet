// A hauling order as a skipper gets it: numbered steps, the reason for each, and whom to call.
import ./hauling
import ./lines
import ./seabed { Laid, Owner, is_tied_with, layer, lies_on }

// One string to haul. `lies_on` and `tied_with` are other strings of the same plan.
pub data Haul {
  string: Size,
  step: Int,      // Strings with the same recorded time share a step, so that no tie is guessed.
  is_sure: Bool,  // If it's false, the string is in the way only if a tie turns out that way.
  lies_on: List<Size>,
  tied_with: List<Size>,
}

// Whether every string that it names is in the water.
pub spec fn Haul.is_about(self, water: [Laid]) -> Bool {
  @string < water.size
    and (every other in @lies_on { other < water.size })
    and every other in @tied_with { other < water.size }
}

pub fn plan(water: [Laid], requested: Size) -> List<Haul> {
  proved require requested < water.size
  claim every haul in result { haul.is_about(water) }
  claim result.map(haul => haul.string) == hauling.order(water, requested)
  claim every haul in result {
    haul.is_sure == hauling.surely_needed(water, requested).has(haul.string)
  }

  claim every haul in result {
    every other in result {
      (if lies_on(water[haul.string], water[other.string]) { haul.step < other.step })
        and (if is_tied_with(water[haul.string], water[other.string]) { haul.step == other.step })
    }
  }

  claim every haul in result {
    every other in 0..water.size {
      haul.tied_with.has(other)
        == (other != haul.string and is_tied_with(water[haul.string], water[other]))
    }
  }

  // Steps count up from 1 with no gaps, and the next begins just where the recorded time changes.
  claim result.size > 0 and result[0].step == 1
  claim every i in 1..result.size {
    result[i].step - result[i - 1].step
      == if water[result[i].string].set_at == water[result[i - 1].string].set_at { 0 } else { 1 }
  }

  // Each string names exactly those of the plan that it lies on.
  claim every haul in result {
    every other: Size {
      haul.lies_on.has(other)
        == (hauling.order(water, requested).has(other)
          and lies_on(water[haul.string], water[other]))
    }
  }

  // No reason is given twice, and no string is on the list without one.
  claim every haul in result {
    haul.lies_on.all_distinct(item => item) and haul.tied_with.all_distinct(item => item)
  }

  claim every haul in result {
    haul.string == requested or haul.lies_on.size > 0 or haul.tied_with.size > 0
  }

  order = hauling.order(water, requested)
  prove every string in order {
    every other in 0..water.size {
      if is_tied_with(water[string], water[other]) { order.has(other) }
    }
  } by {
    lines.crossing_is_mutual(water[string].string.line, water[other].string.line)
  }

  prove every string in order {
    string == requested or any other in order {
      lies_on(water[string], water[other])
        or (other != string and is_tied_with(water[string], water[other]))
    }
  }

  sure = Set.of(hauling.surely_needed(water, requested))
  steps = step_numbers(order.map(string => Turn { pile: 1, set_at: water[string].set_at }))
  List.filled_by(order.size, i => Haul(water, order, order[i], steps[i], sure.has(order[i])))
}

// `among` has all of the plan's strings that this one may cross, in the plan's order.
pub fn Haul.new(water: [Laid], among: [Size], string: Size, step: Int, is_sure: Bool) -> Haul {
  proved require string < water.size, every other in among { other < water.size }
  claim result.string == string and result.step == step and result.is_sure == is_sure
  claim result.is_about(water)
  claim if among.all_distinct(item => item) {
    result.lies_on.all_distinct(item => item) and result.tied_with.all_distinct(item => item)
  }

  claim every other: Size {
    result.lies_on.has(other) == (among.has(other) and lies_on(water[string], water[other]))
  }

  claim every other: Size {
    result.tied_with.has(other)
      == (among.has(other) and other != string and is_tied_with(water[string], water[other]))
  }

  Haul {
    string,
    step,
    is_sure,
    lies_on: strings_under(water, string, among),
    tied_with: ties_of(water, string, among),
  }
}

fn strings_under(water: [Laid], string: Size, among: [Size]) -> List<Size> {
  proved require string < water.size, every other in among { other < water.size }
  claim every other: Size {
    result.has(other) == (among.has(other) and lies_on(water[string], water[other]))
  }

  claim if among.all_distinct(item => item) { result.all_distinct(item => item) }

  among.filter(other => layer(water[string], water[other]) == :on_top)
}

fn ties_of(water: [Laid], string: Size, among: [Size]) -> List<Size> {
  proved require string < water.size, every other in among { other < water.size }
  claim every other: Size {
    result.has(other)
      == (among.has(other) and other != string and is_tied_with(water[string], water[other]))
  }

  claim if among.all_distinct(item => item) { result.all_distinct(item => item) }

  var ties = among.filter(other => {
    other != string
      and water[other].set_at == water[string].set_at
      and layer(water[string], water[other]) == :uncertain
  })

  // Ties are named in the order of the file. `among` may not have them so, as an order's requested
  // string comes last.
  ties.sort()
  ties
}

// What decides a string's step. An order for one string is all in one pile.
pub data Turn { pile: Size, set_at: Moment }

pub fn Turn.is_before(self, other: Turn) -> Bool {
  @pile < other.pile or (@pile == other.pile and @set_at > other.set_at)
}

// Numbers turns from 1, with one number for equal turns.
pub fn step_numbers(turns: [Turn]) -> List<Int> {
  proved require every i in 0..turns.size {
    every j in 0..i { not turns[i].is_before(turns[j]) }
  }

  claim result.size == turns.size
  claim every i in 0..turns.size {
    every j in 0..turns.size { (result[i] < result[j]) == turns[i].is_before(turns[j]) }
  }

  claim if turns.size > 0 { result[0] == 1 }
  claim every i in 1..turns.size {
    result[i] - result[i - 1] == if turns[i] == turns[i - 1] { 0 } else { 1 }
  }

  var steps = List<Int>()
  for at, turn in turns {
    steps.push(
      if at == 0 { 1 } else if turn == turns[at - 1] { steps[at - 1] } else { steps[at - 1] + 1 }
    )
  }

  steps
}

// Returns the owners of the plan's strings, apart from the one whose plan it is.
pub fn owners_to_call(water: [Laid], hauls: [Haul], skipper: Owner) -> List<Owner> {
  proved require every haul in hauls { haul.string < water.size }
  claim every owner: Owner {
    result.has(owner)
      == (owner != skipper and hauls.any(haul => water[haul.string].string.owner == owner))
  }

  claim result.all_distinct(owner => owner)

  var owners = List<Owner>()
  for haul in hauls {
    owner = water[haul.string].string.owner
    if owner != skipper { owners.push_unique(owner) }
  }

  owners
}

// Returns the strings to name in a call to this owner: theirs that are in the plan, in its order.
pub fn strings_of(owner: Owner, water: [Laid], hauls: [Haul]) -> List<Size> {
  proved require every haul in hauls { haul.string < water.size }
  claim every string: Size {
    result.has(string)
      == (hauls.any(haul => haul.string == string) and water[string].string.owner == owner)
  }

  claim if hauls.all_distinct(haul => haul.string) { result.all_distinct(item => item) }

  hauls.map(haul => haul.string).filter(string => water[string].string.owner == owner)
}
