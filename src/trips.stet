// A boat's whole trip: the orders for several strings as one list, pile by pile.
import ./hauling { has_no_repeats, is_selection, with_blockers }
import ./piles
import ./plans { Haul, Turn }
import ./seabed { Laid, is_tied_with, lies_on }

// One string of a trip. It goes back after the step `back_after`, or at once if that's none.
pub data Stop { pile: Size, haul: Haul, back_after: Int? }

// Whether a haul names, once each, just the listed strings that it lies on and is tied with.
pub spec fn gives_reasons(water: [Laid], listed: [Size], haul: Haul) -> Bool {
  haul.is_about(water)
    and has_no_repeats(haul.lies_on)
    and has_no_repeats(haul.tied_with)
    and every other in 0..water.size {
      haul.lies_on.has(other) == (listed.has(other) and lies_on(water[haul.string], water[other]))
        and haul.tied_with.has(other)
          == (other != haul.string and is_tied_with(water[haul.string], water[other]))
    }
}

pub fn plan(water: [Laid], requested: [Size]) -> List<Stop> {
  proved require is_selection(water, requested)

  spec needed = with_blockers(water, requested, true)
  claim every stop in result { gives_reasons(water, needed, stop.haul) }

  listed = with_blockers(water, requested, counts_ties: true)
  sure = Set.of(with_blockers(water, requested, counts_ties: false))
  pile_of = piles.numbers(water, listed)
  hauls = hauls_in_turn(water, listed, sure, pile_of)
  step_of = steps_by_string(hauls, water.size)
  hauls.map(haul => Stop {
    pile: pile_of[haul.string],
    haul,
    back_after: back_after(haul, step_of),
  })
}

fn turn(water: [Laid], pile_of: [Size], string: Size) -> Turn {
  proved require string < water.size, pile_of.size == water.size

  Turn { pile: pile_of[string], set_at: water[string].set_at }
}

// Strings with the same turn stay in the order of the file.
fn in_turn(water: [Laid], listed: [Size], pile_of: [Size]) -> List<Size> {
  proved require is_selection(water, listed), pile_of.size == water.size
  claim is_selection(water, result) and is_permutation(result, listed)

  var order = copy listed
  order.sort_with((one, other) => {
    (ours, theirs) = (turn(water, pile_of, one), turn(water, pile_of, other))
    ours.is_before(theirs) or (ours == theirs and one < other)
  })

  order
}

fn hauls_in_turn(water: [Laid], listed: [Size], sure: Set<Size>, pile_of: [Size]) -> List<Haul> {
  proved require is_selection(water, listed), pile_of.size == water.size
  claim every haul in result { gives_reasons(water, listed, haul) }

  order = in_turn(water, listed, pile_of)
  steps = plans.step_numbers(order.map(string => turn(water, pile_of, string)))
  List.filled_by(order.size, i => {
    string = order[i]
    pile = order.filter(other => pile_of[other] == pile_of[string])
    Haul(water, pile, string, steps[i], sure.has(string))
  })
}

fn steps_by_string(hauls: [Haul], string_count: Size) -> List<Int> {
  proved require every haul in hauls { haul.string < string_count }

  var steps = List<Int>.filled(string_count, 0)
  for haul in hauls { steps[haul.string] = haul.step }
  steps
}

// A string that went back any sooner would lie on one that has yet to come up.
fn back_after(haul: Haul, step_of: [Int]) -> Int? {
  proved require every other in haul.lies_on + haul.tied_with { other < step_of.size }

  (haul.lies_on + haul.tied_with).map(other => step_of[other]).max()
}

// Returns the most, at any step, of that step's strings and those still waiting to go back.
pub fn most_out(stops: [Stop]) -> Int {
  var most = 0
  for now in stops {
    out = stops.count(
      stop => stop.haul.step <= now.haul.step <= (stop.back_after else stop.haul.step)
    )
    most = max(most, out)
  }

  most
}
