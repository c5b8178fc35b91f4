// A boat's whole trip: the orders for several strings as one list, pile by pile.
import ./hauling { has_no_repeats, is_selection, with_blockers }
import ./piles
import ./plans { Haul, Turn }
import ./seabed { Laid, is_tied_with, lies_on }

// Whether a haul names, once each, just the listed strings that it lies on and is tied with.
pub spec fn gives_reasons(water: [Laid], listed: [Size], haul: Haul) -> Bool {
  haul.is_about(water)
    and has_no_repeats(haul.lies_on)
    and has_no_repeats(haul.tied_with)
    and every other in 0..water.size {
      haul.lies_on.has(other) == (listed.has(other) and lies_on(water[haul.string], water[other]))
        and haul.tied_with.has(other)
          == (other != haul.string and is_tied_with(water[haul.string], water[other]))
    }
}

fn turn(water: [Laid], pile_of: [Size], string: Size) -> Turn {
  proved require string < water.size, pile_of.size == water.size

  Turn { pile: pile_of[string], set_at: water[string].set_at }
}

// Strings with the same turn stay in the order of the file.
fn in_turn(water: [Laid], listed: [Size], pile_of: [Size]) -> List<Size> {
  proved require is_selection(water, listed), pile_of.size == water.size
  claim is_selection(water, result) and is_permutation(result, listed)

  var order = copy listed
  order.sort_with((one, other) => {
    (ours, theirs) = (turn(water, pile_of, one), turn(water, pile_of, other))
    ours.is_before(theirs) or (ours == theirs and one < other)
  })

  order
}

fn hauls_in_turn(water: [Laid], listed: [Size], sure: Set<Size>, pile_of: [Size]) -> List<Haul> {
  proved require is_selection(water, listed), pile_of.size == water.size
  claim every haul in result { gives_reasons(water, listed, haul) }

  order = in_turn(water, listed, pile_of)
  steps = plans.step_numbers(order.map(string => turn(water, pile_of, string)))
  List.filled_by(order.size, i => Haul(water, order, order[i], steps[i], sure.has(order[i])))
}
