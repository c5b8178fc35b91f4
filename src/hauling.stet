// What has to come up before a requested string, and in what order.
import ./seabed { Laid, Layer, is_tied_with, layer, lies_on }

// Whether `upper` has to be dealt with before `lower` is lifted. Counting ties gives everything
// that may be in the way, and leaving them out gives what's sure to be.
spec fn blocks(upper: Laid, lower: Laid, counts_ties: Bool) -> Bool {
  lies_on(upper, lower) or (counts_ties and is_tied_with(upper, lower))
}

// Whether no other string lies on this one, or is tied with it.
pub spec fn is_free(water: [Laid], string: Size) -> Bool {
  string < water.size
    and every other, laid in water { other == string or not blocks(laid, water[string], true) }
}

// Whether `pile` has the requested string, and everything that blocks any of its strings.
spec fn is_complete(water: [Laid], requested: Size, counts_ties: Bool, pile: [Size]) -> Bool {
  pile.has(requested) and every lower in pile {
    lower < water.size and every upper in 0..water.size {
      if blocks(water[upper], water[lower], counts_ties) { pile.has(upper) }
    }
  }
}

// Whether no complete pile can do without this string.
spec fn is_needed(water: [Laid], requested: Size, counts_ties: Bool, string: Size) -> Bool {
  every pile: List<Size> {
    if is_complete(water, requested, counts_ties, pile) { pile.has(string) }
  }
}

// Whether this string was asked for, or blocks another in the pile.
spec fn has_reason(
  water: [Laid],
  requested: Size,
  counts_ties: Bool,
  pile: [Size],
  string: Size,
) -> Bool {
  string == requested or any lower in pile {
    string < water.size
      and lower < water.size
      and lower != string
      and blocks(water[string], water[lower], counts_ties)
  }
}

pub spec fn has_no_repeats(pile: [Size]) -> Bool {
  every i in 0..pile.size {
    every j in 0..i { pile[j] != pile[i] }
  }
}

// Returns the requested string, then what blocks it, then what blocks those, and so on.
fn pile_on(water: [Laid], requested: Size, counts_ties: Bool) -> List<Size> {
  require requested < water.size
  claim terminates
  claim result.size > 0 and result[0] == requested and has_no_repeats(result)
  claim is_complete(water, requested, counts_ties, result)
  claim every string in result { is_needed(water, requested, counts_ties, string) }
  claim every string in result { water[string].set_at >= water[requested].set_at }
  claim every string in result { has_reason(water, requested, counts_ties, result, string) }

  var pile: List<Size> = [requested], is_in_pile = List.filled(water.size, false), done = 0
  is_in_pile[requested] = true
  while done < pile.size {
    invariant 0 <= done <= pile.size
      and is_found_so_far(water, requested, counts_ties, pile, is_in_pile)

    decreases water.size - done

    // Whatever blocks one of the first `done` strings has been found.
    invariant every i in 0..done {
      every upper in 0..water.size {
        if blocks(water[upper], water[pile[i]], counts_ties) { is_in_pile[upper] }
      }
    }

    proof pigeonhole_in_range(pile, string => string, 0, water.size)
    lower = pile[done]
    for upper in 0..water.size {
      invariant done < pile.size
        and pile[done] == lower
        and is_found_so_far(water, requested, counts_ties, pile, is_in_pile)

      if is_in_pile[upper] { continue }
      how = layer(water[upper], water[lower]) else continue
      if how == :on_top or counts_ties {
        pile.push(upper)
        is_in_pile[upper] = true
      }
    }

    done += 1
  }

  pile
}

spec fn is_found_so_far(
  water: [Laid],
  requested: Size,
  counts_ties: Bool,
  pile: [Size],
  is_in_pile: [Bool],
) -> Bool {
  requested < water.size
    and pile.size > 0
    and pile[0] == requested
    and has_no_repeats(pile)
    and is_in_pile.size == water.size
    and (every string in 0..water.size { is_in_pile[string] == pile.has(string) })
    and every string in pile {
      string < water.size
        and water[string].set_at >= water[requested].set_at
        and is_needed(water, requested, counts_ties, string)
        and has_reason(water, requested, counts_ties, pile, string)
    }
}

// Returns the strings to haul, ending with the requested one.
pub fn order(water: [Laid], requested: Size) -> List<Size> {
  require requested < water.size
  claim terminates
  claim never panics
  claim result.last() == requested and has_no_repeats(result)
  claim is_complete(water, requested, true, result)
  claim every string in result { is_needed(water, requested, true, string) }
  claim every string in result { has_reason(water, requested, true, result, string) }
  claim every i in 0..result.size {
    every j in 0..i { water[result[j]].set_at >= water[result[i]].set_at }
  }

  claim is_free(water, requested) == every string in result { string == requested }

  // The harm: nothing is hauled while a string that lies on it is still down.
  claim every i, lower in result {
    every upper in 0..water.size {
      if lies_on(water[upper], water[lower]) { result[..i].has(upper) }
    }
  }

  pile = pile_on(water, requested, counts_ties: true)
  prove if is_free(water, requested) { is_complete(water, requested, true, [requested]) }
  var strings = copy pile[1..]
  strings.sort_with((one, other) => water[one].set_at > water[other].set_at)
  strings.push(requested)
  strings
}

// Returns those of the order's strings that have to come up however the ties turn out.
pub fn surely_needed(water: [Laid], requested: Size) -> List<Size> {
  require requested < water.size
  claim terminates
  claim never panics
  claim is_complete(water, requested, false, result)
  claim every string in result { is_needed(water, requested, false, string) }

  pile_on(water, requested, counts_ties: false)
}
