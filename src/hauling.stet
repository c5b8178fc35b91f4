// What has to come up before a requested string, and in what order.
import ./seabed { Laid, Layer, is_tied_with, layer, lies_on }

// Whether `upper` has to be dealt with before `lower` is lifted. Counting ties gives everything
// that may be in the way, and leaving them out gives what's sure to be.
spec fn blocks(upper: Laid, lower: Laid, counts_ties: Bool) -> Bool {
  lies_on(upper, lower) or (counts_ties and is_tied_with(upper, lower))
}

// Whether no other string lies on this one, or is tied with it.
pub spec fn is_free(water: [Laid], string: Size) -> Bool {
  string < water.size
    and every other, laid in water { other == string or not blocks(laid, water[string], true) }
}

// Whether `list` has the requested string, and everything that blocks any of its strings.
pub spec fn is_complete(water: [Laid], requested: Size, counts_ties: Bool, list: [Size]) -> Bool {
  list.has(requested) and every lower in list {
    lower < water.size and every upper in 0..water.size {
      if blocks(water[upper], water[lower], counts_ties) { list.has(upper) }
    }
  }
}

// Whether no complete list can do without this string.
pub spec fn is_needed(water: [Laid], requested: Size, counts_ties: Bool, string: Size) -> Bool {
  every list: List<Size> {
    if is_complete(water, requested, counts_ties, list) { list.has(string) }
  }
}

spec fn is_needed_for_any(
  water: [Laid],
  requested: [Size],
  counts_ties: Bool,
  string: Size,
) -> Bool {
  any wanted in requested {
    wanted < water.size
      and string < water.size
      and water[string].set_at >= water[wanted].set_at
      and is_needed(water, wanted, counts_ties, string)
  }
}

// Whether this string was asked for, or blocks another in the list.
spec fn has_reason(
  water: [Laid],
  requested: [Size],
  counts_ties: Bool,
  list: [Size],
  string: Size,
) -> Bool {
  requested.has(string) or any lower in list {
    string < water.size
      and lower < water.size
      and lower != string
      and blocks(water[string], water[lower], counts_ties)
  }
}

// Whether these are some of the strings in the water, once each.
pub spec fn is_selection(water: [Laid], strings: [Size]) -> Bool {
  strings.all_distinct(item => item) and every string in strings { string < water.size }
}

// Returns the requested strings, then what blocks them, then what blocks those, and so on.
pub fn with_blockers(water: [Laid], requested: [Size], counts_ties: Bool) -> List<Size> {
  proved require is_selection(water, requested)
  claim terminates
  claim requested.is_prefix_of(result) and is_selection(water, result)
  claim every wanted in requested { is_complete(water, wanted, counts_ties, result) }
  claim every string in result { is_needed_for_any(water, requested, counts_ties, string) }
  claim every string in result { has_reason(water, requested, counts_ties, result, string) }

  var list: List<Size> = copy requested, is_listed = List.filled(water.size, false), done = 0
  for string in requested { is_listed[string] = true }
  while done < list.size {
    invariant 0 <= done <= list.size
      and is_found_so_far(water, requested, counts_ties, list, is_listed)

    decreases water.size - done

    // Whatever blocks one of the first `done` strings has been found.
    invariant every i in 0..done {
      every upper in 0..water.size {
        if blocks(water[upper], water[list[i]], counts_ties) { is_listed[upper] }
      }
    }

    proof pigeonhole_in_range(list, string => string, 0, water.size)
    lower = list[done]
    for upper in 0..water.size {
      invariant done < list.size
        and list[done] == lower
        and is_found_so_far(water, requested, counts_ties, list, is_listed)

      if is_listed[upper] { continue }
      how = layer(water[upper], water[lower]) else continue
      if how == :on_top or counts_ties {
        list.push(upper)
        is_listed[upper] = true
      }
    }

    done += 1
  }

  list
}

spec fn is_found_so_far(
  water: [Laid],
  requested: [Size],
  counts_ties: Bool,
  list: [Size],
  is_listed: [Bool],
) -> Bool {
  requested.is_prefix_of(list)
    and list.all_distinct(item => item)
    and is_listed.size == water.size
    and (every string in 0..water.size { is_listed[string] == list.has(string) })
    and every string in list {
      string < water.size
        and is_needed_for_any(water, requested, counts_ties, string)
        and has_reason(water, requested, counts_ties, list, string)
    }
}

// Returns the strings to haul, ending with the requested one.
pub fn order(water: [Laid], requested: Size) -> List<Size> {
  proved require requested < water.size
  claim terminates
  claim never panics
  claim result.last() == requested and result.all_distinct(item => item)
  claim is_complete(water, requested, true, result)
  claim every string in result { is_needed(water, requested, true, string) }
  claim every string in result { has_reason(water, [requested], true, result, string) }
  claim every i in 0..result.size {
    every j in 0..i { water[result[j]].set_at >= water[result[i]].set_at }
  }

  claim is_free(water, requested) == every string in result { string == requested }

  // The harm: nothing is hauled while a string that lies on it is still down.
  claim every i, lower in result {
    every upper in 0..water.size {
      if lies_on(water[upper], water[lower]) { result[..i].has(upper) }
    }
  }

  list = with_blockers(water, [requested], counts_ties: true)
  prove if is_free(water, requested) { is_complete(water, requested, true, [requested]) }
  var strings = copy list[1..]
  strings.sort_with((one, other) => water[one].set_at > water[other].set_at)
  strings.push(requested)
  strings
}

// Returns those of the order's strings that have to come up however the ties turn out.
pub fn surely_needed(water: [Laid], requested: Size) -> List<Size> {
  proved require requested < water.size
  claim terminates
  claim never panics
  claim is_complete(water, requested, false, result)
  claim every string in result { is_needed(water, requested, false, string) }

  with_blockers(water, [requested], counts_ties: false)
}

// One search for several strings finds just what their orders list between them.
pub proof fn merges_the_orders(water: [Laid], requested: [Size], string: Size) {
  require is_selection(water, requested)
  require every wanted in requested {
    order(water, wanted) returns _ and surely_needed(water, wanted) returns _
  }

  claim with_blockers(water, requested, true).has(string)
    == any wanted in requested { order(water, wanted).has(string) }
  claim with_blockers(water, requested, false).has(string)
    == any wanted in requested { surely_needed(water, wanted).has(string) }
}
