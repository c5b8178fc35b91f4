// The rules for --leave: which strings can stay on the bottom to soak while others are hauled.
import ./fisheries { Fishery, Refusal, is_among, is_named }
import ./hauling { is_selection, with_blockers }
import ./seabed { Laid, names_of }

// Returns the strings to leave, in the order of the file.
pub fn find_left(fishery: Fishery, requested_or_left: [Size], names: [Text]) -> List<Size> {
  proved require is_selection(fishery.water, requested_or_left)
  claim succeeds == every name in names {
    any string in requested_or_left { is_named(fishery.water[string], name) }
  }

  claim if succeeds {
    is_selection(fishery.water, result)
      and result.is_sorted()
      and every string in 0..fishery.water.size {
        result.has(string) == is_among(fishery.water, string, names)
      }
  }

  var left = List<Size>()
  for name in names {
    invariant is_selection(fishery.water, left)

    string = fishery.find_in_water(name)
    prove every other, laid in fishery.water { is_named(laid, name) == (other == string) }
    if not requested_or_left.has(string) {
      listed_name = fishery.water[string].string.name
      fail Refusal { message: "\"{listed_name}\" can't be left, as this trip doesn't request it" }
    }

    left.push_unique(string)
  }

  left.sorted()
}

// Returns the strings that are still requested. If a left one is in their way, the boat would have
// to lift either it or a string from under it, so there's no trip.
pub fn without_left(water: [Laid], requested_or_left: [Size], left: [Size]) -> List<Size> {
  proved require is_selection(water, requested_or_left), is_selection(water, left)

  spec rest = requested_or_left.filter(string => not left.has(string))
  claim if succeeds { result == rest and is_selection(water, result) }
  claim succeeds
    == (rest.size > 0 and every string in left { not with_blockers(water, rest, true).has(string) })

  requested = requested_or_left.filter(string => not left.has(string))
  if requested.is_empty() {
    fail Refusal { message: "every string is left to soak, so nothing remains to request" }
  }

  if first_in_the_way(water, left, requested) is some(string) {
    fail Refusal { message: why_not_left(water, string, requested) }
  }

  requested
}

// Returns the first of the left strings that has to come up for the requested ones, or may have to.
fn first_in_the_way(water: [Laid], left: [Size], requested: [Size]) -> Size? {
  proved require is_selection(water, requested)
  claim result == left.first_where(string => with_blockers(water, requested, true).has(string))

  if left.is_empty() { return none }  // This saves most trips a search.
  listed = Set.of(with_blockers(water, requested, counts_ties: true))
  left.first_where(string => listed.has(string))
}

// The refusal for a left string that's in the way. It names the strings to leave along with it.
fn why_not_left(water: [Laid], left: Size, requested: [Size]) -> Text {
  proved require left < water.size, is_selection(water, requested)

  sure = held_down(water, left, requested, counts_ties: false)
  unsure =
    held_down(water, left, requested, counts_ties: true).filter(string => not sure.has(string))

  var reasons = List<Text>()
  if not sure.is_empty() { reasons.push("must come up before {names_of(water, sure)}") }
  if not unsure.is_empty() {
    reasons.push(
      "may have to come up before {names_of(water, unsure)} (a tie makes that UNCERTAIN)"
    )
  }

  "\"{water[left].string.name}\" can't be left, as it {reasons.join(", and ")}"
}

// Returns the requested strings that `upper` is in the way of, directly or through other strings.
fn held_down(water: [Laid], upper: Size, requested: [Size], counts_ties: Bool) -> List<Size> {
  proved require upper < water.size

  under = Set.of(with_blockers(upside_down(water), [upper], counts_ties))
  requested.filter(string => under.has(string))
}

// With time reversed, a search for what lies on a string finds what lies under it.
fn upside_down(water: [Laid]) -> List<Laid> {
  water.map(laid => Laid { ..laid, set_at: Moment.epoch() - (laid.set_at - Moment.epoch()) })
}
