// Whether strings can be left on the bottom to soak while others are hauled.
import ./hauling { is_selection, with_blockers }
import ./seabed { Laid }

// Returns the first of the left strings that has to come up for the requested ones, or may have to.
pub fn first_in_the_way(water: [Laid], left: [Size], requested: [Size]) -> Size? {
  proved require is_selection(water, requested)
  claim result == left.first_where(string => with_blockers(water, requested, true).has(string))

  if left.is_empty() { return none }  // This saves most trips a search.
  listed = Set.of(with_blockers(water, requested, counts_ties: true))
  left.first_where(string => listed.has(string))
}

// Returns the requested strings that `upper` is in the way of, directly or through other strings.
pub fn held_down(water: [Laid], upper: Size, requested: [Size], counts_ties: Bool) -> List<Size> {
  proved require upper < water.size

  under = Set.of(with_blockers(upside_down(water), [upper], counts_ties))
  requested.filter(string => under.has(string))
}

// With time reversed, a search for what lies on a string finds what lies under it.
fn upside_down(water: [Laid]) -> List<Laid> {
  water.map(laid => Laid { ..laid, set_at: Moment.epoch() - (laid.set_at - Moment.epoch()) })
}
