// Why the arithmetic in `Leg.meets` finds a shared point exactly when there is one.
part of geometry

// Names the point that two legs share.
proof fn witness(a: Leg, b: Leg, parts: Parts) {
  require is_same_point(a, b, parts)
  claim share_a_point(a, b) and share_a_point(b, a)
  prove is_same_point(b, a, Parts { first: parts.second, second: parts.first, whole: parts.whole })
}

// Legs that aren't parallel: Cramer's rule gives the only candidate.
proof fn slanted_legs(a: Leg, b: Leg) {
  require cross_product(a, b) != 0
  claim share_a_point(a, b)
    == (is_between(cross_product(Leg { from: a.from, to: b.from }, b), 0, cross_product(a, b))
      and is_between(cross_product(Leg { from: a.from, to: b.from }, a), 0, cross_product(a, b)))

  gap = Leg { from: a.from, to: b.from }
  whole = cross_product(a, b)
  first = cross_product(gap, b)
  second = cross_product(gap, a)
  if is_between(first, 0, whole) and is_between(second, 0, whole) {
    if whole > 0 {
      witness(a, b, Parts { first, second, whole })
    } else {
      witness(a, b, Parts { first: -first, second: -second, whole: -whole })
    }
  } else {
    prove every parts: Parts { not is_same_point(a, b, parts) } by {
      if is_same_point(a, b, parts) {
        prove first * parts.whole == whole * parts.first
        prove second * parts.whole == whole * parts.second
        scaled_between(first, whole, parts.first, parts.whole)
        scaled_between(second, whole, parts.second, parts.whole)
      }
    }
  }
}

// A share of `end` is between 0 and `end`.
proof fn scaled_between(value: Int, end: Int, share: Int, whole: Int) {
  require whole > 0, 0 <= share <= whole, value * whole == end * share
  claim min(0, end) <= value <= max(0, end)
}

// An end of `b` that passes `a.has` is a shared point.
proof fn end_on_leg(a: Leg, b: Leg) {
  require a.has(b.from) or a.has(b.to)
  claim share_a_point(a, b) and share_a_point(b, a)

  end = if a.has(b.from) { b.from } else { b.to }
  whole = if a.from.x != a.to.x {
    (a.to.x - a.from.x).abs()
  } else {
    max((a.to.y - a.from.y).abs(), 1)
  }

  first = if a.from.x != a.to.x { (end.x - a.from.x).abs() } else { (end.y - a.from.y).abs() }

  // The same share of the leg reaches the end along both axes.
  prove (a.to.x - a.from.x) * first == (end.x - a.from.x) * whole
  prove (a.to.y - a.from.y) * first == (end.y - a.from.y) * whole
  witness(a, b, Parts { first, second: if a.has(b.from) { 0 } else { whole }, whole })
}

// Parallel legs that share a point are in line, so one has an end on the other.
proof fn parallel_legs(a: Leg, b: Leg, parts: Parts) {
  require cross_product(a, b) == 0, is_same_point(a, b, parts)
  claim a.has(b.from) or a.has(b.to) or b.has(a.from) or b.has(a.to)

  // Each leg's ends are in line with the other leg.
  prove cross_product(a, Leg { from: a.from, to: b.from }) == 0
    and cross_product(a, Leg { from: a.from, to: b.to }) == 0
    and cross_product(b, Leg { from: b.from, to: a.from }) == 0
    and cross_product(b, Leg { from: b.from, to: a.to }) == 0

  // The shared point is within both legs on each axis.
  ranges_overlap(a.from.x, a.to.x, b.from.x, b.to.x, parts)
  ranges_overlap(a.from.y, a.to.y, b.from.y, b.to.y, parts)

  // Their ranges of x overlap, so one has an end in the other's range.
  if a.from.x != a.to.x {
    x_decides(a, b.from)
    x_decides(a, b.to)
  }

  // Likewise the other way around.
  if b.from.x != b.to.x {
    x_decides(b, a.from)
    x_decides(b, a.to)
  }
}

// For a point in line with a leg that isn't upright, it's enough to compare x.
proof fn x_decides(leg: Leg, point: Point) {
  require leg.from.x != leg.to.x, cross_product(leg, Leg { from: leg.from, to: point }) == 0
  claim if is_between(point.x, leg.from.x, leg.to.x) { leg.has(point) }
}

// Legs that share a point overlap along each axis.
proof fn ranges_overlap(a_from: Int, a_to: Int, b_from: Int, b_to: Int, parts: Parts) {
  require parts.whole > 0, 0 <= parts.first <= parts.whole, 0 <= parts.second <= parts.whole
  require a_from * parts.whole + (a_to - a_from) * parts.first
    == b_from * parts.whole + (b_to - b_from) * parts.second
  claim min(a_from, a_to) <= max(b_from, b_to) and min(b_from, b_to) <= max(a_from, a_to)
}

proof fn tests_are_exact(a: Leg, b: Leg) {
  claim share_a_point(a, b)
    == if cross_product(a, b) == 0 {
      a.has(b.from) or a.has(b.to) or b.has(a.from) or b.has(a.to)
    } else {
      is_between(cross_product(Leg { from: a.from, to: b.from }, b), 0, cross_product(a, b))
        and is_between(cross_product(Leg { from: a.from, to: b.from }, a), 0, cross_product(a, b))
    }

  if cross_product(a, b) != 0 {
    slanted_legs(a, b)
  } else if a.has(b.from) or a.has(b.to) {
    end_on_leg(a, b)
  } else if b.has(a.from) or b.has(a.to) {
    // The mirror of the case above.
    end_on_leg(b, a)
  } else {
    prove every parts: Parts { not is_same_point(a, b, parts) } by {
      if is_same_point(a, b, parts) { parallel_legs(a, b, parts) }
    }
  }
}

// Legs can only share a point if the rectangles around them overlap.
pub proof fn sharing_legs_are_close(a: Leg, b: Leg) {
  claim if share_a_point(a, b) { Bounds.of(a).overlaps(Bounds.of(b)) }

  prove every parts: Parts {
    if is_same_point(a, b, parts) { Bounds.of(a).overlaps(Bounds.of(b)) }
  } by {
    ranges_overlap(a.from.x, a.to.x, b.from.x, b.to.x, parts)
    ranges_overlap(a.from.y, a.to.y, b.from.y, b.to.y, parts)
  }
}

pub proof fn sharing_is_mutual(a: Leg, b: Leg) {
  claim if share_a_point(a, b) { share_a_point(b, a) }

  prove every parts: Parts {
    if is_same_point(a, b, parts) { share_a_point(b, a) }
  } by {
    witness(a, b, parts)
  }
}

// `has` is true of exactly the points on a leg.
pub proof fn has_is_exact(leg: Leg, point: Point) {
  claim leg.has(point) == share_a_point(leg, Leg { from: point, to: point })

  tests_are_exact(leg, Leg { from: point, to: point })
}
