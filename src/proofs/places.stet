// Why the point that `meeting_place` rounds is the one where the legs cross.
part of places

proof fn rounded_crossing_is_near(a: Leg, b: Leg, at: Point) {
  require share_a_point(a, b), cross_product(a, b) != 0
  require is_nearest(
    at.x,
    a.from.x,
    a.to.x,
    cross_product(Leg { from: a.from, to: b.from }, b),
    cross_product(a, b),
  )
  require is_nearest(
    at.y,
    a.from.y,
    a.to.y,
    cross_product(Leg { from: a.from, to: b.from }, b),
    cross_product(a, b),
  )
  claim meet_near(a, b, at)

  prove a.meets(b)

  gap = Leg { from: a.from, to: b.from }
  (first, second, whole) = (cross_product(gap, b), cross_product(gap, a), cross_product(a, b))
  if whole > 0 {
    witness(a, b, at, Parts { first, second, whole })
  } else {
    witness(a, b, at, Parts { first: -first, second: -second, whole: -whole })
  }
}

// Names the point that was rounded.
proof fn witness(a: Leg, b: Leg, at: Point, parts: Parts) {
  require is_same_point(a, b, parts)
  require is_nearest(at.x, a.from.x, a.to.x, parts.first, parts.whole)
  require is_nearest(at.y, a.from.y, a.to.y, parts.first, parts.whole)
  claim meet_near(a, b, at)
}

// Rounding never takes a point past either end of its leg.
proof fn nearest_is_between(meter: Int, from: Int, to: Int, share: Int, whole: Int) {
  require whole != 0, min(0, whole) <= share <= max(0, whole)
  require is_nearest(meter, from, to, share, whole)
  claim min(from, to) <= meter <= max(from, to)
}
