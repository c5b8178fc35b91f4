// Points and straight legs on the seabed. Whether two legs meet is decided in whole numbers, with
// no rounding and no tolerance, so a near miss can't become a crossing.
part proofs/geometry

// In meters. It's far more than any map needs, and keeps every cross product inside an Int.
pub const max_coordinate = 1_000_000_000

pub type Coordinate = Int where -max_coordinate <= it <= max_coordinate
pub data Point { x: Coordinate, y: Coordinate }

// The rope between two bends, with both of its ends. They may be the same point.
pub data Leg { from: Point, to: Point }

// The point that's `first / whole` of the way along one leg, and the one that's `second / whole` of
// the way along another.
pub spec data Parts { first: Int, second: Int, whole: Int }

pub spec fn is_same_point(a: Leg, b: Leg, parts: Parts) -> Bool {
  parts.whole > 0
    and 0 <= parts.first <= parts.whole
    and 0 <= parts.second <= parts.whole
    and a.from.x * parts.whole + (a.to.x - a.from.x) * parts.first
      == b.from.x * parts.whole + (b.to.x - b.from.x) * parts.second
    and a.from.y * parts.whole + (a.to.y - a.from.y) * parts.first
      == b.from.y * parts.whole + (b.to.y - b.from.y) * parts.second
}

// What it means to meet: some point, not always at a whole meter, is on both legs.
pub spec fn share_a_point(a: Leg, b: Leg) -> Bool {
  opaque
  any parts: Parts { is_same_point(a, b, parts) }
}

// The cross product of two legs' directions, which is 0 if they're parallel.
pub fn cross_product(a: Leg, b: Leg) -> Int {
  (a.to.x - a.from.x) * (b.to.y - b.from.y) - (a.to.y - a.from.y) * (b.to.x - b.from.x)
}

fn is_between(value: Int, one_end: Int, other_end: Int) -> Bool {
  min(one_end, other_end) <= value <= max(one_end, other_end)
}

pub fn Leg.has(self, point: Point) -> Bool {
  is_between(point.x, @from.x, @to.x)
    and is_between(point.y, @from.y, @to.y)
    and cross_product(self, Leg { from: @from, to: point }) == 0
}

// Whether two legs cross, touch or overlap.
pub fn Leg.meets(self, other: Leg) -> Bool {
  claim result == share_a_point(self, other)

  proof tests_are_exact(self, other)
  whole = cross_product(self, other)
  if whole == 0 {
    return @has(other.from) or @has(other.to) or other.has(@from) or other.has(@to)
  }

  // Extended forever, they'd cross at these parts of the whole way along each.
  gap = Leg { from: @from, to: other.from }
  is_between(cross_product(gap, other), 0, whole) and is_between(cross_product(gap, self), 0, whole)
}

// An upright rectangle, which rules out most pairs of lines without looking at their legs.
pub data Bounds { west: Int, east: Int, south: Int, north: Int }

pub fn Bounds.of(leg: Leg) -> Bounds {
  Bounds {
    west: min(leg.from.x, leg.to.x),
    east: max(leg.from.x, leg.to.x),
    south: min(leg.from.y, leg.to.y),
    north: max(leg.from.y, leg.to.y),
  }
}

pub fn Bounds.union(self, other: Bounds) -> Bounds {
  Bounds {
    west: min(@west, other.west),
    east: max(@east, other.east),
    south: min(@south, other.south),
    north: max(@north, other.north),
  }
}

pub fn Bounds.overlaps(self, other: Bounds) -> Bool {
  @west <= other.east and other.west <= @east and @south <= other.north and other.south <= @north
}
