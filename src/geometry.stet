// Points and straight legs on the seabed. Whether two legs meet is decided in whole numbers, with
// no rounding and no tolerance, so a near miss can't become a crossing.

// In meters. It's far more than any map needs, and keeps every cross product inside an Int.
pub const max_coordinate = 1_000_000_000

pub type Coordinate = Int where -max_coordinate <= it <= max_coordinate
pub data Point { x: Coordinate, y: Coordinate }

// The rope between two bends, with both of its ends. They may be the same point.
pub data Leg { from: Point, to: Point }

// The cross product of two legs' directions, which is 0 if they're parallel.
pub fn cross(a: Leg, b: Leg) -> Int {
  (a.to.x - a.from.x) * (b.to.y - b.from.y) - (a.to.y - a.from.y) * (b.to.x - b.from.x)
}

fn is_between(value: Int, one_end: Int, other_end: Int) -> Bool {
  min(one_end, other_end) <= value <= max(one_end, other_end)
}

pub fn Leg.has(self, point: Point) -> Bool {
  is_between(point.x, @from.x, @to.x)
    and is_between(point.y, @from.y, @to.y)
    and cross(self, Leg { from: @from, to: point }) == 0
}

// Whether two legs cross, touch or overlap.
pub fn Leg.meets(self, other: Leg) -> Bool {
  whole = cross(self, other)
  if whole == 0 {
    return @has(other.from) or @has(other.to) or other.has(@from) or other.has(@to)
  }

  // Extended forever, they'd cross at these parts of the whole way along each.
  gap = Leg { from: @from, to: other.from }
  is_between(cross(gap, other), 0, whole) and is_between(cross(gap, self), 0, whole)
}
