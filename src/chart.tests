// The tests' own geometry, which calls none of the program's and uses other formulas.

pub type Spot = (Int, Int)

fn side(a: Spot, b: Spot, c: Spot) -> Int {
  ((b.0 - a.0) * (c.1 - a.1) - (b.1 - a.1) * (c.0 - a.0)).sign()
}

fn is_on(a: Spot, b: Spot, c: Spot) -> Bool {
  side(a, b, c) == 0 and (a.0 - c.0) * (b.0 - c.0) + (a.1 - c.1) * (b.1 - c.1) <= 0
}

pub fn legs_meet(a: Spot, b: Spot, c: Spot, d: Spot) -> Bool {
  (side(a, b, c) * side(a, b, d) < 0 and side(c, d, a) * side(c, d, b) < 0)
    or is_on(a, b, c)
    or is_on(a, b, d)
    or is_on(c, d, a)
    or is_on(c, d, b)
}

// The point at (x / scale, y / scale). `scale` is positive.
data Exact { x: i128, y: i128, scale: i128 }

// What two lines have in common: single points, and the ends of stretches.
data Shared { points: List<Exact> = [], stretches: List<(Spot, Spot)> = [] }

fn shared_by(one: [Spot], other: [Spot]) -> Shared {
  var found = Shared {}
  for i in 1..one.size {
    for j in 1..other.size {
      (a, b, c, d) = (one[i - 1], one[i], other[j - 1], other[j])
      if not legs_meet(a, b, c, d) { continue }
      ends = Set.of([a, b, c, d].filter(end => is_on(a, b, end) and is_on(c, d, end)))
      match ends.keys().sorted() {
        [] => found.points.push(intersection(a, b, c, d))
        [(x, y)] => found.points.push(Exact { x, y, scale: 1 })
        [from, to] => found.stretches.push_unique((from, to))
        else => panic("a stretch has two ends")
      }
    }
  }

  found
}

// Solves the equations of the two lines.
fn intersection(a: Spot, b: Spot, c: Spot, d: Spot) -> Exact {
  ab = i128(a.0) * b.1 - i128(a.1) * b.0
  cd = i128(c.0) * d.1 - i128(c.1) * d.0
  x = ab * (c.0 - d.0) - cd * (a.0 - b.0)
  y = ab * (c.1 - d.1) - cd * (a.1 - b.1)
  scale = i128(a.0 - b.0) * (c.1 - d.1) - i128(a.1 - b.1) * (c.0 - d.0)
  if scale > 0 { Exact { x, y, scale } } else { Exact { x: -x, y: -y, scale: -scale } }
}

// Halfway between two meters, either will do.
fn Exact.nearest_spots(self) -> List<Spot> {
  nearest(@x, @scale).flat_map(x => nearest(@y, @scale).map(y => (x, y)))
}

fn nearest(value: i128, scale: i128) -> List<Int> {
  about = Int(value / scale)
  [about - 1, about, about + 1].filter(meter => -scale <= 2 * (scale * meter - value) <= scale)
}

fn read_spot(text: Str) -> Spot {
  [some(x), some(y)] = text.trim_prefix("(").trim_suffix(")").words().map(word => word.to_int())
    else panic("{text} isn't a spot")
  (x, y)
}

// Checks what a report says, in its "Where" column, of two lines.
pub fn expect_places(printed: Str, one: [Spot], other: [Spot]) {
  var points = List<Spot>(), overlaps = List<(Spot, Spot)>()
  for place in printed.split_text(", ").filter(place => not place.is_empty()) {
    if place.strip_prefix("crosses at ") is some(spot) {
      points.push(read_spot(spot))
    } else if place.strip_prefix("overlaps ")?.cut_text(" to ") is some((from, some(to))) {
      overlaps.push((read_spot(from), read_spot(to)))
    } else {
      panic("{place} isn't a place")
    }
  }

  truth = shared_by(one, other)
  expect overlaps.sorted() == truth.stretches.sorted()

  // Each point that's printed is on both lines, to the nearest meter, and isn't a repeat.
  for spot in points {
    expect truth.points.any(point => point.nearest_spots().has(spot))
    expect points.count(again => again == spot) == 1
    expect not overlaps.any(((from, to)) => is_on(from, to, spot))
  }

  // No meeting is left out.
  for point in truth.points {
    expect point.nearest_spots().any(spot => {
      points.has(spot) or overlaps.any(((from, to)) => is_on(from, to, spot))
    })
  }
}
