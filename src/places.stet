// Where two lines meet, for people to read. Nothing is decided from these, so they may be rounded.
part proofs/places

import ./geometry { Coordinate, Leg, Parts, Point, cross_product, is_same_point, share_a_point }
import ./lines { Line, lines_cross }

// A point is rounded to the nearest meter. An overlap's ends are bends, so they're exact.
pub type Place = point(Point) | overlap(Leg)

Place is Shown {
  fn text(self) -> Text {
    match self {
      :point(at) => "crosses at ({at.x} {at.y})"
      :overlap(leg) => "overlaps ({leg.from.x} {leg.from.y}) to ({leg.to.x} {leg.to.y})"
    }
  }
}

// Whether `meter` is a nearest one to the position that's `share / whole` of the way along.
spec fn is_nearest(meter: Int, from: Int, to: Int, share: Int, whole: Int) -> Bool {
  2 * ((meter - from) * whole - (to - from) * share).abs() <= whole.abs()
}

// Whether some point on both legs has `at` as its nearest meter, east and north.
spec fn meet_near(a: Leg, b: Leg, at: Point) -> Bool {
  opaque
  any parts: Parts {
    is_same_point(a, b, parts)
      and is_nearest(at.x, a.from.x, a.to.x, parts.first, parts.whole)
      and is_nearest(at.y, a.from.y, a.to.y, parts.first, parts.whole)
  }
}

spec fn is_on_both(a: Leg, b: Leg, point: Point) -> Bool {
  share_a_point(a, Leg { from: point, to: point })
    and share_a_point(b, Leg { from: point, to: point })
}

spec fn Place.is_true_of(self, a: Leg, b: Leg) -> Bool {
  opaque
  match self {
    :point(at) => is_on_both(a, b, at) or meet_near(a, b, at)
    :overlap(leg) => leg.from != leg.to and is_on_both(a, b, leg.from) and is_on_both(a, b, leg.to)
  }
}

spec fn Place.is_shared_by(self, line: Line, other: Line) -> Bool {
  any ours in line.legs {
    any theirs in other.legs { @is_true_of(ours, theirs) }
  }
}

// Lists each place once, leg by leg along `line`, leaving out points that round onto an overlap.
pub fn between(line: Line, other: Line) -> List<Place> {
  claim every place in result { place.is_shared_by(line, other) }
  claim result.is_empty() == not lines_cross(line, other)
  claim result.all_distinct(place => place)

  found = meetings(line, other)
  overlaps = found.filter(place => place is :overlap(_))
  found.filter(
    place => not (place is :point(at)
      and overlaps.any(stretch => stretch is :overlap(leg) and leg.has(at)))
  )
}

fn meetings(line: Line, other: Line) -> List<Place> {
  claim every place in result { place.is_shared_by(line, other) }
  claim result.is_empty() == not lines_cross(line, other)
  claim result.all_distinct(place => place)

  var places = Set<Place>()
  for i, ours in line.legs {
    invariant (places.size > 0) == any done in line.legs[..i] {
      any leg in other.legs { share_a_point(done, leg) }
    }

    for j, theirs in other.legs {
      invariant every place in places { place.is_shared_by(line, other) }
      invariant (places.size > 0)
        == ((any done in line.legs[..i] {
          any leg in other.legs { share_a_point(done, leg) }
        }) or any done in other.legs[..j] { share_a_point(ours, done) })

      if ours.meets(theirs) { places.add(meeting_place(ours, theirs)) }
    }
  }

  places.keys()
}

fn meeting_place(a: Leg, b: Leg) -> Place {
  proved require share_a_point(a, b)
  claim result.is_true_of(a, b)

  prove a.meets(b)
  whole = cross_product(a, b)
  if whole != 0 {
    share = cross_product(Leg { from: a.from, to: b.from }, b)
    at = Point {
      x: part_way(a.from.x, a.to.x, share, whole),
      y: part_way(a.from.y, a.to.y, share, whole),
    }

    proof rounded_crossing_is_near(a, b, at)
    return :point(at)
  }

  ends = [a.from, a.to, b.from, b.to]
    .filter(end => a.has(end) and b.has(end))
    .sorted_by(end => (end.x, end.y))
  (some(from), some(to)) =
    (ends.first(), ends.last()) else panic("parallel legs that meet share an end")

  // Both ends passed `has` for both legs, so they're on both.
  prove is_on_both(a, b, from) and is_on_both(a, b, to) by {
    // This is the same step for each end and each leg.
    geometry.has_is_exact(a, from)
    geometry.has_is_exact(a, to)
    geometry.has_is_exact(b, from)
    geometry.has_is_exact(b, to)
  }

  if from == to { :point(from) } else { :overlap(Leg { from, to }) }
}

// Rounds the position, and not the distance along the leg, so every leg through a point agrees.
fn part_way(from: Coordinate, to: Coordinate, share: Int, whole: Int) -> Coordinate {
  proved require whole != 0, min(0, whole) <= share <= max(0, whole)
  claim is_nearest(result, from, to, share, whole)

  scaled = i128(from) * whole + i128(to - from) * share
  meter = scaled.div_round(whole, :half_even) else panic("the legs aren't parallel")
  proof nearest_is_between(meter, from, to, share, whole)
  Int(meter)
}
