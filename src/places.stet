// Where two lines meet, for people to read. Nothing is decided from these, so they may be rounded.
import ./geometry { Bounds, Leg, Point, cross }
import ./lines { Line }

// A point is rounded to the nearest meter. An overlap's ends are bends, so they're exact.
pub type Place = point(Point) | overlap(Leg)

Place is Shown {
  fn text(self) -> Text {
    match self {
      :point(at) => "crosses at ({at.x} {at.y})"
      :overlap(leg) => "overlaps ({leg.from.x} {leg.from.y}) to ({leg.to.x} {leg.to.y})"
    }
  }
}

// Lists each place once, leg by leg along `line`, leaving out points that are part of an overlap.
pub fn between(line: Line, other: Line) -> List<Place> {
  var places = Set<Place>(), overlaps = List<Leg>()
  for ours in line.legs {
    for theirs in other.legs {
      if not ours.meets(theirs) { continue }
      place = meeting_place(ours, theirs)
      places.add(place)
      if place is :overlap(leg) { overlaps.push(leg) }
    }
  }

  places.keys().filter(place => not (place is :point(at) and overlaps.any(leg => leg.has(at))))
}

// The legs have to meet.
fn meeting_place(a: Leg, b: Leg) -> Place {
  whole = cross(a, b)
  if whole != 0 {
    share = cross(Leg { from: a.from, to: b.from }, b)
    return :point(Point {
      x: part_way(a.from.x, a.to.x, share, whole),
      y: part_way(a.from.y, a.to.y, share, whole),
    })
  }

  ends = [a.from, a.to, b.from, b.to]
    .filter(end => a.has(end) and b.has(end))
    .sorted_by(end => (end.x, end.y))
  (some(from), some(to)) =
    (ends.first(), ends.last()) else panic("parallel legs that meet share an end")
  if from == to { :point(from) } else { :overlap(Leg { from, to }) }
}

// Rounds the position, and not the distance along the leg, so every leg through a point agrees.
fn part_way(from: Int, to: Int, share: Int, whole: Int) -> Int {
  scaled = i128(from) * whole + i128(to - from) * share
  Int(scaled.div_round(whole, :half_even) else panic("the legs aren't parallel"))
}
