// The path of a rope, from bend to bend.
import ./geometry { Bounds, Leg, Point, share_a_point }

pub type Bends = List<Point> where it.size >= 2

spec fn encloses(bounds: Bounds, point: Point) -> Bool {
  bounds.west <= point.x <= bounds.east and bounds.south <= point.y <= bounds.north
}

pub type Line { pub readonly legs: List<Leg>, bounds: Bounds }
  claim every leg in @legs { encloses(@bounds, leg.from) and encloses(@bounds, leg.to) }

pub fn Line.new(bends: Bends) -> Line {
  claim result.legs.size == bends.size - 1
  claim every i, leg in result.legs { leg.from == bends[i] and leg.to == bends[i + 1] }

  legs = List.filled_by(bends.size - 1, i => Leg { from: bends[i], to: bends[i + 1] })
  var bounds = Bounds.of(legs[0])
  for i, leg in legs {
    invariant every done in legs[..i] { encloses(bounds, done.from) and encloses(bounds, done.to) }

    bounds = bounds.union(Bounds.of(leg))
  }

  Line { legs, bounds }
}

// What it means for lines to cross. Touching and overlapping count, and no gap does.
pub spec fn lines_cross(a: Line, b: Line) -> Bool {
  opaque
  any ours in a.legs {
    any theirs in b.legs { share_a_point(ours, theirs) }
  }
}

pub fn Line.crosses(self, other: Line) -> Bool {
  claim result == lines_cross(self, other)

  prove every ours in @legs {
    every theirs in other.legs {
      if share_a_point(ours, theirs) { Bounds.of(ours).overlaps(Bounds.of(theirs)) }
    }
  } by {
    geometry.sharing_legs_are_close(ours, theirs)
  }

  @bounds.overlaps(other.bounds) and @legs.any(ours => {
    near = Bounds.of(ours)
    near.overlaps(other.bounds)
      and other.legs.any(theirs => near.overlaps(Bounds.of(theirs)) and ours.meets(theirs))
  })
}

pub proof fn crossing_is_mutual(a: Line, b: Line) {
  claim if lines_cross(a, b) { lines_cross(b, a) }

  prove every ours in a.legs {
    every theirs in b.legs {
      if share_a_point(ours, theirs) { share_a_point(theirs, ours) }
    }
  } by {
    geometry.sharing_is_mutual(ours, theirs)
  }
}
