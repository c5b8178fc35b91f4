// What can happen on a morning when a boat follows a trip.
part of trips

// `piles` are those that the boat takes. The other lists have a number for each string in the
// water: how high it really lay at dawn, and when it was lifted and set back, if it was.
pub spec data Morning {
  piles: List<Size>,
  height: List<Int>,
  lifted: List<Int>,
  set_back: List<Int>,
}

spec fn Morning.is_about(self, water: [Laid]) -> Bool {
  @height.size == water.size and @lifted.size == water.size and @set_back.size == water.size
}

spec fn Morning.hauls(self, stops: [Stop], string: Size) -> Bool {
  any stop in stops { stop.haul.string == string and @piles.has(stop.pile) }
}

// The log is right about what lies on what, and each tie may turn out either way.
spec fn Morning.fits_the_log(self, water: [Laid]) -> Bool {
  @is_about(water) and every upper in 0..water.size {
    every lower in 0..water.size {
      if lies_on(water[upper], water[lower]) { @height[upper] > @height[lower] }
    }
  }
}

// Within a pile, steps come in order, the upper string of a tie comes up first, and no string goes
// back before its step is done. Nothing is asked about the order of the piles.
spec fn Morning.follows(self, water: [Laid], stops: [Stop]) -> Bool {
  @is_about(water) and every one in stops {
    every other in stops {
      (ours, theirs) = (one.haul.string, other.haul.string)
      is_upper_of_tie = one.haul.step == other.haul.step
        and strings_cross(water, ours, theirs)
        and @height[ours] > @height[theirs]
      ours < water.size
        and theirs < water.size
        and if one.pile == other.pile and @piles.has(one.pile) {
          (if one.haul.step < other.haul.step or is_upper_of_tie {
            @lifted[ours] < @lifted[theirs]
          }) and if one.back_after == other.haul.step { @set_back[ours] > @lifted[theirs] }
        }
    }
  }
}

// Whether `upper` lies on `lower` as that's lifted, having either been left there or been set back.
spec fn Morning.fouls(self, water: [Laid], stops: [Stop], upper: Size, lower: Size) -> Bool {
  require @is_about(water)

  strings_cross(water, upper, lower)
    and if @hauls(stops, upper) and @lifted[upper] < @lifted[lower] {
      @set_back[upper] <= @lifted[lower]
    } else {
      @height[upper] > @height[lower]
    }
}

// The harm: a boat that does as it's told lifts a string while another lies on it.
pub proof fn nothing_is_lifted_from_under(
  water: [Laid],
  requested: [Size],
  morning: Morning,
  upper: Size,
  lower: Size,
) {
  require is_selection(water, requested)

  spec stops = plan(water, requested)

  require morning.fits_the_log(water), morning.follows(water, stops), morning.hauls(stops, lower)

  claim not morning.fouls(water, stops, upper, lower)

  if not strings_cross(water, upper, lower) { return }
  piles.crossings_are_mutual(water)
  prove strings_cross(water, lower, upper)
  prove with_blockers(water, requested, true).has(lower)

  // A string that isn't listed stays where it was, which is underneath.
  if not with_blockers(water, requested, true).has(upper) {
    prove lies_on(water[lower], water[upper]) and not morning.hauls(stops, upper)
    return
  }

  // A listed one is in the same pile. It's either underneath, or comes up first and waits.
  if stops.first_where(stop => stop.haul.string == upper) is some(one)
      and stops.first_where(stop => stop.haul.string == lower and morning.piles.has(stop.pile))
        is some(other) {
    prove one.pile == other.pile and morning.hauls(stops, upper)
    prove (one.haul.step < other.haul.step) == lies_on(water[upper], water[lower])
    prove (other.haul.step < one.haul.step) == lies_on(water[lower], water[upper])
    prove if morning.height[upper] > morning.height[lower] {
      morning.lifted[upper] < morning.lifted[lower]
    }

    prove goes_back_in_time(water, stops, one)
    prove if one.haul.step <= other.haul.step { morning.set_back[upper] > morning.lifted[lower] }
    prove if one.haul.step > other.haul.step { morning.lifted[upper] > morning.lifted[lower] }
  }
}
