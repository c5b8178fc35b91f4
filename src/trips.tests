import ./samples { laid, level, upright }

test "a pile is finished before the next, and only its own strings share a step" {
  water = laid([level(10, 1), level(20, 1), level(30, 1), level(40, 2), level(50, 3)])
  hauls = hauls_in_turn(water, [2, 1, 0, 3, 4], Set(), pile_of: [2, 1, 1, 1, 3])
  expect hauls.map(haul => (haul.step, haul.string)) == [(1, 3), (2, 1), (2, 2), (3, 0), (4, 4)]
}

test "a string waits for the last of those under it, and the others go back at once" {
  stops = plan(laid([level(10, 1), level(20, 2), upright(10, 3), upright(20, 0)]), [0, 1])
  expect stops.map(stop => stop.haul.string) == [2, 1, 0]
  expect stops.map(stop => stop.back_after) == [3, none, none]
  expect most_out(stops) == 2
}

test "tied strings wait for their own step" {
  stops = plan(laid([level(10, 1), upright(10, 1), level(20, 2)]), [0])
  expect stops.map(stop => (stop.haul.step, stop.haul.string)) == [(1, 2), (2, 0), (2, 1)]
  expect stops.map(stop => stop.back_after) == [2, 2, 2]
  expect most_out(stops) == 3
}

test "a string is sure if any requested string needs it" {
  water = laid([level(10, 1), upright(10, 1), level(20, 0)])
  expect plan(water, [0]).map(stop => stop.haul.is_sure) == [true, false]
  expect plan(water, [0, 2]).all(stop => stop.haul.is_sure)
}
