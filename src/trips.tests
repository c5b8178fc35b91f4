import ./samples { level }

test "a pile is finished before the next, and only its own strings share a step" {
  water = [level(10, 1), level(20, 1), level(30, 1), level(40, 2), level(50, 3)]
  hauls = hauls_in_turn(water, [2, 1, 0, 3, 4], Set(), pile_of: [2, 1, 1, 1, 3])
  expect hauls.map(haul => (haul.step, haul.string)) == [(1, 3), (2, 1), (2, 2), (3, 0), (4, 4)]
}
