import ./samples { laid, level, upright }

test "a string can be left under or beside a requested one, but not on it" {
  water = laid([level(10, 2), upright(10, 1), level(20, 3), upright(20, 4)])
  expect first_in_the_way(water, left: [1, 2], requested: [0]) is none
  expect first_in_the_way(water, left: [1, 2, 3], requested: [0]) == 3
  expect first_in_the_way(water, left: [], requested: [0]) is none
}

test "a string holds down all that's under those it lies on" {
  water = laid([level(10, 1), upright(10, 2), level(20, 3), upright(20, 4), level(30, 0)])
  expect first_in_the_way(water, left: [2, 3], requested: [0]) == 2
  expect held_down(water, 2, [4, 3, 0], counts_ties: each(false, true)) == [4, 0]
}

test "a string may be in the way through a tie" {
  water = laid([level(10, 1), upright(10, 1), level(20, 2)])
  upper = each(1, 2)
  expect first_in_the_way(water, left: [upper], requested: [0]) == upper
  expect held_down(water, upper, [0], counts_ties: true) == [0]
  expect held_down(water, upper, [0], counts_ties: false) == []
}
