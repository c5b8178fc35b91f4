import ./samples { laid, level, upright }

test "a string with nothing on it comes up alone" {
  expect order(laid([level(10, 2), upright(10, 1), level(20, 3)]), 0) == [0]
}

test "what lies on a string in the way is in the way too, and the latest comes up first" {
  expect order(laid([level(10, 1), upright(10, 2), level(20, 3), upright(20, 4)]), 0)
    == [3, 2, 1, 0]
}

test "a later string stays down if it's under everything that it crosses" {
  expect order(laid([level(10, 1), level(20, 2), upright(10, 3)]), 0) == [2, 0]
}

test "a tie is listed, with whatever lies on it" {
  expect order(laid([level(10, 1), upright(10, 1), level(20, 2)]), 0) == [2, 1, 0]
  expect order(laid([level(10, 1), upright(10, 1), level(20, 2)]), 1) == [2, 0, 1]
}

test "what blocks several requested strings is found once, after them" {
  water = laid([level(10, 1), level(20, 2), upright(10, 3), level(30, 3), upright(20, 0)])
  expect with_blockers(water, [1, 0], counts_ties: true) == [1, 0, 2, 3]
  expect with_blockers(water, [1, 0], counts_ties: false) == [1, 0, 2]
}
