import ./samples { laid, level, upright }

test "strings are linked through a listed string, whether it's over or under them" {
  water = laid([level(10, 1), level(20, 1), upright(10, each(0, 1, 2))])
  expect numbers(water, [0, 1, 2]) == [1, 1, 1]
}

test "a string that isn't listed links nothing, and piles count in the list's order" {
  expect numbers(laid([level(10, 1), level(20, 2), upright(10, 0)]), [1, 0]) == [2, 1, 0]
}

test "with nothing listed there are no piles" { expect numbers(laid([level(10, 1)]), []) == [0] }
