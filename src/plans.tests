import ./samples { laid, level, upright }

test "each string gets a step, and what it lies on" {
  expect plan(laid([level(10, 1), upright(10, 2), upright(20, 2), level(20, 3)]), 0) == [
    Haul { string: 3, step: 1, is_sure: true, lies_on: [1, 2], tied_with: [] },
    Haul { string: 1, step: 2, is_sure: true, lies_on: [0], tied_with: [] },
    Haul { string: 2, step: 2, is_sure: true, lies_on: [0], tied_with: [] },
    Haul { string: 0, step: 3, is_sure: true, lies_on: [], tied_with: [] },
  ]
}

test "a tie shares a step, and what's only reached through it isn't sure" {
  expect plan(laid([level(10, 1), upright(10, 1), level(20, 2)]), 0) == [
    Haul { string: 2, step: 1, is_sure: false, lies_on: [1], tied_with: [] },
    Haul { string: 1, step: 2, is_sure: false, lies_on: [], tied_with: [0] },
    Haul { string: 0, step: 2, is_sure: true, lies_on: [], tied_with: [1] },
  ]
}

test "each other owner is called once, in hauling order" {
  water = laid([
    level(10, 1, "Ann"),
    upright(10, 2, "Bo"),
    upright(20, 3, "Ann"),
    upright(30, 4, "Bo"),
    upright(40, 5, "Cy"),
    upright(50, 0, "Di"),
  ])
  ann = water[0].string.owner
  expect owners_to_call(water, plan(water, 0), ann).map(owner => owner.name) == ["Cy", "Bo"]
}
